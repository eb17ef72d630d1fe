# dockplan
dockplan is a command for dockworkers who choose their shifts from a labor pool, and for anyone who plans a month on their behalf. You list the shifts on offer, give each a score for how much you want it, and add your limits on rest, nights and hours. It prints the schedule with the highest total score that keeps to those limits, and says how many valid schedules there are.

## Planning a month
A month is a text file. This short one, examples/long_weekend.txt, has four days and five offers. The worker needs 11 hours of rest between shifts, will work at most one night, and has to work from 16 to 24 hours in all.

```text
days 4
rest 11
nights 1
hours 16 24
shift 1 06:00-14:00 day 2 Berth 4
shift 1 22:00-06:00 night 5 Reefer yard
shift 2 06:00-14:00 day 4 Berth 4
shift 3 22:00-06:30 night 4
shift 4 14:00-22:00 day -1 Lashing
```

Build the program, and give it the file:

```sh
stet build -o tmp/dockplan
tmp/dockplan examples/long_weekend.txt
```

It prints this plan:

```text
Optimal schedule

day  shift        kind   score
  1  off
  2  06:00-14:00  day        4  Berth 4
  3  22:00-06:30  night      4
  4  off

score:           8
hours:           16:30
nights:          1
valid schedules: 7
largest table:   4 states (needs --memory 1K)
```

Day 1's night shift scores most, but it would use up the only night and leave no rest before day 2's shift, so the worker does better without it. The last line says how much memory the search needed, which only matters for very large months.

With no file, or with `-`, the month is read from standard input. examples/march.txt is a whole month to start from. To try one of the months below, save it in a file and run it in the same way. The exit code tells you how a run ended.

| Exit code | Meaning |
|-|-|
| 0 | The schedule is optimal |
| 1 | No valid schedule exists |
| 2 | The input or an option is wrong |
| 3 | States were dropped for want of memory, whether or not a schedule was found |
| 4 | The output, or the help, couldn't be written |

## Writing a month
`days` comes first, and the other lines may come in any order. A limit that's left out doesn't apply.

| Line | Meaning |
|-|-|
| `days N` | The length of the month, from 1 to 31 |
| `shift DAY START-END day\|night SCORE [LABEL]` | An offer. If END isn't after START, it's on the next day. SCORE is a whole number that says how much the worker wants it, and may be negative |
| `rest HOURS` | The least time from the end of a shift to the start of the next |
| `days-in-row N` | The most working days in a row |
| `days-off N` | The fewest days off between two runs of working days |
| `nights N` | The most night shifts in the month |
| `nights-in-row N` | The most night shifts on days in a row |
| `hours LEAST MOST` | The range in which the month's total has to fall |
| `last-month N` | The length of last month, from 1 to 31 |
| `worked DAY START-END day\|night [SCORE [LABEL]]` | A shift on that day of last month. A score and label are checked, and then ignored |
| `booked DAY START-END day\|night SCORE [LABEL]` | A shift of this month that's already worked or agreed |
| `from DAY` | This month's earlier days are over |
| `leave DAY` or `leave FIRST LAST` | A day of leave, or those two days and all between. Give as many as you like, and they may overlap or repeat |
| `leave next` | Next month's first day is leave. It may repeat |

You take at most one shift a day. A shift belongs to the day on which it starts, so a day off is one on which no shift starts, even if a night shift ends on it. A night shift is one that the pool marks as `night`. The clock isn't consulted, since ports define nights differently.

If two schedules have the same score, the first day on which they differ decides. A day off wins, and then the offer that's listed first.

Hours are written as `6`, `06`, `06:00`, `150` or `150:30`. In a shift's times, `rest` and `hours`, a number of hours that has three or more digits and begins with 0 is refused, so that a time without its colon, such as `0030`, isn't taken for 30 hours.

A repeated limit, offer, `last-month` or `from` is refused, and so is a second `worked` or `booked` for one day. Lines end with LF or CR LF, and any other line break inside one is refused.

A `#` begins a comment, as in `#note`, `rest 11#law` or a score written `2#note`. But a label begins with the first word after a shift's score, and from there on a `#` begins a comment only if it's a word by itself, with white space before it, and white space or the line's end after it. So `Berth #4`, `#4`, `Bay#2` and `4#` are shown whole, and `Berth # 4` is shown as `Berth`.

## Planning the following month
Give last month's length, and paste each shift of its plan after the word `worked`. Its other days were days off.

```text
days 4
rest 11
days-off 2
last-month 31
worked 30  14:00-22:00  day        5  Lashing
worked 31  22:00-06:00  night      9  Reefer yard
shift 1 06:00-14:00 day 9 Quay crane
shift 1 22:00-06:00 night 3 Reefer yard
shift 2 22:00-06:00 night 4 Reefer yard
shift 3 06:00-14:00 day 8 Quay crane
shift 4 14:00-22:00 day 2 Lashing
```
```text
Optimal schedule

day  shift        kind   score
  1  off
  2  off
  3  06:00-14:00  day        8  Quay crane
  4  14:00-22:00  day        2  Lashing

score:           10
hours:           16:00
nights:          0
valid schedules: 7
largest table:   3 states (needs --memory 1K)
```

`rest`, `days-in-row`, `days-off` and `nights-in-row` reach across the join, and no shift may overlap one of last month's. Rest runs from the latest end of any of them. They add nothing to the score, hours or nights, even one that ends on day 1.

Last month itself isn't judged: after too long a run, the worker just needs a break first. Without `last-month`, the worker begins rested. Nothing is owed past this month's end.

## Replanning
Add a `booked` line for each shift that's been worked or agreed, and say which day is the first that's still open. Suppose that the worker above took day 1's night shift after all, and that it's now day 3:

```text
booked 1 22:00-06:00 night 3 Reefer yard
from 3
```
```text
Optimal schedule

day  shift        kind   score
  1  22:00-06:00  night      3  Reefer yard
  2  off
  3  off
  4  14:00-22:00  day        2  Lashing

score:           5
hours:           16:00
nights:          1
booked days:     1
valid schedules: 2
largest table:   1 state (needs --memory 1K)
```

Every valid schedule has every booking, whatever its score, and a booking counts toward every total. The offers on a booked day, or before `from`, are checked and then ignored.

If a booking from `from` on breaks a limit, given only last month's shifts and the earlier bookings, there's no need to search. With `booked 3 06:00-14:00 day 8` as well, that month exits with 1:

```text
No valid schedule exists

The shift booked on day 3 breaks: days-off

valid schedules: 0
largest table:   1 state (needs --memory 1K)
```

It names the first such booking, and the first of these that it breaks: `rest` (also for an overlap), `days-off`, `days-in-row`, `nights-in-row`, `nights`, `hours` (the most only) and `leave`. `days-off` is only named if some day of the short break can't be worked, because it's in last month, is before `from` or has no offer that's still open.

The past can't be changed, so a booking before `from` is only judged by `nights` and `hours`. Later shifts allow for it as they do for last month's. If it broke another limit or took any leave, the rows begin at `from`, though the totals and `booked days` still cover the whole month:

```text
days 6
rest 11
booked 1 14:00-22:30 day 1
booked 2 09:00-17:00 day 1
from 4
shift 5 06:00-14:00 day 3
```
```text
Optimal schedule

The shift booked on day 2 broke: rest

day  shift        kind   score
  4  off
  5  06:00-14:00  day        3
  6  off

score:           5
hours:           24:30
nights:          0
booked days:     1 2
valid schedules: 2
largest table:   1 state (needs --memory 1K)
```

That names the first such booking, and the first limit that it broke, in the order above.

## Taking leave
Leave runs from 00:00 on its first day to the midnight that ends its last.

```text
days 5
leave 3 4
shift 2 22:00-06:00 night 9 Reefer yard
shift 2 16:00-00:00 day 3 Lashing
shift 3 06:00-14:00 day 8 Quay crane
shift 5 00:00-08:00 night 4 Berth 4
```
```text
Optimal schedule

day  shift        kind   score
  1  off
  2  16:00-00:00  day        3  Lashing
  3  leave
  4  leave
  5  00:00-08:00  night      4  Berth 4

score:           7
hours:           16:00
nights:          1
valid schedules: 4
largest table:   1 state (needs --memory 1K)
```

An offer that starts on a day of leave is checked and then ignored, and so is one from the day before that ends after 00:00. A day of leave is a day off for every limit. It adds nothing to the score, hours or nights, doesn't lower the `hours` target, and is owed no rest before or after it.

`leave next` keeps the last day's shift from running into next month. It has no row, but closes offers and judges bookings as any leave does. A day past the month's end is refused, and so is `next` beside a day.

A booking is never ignored, so one that takes any of the leave means that no schedule is valid, and it `breaks: leave`, unless it's before `from`. Last month isn't judged, so the month is still planned if a `worked` shift runs into leave on day 1.

## The memory limit
The search keeps two tables of *states*. A state is all that still matters about the days so far, such as the hours worked and the nights left. `--memory` limits the two tables together, and is 1G by default. `largest table` is the number of different states on the busiest day, and the `--memory` beside it is the least that drops none.

If a day's states don't fit, the less promising ones are dropped. The schedule is still valid, but isn't called optimal, and the count is a lower bound that's marked `(incomplete)`. This limit of 192 bytes is too small on purpose:

```sh
tmp/dockplan --memory 192 examples/long_weekend.txt
```
```text
dockplan: states are being dropped, so the result won't be exact and may take many minutes; try --memory 768 or more
Best schedule found (states were dropped, so a better one may exist)

day  shift        kind   score
  1  off
  2  06:00-14:00  day        4  Berth 4
  3  22:00-06:30  night      4
  4  off

score:           8
hours:           16:30
nights:          1
valid schedules: at least 3 (incomplete)
largest table:   more than 2 states (needs more --memory)
```

The first line is a warning. It goes to standard error as soon as the first state is dropped, and the search goes on. The size that it suggests is four times your limit, which is a guess and may not be enough. If standard error is a full pipe, the warning waits for its reader, and if it can't be written at all, the result is still printed.

Beyond the tables, the program holds its input and up to about 15 MB, or 30 MB if very many schedules tie or the plain search runs (see "How it works"), since the allocator then keeps some freed pages.

## What's proved, and what's only tested
The proofs cover the planning, from the month as it was read to the schedule that's chosen, in runs that finish. Reading your file and printing the schedule are only tested.

### Proved
These hold of the answer:
- The chosen schedule is valid. It has every booking, and otherwise only open offers, and its nights and hours are within your limits. Each of its shifts from `from` on keeps to your other limits too, given all the earlier shifts.
- If the output begins with "Optimal", no valid schedule scores more.
- If the program says that no valid schedule exists, or exits with 1, there's none. It says so if it finds a booking that `breaks` a limit.
- The count is exact unless it's marked incomplete, and then it's never too high.
- Leave rules out every schedule in which a shift from `from` on takes a minute of it, and no other.
- The day chosen for the first row is `from` if an earlier booking broke a limit or took any leave, and otherwise day 1.
- The exit code is 4 just when writing the result or the help failed.

These hold of the search and its memory:
- Two histories, or ways to work the days so far, are merged only if they can be finished in exactly the same ways.
- Each search keeps its two tables within the limit that it's handed, by its own reckoning of their size. A limit of 3K or more is never refused.
- States are dropped only from a table that has no room for one more, and only after the quick search has given way for one of the reasons in "How it works".
- The count is marked incomplete exactly when states were dropped. Then the output begins with neither "Optimal" nor "No valid", and the exit code is neither 0 nor 1.
- One line has gone to standard error by the time that a state is dropped. A run that prints a result has sent one line there if its count is marked, and otherwise none.

### Checked on every run
Storing a history's choices isn't proved. So before a schedule is printed, it's checked to be valid, and to have the score that the search found. All that's said above of the chosen schedule rests on that check, which is proved to be right and never to be skipped. If it failed, the program would panic and print no schedule.

### Only tested
- **Reading.** Tests cover how the month and the size after `--memory` are read, and that a label keeps every word before its comment.
- **Printing.** Tests cover the rows and where they begin, the totals, the line that names a booking, the words and size in the warning, and the other exit codes. Turning the count into digits is left to the library.
- **Ties.** Tests cover which of two schedules with the same score is chosen, and that the quick search chooses as the plain one does, with or without a dive.
- **Memory.** Tests show that a search is handed your `--memory` unchanged, that its reckoning matches the real memory, and that a dive fits in the room that the tables leave. They also show that the quick search's second step gives up only for want of memory, that a table holds each state once, that `largest table` is right, and that the memory reported is just enough.
- **The warning.** Tests show that it arrives while the search goes on, and that the result is the same if it can't be written.
- **Finishing.** Tests show that the program doesn't panic or hang. Large pools with last month's shifts, bookings or leave take under a second. Pools with ten ways of scoring, or with up to 4,800 offers a day on round times, are exact within 10 s.

Generated short months go through the whole program, and the output is compared with trying every schedule, in src/main.tests and, with rules of its own, in test/replanning.py. For whole months, the score and the count agree with formulas and with a separate program, test/full_month.py, which checks the rules themselves.

src/rules.stet says what a valid schedule is, and how many there are, in words that share nothing with the search. Like src/endings.stet, src/lanes.stet and src/parcels.stet, it has only what claims use, and none of it runs. The lemmas are in src/proofs/. `stet prove --thorough` checks the proofs, and `stet test --thorough --scripts` runs the tests.

## How it works
What still matters about a history is packed into one 64-bit key (src/state.stet): when the worker may next start, the minutes worked, and the nights and days in a row that are left. Allowances that the rest of the month couldn't use are forgotten, so that more histories merge (src/moves.stet). Each slot of a flat table holds a key, its best history and its count (src/state_table.stet, src/tally.stet). Each day's table fills the other, and then they change places (src/walk.stet).

Last month only decides the first state (src/trail.stet), and a booked day has just one move. Leave just closes offers (src/leave.stet). Before any search, the bookings are checked by themselves (src/breach.stet). If one that's over broke a limit, the days before `from` are searched as if they were last month's (src/past.stet).

The **plain search** does that with every state. The **quick search** gets the same answers in two steps, each with its own two tables in turn (src/search.stet):
1. **It counts** (src/count.stet). States that differ only in the minutes worked lie side by side in a row, and a key leads to a sheet of such rows (src/sheet_table.stet). One shift moves a whole row at once, in vectors and on all cores (src/links.stet, src/rows.stet).
2. **It finds the best schedule** as the plain search does, but keeps only the histories that could still win (src/contenders.stet). A ceiling on what each could score tells which those are (src/ceiling.stet and src/ceiling/). It allows for last month and for the bookings.

If very many could still win, most of them tie. The second step then **dives**: it tries one history at a time, in the order that breaks ties, for a score that no schedule can beat (src/dive.stet, src/outlook.stet). The first to reach that is the answer. If none does soon, it goes back to keeping them all.

The quick search never drops a state for want of memory. It gives way to the plain search if its count or its ceiling doesn't fit, if its second step gives up, or if the plain search would need less memory than the ceiling and try fewer moves than that has entries.

## Speed
These are from a shared machine with four cores and AVX-512, where times on several cores vary twofold from run to run. `examples/large_pool.py` prints a month from a large labor pool, with 40 offers a day on five-minute marks and about a million states.

| Month | Time | Peak memory | The plain search alone |
|-|-|-|-|
| examples/march.txt | 1.5 ms | 7 MB | 25 ms, 9 MB |
| A large pool | 6 to 14 ms, or about 11 on one core | 17 to 28 MB | 5 s, 430 MB or more |
| A large pool with last month's shifts and bookings, at any score | Up to 40 ms, or 0.1 s if a booking is off the five-minute marks | Up to 30 MB, or 120 MB | |
| A large pool with leave | About 10 ms, and up to 50 ms | Up to 28 MB | |
| A large pool with times to the minute | 30 ms | 78 MB | Overflows 1G, 28 s |
| A large pool in which every score is 1, or is the shift's minutes | Under 0.1 s | 27 MB | 4 to 5 s, 430 MB |
| Either of those, with times to the minute | Under 0.1 s | 92 MB | Overflows 1G |
| 1,250 offers a day on half-hour marks, with looser limits | 0.4 s | 92 MB | Over 3 minutes |

Counting depends mostly on how many different totals of hours are possible. Finding the best schedule depends on how many histories come close to it, which adds 5 to 10 ms to about one large pool in fifteen.

**Some ways of scoring can still be slow,** mostly with times to the minute. They're the ones that are nearly in proportion to the time worked, but not quite:
- the minutes, with a fixed amount added or taken off for each shift, such as an unpaid break
- pay that's rounded for each shift, or has a higher rate at night

Most such pools take under a second too. But in about one in thirty, the best score is out of the dive's reach, and then it takes from 2 to 20 s and may need more than 1G to be exact. That's commoner if an amount is added for each shift. Scoring by the plain minutes avoids it. A pool with hundreds of offers a day at any minute, all of the same length, can take as long with any scores.

The quick search may use all of `--memory`, even where a smaller limit would give the same answer. If it doesn't fit, the plain search can take many minutes on a large pool, so try a larger limit: 200 offers a day at any minute take 2 s with 4G. With 1G they take over seven minutes, and the warning comes after about 6 s.
