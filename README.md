# dockplan
Finds a dockworker's best shift pattern among a month of offers, subject to rest periods, night limits and target hours. It also counts the valid schedules, and says how large a table the search needed.

    stet build -o tmp/dockplan
    tmp/dockplan examples/march.txt
    tmp/dockplan --memory 100K < examples/march.txt

## A month
```text
days 4
rest 11
nights 1
hours 16 24
shift 1 06:00-14:00 day 2 Berth 4
shift 1 22:00-06:00 night 5 Reefer yard
shift 2 06:00-14:00 day 4 Berth 4
shift 3 22:00-06:30 night 4
shift 4 14:00-22:00 day -1 Lashing
```
```text
Optimal schedule

day  shift        kind   score
  1  off
  2  06:00-14:00  day        4  Berth 4
  3  22:00-06:30  night      4
  4  off

score:           8
hours:           16:30
nights:          1
valid schedules: 7
largest table:   4 states (needs --memory 1K)
```

`days` comes first, and the other lines in any order. A limit that's left out doesn't apply. Hours are written as `11` or `10:30`, `#` begins a comment, and a repeated limit or offer is refused.

| Line | Meaning |
|-|-|
| `days N` | The length of the month, from 1 to 31 |
| `shift DAY START-END day\|night SCORE [LABEL]` | An offer. If END isn't after START, it's on the next day. SCORE is a whole number that says how much the worker wants it, and may be negative |
| `rest HOURS` | The least time from the end of a shift to the start of the next |
| `days-in-row N` | The most working days in a row |
| `days-off N` | The fewest days off between two runs of working days |
| `nights N` | The most night shifts in the month |
| `nights-in-row N` | The most night shifts on days in a row |
| `hours LEAST MOST` | The target for the month's total |

A worker takes at most one shift a day, and the schedule with the highest total score wins.

## The memory limit
`--memory` limits the two tables together, and is 1G by default. Beyond them, the program holds its input and up to about 15 MB, or 30 MB if very many schedules tie or the plain search runs, since the allocator then keeps some freed pages. If a day's states don't fit, the less promising ones are dropped. The schedule is still valid, but isn't called optimal, and the count is a lower bound that's marked `(incomplete)`.

`largest table` is the number of different states on the busiest day, and the `--memory` beside it is the least that drops none.

| Exit code | Meaning |
|-|-|
| 0 | The schedule is optimal |
| 1 | No valid schedule exists |
| 2 | The input or an option is wrong |
| 3 | States were dropped, whether or not a schedule was found |
| 4 | The output couldn't be written |

## How it works
What still matters about a history is packed into one 64-bit key (src/state.stet): when the worker may next start, the minutes worked, and the nights and days in a row that are left. Allowances that the rest of the month couldn't use are forgotten, so that more histories merge (src/moves.stet). Each slot of a flat table holds a key, its best history and its count (src/state_table.stet, src/tally.stet). Each day's table fills the other, and then they change places (src/walk.stet).

The **plain search** does that with every state. The **quick search** gets the same answers in two steps, each with its own two tables in turn (src/search.stet):
1. **It counts** (src/count.stet). States that differ only in the minutes worked lie side by side in a row, and a key leads to a sheet of such rows (src/sheet_table.stet). One shift moves a whole row at once, in vectors and on all cores (src/links.stet, src/rows.stet).
2. **It finds the best schedule** as the plain search does, but keeps only the histories that could still win (src/contenders.stet). A ceiling on what each could score tells which those are (src/ceiling.stet).

The quick search never drops a state for want of memory. If it doesn't fit, or would need much more than the plain search, the plain one runs in its place.

## Speed
These are from a shared machine with four cores and AVX-512, where times on several cores vary twofold from run to run. `examples/large_pool.py` prints a month from a large labor pool, with 40 offers a day on five-minute marks and about a million states.

| Month | Time | Peak memory | The plain search alone |
|-|-|-|-|
| examples/march.txt | 1.5 ms | 7 MB | 25 ms, 9 MB |
| A large pool | 6 to 14 ms, or about 11 on one core | 17 to 28 MB | 5 s, 430 MB or more |
| The same, with times to the minute | 30 ms | 78 MB | Overflows 1G, 28 s |
| A large pool in which every score is 1 | 0.6 s | 70 to 100 MB | 5 s, 430 MB |
| A large pool in which each score is the shift's length | 4.4 s | 440 MB | 3.8 s, 430 MB |

Counting depends mostly on how many different totals of hours are possible. Finding the best schedule depends on how many histories come close to it, which adds 5 to 10 ms to about one large pool in fifteen. In the last row nearly all of them tie, so the quick search only adds work.

## What's proved, checked and tested
**Proved**
- Different states never share a key. That a sheet's rows keep its states apart is only tested.
- A plan is marked incomplete whenever the step that drops states for want of memory has run, and the verdict on such a plan is never "optimal" or "no valid schedule". That no other step loses a state that matters is only tested, and so is printing the verdict and the count.
- The most states that a table of slots is allowed is exactly the most that fit in its bytes, given the size of a slot. That the search keeps to that number is only tested, as is the limit on sheets, and the real memory was measured by hand.

**Checked on every run**
- Before a schedule is printed, plain code that shares nothing with the search checks it against the offers and every limit (src/schedule.stet). That the check is never skipped is proved, and the check itself is tested.

**Only tested**
- Histories with the same key can be finished in exactly the same ways. Every history of generated months of up to a week is tried.
- No valid schedule of such a month beats the ceiling of a history that it begins with.
- The best schedule and the count agree with trying every schedule of such months. For whole months, the score and the count agree with a separate plain program and with formulas.
- The quick search gives the plain one's schedule, count and largest table, on generated months of any length and on three large pools.
- The memory that's reported is enough, and any less drops states. An incomplete count is never too high.
- Reading the input, and the exit codes.
