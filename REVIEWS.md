# Reviews

## 2027-01-09, at bef8785
**No bug found.** Four gaps are left for the owner.

### For the owner to decide
README.md or NOTES.md names each of these, or the rule behind it.

1. **A night shift can run into leave on the 1st, with no warning** (NOTES.md, question 2). Next month's leave can't be given: `days 2`, `shift 2 22-6 night 5`, `leave 3` exits with 2, so nothing keeps that night out of the plan. The month after, `last-month 31`, `worked 31 22-6 night`, `leave 1` exits with 0 and shows `1  leave`, though the worker is at work until 06:00. This is the ticket's own complaint, at the join of two months. Should it warn, or take leave on the day after the month's end?
2. **One bad day in the past stops all replanning** (README.md's "Replanning", and NOTES.md, question 1). `days 6`, `rest 11`, `booked 1 14-22:30 day 1`, `booked 2 9-17 day 1`, `from 4`, `shift 5 6-14 day 3` gives "No valid schedule exists", since a shift ran half an hour over. So does a past booking on a day of leave. The worker has to misstate what happened, or drop the limit for the rest of the month. Should the days before `from` go unjudged, as last month's do?
3. **Scoring by time worked, with times to the minute, takes one to two minutes, and may not be exact.** README.md times the two apart, at 4.7 s and 30 ms. In examples/large_pool.py, remove the step of 5 from both `randrange` calls, and print `end - start` as the score. Seeds 1 and 3 take about 60 s. Seed 2 warns after 96 s, and exits with 3 after 108 s (three runs at once, on four cores). With `--memory 4G` it's exact in 72 s. Its count is marked incomplete at 1G, though the same offers with other scores are counted exactly in 0.06 s.
4. **Too little memory makes a run far slower, and the warning doesn't say how much would do.** A pool of 200 offers a day, at any minute, takes 1.7 s with 4G. With the default 1G it warned after 20 s, and I stopped it after 280 s.

### What I tried
- 90,000 random months of 3 to 31 days against a model of my own, with every kind of line, ties and the extreme scores. The rows, score, count and exit code all agreed.
- On each of those, and on four large pools, the `--memory` that's reported gave the same answer. Less than that gave exit code 3, a warning and a count that wasn't too high. On those four pools, peak memory stayed within README.md's allowance.
- 40,000 large pools with leave, bookings, `from` and last month's shifts. The slowest took 0.12 s.
- 10,000 pools with other limits, sizes and ways of scoring. None panicked or dropped states. About 60 took from 2 to 20 s, nearly all with very many ties. 30,000 offers a day, with only `rest`, took 2 s.
- Wrong and odd `leave` lines, times, scores, labels, line ends and `--memory` sizes. A file that's empty, doubled, cut short or behind a link, the output piped back in, and a full or closed output.
- Two slips in a scratch copy, which `stet prove` passed: `search.plan` handing on 1G in place of the limit, and the search leaving out the booking that it found. The program has neither, but README.md called both things proved.

## 2027-01-09, at 1249fb3
**One bug found.** It's about time, and I saw no wrong answer. The four gaps above are still open.

### Bug: a few more offers turn half a second into minutes, with memory to spare
**Input.** A pool of 1,250 offers a day on half-hour marks, with looser limits than the example's:

    sed 's/, 5)/, 30)/g; s/= 40/= 1250/; s/row 6/row 12/; s/nights 8/nights 15/; s/row 3/row 7/' \
      examples/large_pool.py | python3 - > /tmp/pool
    tmp/main /tmp/pool

**The right answer** is the same output in a few seconds. With 1,200 offers a day it takes 0.4 s. And with one more line, `shift 1 06:00-14:15 day -1000000`, the program finds the very same schedule in 1 to 3 s, within the default 1G, though that month has nearly twice the states.

**What it did.** It printed nothing for 283 s, and then the result. `--memory 16G` took 280 s, so README.md's advice to try a larger limit doesn't help.

Smaller pools, and the example's own limits, have the same jump. "One more line" is an offer like the one above, which is off the marks and too poor to be chosen.

| Limits | Marks | Offers a day | A few more | Those, and one more line |
|-|-|-|-|-|
| As above | 30 minutes | 1,200: 0.4 s | 1,250: 283 s | 1 to 3 s |
| As above | 60 minutes | 300: 0.2 s | 320: 18 s | 0.4 s |
| The example's | 30 minutes | 2,000: 0.5 s | 2,100: 125 s | 1.1 s |
| The example's | 60 minutes | 500: 0.2 s | 550: 9 s | 0.3 s |

It takes hundreds of offers a day on round times, so the example's 40 are far from it. README.md says that the plain search may run because it needs less memory, but only warns of minutes when the quick one doesn't fit.

### What else I tried
- 2,000 full months of 3 to 1,100 offers a day, and six of 32,767 to 70,000, against a model of my own. The rows, ties, score, count and exit code all agreed.
- 2,000 pools, each replanned with some of its own rows as bookings, shuffled with CR LF line ends, and cut in two with the first part as last month. Each gave the answer that it should.
- 5,000 pools with exact or wide `hours`, and scores that are negative, extreme, by pay or from 1 to 5. None panicked or dropped states. Four took 8 to 28 s, all with 80 offers a day to the minute. I ran the rest again at the `--memory` that they reported, and no output differed. One went 33 MB over it, where README.md says about 30.
- One to four cores, and valgrind, which has no AVX-512. The output was the same.
- Input from a terminal, a slow non-blocking pipe, a folder and a file whose name isn't UTF-8, and a non-blocking output.
- Labels in several scripts, and odd ways to write a score or an option. A label with a right-to-left mark is refused as a control character, with its line's number.
