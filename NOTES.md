# Notes

## Rules that must always hold
1. Every schedule that's shown or counted has all my bookings, and otherwise only offers that are still open. Its totals, which count every booking, shown or not, obey my limits. No row that's shown, and no shift from `from` on, breaks a limit or takes my leave, once every earlier shift is taken into account, last month's too.
2. Two histories are merged only if they leave me exactly the same choices.
3. If a schedule is called optimal, no valid one scores more. If I'm told that there's none, or that a booking `breaks` a limit, there's none.
4. A count that isn't marked incomplete is exact, however large. One that is marked is never too high.
5. If any state was dropped for want of memory, the result isn't called optimal, and the count is marked incomplete. A run that prints a result has warned me exactly when its count is marked, so long as standard error can be written.
6. The two tables stay within my memory limit, and states are dropped only if they don't fit in it.
7. A label is shown with every word that I wrote before its comment.
8. Leave rules out no schedule that keeps it free.
9. If rows are left out, I'm told which booking broke what.

## Other rules
- Nothing is known of the days before last month, so a run or a rest never reaches back to them.
- `worked 4 off` and `worked 4 leave` are refused, so the rows of last month's days off and leave are left out when its plan is pasted.
- Of several wrong lines, the first is named. But if `last-month` is missing, or comes after a `worked` line whose day it doesn't have, that's only found once the other lines have been read.
- A `--memory` that's too small for any table is refused even if a booking breaks a limit.
- A past booking is only said to have broken something when a schedule is shown. If there's none, only a booking that `breaks` a limit is named.
- A day of leave still says `leave` if a shift from before `from`, or from last month, ran into it.
- The same shift with another score or label is a second offer, and each is counted.
- A history that can't match the best score is left out of the search for the schedule, but is still counted, so that isn't a dropped state.
- Even with no `rest` limit, no shift from `from` on may overlap an earlier one. Shifts that are over may overlap each other.
- Every day has 24 hours.
- Words are separated by ASCII white space, and a label is shown with one space between them. A no-break space is part of a word, so a `#` beside one stays in the label.
- The size in the warning has the largest of G, M and K that needs no fraction, or else is in bytes: 1M for a limit of 256K, and 768 for 192.
- The output is the same on any number of cores.
