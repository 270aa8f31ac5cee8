# Notes

## Open questions
- Does a dependent who's added a day or more after a rehire get the days left from the old coverage?
  Only an add with the hire's effective date counts as "with" it. So a later one starts by its own
  rule, and with `same_day` it gets the days that are left.
- Does a dependent who's on file, but whose own start hasn't come, get those days by being added again
  with the rehire? They had none to keep, so they get none.

## Rules that must always hold
1. Every cent I was billed is assigned to exactly one person and coverage month, or is listed as
   unidentified. None is lost, and none is counted twice.
2. A correction counts against the month that it concerns, whichever bill it came on.
3. I'm never told to claim more than I was overcharged, and an error that a correction has settled
   is off the claim list.
4. What isn't requested of a credit is shown as recoverable up to and including its deadline, and
   apart from those after it.
5. The proper tier and premium follow what really happened, however late it was recorded.
6. Someone whose premium was due and who wasn't billed is always listed.
7. A renewal from before someone left never covers them just because they were rehired later.
8. I'm never shown a claim that rests on a repeated line without a warning.
9. A history or a bill that contradicts itself, in the ways given here or in README.md, gives no
   report.
10. Each overbilled cent is in exactly one section of credits, and no request changes what's billed
    or due.
11. A cent that an open, timely request covers is never shown as expired, and no other cent is shown
    as requested.
12. If I give back what `--ask` printed, with the same other inputs, there's nothing left to ask for.
13. A month's share of a range counts just as a line of that amount would, for that month and on the
    same bill. It has that month's deadline.
14. Moving an end past a renewal, to before it, treats that renewal as voiding and re-entering the
    end would.
15. Adding a plan to the rules changes no answer, if no other file names it.
16. A dependent who's new with a rehire gets none of the old coverage.

## Other rules
- The lookback runs from the coverage month, and not from the bill that made the charge. So a late
  charge for an old month can already be past its deadline.
- Someone who is billed, but is nowhere in the history, is listed as unidentified and isn't claimed.
- A range of one month is read and shown as that month alone, but isn't a repeat of a line that's
  written with just the month. It has that month's deadline, even if it's unidentified.
- A longer range whose employee or plan can't be identified is one whole line, with no deadline.
- Only months whose own bill was given are judged. Lines for any other month are still assigned,
  and are listed as not checked, with their deadline. That includes a late charge for someone who
  had left, which isn't claimed or shown as about to expire.
- Each plan and each month is judged apart. Being billed on the wrong plan shows as a credit on one
  and as missing on the other, and an undercharge is never set against a credit.
- A dependent who's left off a bill shows as the employee being underbilled. A wrong tier at the
  right price isn't reported, and nor is someone unbilled whose premium is zero.
- Ids and plans have to match exactly. Employees' and dependents' names ignore case and spacing,
  and "LEE, ANN" matches "Ann Lee". An id wins over a name.
- Any name that the history has used for an employee counts, even on a row that was corrected. One
  on a `void`, or on a row that it withdraws, only counts if no other row names that employee.
- The name that's printed is the one recorded last, and on one day, the lowest in the file. But it's
  never a row's name if a correction of that row, or of its correction, gives one.
- A blank or unreadable coverage month makes a line unidentified. An unreadable amount or bill month
  stops the run, as does a bill file with no lines, or a covered month with no rates.
- An amount or a premium is at most a billion dollars, in whole cents. A request's `billed` may be
  more, as it's the sum of a month's lines.
- A contradictory history stops the run: an end for someone who isn't enrolled, a `hire` of someone
  who is, or two dependents of one employee with the same name at the same time, on any plans.
  Repeating `enroll` or an `add_` is a renewal.
- A plan that none of an employee's rows names, replaced and voided ones aside, has no bearing on
  whether their history is refused. If they name none, they're checked as if there were one plan,
  which no row has ever named.
- An end for someone who isn't enrolled is only allowed if it's the only end that overrules some
  `enroll` or `add_`, as when it calls off their first enrollment or their return. That's judged for
  each plan, so an add for every plan can be called off by one drop for each.
- An employee whose only `enroll` on a plan is ignored hasn't joined it. So a `drop_dependent` that
  names that plan stops the run until it's voided.
- A child's `born` on a renewal also counts for the rows that it renews. An add that's ignored for
  one plan is still checked against `born` if it stands on another that the employee joins.
- A row can replace one of the same employee's that was recorded on the same day or before, wherever
  it is in the file. Replacing a row twice, or in a circle, stops the run.
- Changes with the same effective date apply in the order that they were recorded, and then in the
  file's order. A correction keeps the old row's turn, unless it alters the kind of change, the
  person, the plan or the effective date.
- An `enroll` or an `add_` is ignored, with a warning, if an end that was recorded later takes
  effect before it. One that was recorded once the end was first known, for that person and plan,
  stands.
- A correction that moves an end from on or after a renewal's effective date to before it counts, for
  that renewal, as recorded on the correction's day. An end that was already before the renewal keeps
  the day that it was first known.
- A `hire` between the end and an `enroll`, on any plan, only saves an `enroll` that was recorded on
  or after the hire's effective date. It never saves the renewal of a dependent who was dropped.
  With no `hire` between, a renewal stands if the person is already back on that plan.
- An end that's backdated to before someone's only `enroll` overrules it too, with the warning, so
  every month is claimed.
- Dependents stay on file until they're dropped, so they come back with a rehire.
- A dependent added with the same effective date as a `hire` or `enroll` starts with the employee,
  unless that enrollment is ignored.
- One who's added with a `hire` gets none of the days left from coverage that had ended by then, on
  any plan, and waits for the employee's new coverage on that plan. One who was already on file keeps
  the days that they had. A finding's note only cites that wait if there were days left.
- Someone who leaves before their coverage begins is never covered. A dependent who's dropped on a
  day when the employee isn't covered doesn't get the rest of that month.
- A prorated month is rounded once, with half a cent going up.
- A cutoff day beyond a month's end means its last day. A birthday on 29 February falls on the 28th
  in other years.
- A deadline isn't moved for weekends or holidays. One after the year 9999 is left blank, and its
  credit is recoverable.
- `--today` moves the deadlines' countdown and the days waiting, and dates what `--ask` prints. It
  hides no bill or change that's dated later, but a request that was sent later stops the run.
- Any date under `closed` closes a request, even one that's after today or before `sent`.
- A request may give an id or a plan as `--ask` prints it, with the `'` that stops a spreadsheet from
  running it as a formula, or with U+FFFD for a control character.
- A request stops the run if it could be for either of two ids, or two plans, that differ only in a
  control character. That's so even if `--ask` printed it.
- A request for a month that's correct, or that has no finding, isn't listed. It can still get a
  warning.
- In `--csv`, a partly requested credit keeps its status, and `difference` is still the whole credit.
- A finding's note cites the family's latest change up to the end of its month. It skips a renewal,
  and an end after which the person was still covered.
- A control character in a cell, even a line break, is printed as U+FFFD, in the CSV too.
