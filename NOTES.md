# Notes

## Open questions
There are none.

## Rules that must always hold
1. Every cent I was billed is assigned to exactly one person and coverage month, or is listed as
   unidentified. None is lost, and none is counted twice.
2. A correction counts against the month that it concerns, whichever bill it came on. A month's share
   of a range counts just as a line of that amount would, for that month and on the same bill, and
   has that month's deadline.
3. I'm never told to claim more than I was overcharged, and an error that a correction has settled
   is off the claim list.
4. What isn't requested of a credit is shown as recoverable up to and including its deadline, and
   apart from those after it.
5. The proper tier and premium follow what really happened, however late it was recorded.
6. Someone whose premium was due and who wasn't billed is always listed.
7. A renewal from before someone left never covers them just because they were rehired later, and a
   dependent who's new with a rehire gets none of the old coverage.
8. Moving an end past a renewal, to before it, treats that renewal as voiding and re-entering the
   end would.
9. I'm never shown a claim that rests on a repeated line without a warning.
10. A history or a bill that contradicts itself, in the ways given here or in README.md, gives no
    report.
11. Each overbilled cent is in exactly one section of credits. A cent that an open, timely request
    covers is never shown as expired, and no other cent is shown as requested. No request changes
    what's billed or due.
12. If I give back what `--ask` printed, with the same other inputs, there's nothing left to ask for.
13. Adding a plan to the rules changes no answer, if no other file names it.

## Other rules

### Bills and findings
- **Amounts.** An amount or a premium is at most a billion dollars, in whole cents. A request's
  `billed` may be more, as it's the sum of a month's lines. An unreadable amount or bill month stops
  the run, as does a bill file with no lines.
- **Ranges.** A range of one month is read and shown as that month alone, with its deadline even if
  it's unidentified. But it isn't a repeat of a line that's written with just the month. A longer
  range whose employee or plan can't be identified is one whole line, with no deadline.
- **Months that aren't judged.** Their lines are still assigned, and are listed as not checked, with
  their deadline. Even a late charge for someone who had left isn't claimed or shown as about to
  expire.
- **Each plan and month is judged apart.** Being billed on the wrong plan shows as a credit on one
  and as missing on the other, and an undercharge is never set against a credit.
- **Only a wrong amount is reported,** and not a wrong tier at the right price. A dependent who's
  left off a bill shows as the employee being underbilled. Someone unbilled whose premium is zero
  isn't reported.
- **A finding's note** cites the family's latest change up to the end of its month. It skips a
  renewal, and an end after which the person was still covered.

### The history
- **Names.** Ids and plans have to match exactly. Employees' and dependents' names ignore case and
  spacing, and "LEE, ANN" matches "Ann Lee". Any name that the history has used for an employee
  counts, even on a row that was corrected. One on a `void`, or on a row that it withdraws, only
  counts if no other row names that employee. The name that's printed is the one recorded last, and
  on one day, the lowest in the file. But it's never a row's name if a correction of that row, or of
  its correction, gives one.
- **Corrections.** A row can replace one of the same employee's that was recorded on the same day or
  before, wherever it is in the file. Replacing a row twice, or in a circle, stops the run.
- **Order.** Changes with the same effective date apply in the order that they were recorded, and
  then in the file's order. A correction keeps the old row's turn, unless it alters the kind of
  change, the person, the plan or the effective date.
- **Starts and ends.** A dependent who's added with the same effective date as a `hire` or an
  `enroll` starts with the employee, unless that enrollment is ignored. Someone who leaves before
  their coverage begins is never covered. A dependent who's dropped on a day when the employee isn't
  covered doesn't get the rest of that month.
- **Renewals.** Repeating `enroll` or an `add_` is a renewal. A later-recorded end overrules a first
  `enroll` or `add_` just as it does a renewal, with the same warning, so every month is claimed.
  A row stands if it was recorded once the end was first known, for that person and plan. For that,
  an end that a correction moves to before the row counts from the correction's day, and one that
  was already before it keeps the day that it was first known. With no `hire` between the two,
  a renewal also stands if the person is already back on that plan.
- **Rehires.** A rehire on any plan can save an `enroll`, but it never saves the renewal of a
  dependent who was dropped. Dependents stay on file until they're dropped, so they come back with
  a rehire. One who's added with a `hire` gets none of the days left from coverage that had ended by
  then, on any plan, and waits for the employee's new coverage on that plan. That includes one who's
  on file, and is added again before their own start has come. A finding's note only cites that wait
  if there were days left.
- **Contradictions.** Besides those in README.md, a `hire` of someone who's enrolled stops the run,
  and so do two dependents of one employee with the same name at the same time, on any plans.
  - Whether an end is "the only end" that overrules a row is judged for each plan, so an add for
    every plan can be called off by one drop for each.
  - An employee whose only `enroll` on a plan is ignored hasn't joined it. So a `drop_dependent` that
    names that plan stops the run until it's voided.
  - A child's `born` on a renewal also counts for the rows that it renews. An add that's ignored for
    one plan is still checked against `born` if it stands on another that the employee joins.
  - A plan that none of an employee's rows names, replaced and voided ones aside, has no bearing on
    whether their history is refused. If they name none, they're checked as if there were one plan,
    which no row has ever named.

### Dates and premiums
- **Rounding.** A prorated month is rounded once, with half a cent going up.
- **Short months.** A cutoff day beyond a month's end means its last day. A birthday on 29 February
  falls on the 28th in other years.
- **Deadlines.** The lookback runs from the coverage month, and not from the bill that made the
  charge, so a late charge can already be past its deadline. Weekends and holidays count as any other
  day. A deadline after the year 9999 is left blank, and its credit is recoverable.
- **`--today`** also sets the days waiting. Bills and changes that are dated after it still count.

### Requests and output
- **Closing.** Any date under `closed` closes a request, even one that's after today or before `sent`.
- **Awkward characters.** A control character in a cell, even a line break, is printed as U+FFFD, in
  the CSVs too. A request may give an id or a plan as `--ask` prints it, with U+FFFD or with the `'`
  that stops a spreadsheet from running it as a formula. It stops the run if it could be for either
  of two ids, or two plans, that differ only in a control character, even if `--ask` printed it.
- **Listing.** A request for a month that's correct, or that has no finding, isn't listed, though it
  can get a warning. In `--csv`, a partly requested credit is `recoverable` or `expired`, and its
  `difference` is the whole credit.
