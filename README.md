# Benefits Bill Check

An insurer's monthly bill often charges for people who have left, and corrects earlier months. This
command, which calls itself `billcheck`, checks those bills against an employer's enrollment history.
It works out each employee's proper tier and premium, and nets every correction against the month it
concerns. Then it lists overbilling with the deadline for each credit, people missing from coverage,
and whatever it couldn't identify. It also writes your credit requests, and follows them until
they're paid.

## Checking the bills
It needs the insurer's rules, your enrollment history and the bills, which are described under
[The files](#the-files). These commands build it as `tmp/main`, and run it on the example:

    stet build
    cd example
    ../tmp/main --rules rules.json --history history.csv --today 2027-01-06 bill-*.csv

That prints [example/report.txt](example/report.txt). Give it all of one insurer's bills, up to the
latest, since any of them may hold a correction. Read the [limits](#limits) before you claim a credit.

- `--today DATE` counts deadlines from that day, and not from the local date.
- `--soon DAYS` says how near a deadline is "about to expire". It's 30 by default.
- `--csv` prints a row for every employee, plan and month, and for every unidentified line. Its
  `billed` column adds up to the bills' total. Warnings then go to standard error.
- `--ask` prints the credit requests to send, as CSV. Warnings go to standard error here too, and it
  can't be used with `--csv`.
- `--requests FILE` reads requests that you've sent. It may be given several times.
- `--chase DAYS` says how long a request may wait before it's overdue. It's 45 by default.

It exits with 0 if it made a report, whatever that found, 2 for bad input, and 3 if output was lost.
A closed pipe, as with `| head`, ends it quietly with 141.

## Asking for credits
In the same folder, the first of these commands writes the requests to send, and the second follows
them up:

    ../tmp/main --rules rules.json --history history.csv --today 2027-01-06 \
      --ask bill-*.csv > ../tmp/asked-01.csv
    ../tmp/main --rules rules.json --history history.csv --today 2027-01-20 \
      --requests ../tmp/asked-01.csv bill-*.csv

`--ask` has a row for each month's credit that's still recoverable and not wholly requested. `sent`
is today, and `credit` is the part that isn't requested yet. Send the file, keep it, and give it to
every later run with `--requests`. Save each `--ask` under a new name, since `>` empties a file
before it's read.

A request counts if it's open and was sent on or before its month's deadline. It covers the cents
between its own `due` and `billed`, for its employee, plan and month. The part of a credit that any
such request covers is requested, even after the deadline. The rest is recoverable or expired.

So requests overlap, and never add up. Say you asked for 1,250 down to 600, and were paid. If nothing
turns out to be due, the remaining 600 isn't requested.

Giving `--requests` changes the output in these ways:
- The report has two more sections, "Requested and overdue" and "Requested and waiting". The wait is
  from the earliest request that counts for some of the credit. A partly requested credit is in two
  sections, each with its own part.
- Each listed finding has a note of its requests, marked "(closed)" or "(late)" if they don't count.
- `--csv` has a last column, `requested`. A wholly requested credit has the status `requested`.
- An open request gets a warning, after all the others, if its month's bill wasn't given, or if more
  is now due than it says.

## The files
CSV files are UTF-8, with a header. Columns may be in any order and case, and others are ignored.
No two may have the same heading. Dates look like 2026-10-31, and months like 2026-10.

### Bills
| Column | Holds |
|-|-|
| `invoice` | The invoice's number. A file may hold several, but none may be in two files. |
| `bill_month` | The month that the bill is for, even if it was sent earlier. |
| `employee` | The id in the history. If it's blank, the line is matched by `name`. |
| `plan` | The plan's name in the rules. |
| `coverage_month` | The month that this line concerns, or a range of them. For a correction, that's earlier. |
| `amount` | Such as `600`, `$1,250.00`, `-600.00` or `(600.00)`. A credit is negative. |
| `name`, `tier` | Optional. The tier is only quoted in the report, as amounts are what's compared. |

A range is written just like `2026-11 to 2026-12`. It includes both, and may be 1 to 12 months long.
Any other is unidentified. The amount is shared equally, and the earliest months get any odd cents:
100.00 for three months is 33.34, 33.33 and 33.33. Each share counts as a line of its own would, and
is listed with the whole line:

    Billed on: invoice 11, 600.00; invoice 13, -600.00 as EE (share of -1,200.00 for 2026-11 to 2026-12)

An invoice has one bill month, and the run stops at the first line that differs from its invoice's
first.

A line is a repeat if an earlier line of its invoice has the same amount, and the same employee,
name, plan, tier and coverage month as written. It may be a real double charge, so it's counted.
Each invoice with repeats gets one warning, with their number and the first one's place. Only the
warnings about requests come later.

### Requests
What `--ask` printed will do, or you can write your own. A file may have no rows.

| Column | Holds |
|-|-|
| `sent` | The day that it was sent, which can't be after today. |
| `employee`, `plan` | The id in the history, and the plan's name in the rules. |
| `coverage_month` | The month that the credit is for. |
| `billed`, `due` | What was billed and due when you asked. `billed` is more, and `due` is at least 0. |
| `closed` | Optional. The day that it was refused, withdrawn or done with. Without one, it's open. |

### History
Each row is one change, in any order. It needs `recorded` (when it was entered), `effective` (when
it happened), `employee`, `change` and `plan`. `name`, `dependent`, `born`, `id` and `replaces` are
optional columns. `name` is the employee's, even on a row about a dependent. A blank `plan` means
every plan, but `hire` and `enroll` have to name one.

| `change` | Means |
|-|-|
| `hire` | Coverage starts after the waiting period, by the rule for hires. |
| `enroll` | Coverage starts on that very day, as at open enrollment or a change of plan. |
| `terminate` | That's the last day, and coverage ends by the rule for ends. |
| `add_spouse`, `add_child` | `dependent` joins, by the rule for them. With an age limit, a child needs `born`. |
| `add_disabled_child` | The same, with no age limit. |
| `drop_dependent` | `dependent` leaves, by the rule for ends. |
| `void` | Withdraws the row whose id is in `replaces`. |

A dependent who's added on the day of a `hire` starts with the employee's new coverage, and gets none
of the days left from the old coverage. One who was already on file keeps those days.

To correct a row, add a new one with the old row's `id` under `replaces`.

A renewal is ignored, with a warning, if an end that was recorded later takes effect before it. A
rehire in between only saves an `enroll` that was recorded on or after the hire's effective date.

A correction that moves an end to before a renewal, from on or after it, counts as a new end for that
renewal.

A history that contradicts itself stops the run, which names the row. That includes these, for which
rows that are replaced, voided or ignored don't count:
- An end for someone who isn't enrolled, unless it's the only end that overrules some `enroll` or
  `add_`, as when it calls off their first enrollment or their return.
- An `add_spouse` while a spouse with another name is still on a plan that the employee joins at
  some time. A drop with the same effective date as the add is in time.
- An `add_child` of someone who's still on such a plan as a disabled child. Drop them first. Going
  from `add_child` to `add_disabled_child` is allowed.
- A child, disabled or not, who's added with an effective date before their `born`.
- A `drop_dependent` that names a plan which the employee never joins.

### Rules
See [example/rules.json](example/rules.json). Only `child_age_limit` and `employee_child` are optional.

| Field | Holds |
|-|-|
| `waiting_days` | Days from being hired to being eligible. |
| `starts` | For each of `hire`, `spouse` and `child`: `same_day`, `first_of_month_on_or_after` or `first_of_next_month`. |
| `ends` | `same_day` or `end_of_month`. |
| `partial_months` | `daily` prorates by the month's real days. `whole_month` charges in full for the dearest tier held on any day. `{"cutoff_day": 15}` charges in full for the tier held on that day, or nothing. |
| `child_age_limit` | A child is covered until the day before this birthday, or with `end_of_month`, through its month. |
| `lookback` | `{"days": 60}` or `{"months": 2}`: how long a credit can be requested for. |
| `lookback_from` | `month_start` or `month_end`, of the coverage month. |
| `rates` | For each `plan`, and `from` each month, the premiums for `employee`, `employee_spouse`, `employee_children` and `family`. Add `employee_child` if one child costs less than several. |

## Limits
Most of these can hide a credit or invent one, and give no warning.

**Bills**
- An invoice that's reissued under a new number counts twice. Give only the new one.
- Totals, payments and balances brought forward are listed as unidentified. Leave them out.
- An invoice with only a fee makes its month judged, so everyone is missing from it. Give it along
  with that month's real bill.
- Only an invoice's one `bill_month` is judged, so nothing is claimed for the rest of a quarterly
  bill. Split it into an invoice for each month, each with its own number.
- A range is shared equally, so if its months really differ, even by a cent, some look overbilled.
  Give each month a line after a change of rates or tier, or a partial month.
- A line with one employee's id and another's name goes to the id. Check the ids if one person is
  billed twice and another is missing.
- With a spare column at the end, an unquoted `1,250.00` is read as 1.00, and ditto marks (`"`) on
  two lines join them. Quote such amounts, write names out, and check the total against the invoices.

**History**
- A renewal that's recorded once an earlier leaving date is on file, even on the same day, stands.
  Don't renew someone who has given notice, or else void the renewal.
- Correcting an ignored renewal, even its spelling, makes it stand. Leave it alone, or void it.
- Voiding a correction or a `void` doesn't bring back the row that it replaced. Enter that row again.
- `enroll` doesn't end another plan, so both are due. Add a `terminate` for the old plan.
- A drop that names a plan leaves the dependent on any other that they were added to, even one that
  the employee joins later. Leave `plan` blank when they leave the family.
- A dependent who's added under a mistyped employee id, or to a plan that the employee never joins,
  isn't covered. Before you claim for a dependent, check their row.
- A child who's renewed under another spelling is a second child, and stays covered when the first is
  dropped. Use one spelling.
- A dependent who's added a day or more after a rehire may get the days left from the old coverage.
  If they came with the rehire, give them its effective date.
- A voided row with a mistyped id still makes an employee of that name, so bill lines with only the
  name are unidentified. Delete both the row and its `void`, or put the id on those lines.
- Two different `born` dates on an employee's own rows can stop the run, with a misleading message
  about "another dependent called". Leave `born` blank on those rows.
- A misspelled optional heading is ignored, so under `replace`, a correction is read as a new row.
  Check the headings.
- If `--history` is given twice, only the last file is read. Keep the history in one file.

**Rules**
- Rates go on until later ones begin, so an increase that's left out looks like a credit. Add each
  new year's rates before you check its bills.

**Requests**
- A credit that's paid and then charged again shows as still requested. Close the old request, and it
  can be asked for again until its deadline.
- If you asked for a credit in two parts, closing the first leaves it requested, as the second row's
  `billed` and `due` span both. Change that row's `billed` or `due` to span only its own part.
- If standard error can't be written, `--ask` and `--csv` lose their warnings and still exit with 0.
  Read the warnings in the report before you send a request.

## What's proved, and what's only tested
A finding is the result for one employee, plan and month. The rules below are proved for any input,
with three gaps that they share:
- **Who was covered, and when, is only tested.** The proofs take each person's first and last days
  on each plan as given. If those are worked out wrongly from the history, so are the premiums and
  the credits.
- **Reading and printing are only tested.** The proofs start once the files have been read, and end
  before the report or a CSV is printed.
- **A finding only counts the lines that were identified,** and takes a range's months as equal. So
  a credit that came back on an unidentified line, or in a range of unequal months, may be claimed
  again.

These are proved of the bills:
- Every cent on the bills is in exactly one finding, or is unidentified.
- A coverage month is read if it's one month, or a range of 1 to 12 that's written as above. Nothing
  else is.
- A range's shares add up to its amount, differ by at most a cent, and never have the opposite sign.
  A credit of the same amount for the same months undoes each of them.
- A line goes to the employee with its id or, if that's blank, to the only one who has had its name.
  Which names they've had, and which spellings count as the same name, are only tested.
- A line is unidentified if there's no such employee, its plan isn't in the rules, or its coverage
  month can't be read. No other line is.
- A line counts against the plan and coverage months that it names. A finding's billed amount is the
  sum of its month's shares of all the lines for it, on whichever bills they came.
- An invoice with two bill months is refused. Which line is named is only tested.
- Every line that repeats another of the same invoice is found, and no other line is taken for a
  repeat. Warning of them is only tested.

These are proved of what's due:
- A month is judged if some line has it as its `bill_month`, and not otherwise. Each employee and
  plan with a day of coverage in such a month has a finding. If there are no rates for it, the run
  stops.
- Each day's tier follows from who's covered on it. What's due follows from those tiers, the plan's
  rates for that month and the rule for partial months, to the nearest cent. Picking a tier's
  premium out of the rates is only tested.
- A month costs no less than if all its days were like its cheapest, and no more than if all were
  like its dearest. A day without coverage costs nothing.
- If a premium was due for a month that's judged, and nothing is left charged for it, it's listed as
  missing.

These are proved of credits and requests:
- A credit is exactly what was billed less what was due, and is never more than was billed. A month
  whose corrections bring it to what was due isn't claimed.
- A finding's deadline is the last day that the lookback allows for its coverage month. What isn't
  requested of a credit is recoverable up to and including that day, and expired after it.
- A cent of a credit is requested if an open request that was sent in time covers it, and not
  otherwise. It counts once, however many do. No request changes what's billed or due.
- What's requested of a credit is either "overdue" or "waiting", by the date of the earliest request
  that counts for some of it. The rest is in exactly one of "about to expire", "other recoverable"
  and "beyond the lookback limit", by its deadline. Nothing else is in those five sections, and their
  totals add up to all that was overbilled in the months that are judged.
- The credits to ask for are those that are in time and have a cent that isn't requested, and no
  others. Once each has a request from today, with its billed and due, none are left. That `--ask`
  prints such requests, and that they read back the same, is only tested.
- Each section's total is the sum of the amounts in it. What's assigned and what's unidentified add
  up to the total billed.

These are only tested:
- Reading the files and the options, and passing them to the check. That includes refusing an
  invoice that's in two files.
- Turning the history into each person's first and last days: corrections and voids, the order of
  changes, ignored renewals, the waiting period, the age limit and refusing a contradiction. Each
  `starts` and `ends` rule is proved to give the right date, but not to be used for the right person
  and day.
- Whether a month that comes out right is listed as settled by a correction.
- Printing the report and the CSVs, with their names, tiers, notes and warnings, and an unidentified
  line's reason and deadline.

Each of those has example tests. The whole command is also run on generated histories, bills and
requests, and compared with a separate day-by-day model. Which change a note picks, the tier that's
quoted with an invoice, and the notes and warnings about requests only have the examples. That no
total overflows is checked at run time.

## Speed
Half a million bill lines take about 3 seconds and 700 MB, or 5 seconds with `--csv`. With a
request for every line, they take about 7 seconds and 1.1 GB. If every line is for 12 months, they
take about 9 seconds and 1.3 GB.

## Working on it
`stet prove --thorough` proves the claims, and `stet test --thorough --scripts` runs the tests.
[NOTES.md](NOTES.md) has the rules that must always hold, and the finer ones that aren't given here.

Start reading at `run` in src/main.stet. A module's tests are beside it, the whole command's are in
src/end_to_end/ with a file for each subject, and the model is src/model.tests.
