# Benefits Bill Check

`billcheck` compares an insurer's monthly bills with an employer's enrollment history. It works out
each employee's proper tier and premium, nets every correction against the month it concerns, and
lists overbilling with the deadline for each credit, people missing from coverage, and whatever it
couldn't identify.

    stet build
    cd example
    ../tmp/main --rules rules.json --history history.csv --today 2027-01-06 bill-*.csv

That prints [example/report.txt](example/report.txt). Give it all of one insurer's bills, up to the
latest, since any of them may hold a correction.

- `--today DATE` counts deadlines from that day, and not from the local date.
- `--soon DAYS` says how near a deadline is "about to expire". It's 30 by default.
- `--csv` prints a row for every employee, plan and month, and for every unidentified line. Its
  `billed` column adds up to the bills' total. Warnings then go to standard error.

It exits with 0 if it made a report, whatever that found, 2 for bad input, and 3 if output was lost.

## The files
CSV files are UTF-8, with a header. Columns may be in any order and case, and others are ignored.
Dates look like 2026-10-31, and months like 2026-10.

### Bills
| Column | Holds |
|-|-|
| `invoice` | The invoice's number. A file may hold several, but none may be in two files. |
| `bill_month` | The month that the bill is for, even if it was sent earlier. |
| `employee` | The id in the history. If it's blank, the line is matched by `name`. |
| `plan` | The plan's name in the rules. |
| `coverage_month` | The month that this line concerns. For a correction, that's an earlier one. |
| `amount` | Such as `600`, `$1,250.00`, `-600.00` or `(600.00)`. A credit is negative. |
| `name`, `tier` | Optional. The tier is only quoted in the report, as amounts are what's compared. |

Leave out totals, payments and balances brought forward, or they'll be listed as unidentified.

### History
Each row is one change, in any order. It needs `recorded` (when it was entered), `effective` (when
it happened), `employee`, `change` and `plan`. `name`, `dependent`, `born`, `id` and `replaces` are
optional columns. A blank `plan` means every plan, but `hire` and `enroll` have to name one.

| `change` | Means |
|-|-|
| `hire` | Coverage starts after the waiting period, by the rule for hires. |
| `enroll` | Coverage starts on that very day, as at open enrollment or a change of plan. |
| `terminate` | That's the last day, and coverage ends by the rule for ends. |
| `add_spouse`, `add_child` | `dependent` joins, by the rule for them. With an age limit, a child needs `born`. |
| `add_disabled_child` | The same, with no age limit. |
| `drop_dependent` | `dependent` leaves, by the rule for ends. |
| `void` | Withdraws the row whose id is in `replaces`. |

To correct a row, add a new one with the old row's `id` under `replaces`.

### Rules
See [example/rules.json](example/rules.json). Only `child_age_limit` and `employee_child` are optional.

| Field | Holds |
|-|-|
| `waiting_days` | Days from being hired to being eligible. |
| `starts` | For each of `hire`, `spouse` and `child`: `same_day`, `first_of_month_on_or_after` or `first_of_next_month`. |
| `ends` | `same_day` or `end_of_month`. |
| `partial_months` | `daily` prorates by the month's real days. `whole_month` charges in full for the dearest tier held on any day. `{"cutoff_day": 15}` charges in full for the tier held on that day, or nothing. |
| `child_age_limit` | A child is covered until the day before this birthday, or with `end_of_month`, through its month. |
| `lookback` | `{"days": 60}` or `{"months": 2}`: how long a credit can be requested for. |
| `lookback_from` | `month_start` or `month_end`, of the coverage month. |
| `rates` | For each `plan`, and `from` each month, the premiums for `employee`, `employee_spouse`, `employee_children` and `family`. Add `employee_child` if one child costs less than several. |

## What's proved, and what's only tested
Proved, for any bill lines once they've been read and matched to people:
- Every cent is in exactly one finding for an employee, plan and month, or is unidentified.
- A matched line counts against the coverage month that it names. A finding's billed amount is the
  sum of all the lines for it, on whichever bills they came.
- A credit is exactly what was billed less what was due, and is never more than was billed. A month
  whose corrections bring it to what was due isn't claimed.
- A credit is recoverable up to and including its deadline, and expired after that.
- If a premium was due for a month whose bill was given, and nothing is left charged for it, the
  finding is "missing".
- Given the tier charged on each day, a month's price is within half a cent of the exact one, and a
  full month at one tier costs exactly its rate.

Only tested: reading the files, matching lines to people, working out who was covered on each day
and at which rate, and so what was due, the deadlines' dates, and the printed report and CSV. These
have example tests, and the CSV is compared with a separate day-by-day model on generated histories
and bills.
Half a million bill lines take about 2 seconds and 700 MB.

Checked at run time: totals never overflow silently.
