# Reviews
Bugs 1 to 6 below have since been fixed. Bug 7 is open.

## 2027-01-07, at ff64e40
Three bugs, all in how the history is used. I found none in ranges, netting, deadlines or requests.

I tried odd amounts, months, ranges and rules; CR, BOM, short and long rows; control characters and
formulas; files that were cut short, joined, linked or piped back in; and corrections, voids and
renewals that meet. On 300 drawn bills, ranges gave the same findings as lines split by hand, and
giving back `--ask` left nothing to ask for. 10,000 families with ten years of renewals and 480,000
bill lines took 12 to 24 seconds.

Each bug below uses example/rules.json, `--today 2027-02-10` and these bills:

    invoice,bill_month,employee,plan,coverage_month,amount
    1,2026-12,E1,PPO,2026-12,600
    2,2027-01,E1,PPO,2027-01,600
    3,2027-02,E1,PPO,2027-02,600

### Bug 1: moving a leaving date to before a renewal covers the person for ever
Ann's contract runs to 31 January, so she renews for 1 January. Then she leaves on 15 December, and
her end is corrected as README.md says to.

    id,recorded,effective,employee,change,plan,replaces
    1,2025-11-14,2026-01-01,E1,enroll,PPO,
    2,2026-10-01,2027-01-31,E1,terminate,,
    3,2026-11-01,2027-01-01,E1,enroll,PPO,
    4,2026-12-16,2026-12-15,E1,terminate,,2

**Right:** 600 is recoverable for each of January and February, with a warning that the renewal is
ignored. README.md says so of "an end that was recorded later" and "takes effect before it", and
rule 5 in NOTES.md says that premiums follow what really happened. NOTES.md does let a renewal stand
if it was "recorded once the end was first known". But the end that was known then came after the
renewal, and both versions of it have her gone by February.

**Seen:** all three months are `correct`, with no warning, so 1,200 is lost, and 600 more each month.
Without row 4, February is recoverable: leaving earlier takes a credit away. Voiding row 2 and adding
a new end gives the right answer. A `drop_dependent` that's moved in this way brings the spouse back.

### Bug 2: an ignored renewal lets two ends through, and a false claim is made
Ann's last day was entered as 15 November, and then again as 10 December, without `replaces`.

    id,recorded,effective,employee,change,plan,replaces
    1,2025-11-14,2026-01-01,E1,enroll,PPO,
    2,2026-11-01,2027-01-01,E1,enroll,PPO,
    3,2026-11-20,2026-11-15,E1,terminate,,
    4,2026-12-12,2026-12-10,E1,terminate,,

**Right:** exit 2 and no report. Row 4 is "an end for someone who isn't enrolled" (NOTES.md, and its
rule 9). Without row 2, the run does stop, with "E1 isn't enrolled on 2026-12-10".

**Seen:** exit 0, and `--ask` asks for December's 600, which was due if row 4 is right. The only
warning is that the renewal is ignored because of row 4, which reads as if that end had been used.
Two `drop_dependent` rows and a spouse's renewal do the same.

### Bug 3: a name that was corrected is still printed, if the correction is above it
    id,recorded,effective,employee,name,change,plan,replaces
    3,2026-11-20,2026-11-15,E1,Ann Lee,terminate,,2
    2,2026-11-20,2026-11-15,E1,Bo Kim,terminate,,
    1,2025-11-14,2026-01-01,E1,Ann Lee,enroll,PPO,

**Right:** E1 is Ann Lee, as she is with the rows reversed. README.md allows rows in any order, and
NOTES.md lets a row replace one from the same day "wherever it is in the file".

**Seen:** the report, `--csv` and `--ask` call E1 Bo Kim, so the insurer is asked for a credit under
someone else's name. The amounts are right.

### For the owner to decide
I saw each of these. They may be deliberate, but each can hide a credit or invent one, and none
gives a warning.

Not in README.md or NOTES.md:
- **An invoice that's reissued under a new number** counts twice, and `--ask` asks for everyone's
  premium back. Repeats are only looked for within an invoice.
- **A spouse who's added to a plan that the employee never joins** isn't covered, so 650 a month is
  claimed. The same slip in a drop stops the run.
- **A drop that names a plan which the employee has left** leaves the spouse on their present plan.
- **A child who's renewed under another spelling** ("Kit A. Fox", with the same `born`) stays covered
  after "Kit Fox" is dropped.
- **Voiding a correction** doesn't bring back the row that it replaced, and nor does voiding a void.
  If that row was a `terminate`, the employee is covered for ever.
- **An invoice with only a fee** makes its month judged, so everyone is missing from that month.
- **`--history` given twice** uses the last file alone, though `--requests` takes several.

Limits that are already named there:
- **A renewal that's recorded after a leaving date, or on the same day,** stands. So renewing
  everyone in November covers for ever someone who gave notice in October. Correcting an ignored
  renewal does the same, and its warning goes away.
- **One credit for months that differ** is asked for again in part. After charges of 600 and 660,
  and -1,260 for both, `--ask` asks for 30 that has come back. An odd cent can do the same.
- **A credit that's paid and then charged again** shows as requested, so `--ask` leaves it out while
  its deadline passes.
- **A change of plan with no `terminate`** makes both plans due, so paying for both looks correct.

## 2027-01-07, at 0fda81b
Four more bugs, all in how the history is used. The code hasn't changed, so those above still stand.

I looked where the first review didn't: plans that nobody joins, changes of plan, rehires with
dependents, time zones, extreme options and rules, odd headings and quotes, a second request for one
month, lost output, and many plans with a long history. On 4,000 drawn histories, shuffling the rows
changed no premium, a void matched deleting its row, and a row that was ignored for a plan had no
effect on it. Nothing panicked.

Bugs 4, 5 and 7 use example/rules.json, `--today 2027-02-10` and these bills:

    invoice,bill_month,employee,plan,coverage_month,amount
    1,2026-12,E1,PPO,2026-12,1250
    2,2027-01,E1,PPO,2027-01,1250
    3,2027-02,E1,PPO,2027-02,1250

### Bug 4: a plan that nobody is on lets two drops through, and false claims are made
Add a plan HMO to the rules, with any rates. Sam's last day was entered as 15 November, and then
again as 10 January, without `replaces`. Unlike bug 2, this needs no renewal.

    id,recorded,effective,employee,change,plan,dependent
    1,2025-11-14,2026-01-01,E1,enroll,PPO,
    2,2025-11-14,2026-01-01,E1,add_spouse,,Sam
    3,2026-11-20,2026-11-15,E1,drop_dependent,PPO,Sam
    4,2027-01-12,2027-01-10,E1,drop_dependent,,Sam

**Right:** exit 2 and no report. E1 only ever joins the PPO, so row 4 is "an end for someone who
isn't enrolled" (NOTES.md, and its rule 9). Without the HMO in the rules, the run does stop, with
"Sam isn't enrolled on 2027-01-10". So it does if rows 3 and 4 swap their `plan` cells.

**Seen:** exit 0 with no warning. `--ask` asks for 650 for each of December and January, which were
due if row 4 is right.

### Bug 5: a spouse who's added with a rehire is charged for during the waiting period
Ann leaves on 3 December, so she's covered alone to the month's end. She's rehired on the 14th and
adds Sam. Her new coverage starts on 1 February.

    id,recorded,effective,employee,change,plan,dependent
    1,2025-11-14,2026-01-01,E1,enroll,PPO,
    2,2026-12-03,2026-12-03,E1,terminate,,
    3,2026-12-14,2026-12-14,E1,hire,PPO,
    4,2026-12-14,2026-12-14,E1,add_spouse,,Sam

**Right:** 600 is due for December, and 650 is recoverable. NOTES.md says that a dependent who's
added with a `hire` "starts with the employee", which is 1 February. The rule for spouses would give
1 January. Adding Sam on the 13th or the 15th does give 650.

**Seen:** "Sam covered from 2026-12-14", with 977.42 due and only 272.58 recoverable. With
`whole_month`, December is `correct` and all 650 is lost. There's no warning.

### Bug 6: plans that nobody is on turn two seconds into two minutes
Take 10,000 employees, each with an `enroll` on the PPO, an `add_spouse` and two `add_child` rows on
every 1 January from 2017 to 2026. Leave the dependents' `plan` blank, as example/history.csv does.
Bill each 1,800 a month for 2026, and give the rules 600 unused plans, as test/large.sh does.

**Right:** a few seconds. It takes 2 without the unused plans, and 3 with them if the dependents'
rows name the PPO. test/large.sh is there to rule out "work that grows with the unused plans".

**Seen:** 124 and 127 seconds in two runs. With 30 unused plans it's 6, so few employers will meet it.

### Bug 7: an employee's own `born` stops the run, with a message about a dependent
    id,recorded,effective,employee,change,plan,born
    1,2025-11-14,2026-01-01,E1,enroll,PPO,1980-01-02
    2,2026-11-14,2027-01-01,E1,enroll,PPO,1980-02-01

**Right:** a report. Repeating `enroll` is a renewal, an employee's birthday affects no premium, and
neither README.md nor NOTES.md calls this a contradiction. If the owner wants it refused, the message
has to say that the dates differ.

**Seen:** exit 2, with "line 3: E1 has another dependent called " and no name. E1 has no dependents.

### For the owner to decide
I saw each of these, and none is in the first review's list. They may be deliberate.

These can hide a credit or invent one, with no warning:
- **A change of plan brings back an ex-spouse** who was added with a blank `plan` and dropped from
  the only plan that the family had then. Paying 650 a month for them looks correct.
- **Closing the first of two requests** leaves its part requested. `--ask` asks for 650, and later
  for 600 more. Once the first is closed, all 1,250 is requested, and the 650 isn't asked for again
  before its deadline. The second row's `billed` and `due` cover it, though its `credit` doesn't.
- **A dependent who's added under a mistyped id** (`e1` for `E1`) isn't covered, so 650 a month is
  claimed. A `terminate` with that slip would stop the run.
- **A bill line with one employee's id and another's name** goes to the id. That employee's extra
  600 is claimed, and the other is missing. The name on the line is shown nowhere.
- **A new year's rates that were left out of the rules** make the increase a credit, which `--ask`
  asks for.
- **A misspelled optional heading** is ignored. Under `replace`, a correction of a start date is
  read as a renewal, and the old date stands.
- **Two slips in a bill that's typed by hand still make valid CSV.** With a spare column at the end,
  an unquoted `1,250.00` is read as 1.00. A ditto mark (`"`) under `name` on two lines joins them, so
  the first one's amount is in no total.
- **If standard error can't be written,** `--ask` loses its warnings, even of repeats, and exits
  with 0. README.md gives 3 for lost output.

These show in the report, but still cost the user:
- **Voiding a row with a mistyped id,** and entering it again, leaves two employees with that name.
  Every bill line that has only the name is then unidentified, and she's listed as missing.
- **A quarterly bill** is only judged for its first month. The other two are "not checked", so for
  someone who has left they're never claimed or shown as about to expire.
