# Reviews

## 2027-01-07, at ff64e40
Three bugs, all in how the history is used. I found none in ranges, netting, deadlines or requests.

I tried odd amounts, months, ranges and rules; CR, BOM, short and long rows; control characters and
formulas; files that were cut short, joined, linked or piped back in; and corrections, voids and
renewals that meet. On 300 drawn bills, ranges gave the same findings as lines split by hand, and
giving back `--ask` left nothing to ask for. 10,000 families with ten years of renewals and 480,000
bill lines took 12 to 24 seconds.

Each bug below uses example/rules.json, `--today 2027-02-10` and these bills:

    invoice,bill_month,employee,plan,coverage_month,amount
    1,2026-12,E1,PPO,2026-12,600
    2,2027-01,E1,PPO,2027-01,600
    3,2027-02,E1,PPO,2027-02,600

### Bug 1: moving a leaving date to before a renewal covers the person for ever
Ann's contract runs to 31 January, so she renews for 1 January. Then she leaves on 15 December, and
her end is corrected as README.md says to.

    id,recorded,effective,employee,change,plan,replaces
    1,2025-11-14,2026-01-01,E1,enroll,PPO,
    2,2026-10-01,2027-01-31,E1,terminate,,
    3,2026-11-01,2027-01-01,E1,enroll,PPO,
    4,2026-12-16,2026-12-15,E1,terminate,,2

**Right:** 600 is recoverable for each of January and February, with a warning that the renewal is
ignored. README.md says so of "an end that was recorded later" and "takes effect before it", and
rule 5 in NOTES.md says that premiums follow what really happened. NOTES.md does let a renewal stand
if it was "recorded once the end was first known". But the end that was known then came after the
renewal, and both versions of it have her gone by February.

**Seen:** all three months are `correct`, with no warning, so 1,200 is lost, and 600 more each month.
Without row 4, February is recoverable: leaving earlier takes a credit away. Voiding row 2 and adding
a new end gives the right answer. A `drop_dependent` that's moved in this way brings the spouse back.

### Bug 2: an ignored renewal lets two ends through, and a false claim is made
Ann's last day was entered as 15 November, and then again as 10 December, without `replaces`.

    id,recorded,effective,employee,change,plan,replaces
    1,2025-11-14,2026-01-01,E1,enroll,PPO,
    2,2026-11-01,2027-01-01,E1,enroll,PPO,
    3,2026-11-20,2026-11-15,E1,terminate,,
    4,2026-12-12,2026-12-10,E1,terminate,,

**Right:** exit 2 and no report. Row 4 is "an end for someone who isn't enrolled" (NOTES.md, and its
rule 9). Without row 2, the run does stop, with "E1 isn't enrolled on 2026-12-10".

**Seen:** exit 0, and `--ask` asks for December's 600, which was due if row 4 is right. The only
warning is that the renewal is ignored because of row 4, which reads as if that end had been used.
Two `drop_dependent` rows and a spouse's renewal do the same.

### Bug 3: a name that was corrected is still printed, if the correction is above it
    id,recorded,effective,employee,name,change,plan,replaces
    3,2026-11-20,2026-11-15,E1,Ann Lee,terminate,,2
    2,2026-11-20,2026-11-15,E1,Bo Kim,terminate,,
    1,2025-11-14,2026-01-01,E1,Ann Lee,enroll,PPO,

**Right:** E1 is Ann Lee, as she is with the rows reversed. README.md allows rows in any order, and
NOTES.md lets a row replace one from the same day "wherever it is in the file".

**Seen:** the report, `--csv` and `--ask` call E1 Bo Kim, so the insurer is asked for a credit under
someone else's name. The amounts are right.

### For the owner to decide
I saw each of these. They may be deliberate, but each can hide a credit or invent one, and none
gives a warning.

Not in README.md or NOTES.md:
- **An invoice that's reissued under a new number** counts twice, and `--ask` asks for everyone's
  premium back. Repeats are only looked for within an invoice.
- **A spouse who's added to a plan that the employee never joins** isn't covered, so 650 a month is
  claimed. The same slip in a drop stops the run.
- **A drop that names a plan which the employee has left** leaves the spouse on their present plan.
- **A child who's renewed under another spelling** ("Kit A. Fox", with the same `born`) stays covered
  after "Kit Fox" is dropped.
- **Voiding a correction** doesn't bring back the row that it replaced, and nor does voiding a void.
  If that row was a `terminate`, the employee is covered for ever.
- **An invoice with only a fee** makes its month judged, so everyone is missing from that month.
- **`--history` given twice** uses the last file alone, though `--requests` takes several.

Limits that are already named there:
- **A renewal that's recorded after a leaving date, or on the same day,** stands. So renewing
  everyone in November covers for ever someone who gave notice in October. Correcting an ignored
  renewal does the same, and its warning goes away.
- **One credit for months that differ** is asked for again in part. After charges of 600 and 660,
  and -1,260 for both, `--ask` asks for 30 that has come back. An odd cent can do the same.
- **A credit that's paid and then charged again** shows as requested, so `--ask` leaves it out while
  its deadline passes.
- **A change of plan with no `terminate`** makes both plans due, so paying for both looks correct.
