# Notes

## Open questions
- SPEC.md gives no file formats. Bills and history are CSV, and the insurer's rules are JSON.
- Does the lookback run from the coverage month, or from the bill that made the charge? It runs
  from the coverage month, so a late charge for an old month can already be past its deadline.
- Is someone who is billed, but is nowhere in the history, overbilling? It may just be a wrong id,
  so the line is listed as unidentified and isn't claimed.
- How is one correction for several months shared among them? It isn't guessed at: it's listed as
  unidentified until the user splits it into a line for each month.

## Rules that must always hold
1. Every cent I was billed is assigned to exactly one person and coverage month, or is listed as
   unidentified. None is lost, and none is counted twice.
2. A correction counts against the month that it concerns, whichever bill it came on.
3. I'm never told to claim more than I was overcharged, and an error that a correction has settled
   is off the claim list.
4. A credit is shown as recoverable up to and including its deadline, and apart from those after it.
5. The proper tier and premium follow what really happened, however late it was recorded.
6. Someone who should be covered and isn't being billed is always listed.
