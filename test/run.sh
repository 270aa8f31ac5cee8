#!/bin/sh
# Runs the built program, $PROGRAM, in an empty folder.
set -e

printf 'invoice,bill_month,employee,plan,coverage_month,amount\n1,2026-01,E1,PPO,2026-01,5\n' > bill
"$PROGRAM" bill > out
grep -q 'Billed 5.00' out
