#!/bin/sh
# A large employer: 10,000 employees on two plans, and two years of bills (about 500,000 lines).
# Every tenth employee left in June 2026, was billed to December, and was credited for July alone.
# The insurer has 600 more plans, which nobody is on.
set -e

# A run takes a few seconds of CPU. Work that grows with the unused plans takes over a minute.
ulimit -t 60

unused=$(for plan in $(seq 600); do
  echo "{ \"plan\": \"P$plan\", \"from\": \"2025-01\","
  echo '"employee": 1, "employee_spouse": 2, "employee_children": 2, "family": 3 },'
done)

cat > rules.json <<END
{
  "waiting_days": 0,
  "starts": { "hire": "same_day", "spouse": "same_day", "child": "same_day" },
  "ends": "end_of_month", "partial_months": "daily",
  "lookback": { "months": 2 }, "lookback_from": "month_end",
  "rates": [
    $unused
    { "plan": "A", "from": "2025-01",
      "employee": 50, "employee_spouse": 100, "employee_children": 90, "family": 150 },
    { "plan": "B", "from": "2025-01",
      "employee": 50, "employee_spouse": 100, "employee_children": 90, "family": 150 }
  ]
}
END

awk 'BEGIN {
  print "recorded,effective,employee,change,plan,dependent" > "history.csv"
  print "invoice,bill_month,employee,plan,coverage_month,amount" > "bills.csv"
  for (e = 0; e < 10000; e++) {
    start = "2025-01-01,2025-01-01,E" e
    print start ",hire,A,\n" start ",hire,B,\n" start ",add_spouse,,Sam" > "history.csv"
    for (m = 0; m < 24; m++) {
      month = sprintf("%d-%02d", 2025 + int(m / 12), m % 12 + 1)
      for (p = 0; p < 2; p++) print m "," month ",E" e "," (p ? "A" : "B") "," month ",100" > "bills.csv"
    }
    if (e % 10 == 0) {
      print "2026-12-01,2026-06-15,E" e ",terminate,," > "history.csv"
      print "23,2026-12,E" e ",A,2026-07,-100\n23,2026-12,E" e ",B,2026-07,-100" > "bills.csv"
    }
  }
}'

check() { "$PROGRAM" --rules rules.json --history history.csv --today 2027-01-06 "$@" bills.csv; }

check > report
grep -q '^Total billed  *47,800,000.00$' report
grep -q '^Credits about to expire  *200,000.00$' report
grep -q '^Other recoverable credits  *200,000.00$' report
grep -q '^Credits beyond the lookback limit  *600,000.00$' report

check --csv > all.csv
test "$(wc -l < all.csv)" -eq 480001

# The 4,000 recoverable credits are asked for, and then there's nothing left.
check --ask > asked.csv
test "$(wc -l < asked.csv)" -eq 4001
check --requests asked.csv --ask > again.csv
test "$(wc -l < again.csv)" -eq 1

# One expired credit was also requested in time, by 200,000 requests that overlap and leave a cent.
awk 'BEGIN {
  print "sent,employee,plan,coverage_month,billed,due"
  for (n = 0; n < 200000; n++) {
    cents = 1 + n * 7919 % 9998
    printf "2026-09-01,E0,A,2026-08,%.2f,%.2f\n", (cents + 2) / 100, cents / 100
  }
}' > many.csv
check --requests asked.csv --requests many.csv > report
grep -q '^Requested and overdue  *99.99$' report
grep -q '^Requested and waiting  *400,000.00$' report
grep -q '^Credits beyond the lookback limit  *599,900.01$' report

# Each charge is for its whole year instead. A month's 12 shares come to the same 100, so the same
# credits are asked for.
awk -F, -v OFS=, '$6 == 100 {
  year = substr($5, 1, 4)
  $6 = $5 == year "-12" ? 144 : 96
  $5 = year "-01 to " year "-12"
} 1' bills.csv > ranges.csv
"$PROGRAM" --rules rules.json --history history.csv --today 2027-01-06 --ask ranges.csv > shared.csv
test "$(grep -c '(share of 144.00 for 2026-01 to 2026-12)' shared.csv)" -eq 4000
cut -d, -f1-11 asked.csv > expected
cut -d, -f1-11 shared.csv | tr -d '"' | cmp expected -  # A row with a ; has every cell quoted.

# The last invoice is pasted twice. Its 22,000 lines add 1,800,000.
grep '^23,' bills.csv > pasted
cat pasted >> bills.csv
check > report
grep -q '^Warning: invoice 23 has repeated lines (22000, starting at bills.csv:482002)' report
grep -q '^Total billed  *49,600,000.00$' report

# Each family renews for ten years, and its dependents' rows have a blank plan.
awk 'BEGIN {
  print "recorded,effective,employee,change,plan,dependent"
  for (e = 0; e < 10000; e++) for (year = 2017; year <= 2026; year++) {
    row = year "-01-01," year "-01-01,E" e
    print row ",enroll,A,\n" row ",add_spouse,,Sam\n" row ",add_child,,Kit\n" row ",add_child,,Lou"
  }
}' > history.csv
grep -e '^invoice,' -e '^22,2026-11,E[0-9]*,A,' bills.csv > november.csv
"$PROGRAM" --rules rules.json --history history.csv --today 2027-01-06 november.csv > report
grep -q '^Underbilled, or a dependent is missing  *500,000.00$' report
