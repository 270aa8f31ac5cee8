// What a rehire does to old renewals, and to the family's days left from the old job.
import csv
import server/scenarios { CommandResult }
import ../main { run_on, with_hmo }
import ./printed { renewal_ignored }
import ./rows { ann_enrolled, ann_left, ann_renewed, billed_for_ann }

test "a rehire on another plan doesn't revive a renewal from before" with scenarios {
  rehired = "4,2026-12-20,2026-12-20,E1,Ann Lee,hire,HMO,,,"
  result = run_on(
    [ann_enrolled, ann_renewed, ann_left, rehired],
    [
      "4410,2027-01,E1,,PPO,,2027-01,600",
      "4411,2027-02,E1,,PPO,,2027-02,600",
      "4411,2027-02,E1,,HMO,,2027-02,400",
    ],
    rules: with_hmo(),
  )
  expect result == CommandResult {
    stdout: """
      Bills for 2027-01 to 2027-02, as of 2027-02-10
      Warning: {renewal_ignored}

      Assigned to a person and month  1,600.00
      Unidentified                        0.00
      Total billed                    1,600.00

      Credits about to expire                     0.00
      Other recoverable credits               1,200.00
      Credits beyond the lookback limit           0.00
      Missing from coverage                       0.00
      Underbilled, or a dependent is missing      0.00

      Other recoverable credits
      -------------------------
      Month    Employee    Plan  Billed   Due  Credit  Request by  Days left
      2027-01  E1 Ann Lee  PPO   600.00  0.00  600.00  2027-04-01         50
               Proper tier: none (terminated 2026-10-15, recorded 2026-10-20)
               Billed on: invoice 4410, 600.00
      2027-02  E1 Ann Lee  PPO   600.00  0.00  600.00  2027-04-29         78
               Proper tier: none (terminated 2026-10-15, recorded 2026-10-20)
               Billed on: invoice 4411, 600.00

      """,
  }
}

test "a rehire only skips the wait by a renewal recorded since the hire" with scenarios {
  history: List<Str> = [
    ann_enrolled,
    ann_renewed,
    ann_left,
    "4,2026-12-20,2026-12-20,E1,Ann Lee,hire,PPO,,,",
    "5,2025-11-14,2026-01-01,E2,Bo Kim,enroll,PPO,,,",
    "6,2026-11-02,2027-01-01,E2,Bo Kim,enroll,PPO,,,",
    "7,2026-12-18,2026-09-15,E2,Bo Kim,terminate,,,,",
    "8,2026-12-18,2026-11-02,E2,Bo Kim,hire,HMO,,,",
  ]
  bill: List<Str> = [
    "4410,2027-01,E1,,PPO,,2027-01,600",
    "4410,2027-01,E2,,PPO,,2027-01,600",
    "4410,2027-01,E2,,HMO,,2027-01,400",
  ]
  result = run_on(history, bill, "--csv", rules: with_hmo())
  expect result.stderr == "billcheck: warning: {renewal_ignored}\n"
  expect csv.rows(result.stdout, ',')[1..].map(cells => cells.join(",")) == [
    "recoverable,2027-01,E1,Ann Lee,PPO,none,600.00,0.00,600.00,2027-04-01,"
      + "invoice 4410, 600.00,not covered until 2027-02-01",
    "correct,2027-01,E2,Bo Kim,HMO,employee,400.00,400.00,0.00,2027-04-01,"
      + "invoice 4410, 400.00,covered from 2027-01-01, recorded 2026-12-18",
    "correct,2027-01,E2,Bo Kim,PPO,employee,600.00,600.00,0.00,2027-04-01,"
      + "invoice 4410, 600.00,covered from 2027-01-01, recorded 2026-11-02",
  ]
}

test "a spouse who's new with a rehire waits, and one on file keeps the days left" with scenarios {
  history: List<Str> = [
    "1,2025-11-14,2026-01-01,E1,Ann Lee,enroll,PPO,,,",
    "2,2026-12-03,2026-12-03,E1,Ann Lee,terminate,,,,",
    "3,2026-12-14,2026-12-14,E1,Ann Lee,hire,PPO,,,",
    "4,2026-12-14,2026-12-14,E1,Ann Lee,add_spouse,,Sam,,",
    "5,2025-11-14,2026-01-01,E2,Bo Kim,enroll,PPO,,,",
    "6,2025-11-14,2026-01-01,E2,Bo Kim,add_spouse,,Max,,",
    "7,2026-12-03,2026-12-03,E2,Bo Kim,terminate,,,,",
    "8,2026-12-14,2026-12-14,E2,Bo Kim,hire,PPO,,,",
    "9,2026-12-14,2026-12-14,E2,Bo Kim,add_spouse,,Max,,",
    "10,2025-11-14,2026-01-01,E3,Cy Fox,enroll,PPO,,,",
  ]
  bill: List<Str> = [
    "1,2026-12,E1,,PPO,,2026-12,600",
    "1,2026-12,E2,,PPO,,2026-12,1250",
    "1,2026-12,E3,,PPO,,2026-12,600",
    "2,2027-01,E3,,PPO,,2027-01,600",
    "3,2027-02,E1,,PPO,,2027-02,1250",
    "3,2027-02,E2,,PPO,,2027-02,1250",
    "3,2027-02,E3,,PPO,,2027-02,600",
  ]
  expect run_on(history, bill) == CommandResult {
    stdout: """
      Bills for 2026-12 to 2027-02, as of 2027-02-10

      Assigned to a person and month  6,150.00
      Unidentified                        0.00
      Total billed                    6,150.00

      Credits about to expire                 0.00
      Other recoverable credits               0.00
      Credits beyond the lookback limit       0.00
      Missing from coverage                   0.00
      Underbilled, or a dependent is missing  0.00

      """,
  }
}

test "a child who's added with a rehire on another plan gets none of the old one" with scenarios {
  history: List<Str> = [
    ann_enrolled,
    "2,2026-12-03,2026-12-03,E1,Ann Lee,terminate,,,,",
    "3,2026-12-14,2026-12-14,E1,Ann Lee,hire,HMO,,,",
    "4,2026-12-14,2026-12-14,E1,Ann Lee,add_child,,Kit,2020-01-01,",
  ]
  expect csv.rows(
    run_on(history, billed_for_ann[..1], "--csv", rules: with_hmo()).stdout,
    ',',
  )[1][..8].join(",") == "correct,2026-12,E1,Ann Lee,PPO,employee,600.00,600.00"
}

test "a rehire holds back a dependent who hasn't started, but not one who's added a day later"
    with scenarios {
  history: List<Str> = [
    "1,2025-11-14,2026-01-01,E1,Ann Lee,enroll,PPO,,,",
    "2,2026-12-03,2026-12-03,E1,Ann Lee,terminate,,,,",
    "3,2026-12-14,2026-12-14,E1,Ann Lee,hire,PPO,,,",
    "4,2026-12-15,2026-12-15,E1,Ann Lee,add_child,,Kit,2020-01-01,",
    "5,2025-11-14,2026-01-01,E2,Bo Kim,enroll,PPO,,,",
    "6,2026-12-02,2026-12-02,E2,Bo Kim,add_spouse,,Max,,",
    "7,2026-12-03,2026-12-03,E2,Bo Kim,terminate,,,,",
    "8,2026-12-14,2026-12-14,E2,Bo Kim,hire,PPO,,,",
    "9,2026-12-14,2026-12-14,E2,Bo Kim,add_spouse,,Max,,",
    "10,2025-11-14,2026-01-01,E3,Cy Fox,enroll,PPO,,,",
    "11,2026-12-14,2026-12-14,E3,Cy Fox,terminate,,,,",
    "12,2026-12-14,2026-12-14,E3,Cy Fox,hire,PPO,,,",
    "13,2026-12-14,2026-12-14,E3,Cy Fox,add_child,,Lou,2020-01-01,",
  ]
  bill: List<Str> = [
    "1,2026-12,E1,,PPO,,2026-12,1100",
    "1,2026-12,E2,,PPO,,2026-12,1250",
    "1,2026-12,E3,,PPO,,2026-12,1100",
  ]
  expect run_on(history, bill, "--csv") == CommandResult {
    stdout: """
      status,month,employee,name,plan,proper_tier,billed,due,difference,deadline,source,why
      "recoverable","2026-12","E1","Ann Lee","PPO","employee 14/31 + employee_child 17/31","1100.00","874.19","225.81","2027-03-01","invoice 1, 1,100.00","Kit covered from 2026-12-15, recorded 2026-12-15"
      recoverable,2026-12,E2,Bo Kim,PPO,employee,1250.00,600.00,650.00,2027-03-01,"invoice 1, 1,250.00",Max not covered until 2027-02-01
      recoverable,2026-12,E3,Cy Fox,PPO,employee,1100.00,600.00,500.00,2027-03-01,"invoice 1, 1,100.00",Lou not covered until 2027-02-01

      """,
  }
}
