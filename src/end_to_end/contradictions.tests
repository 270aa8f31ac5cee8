// Histories that stop the run, and some that nearly do.
import csv
import server/scenarios { CommandResult }
import ../main { refused, run_on, with_hmo }
import ./rows { ann_enrolled, billed_for_ann, bo_enrolled }

// Checks that the tool refuses these rows, which start on line 4, with this message and no report.
fn expect_refusal(rows: [Str], message: Str) {
  history: List<Str> = [ann_enrolled, bo_enrolled]
  bill: List<Str> = ["4410,2027-01,E1,,PPO,,2027-01,1250", "4410,2027-01,E2,,PPO,,2027-01,600"]
  expect run_on(history + rows, bill, each("", "--csv"), rules: with_hmo())
    == refused("history.csv: {message}. To correct a row, add one with its id under \"replaces\"")
}

test "two spouses at once stop the run" with scenarios {
  expect_refusal(
    [
      "3,2025-11-14,2026-01-01,E1,Ann Lee,add_spouse,,Sam Lee,,",
      "4,2026-05-14,2026-07-01,E1,Ann Lee,add_spouse,,Samuel Lee,,",
      "5,2026-11-14,2026-11-14,E1,Ann Lee,drop_dependent,,Sam Lee,,",
    ],
    "line 5: Samuel Lee is added while Sam Lee is still the spouse on PPO. "
      + "Drop Sam Lee by 2026-07-01, or if they're one person, use one name",
  )
}

test "a disabled child who's added again as a child stops the run" with scenarios {
  expect_refusal(
    [
      "3,2025-11-14,2026-01-01,E1,Ann Lee,add_disabled_child,,Kit Lee,1999-01-05,",
      "4,2026-11-14,2026-11-14,E1,Ann Lee,add_child,,Kit Lee,1999-01-05,",
    ],
    "line 5: Kit Lee is still on PPO as a disabled child. "
      + "Use add_disabled_child, or to bring back the age limit, drop them first",
  )
}

test "a child who's added before their birth stops the run" with scenarios {
  expect_refusal(
    ["3,2026-12-14,2026-11-21,E1,Ann Lee,add_child,,Kit Lee,2026-11-22,"],
    "line 4: Kit Lee is added on 2026-11-21, before their birth on 2026-11-22. "
      + "Correct the date that's wrong",
  )
}

test "a drop from a plan that the employee never joins stops the run" with scenarios {
  expect_refusal(
    [
      "3,2025-11-14,2026-01-01,E1,Ann Lee,add_spouse,,Sam Lee,,",
      "4,2026-11-14,2026-11-14,E1,Ann Lee,drop_dependent,HMO,Sam Lee,,",
    ],
    "line 5: Sam Lee is dropped from HMO, which E1 never joins. "
      + "Name the right plan, or leave it blank for every plan",
  )
}

test "a new spouse, a birth and a disability that come just in time give a report" with scenarios {
  history: List<Str> = [
    "9,2025-11-14,2026-01-01,E3,Cy Fox,enroll,PPO,,,",
    "10,2025-11-14,2026-01-01,E3,Cy Fox,add_spouse,,Sam Fox,,",
    "11,2026-06-10,2026-06-10,E3,Cy Fox,add_spouse,,Pat Fox,,",
    "12,2026-06-10,2026-06-10,E3,Cy Fox,drop_dependent,,Sam Fox,,",
    "13,2026-11-25,2026-11-21,E3,Cy Fox,add_child,,Lou Fox,2026-11-21,",
    "14,2025-11-14,2026-01-01,E4,Di Roy,enroll,PPO,,,",
    "15,2025-11-14,2026-01-01,E4,Di Roy,add_child,,Kit Roy,2000-11-09,",
    "16,2026-10-05,2026-10-05,E4,Di Roy,add_disabled_child,,Kit Roy,2000-11-09,",
  ]
  bill: List<Str> = ["4410,2027-01,E3,,PPO,,2027-01,1800", "4410,2027-01,E4,,PPO,,2027-01,1100"]
  result = run_on(history, bill, "--csv", rules: with_hmo())
  expect (result.exit_code, result.stderr) == (0, "")
  expect csv.rows(result.stdout, ',')[1..].map(cells => cells.join(",")) == [
    "correct,2027-01,E3,Cy Fox,PPO,family,1800.00,1800.00,0.00,2027-04-01,"
      + "invoice 4410, 1,800.00,Lou Fox covered from 2026-11-21, recorded 2026-11-25",
    "correct,2027-01,E4,Di Roy,PPO,employee_child,1100.00,1100.00,0.00,2027-04-01,"
      + "invoice 4410, 1,100.00,covered from 2026-01-01, recorded 2025-11-14; "
      + "Kit Roy covered from 2026-01-01, recorded 2025-11-14",
  ]
}

const billed_for_ann_and_sam: List<Str> = [
  "1,2026-12,E1,,PPO,,2026-12,1250",
  "2,2027-01,E1,,PPO,,2027-01,1250",
  "3,2027-02,E1,,PPO,,2027-02,1250",
]

fn not_enrolled(line_number: Int, who: Str, date: Str) -> CommandResult {
  refused(
    "history.csv: line {line_number}: {who} isn't enrolled on {date}. "
      + "To correct another row, put its id under \"replaces\""
  )
}

test "a plan that nobody is on doesn't let two drops through" with scenarios {
  history: List<Str> = [
    "1,2025-11-14,2026-01-01,E1,Ann Lee,enroll,PPO,,,",
    "2,2025-11-14,2026-01-01,E1,Ann Lee,add_spouse,,Sam,,",
    "3,2026-11-20,2026-11-15,E1,Ann Lee,drop_dependent,PPO,Sam,,",
    "4,2027-01-12,2027-01-10,E1,Ann Lee,drop_dependent,,Sam,,",
  ]
  expect run_on(history, billed_for_ann_and_sam, "--ask", rules: with_hmo())
    == not_enrolled(5, "Sam", "2027-01-10")
}

test "two drops are refused even if no row of the family's names a plan" with scenarios {
  history: List<Str> = [
    "1,2025-11-14,2026-01-01,E1,Ann Lee,enroll,PPO,,,",
    "2,2026-02-01,2026-02-01,E2,Bo Kim,add_spouse,,Max,,",
    "3,2026-03-01,2026-03-01,E2,Bo Kim,drop_dependent,,Max,,",
    "4,2026-04-01,2026-04-01,E2,Bo Kim,drop_dependent,,Max,,",
  ]
  expect run_on(history, billed_for_ann[..1]) == not_enrolled(5, "Max", "2026-04-01")
}

test "an ignored renewal doesn't let two ends through" with scenarios {
  history: List<Str> = [
    "1,2025-11-14,2026-01-01,E1,Ann Lee,enroll,PPO,,,",
    "2,2026-11-01,2027-01-01,E1,Ann Lee,enroll,PPO,,,",
    "3,2026-11-20,2026-11-15,E1,Ann Lee,terminate,,,,",
    "4,2026-12-12,2026-12-10,E1,Ann Lee,terminate,,,,",
  ]
  expect run_on(history, billed_for_ann, "--ask") == not_enrolled(5, "E1", "2026-12-10")
}

test "a spouse's ignored renewal doesn't let two drops through" with scenarios {
  history: List<Str> = [
    "1,2025-11-14,2026-01-01,E1,Ann Lee,enroll,PPO,,,",
    "2,2025-11-14,2026-01-01,E1,Ann Lee,add_spouse,,Sam,,",
    "3,2026-11-01,2027-01-01,E1,Ann Lee,add_spouse,,Sam,,",
    "4,2026-11-20,2026-11-15,E1,Ann Lee,drop_dependent,,Sam,,",
    "5,2026-12-12,2026-12-10,E1,Ann Lee,drop_dependent,,Sam,,",
  ]
  expect run_on(history, billed_for_ann_and_sam) == not_enrolled(6, "Sam", "2026-12-10")
}

test "a second end stands if it ends another plan, or calls off a return" with scenarios {
  history: List<Str> = [
    "1,2025-11-14,2026-01-01,E1,Ann Lee,enroll,PPO,,,",
    "2,2025-11-14,2026-01-01,E1,Ann Lee,add_spouse,,Sam,,",
    "3,2026-11-20,2026-11-15,E1,Ann Lee,drop_dependent,PPO,Sam,,",
    "4,2027-01-12,2027-01-10,E1,Ann Lee,drop_dependent,,Sam,,",
    "5,2025-11-14,2026-01-01,E1,Ann Lee,enroll,HMO,,,",
    "6,2025-11-14,2026-01-01,E2,Bo Kim,enroll,PPO,,,",
    "7,2026-09-20,2026-09-15,E2,Bo Kim,terminate,,,,",
    "8,2026-11-01,2027-01-01,E2,Bo Kim,enroll,PPO,,,",
    "9,2026-12-12,2026-12-10,E2,Bo Kim,terminate,,,,",
  ]
  bill: List<Str> = [
    "1,2026-12,E1,,PPO,,2026-12,1250",
    "1,2026-12,E1,,HMO,,2026-12,1000",
    "2,2027-01,E1,,PPO,,2027-01,600",
    "2,2027-01,E1,,HMO,,2027-01,1000",
    "2,2027-01,E2,,PPO,,2027-01,600",
    "3,2027-02,E1,,PPO,,2027-02,600",
    "3,2027-02,E1,,HMO,,2027-02,1000",
  ]
  expect run_on(history, bill, rules: with_hmo(500)) == CommandResult {
    stdout: """
      Bills for 2026-12 to 2027-02, as of 2027-02-10
      Warning: line 9 of the history is ignored for PPO, as line 10 was recorded later and ends that coverage first. If it stands, record it again.

      Assigned to a person and month  6,050.00
      Unidentified                        0.00
      Total billed                    6,050.00

      Credits about to expire                   650.00
      Other recoverable credits               1,100.00
      Credits beyond the lookback limit           0.00
      Missing from coverage                       0.00
      Underbilled, or a dependent is missing      0.00

      Credits about to expire
      -----------------------
      Month    Employee    Plan    Billed     Due  Credit  Request by  Days left
      2026-12  E1 Ann Lee  PPO   1,250.00  600.00  650.00  2027-03-01         19
               Proper tier: employee (Sam dropped 2026-11-15, recorded 2026-11-20)
               Billed on: invoice 1, 1,250.00

      Other recoverable credits
      -------------------------
      Month    Employee    Plan    Billed     Due  Credit  Request by  Days left
      2027-01  E2 Bo Kim   PPO     600.00    0.00  600.00  2027-04-01         50
               Proper tier: none (terminated 2026-09-15, recorded 2026-09-20)
               Billed on: invoice 2, 600.00
      2027-02  E1 Ann Lee  HMO   1,000.00  500.00  500.00  2027-04-29         78
               Proper tier: employee (Sam dropped 2027-01-10, recorded 2027-01-12)
               Billed on: invoice 3, 1,000.00

      """,
  }
}

test "a shared name is refused before an earlier end of someone who isn't enrolled" with scenarios {
  history: List<Str> = [
    "1,2025-11-14,2026-01-01,E1,Ann Lee,enroll,PPO,,,",
    "2,2026-02-01,2026-02-01,E1,Ann Lee,drop_dependent,,Max,,",
    "3,2026-03-01,2026-03-01,E1,Ann Lee,add_spouse,,Sam,,",
    "4,2026-04-01,2026-04-01,E1,Ann Lee,add_child,,Sam,2026-04-01,",
  ]
  expect run_on(history, billed_for_ann[..1])
    == refused("history.csv: line 5: E1 has another dependent called Sam")
}

test "an end of someone who isn't enrolled is refused before an earlier second spouse"
    with scenarios {
  history: List<Str> = [
    "1,2025-11-14,2026-01-01,E1,Ann Lee,enroll,PPO,,,",
    "2,2026-02-01,2026-02-01,E1,Ann Lee,add_spouse,,Sam,,",
    "3,2026-03-01,2026-03-01,E1,Ann Lee,add_spouse,,Pat,,",
    "4,2026-04-01,2026-04-01,E1,Ann Lee,drop_dependent,,Max,,",
  ]
  expect run_on(history, billed_for_ann[..1]) == not_enrolled(5, "Max", "2026-04-01")
}
