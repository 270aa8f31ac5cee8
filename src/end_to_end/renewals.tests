// Renewals that an end overrules, and ends that are corrected.
import server/scenarios { CommandResult, run_command, write_file }
import ../main { all_bills, inputs, run_on, text_of, with_example }
import ../samples
import ./rows { billed_for_ann }

test "an enrollment that's overruled is pointed out" with scenarios {
  with_example(() => {
    write_file("history.csv", text_of("history.csv") + ",2026-11-01,2026-12-01,E1,,enroll,PPO,,,\n")
    expect run_command("{inputs} {all_bills}").stdout
      .contains("Warning: line 13 of the history is ignored for PPO, as line 12 was recorded later")
  })
}

test "a warning says which plan a renewal is ignored for" with scenarios {
  history: List<Str> = [
    ",2025-01-01,2025-01-01,E1,,enroll,PPO,,,",
    ",2025-01-01,2025-01-01,E1,,enroll,Dental,,,",
    ",2025-01-01,2025-01-01,E1,,add_spouse,,Sam,,",
    ",2025-11-01,2026-01-01,E1,,add_spouse,,Sam,,",
    ",2026-02-01,2025-10-10,E1,,drop_dependent,Dental,Sam,,",
  ]
  expect run_on(
    history,
    ["4410,2026-10,E1,,PPO,,2026-10,600"],
    rules: samples.sample_rules(),
  ).stdout
    .lines()[1]
    .starts_with("Warning: line 5 of the history is ignored for Dental, as line 6")
}

test "an end that's moved to before a renewal overrules it" with scenarios {
  history: List<Str> = [
    "1,2025-11-14,2026-01-01,E1,Ann Lee,enroll,PPO,,,",
    "2,2026-10-01,2027-01-31,E1,Ann Lee,terminate,,,,",
    "3,2026-11-01,2027-01-01,E1,Ann Lee,enroll,PPO,,,",
    "4,2026-12-16,2026-12-15,E1,Ann Lee,terminate,,,,2",
    "5,2025-11-14,2026-01-01,E2,Bo Kim,enroll,PPO,,,",
    "6,2025-11-14,2026-01-01,E2,Bo Kim,add_spouse,,Max,,",
    "7,2026-10-01,2027-01-01,E2,Bo Kim,drop_dependent,,Max,,",
    "8,2026-11-01,2027-01-01,E2,Bo Kim,add_spouse,,Max,,",
    "9,2026-12-16,2026-12-15,E2,Bo Kim,drop_dependent,,Max,,7",
  ]
  bill: List<Str> = [
    "1,2026-12,E1,,PPO,,2026-12,600",
    "1,2026-12,E2,,PPO,,2026-12,1250",
    "2,2027-01,E1,,PPO,,2027-01,600",
    "2,2027-01,E2,,PPO,,2027-01,1250",
    "3,2027-02,E1,,PPO,,2027-02,600",
    "3,2027-02,E2,,PPO,,2027-02,600",
  ]
  expect run_on(history, bill) == CommandResult {
    stdout: """
      Bills for 2026-12 to 2027-02, as of 2027-02-10
      Warning: line 4 of the history is ignored for PPO, as line 5 was recorded later and ends that coverage first. If it stands, record it again.
      Warning: line 9 of the history is ignored for PPO, as line 10 was recorded later and ends that coverage first. If it stands, record it again.

      Assigned to a person and month  4,900.00
      Unidentified                        0.00
      Total billed                    4,900.00

      Credits about to expire                     0.00
      Other recoverable credits               1,850.00
      Credits beyond the lookback limit           0.00
      Missing from coverage                       0.00
      Underbilled, or a dependent is missing      0.00

      Other recoverable credits
      -------------------------
      Month    Employee    Plan    Billed     Due  Credit  Request by  Days left
      2027-01  E1 Ann Lee  PPO     600.00    0.00  600.00  2027-04-01         50
               Proper tier: none (terminated 2026-12-15, recorded 2026-12-16)
               Billed on: invoice 2, 600.00
      2027-01  E2 Bo Kim   PPO   1,250.00  600.00  650.00  2027-04-01         50
               Proper tier: employee (Max dropped 2026-12-15, recorded 2026-12-16)
               Billed on: invoice 2, 1,250.00
      2027-02  E1 Ann Lee  PPO     600.00    0.00  600.00  2027-04-29         78
               Proper tier: none (terminated 2026-12-15, recorded 2026-12-16)
               Billed on: invoice 3, 600.00

      """,
  }
}

test "an end that was already before a renewal keeps the day it was first known" with scenarios {
  history: List<Str> = [
    "1,2025-11-14,2026-01-01,E1,Ann Lee,enroll,PPO,,,",
    "2,2026-10-01,2026-12-15,E1,Ann Lee,terminate,,,,",
    "3,2026-12-20,2027-02-01,E1,Ann Lee,enroll,PPO,,,",
    "4,2026-12-28,2026-11-20,E1,Ann Lee,terminate,,,,2",
  ]
  expect run_on(history, billed_for_ann, "--csv") == CommandResult {
    stdout: """
      status,month,employee,name,plan,proper_tier,billed,due,difference,deadline,source,why
      recoverable,2026-12,E1,Ann Lee,PPO,none,600.00,0.00,600.00,2027-03-01,"invoice 1, 600.00","terminated 2026-11-20, recorded 2026-12-28"
      recoverable,2027-01,E1,Ann Lee,PPO,none,600.00,0.00,600.00,2027-04-01,"invoice 2, 600.00","terminated 2026-11-20, recorded 2026-12-28"
      correct,2027-02,E1,Ann Lee,PPO,employee,600.00,600.00,0.00,2027-04-29,"invoice 3, 600.00","covered from 2027-02-01, recorded 2026-12-20"

      """,
  }
}

test "voiding a correction doesn't bring back the end that it replaced" with scenarios {
  history: List<Str> = [
    "1,2025-11-14,2026-01-01,E1,Ann Lee,enroll,PPO,,,",
    "2,2026-10-20,2026-10-15,E1,Ann Lee,terminate,,,,",
    "3,2026-11-20,2026-11-15,E1,Ann Lee,terminate,,,,2",
    "4,2026-11-21,2026-11-15,E1,,void,,,,3",
  ]
  bill: List<Str> = [
    "1,2026-12,E1,,PPO,,2026-12,600",
    "3,2027-02,E1,,PPO,,2027-02,600",
  ]
  expect run_on(history, bill, "--csv") == CommandResult {
    stdout: """
      status,month,employee,name,plan,proper_tier,billed,due,difference,deadline,source,why
      correct,2026-12,E1,Ann Lee,PPO,employee,600.00,600.00,0.00,2027-03-01,"invoice 1, 600.00","covered from 2026-01-01, recorded 2025-11-14"
      correct,2027-02,E1,Ann Lee,PPO,employee,600.00,600.00,0.00,2027-04-29,"invoice 3, 600.00","covered from 2026-01-01, recorded 2025-11-14"

      """,
    stderr: "billcheck: warning: "
      + "no bill between 2026-12 and 2027-02. Its corrections may settle these claims.\n",
  }
}
