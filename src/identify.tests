import ./history
import ./samples { bill_lines, history_csv, months, sample_rules }

// The cells are "employee,name,plan,tier,coverage_month".
fn target(cells: Str) -> Target {
  rules = sample_rules()
  text = history_csv([
    ",2025-01-01,2025-01-01,E1,Ann Lee,enroll,PPO,,,",
    ",2025-06-01,2025-06-01,E1,Ann Cruz,enroll,Dental,,,",
    ",2025-01-01,2025-01-01,E2,Bo Kim,enroll,PPO,,,",
    ",2025-01-01,2025-01-01,E3,Bo Kim,enroll,PPO,,,",
  ])

  postings(bill_lines(["1,2026-03,{cells},5"]), history.parse(text, rules), rules)[0].target
}

test "a line is matched by id, or without one, by any name that the employee has had" {
  who = each("E1,", "E1,Bo Kim", ",ann  cruz", ",\"LEE, ANN\"")
  expect target("{who},PPO,,2026-01") == :accounts("E1", "PPO", months("2026-01", "2026-01"))
  expect target("{who},PPO,,2026-01 to 2026-02")
    == :accounts("E1", "PPO", months("2026-01", "2026-02"))
}

test "nothing is guessed" {
  expect target(",,PPO,,2026-01") == :unidentified(:nobody_named, none)
  expect target(each("E9,Ann Lee,PPO,,2026-01", ",Cy Fox,PPO,,2026-01"))
    == :unidentified(:unknown_employee, none)
  expect target(",Bo Kim,PPO,,2026-01") == :unidentified(:shared_name, none)
  expect target("E2,,Life,,2026-01") == :unidentified(:unknown_plan, "E2")
  expect target(each("E2,,PPO,,", "E2,,PPO,,2026-02 to 2026-01")) == :unidentified(:no_month, "E2")
}
