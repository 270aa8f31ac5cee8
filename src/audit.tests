import ./history
import ./identify
import ./replay
import ./samples { bill_lines, day, history_csv, month, sample_rules }

// Ann is on the PPO, at 500 a month, for January alone. Each line is (bill, month, amount), and
// the bills for January to March were given.
fn findings(lines: [(Str, Str, Int)], today: Str = "2026-04-01") -> List<Text> {
  rules = sample_rules()
  employees = history.parse(
    history_csv([
      ",2026-01-01,2026-01-01,E1,Ann,enroll,PPO,,,",
      ",2026-03-20,2026-01-12,E1,Ann,terminate,,,,",
    ]),
    rules,
  )

  rows = lines.map(((bill, covered, amount)) => "{bill},{bill},E1,,PPO,,{covered},{amount}")
  postings = identify.postings(bill_lines(rows.map(row => row[..])), employees, rules)
  months = Set.of(["2026-01", "2026-02", "2026-03"].map(text => month(text)))
  dues = premium.dues(replay.roster(employees, rules), months, rules)
  audit = run(postings, Terms { dues, months, rules, today: day(today) })
  audit.findings.map(f => "{f.key.month} {f.status.name} {f.difference()}").sorted()
}

const january: (Str, Str, Int) = ("2026-01", "2026-01", 500)
const february: (Str, Str, Int) = ("2026-02", "2026-02", 500)

test "a month after a backdated termination is claimed until a correction settles it" {
  expect findings([january, february]) == ["2026-01 correct 0.00", "2026-02 recoverable 500.00"]
  expect findings([january, february, ("2026-03", "2026-02", -300)])[1]
    == "2026-02 recoverable 200.00"
  expect findings([january, february, ("2026-03", "2026-02", -500)])[1] == "2026-02 settled 0.00"
  expect findings([january, february, ("2026-03", "2026-02", -600)])[1]
    == "2026-02 underbilled -100.00"
}

test "a credit for the wrong month settles nothing" {
  expect findings([january, february, ("2026-03", "2026-01", -500)])
    == ["2026-01 missing -500.00", "2026-02 recoverable 500.00"]
}

test "a credit is recoverable on its deadline, and expired the day after" {
  expect findings([january, february], "2026-04-29")[1] == "2026-02 recoverable 500.00"
  expect findings([january, february], "2026-04-30")[1] == "2026-02 expired 500.00"
}

test "someone who is on no bill is missing" {
  expect findings([february])[0] == "2026-01 missing -500.00"
}

test "a month whose bill wasn't given isn't judged" {
  expect findings([january, ("2026-01", "2025-12", 500)])[0] == "2025-12 unchecked 500.00"
}

test "each share of a range is judged in its own month, by that month's deadline" {
  expect findings([("2026-02", "2025-12 to 2026-03", 2000)], "2026-04-30") == [
    "2025-12 unchecked 500.00",
    "2026-01 settled 0.00",
    "2026-02 expired 500.00",
    "2026-03 recoverable 500.00",
  ]
}

test "a credit for a range undoes a charge for it, to the cent" {
  range = "2026-01 to 2026-03"
  expect findings([january, ("2026-02", range, 100)])
    == ["2026-01 recoverable 33.34", "2026-02 recoverable 33.33", "2026-03 recoverable 33.33"]
  expect findings([january, ("2026-02", range, 100), ("2026-03", range, -100)])
    == ["2026-01 settled 0.00", "2026-02 settled 0.00", "2026-03 settled 0.00"]
}

test "months whose amounts really differ need a line each" {
  charged: List<(Str, Str, Int)> = [("2026-02", "2026-02", 500), ("2026-03", "2026-03", 600)]
  expect findings(charged + [("2026-03", "2026-02 to 2026-03", -1100)])[1..]
    == ["2026-02 underbilled -50.00", "2026-03 recoverable 50.00"]
  expect findings(charged + [("2026-03", "2026-02", -500), ("2026-03", "2026-03", -600)])[1..]
    == ["2026-02 settled 0.00", "2026-03 correct 0.00"]
}
