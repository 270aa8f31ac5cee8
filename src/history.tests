import ./samples { history_csv, sample_rules }

// The lines of E1's changes that still stand, in order.
fn standing(rows: [Str]) -> List<Int> {
  parse(history_csv(rows), sample_rules())["E1"].changes.map(entry => entry.row.line_number)
}

fn refusal(rows: [Str]) -> Text {
  _ = standing(rows) catch e { return e.message }
  "accepted"
}

const hired = "1,2026-01-05,2026-01-05,E1,Ann,hire,PPO,,,"

test "changes are put in the order that they took effect, and then that they were recorded" {
  expect standing([
    ",2026-05-02,2026-03-31,E1,,enroll,PPO,,,",
    ",2026-05-01,2026-03-31,E1,,terminate,,,,",
    ",2026-06-01,2026-01-01,E1,,hire,PPO,,,",
  ]) == [4, 3, 2]
}

test "a change that's been replaced no longer counts, even if its replacement is voided" {
  left = "2,2026-03-01,2026-02-28,E1,,terminate,,,,"
  corrected = "3,2026-04-01,2026-03-15,E1,,terminate,,,,2"
  expect standing([corrected, hired, left]) == [3, 2]
  expect standing([hired, left, corrected, ",2026-05-01,2026-03-15,E1,,void,,,,3"]) == [2]
}

test "a replacement has to name one earlier change of the same employee" {
  void = ",2026-02-01,2026-01-05,E1,,void,,,,1"
  expect refusal([hired, void, void]) == "line 4: change 1 has already been replaced"
  expect refusal([hired, void.replace("E1", "E2")])
    == "line 3: E2 has no earlier change with the id 1"
  expect refusal([hired, void.replace("2026-02", "2025-02")])
    == "line 3: E1 has no earlier change with the id 1"
  expect refusal([hired, void + "0"]) == "line 3: E1 has no earlier change with the id 10"
  expect refusal([hired, hired]) == "line 3: the id 1 is used twice"
}

test "a change that lacks what it needs is refused" {
  row = ",2026-01-05,2026-01-05,E1,,"
  expect refusal([row + "hire,,,,"]) == "line 2: hire needs a plan"
  expect refusal([row + "hire,HMO,,,"]) == "line 2: the rules have no plan called \"HMO\""
  expect refusal([row + "add_spouse,,,,"]) == "line 2: add_spouse needs a dependent"
  expect refusal([row + "add_child,,Kit,,"]).contains("needs a date under \"born\"")
  expect refusal([row + "void,,,,"]) == "line 2: void needs the id that it replaces"
  expect refusal([row + "terminate,,Sam,,"]).contains("can't name a dependent")
  expect refusal([row + "fired,,,,"]).contains("line 2")
}

test "corrections that were recorded on the same day may be in any order" {
  left = "2,2026-03-01,2026-02-28,E1,,terminate,,,,"
  corrected = "3,2026-03-01,2026-02-27,E1,,terminate,,,,2"
  again = "4,2026-03-01,2026-02-26,E1,,terminate,,,,3"
  expect standing([again, corrected, left, hired]) == [5, 2]
}

test "rows can't replace themselves or each other" {
  left = ",2026-03-01,2026-02-28,E1,,terminate,,,,"
  expect refusal([hired, "2{left}2"]) == "line 3: E1 has no earlier change with the id 2"
  expect refusal([hired, "2{left}3", "3{left}2"])
    == "line 3: E1 has no earlier change with the id 3"
}
