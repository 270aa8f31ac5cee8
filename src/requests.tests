import ./history
import ./samples { day, history_csv, month, requests_csv, sample_rules }
import ./sheet { BadInput }

fn read_text(text: Str) -> List<Request> {
  rules = sample_rules()
  employees = history.parse(history_csv([",2026-01-01,2026-01-01,E1,Ann,enroll,PPO,,,"]), rules)
  parse("asked.csv", text, employees, rules, day("2026-04-01"))
}

const good_row = "2026-04-01,E1,PPO,2026-02,500,0,"

// Returns the complaint about this row, which is on line 3.
fn fault_in(row: Str) -> Text {
  _ = read_text(requests_csv([good_row, row])) catch BadInput(bad) { return bad.message }
  "none"
}

test "requests are read like any other CSV, and `closed` is optional" {
  text = "Due,Billed,Coverage Month,note,PLAN,employee,sent\n"
    + ",,,,,,\n600,\"$1,250.00\",2026-02,by fax,Dental, E1 ,2026-04-01\n"
  expect read_text(text) == [
    Request {
      file: "asked.csv",
      line_number: 3,
      key: Key { employee: "E1", plan: "Dental", month: month("2026-02") },
      sent: day("2026-04-01"),
      billed: 1250,
      due: 600,
      is_open: true,
    },
  ]
}

test "a file may have no rows, but it needs its columns" {
  expect read_text(requests_csv([])) == []
  expect read_text(each("", "employee,plan,coverage_month,billed,due\n")) fails BadInput {
    message: "the column \"sent\" is missing",
  }
}

test "any date closes a request" {
  closed = good_row + each("2026-01-01", "2026-04-01", "2030-01-01")
  expect read_text(requests_csv([good_row, closed])).map(request => request.is_open)
    == [true, false]
}

test "an unreadable cell is refused, with its line" {
  column = each(0..7)
  var cells = good_row.split(',').list()
  cells[column] = if column == 6 { "yes" } else { each("", "1.005") }
  expect fault_in(cells.join(",")).contains("line 3")
}

test "an unknown employee or plan is refused, even in a closed request" {
  closed = each("", "2026-04-01")
  expect fault_in("2026-04-01,Ann,PPO,2026-02,500,0,{closed}")
    == "line 3: the history has no employee with the id \"Ann\""
  expect fault_in("2026-04-01,E1,ppo,2026-02,500,0,{closed}")
    == "line 3: the rules have no plan called \"ppo\""
}

test "a request can't have been sent after today" {
  expect fault_in("2026-04-02,E1,PPO,2026-02,500,0,")
    == "line 3: it was sent on 2026-04-02, which is after today"
}

test "a request asks for at least a cent, and for no more than was billed" {
  expect fault_in("2026-04-01,E1,PPO,2026-02,{each("0.01,0", "500.01,500")},") == "none"
  expect fault_in("2026-04-01,E1,PPO,2026-02,{each("0,0", "5,5", "5,6", "5,-0.01", "-1,-2")},")
    == "line 3: billed has to be more than due, and due can't be negative"
}

test "an id that looks like a formula may be given as it is, or as --ask writes it" {
  rules = sample_rules()
  employees = history.parse(history_csv([",2026-01-01,2026-01-01,@ann,,enroll,PPO,,,"]), rules)
  text = requests_csv([good_row.replace("E1", each("@ann", "'@ann"))])
  expect parse("asked.csv", text, employees, rules, day("2026-04-01"))[0].key.employee == "@ann"
}
