const header = "invoice,bill_month,employee,plan,coverage_month,amount\n"

fn refusal(text: Str) -> Text {
  var bills = Bills.new()
  bills.add_file("a.csv", text) catch e { return e.message }
  "accepted"
}

test "a spreadsheet's export is read, whatever the order and case of its columns" {
  var bills = Bills.new()
  bills.add_file(
    "a.csv",
    "\u{feff}Amount,Invoice,Bill Month,Employee,Plan,Coverage Month,Memo\r\n,,,,,,\r\n"
      + "\"($1,200.00)\",7, 2026-03 , E1 ,PPO,2026-01,retro term\r\n",
  )
  [line] = bills.lines else panic("there's one line")
  expect (line.line_number, line.employee, line.coverage_month) == (3, "E1", "2026-01")
  expect line.amount == -1200
}

test "an invoice can't be counted twice" {
  var bills = Bills.new()
  text = header + "7,2026-01,E1,PPO,2026-01,5\n7,2026-01,E2,PPO,2026-01,5\n"
  bills.add_file("a.csv", text)
  expect bills.add_file("b.csv", text) fails BadInput {
    message: "line 2: invoice 7 was already read from a.csv",
  }

  expect bills.lines.size == 2
}

test "a damaged bill is refused, with the place" {
  expect refusal("") == "the column \"invoice\" is missing"
  expect refusal(header) == "the bill has no lines"
  expect refusal(header + "7,2026-01,E1,PPO,2026-01,\n").starts_with("line 2: the amount \"\"")
  expect refusal(header + "7,2026-13,E1,PPO,2026-01,5\n")
    == "bill_month: must be a year and month, such as 2026-01, on line 2"
  expect refusal(header + ",2026-01,E1,PPO,2026-01,5\n") == "invoice: can't be blank, on line 2"
  expect refusal(header + "7,2026-01,E1,PPO,2026-01,1,200.00\n").contains("line 2")
}

test "a bill is refused just at the first line whose month isn't its invoice's" {
  // Each is an invoice and a bill month.
  lines = List.filled_by(4, _ => (each("7", "8"), each("2026-01", "2026-10")))
  rows = lines.map(((invoice, month)) => "{invoice},{month},E1,PPO,2026-01,5\n")
  message = refusal(header + rows.join(""))
  for at, (invoice, month) in lines {
    first = lines.filter(line => line.0 == invoice)[0].1
    if month != first {
      expect message.starts_with("line {at + 2}: invoice {invoice} ")
      expect message.contains(month) and message.contains(first)
      return
    }
  }

  expect message == "accepted"
}
