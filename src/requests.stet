// The requests for credits that have been sent to the insurer.
import csv
import time { Date, YearMonth }
import ./history { Employee }
import ./ledger { Key }
import ./money { Usd }
import ./rules { Rules, is_past }
import ./sheet { Row, bad_line }

// Asks for a month's charge to come down from `billed` to `due`.
pub data Request {
  file: Text,
  line_number: Int,
  key: Key,
  sent: Date,
  billed: Usd,
  due: Usd,
  is_open: Bool,
}

pub fn Request.place(self) -> Text { "{@file}:{@line_number}" }

// Whether it missed its month's deadline.
pub fn Request.is_late(self, rules: Rules) -> Bool {
  claim result == not rules.is_in_time(@key.month, @sent)

  is_past(rules.deadline(@key.month), @sent)
}

data Cells {
  sent: Date,
  employee: Text,
  plan: Text,
  coverage_month: YearMonth,
  billed: Text,
  due: Text,
  closed: Date? = none,
}

Cells is csv.Csv

pub fn parse(
  file: Str,
  text: Str,
  employees: Map<Text, Employee>,
  rules: Rules,
  today: Date,
) -> List<Request> {
  plans = rules.plans()
  written_ids = employees.keys().group_by(id => sheet.as_written(id))
  written_plans = plans.keys().group_by(plan => sheet.as_written(plan))
  sheet.rows<Cells>(text, ["closed"]).map(row => {
    Cells { sent, coverage_month, closed, .. } = row.cells
    employee = meant_by(row.cells.employee, written_ids, row.line_number)
    plan = meant_by(row.cells.plan, written_plans, row.line_number)
    if not employees.has(employee) {
      fail bad_line(row.line_number, "the history has no employee with the id \"{employee}\"")
    }

    if not plans.has(plan) {
      fail bad_line(row.line_number, "the rules have no plan called \"{plan}\"")
    }

    if sent > today {
      fail bad_line(row.line_number, "it was sent on {sent}, which is after today")
    }

    (billed, due) = amounts_in(row)
    key = Key { employee, plan, month: coverage_month }
    Request { file, line_number: row.line_number, key, sent, billed, due, is_open: closed is none }
  })
}

// --ask doesn't write every id and plan as it is, so `written` has them by what it does write.
fn meant_by(cell: Str, written: Map<Text, List<Text>>, line_number: Int) -> Text {
  names = written.get(cell) else return cell
  [name] = names else fail bad_line(
    line_number,
    "\"{cell}\" could be any of {names.size} that differ only in a control character. Rename them",
  )

  name
}

// Returns what was billed, and what was due.
fn amounts_in(row: Row<Cells>) -> (Usd, Usd) {
  billed = money.parse_sum(row.cells.billed)
    else fail bad_line(row.line_number, "billed, \"{row.cells.billed}\", isn't dollars and cents")
  due = money.parse(row.cells.due) else fail bad_line(
    row.line_number,
    "due, \"{row.cells.due}\", isn't dollars and cents, of at most a billion dollars",
  )

  if not (billed > due >= 0) {
    fail bad_line(row.line_number, "billed has to be more than due, and due can't be negative")
  }

  (billed, due)
}
