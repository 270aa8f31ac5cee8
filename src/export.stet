// The spreadsheets: the whole result, and the requests to send.
import ./audit { Finding }
import ./check { Check }
import ./credit
import ./explain
import ./ledger { Posting }
import ./sheet { add_row, or_blank }

// The columns of the whole result, in order. Each one's name is its heading.
type Column =
  | status
  | month
  | employee
  | name
  | plan
  | proper_tier
  | billed
  | due
  | difference
  | deadline
  | source
  | why
  | requested

// There's a row for each employee, plan and month, and then one for each unidentified line, so the
// "billed" column adds up to the bills' total. `has_requests` is whether any file of requests was
// given, even one with no rows.
pub fn text(check: Check, has_requests: Bool) -> Text {
  columns = Column.all.filter(column => has_requests or column is not :requested)
  var out = sheet.writer()
  out.write_row(columns.map(column => Text(column.name)))
  for finding in check.findings_where(_ => true) {
    add_row(edit out, columns.map(column => finding_cell(column, finding, check)))
  }

  for posting in check.audit.unidentified {
    add_row(edit out, columns.map(column => unidentified_cell(column, posting, check)))
  }

  out.take_text()
}

fn finding_cell(column: Column, finding: Finding, check: Check) -> Text {
  key = finding.key
  match column {
    :proper_tier | :due | :difference if finding.status is :unchecked => ""
    :status if credit.is_wholly_requested(finding, check) => "requested"
    :status => finding.status.name
    :month => "{key.month}"
    :employee => key.employee
    :name => check.name_of(key.employee)
    :plan => key.plan
    :proper_tier => finding.tiers
    :billed => "{finding.account.billed}"
    :due => "{finding.due}"
    :difference => "{finding.difference()}"
    :deadline => or_blank(finding.deadline)
    :source => explain.billing(finding, check)
    :why => explain.enrollment(finding, check)
    :requested => or_blank(credit.requested(finding, check)?.amount)
  }
}

fn unidentified_cell(column: Column, posting: Posting, check: Check) -> Text {
  line = posting.line
  match column {
    :status => "unidentified"
    :month => explain.months_of(line)
    :employee => line.employee
    :name => line.name
    :plan => line.plan
    :billed => "{line.amount}"
    :deadline => or_blank(check.deadline_of(line))
    :source => line.place()
    :why => explain.why_unidentified(posting)
    :proper_tier | :due | :difference | :requested => ""
  }
}

const ask_columns: List<Text> = [
  "sent", "employee", "name", "plan", "coverage_month", "proper_tier", "billed", "due",
  "already_requested", "credit", "deadline", "source", "why", "closed",
]

// The requests to send today, which `requests.parse` reads back.
pub fn asks(check: Check) -> Text {
  var out = sheet.writer()
  out.write_row(ask_columns)
  for finding in credit.left_to_ask(check) {
    key = finding.key
    rest = credit.unrequested(finding, check)
    add_row(edit out, [
      "{check.terms.today}",
      key.employee,
      check.name_of(key.employee),
      key.plan,
      "{key.month}",
      finding.tiers,
      "{finding.account.billed}",
      "{finding.due}",
      "{finding.difference() - rest}",
      "{rest}",
      or_blank(finding.deadline),
      explain.billing(finding, check),
      explain.enrollment(finding, check),
      "",
    ])
  }

  out.take_text()
}
