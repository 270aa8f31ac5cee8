// The spreadsheets: the whole result, and the requests to send.
import ./check { Check }
import ./credit
import ./explain
import ./report { or_blank }
import ./sheet { add_row }

const columns: List<Text> = [
  "status", "month", "employee", "name", "plan", "proper_tier", "billed", "due", "difference",
  "deadline", "source", "why", "requested",
]

// There's a row for each employee, plan and month, and then one for each unidentified line, so the
// "billed" column adds up to the bills' total. `has_requests` is whether any file of requests was
// given, which adds a last column.
pub fn text(check: Check, has_requests: Bool) -> Text {
  var out = sheet.writer()
  width = if has_requests { columns.size } else { columns.size - 1 }
  out.write_row(columns[..width])
  for finding in check.findings_where(_ => true) {
    key = finding.key
    is_judged = finding.status is not :unchecked
    cells: List<Text> = [
      if credit.is_wholly_requested(finding, check) { "requested" } else { finding.status.name },
      "{key.month}",
      key.employee,
      check.name_of(key.employee),
      key.plan,
      if is_judged { finding.tiers } else { "" },
      "{finding.account.billed}",
      if is_judged { "{finding.due}" } else { "" },
      if is_judged { "{finding.difference()}" } else { "" },
      or_blank(finding.deadline),
      explain.billing(finding, check),
      explain.enrollment(finding, check),
      or_blank(credit.requested(finding, check)?.amount),
    ]
    add_row(edit out, cells[..width])
  }

  for posting in check.audit.unidentified {
    line = posting.line
    cells: List<Text> = [
      "unidentified",
      explain.months_of(line),
      line.employee,
      line.name,
      line.plan,
      "",
      "{line.amount}",
      "",
      "",
      or_blank(check.deadline_of(line)),
      line.place(),
      explain.why_unidentified(posting),
      "",
    ]
    add_row(edit out, cells[..width])
  }

  out.take_text()
}

const ask_columns: List<Text> = [
  "sent", "employee", "name", "plan", "coverage_month", "proper_tier", "billed", "due",
  "already_requested", "credit", "deadline", "source", "why", "closed",
]

// The requests to send today, which `requests.parse` reads back.
pub fn asks(check: Check) -> Text {
  var out = sheet.writer()
  out.write_row(ask_columns)
  for finding in credit.left_to_ask(check) {
    key = finding.key
    rest = credit.unrequested(finding, check)
    add_row(edit out, [
      "{check.terms.today}",
      key.employee,
      check.name_of(key.employee),
      key.plan,
      "{key.month}",
      finding.tiers,
      "{finding.account.billed}",
      "{finding.due}",
      "{finding.difference() - rest}",
      "{rest}",
      or_blank(finding.deadline),
      explain.billing(finding, check),
      explain.enrollment(finding, check),
      "",
    ])
  }

  out.take_text()
}
