// The whole result as a spreadsheet, whose "billed" column adds up to the bills' total.
import csv
import printf
import ./check { Check }
import ./explain
import ./report { or_blank }

const columns: List<Text> = [
  "status", "month", "employee", "name", "plan", "proper_tier", "billed", "due", "difference",
  "deadline", "source", "why",
]

// There's a row for each employee, plan and month, and then one for each unidentified line.
pub fn text(check: Check) -> Text {
  var out = csv.Writer.for_people(',', line_ending: :lf)
  out.write_row(columns)
  for finding in check.findings_where(_ => true) {
    key = finding.key
    is_judged = finding.status is not :unchecked
    add_row(edit out, [
      finding.status.name,
      "{key.month}",
      key.employee,
      check.name_of(key.employee),
      key.plan,
      if is_judged { finding.tiers } else { "" },
      "{finding.account.billed}",
      if is_judged { "{finding.due}" } else { "" },
      if is_judged { "{finding.difference()}" } else { "" },
      or_blank(finding.deadline),
      explain.billing(finding, check),
      explain.enrollment(finding, check),
    ])
  }

  for posting in check.audit.unidentified {
    line = posting.line
    add_row(edit out, [
      "unidentified",
      line.coverage_month,
      line.employee,
      line.name,
      line.plan,
      "",
      "{line.amount}",
      "",
      "",
      or_blank(check.deadline_of(line)),
      line.place(),
      explain.why_unidentified(posting),
    ])
  }

  out.take_text()
}

// Cells quote the input files, and may be printed on a terminal.
fn add_row(edit out: csv.Writer, cells: [Text]) {
  out.write_row(cells.map(cell => printf.replace_control_chars(cell)))
}
