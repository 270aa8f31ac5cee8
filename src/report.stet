// The report that people read.
import printf
import unicode { Align }
import ./audit { Finding }
import ./check { Check }
import ./credit
import ./explain
import ./money { show }
import ./outline { Listing, Section, Thresholds, Totals, days_left, days_waiting }
import ./sheet { or_blank }

// `has_requests` is whether any file of requests was given, even one with no rows.
pub fn text(check: Check, thresholds: Thresholds, has_requests: Bool) -> Text {
  var summary = List<List<Text>>(), details = List<Text>()
  for listing in take outline.listings(check, thresholds) {
    Listing { section, findings, total } = listing
    if section is :overdue | :waiting and not has_requests { continue }
    if section.in_summary { summary.push([section.title, show(total)]) }
    if not findings.is_empty() { details.push(findings_table(section, findings, check)) }
  }

  if not check.audit.unidentified.is_empty() { details.push(unidentified_table(check)) }
  opening: List<Text> = [heading(check), totals(check), unicode.format_table(summary, amounts)]
  (opening + details).join("\n")
}

const amounts: [Align; 2] = [:left, :right]

fn heading(check: Check) -> Text {
  months = check.bill_months()
  title = "Bills for {months[0]} to {months[months.size - 1]}, as of {check.terms.today}\n"
  title + explain.warnings(check).map(warning => "Warning: {warning}\n").join("")
}

fn totals(check: Check) -> Text {
  Totals { assigned, unidentified, billed } = outline.totals(check)
  rows: List<List<Text>> = [
    ["Assigned to a person and month", show(assigned)],
    ["Unidentified", show(unidentified)],
    ["Total billed", show(billed)],
  ]

  unicode.format_table(rows, amounts)
}

fn findings_table(section: Section, findings: [Finding], check: Check) -> Text {
  var rows = List<List<Text>>()
  for finding in findings {
    cells = cells_of(section, finding, check)
    if rows.is_empty() { rows.push(cells.map(((title, _)) => Text(title))) }
    rows.push(cells.map(((_, cell)) => cell))
  }

  alignments: List<Align> = [:left, :left, :left, :right, :right, :right, :right, :right]
  aligned = unicode.format_table(rows, alignments)
  lines = aligned.lines()
  in_doubt = check.employees_with_unidentified()
  var body = "{lines[0]}\n"
  for at, finding in findings {
    body.add("{lines[at + 1]}\n")
    if section.cites_tier {
      body.add(note("Proper tier: {finding.tiers} ({explain.enrollment(finding, check)})"))
    }

    body.add(note("Billed on: {explain.billing(finding, check)}"))
    if explain.asking(finding, check) is some(asked) { body.add(note("Requested: {asked}")) }
    if in_doubt.has(finding.key.employee) {
      body.add(note("Warning: this employee has an unidentified line, which may change this."))
    }
  }

  titled(section.title, body)
}

fn note(text: Str) -> Text { "         {printf.replace_control_chars(text)}\n" }

// A finding's row in this section, as each cell's heading and its text.
fn cells_of(section: Section, finding: Finding, check: Check) -> List<(Str, Text)> {
  Finding { key, account, .. } = finding
  today = check.terms.today
  due = ("Due", show(finding.due))
  amount = show(outline.amount_under(section, finding, check))
  deadline = or_blank(finding.deadline)
  var cells: List<(Str, Text)> = [
    ("Month", "{key.month}"),
    ("Employee", "{key.employee} {check.name_of(key.employee)}"),
    ("Plan", key.plan),
    ("Billed", show(account.billed)),
  ]

  cells.append(match section {
    :expiring | :recoverable => [
      due,
      ("Credit", amount),
      ("Request by", deadline),
      ("Days left", or_blank(days_left(finding, today))),
    ]
    :overdue | :waiting => {
      part = credit.requested(finding, check) else panic("only a requested credit is listed here")
      [
        due,
        ("Credit", amount),
        ("Sent", "{part.since}"),
        ("Days waiting", "{days_waiting(part, today)}"),
      ]
    }
    :expired => [due, ("Credit", amount), ("Deadline was", deadline)]
    :missing | :underbilled => [due, ("Short by", amount)]
    :settled => [due]
    :unchecked => [("Deadline", deadline)]
  })

  cells
}

fn unidentified_table(check: Check) -> Text {
  var rows: List<List<Text>> = [["Line", "Month", "Employee", "Plan", "Amount", "Deadline", "Why"]]
  for posting in check.audit.unidentified {
    line = posting.line
    rows.push([
      line.place(),
      explain.months_of(line),
      "{line.employee} {line.name}".trim(),
      line.plan,
      show(line.amount),
      or_blank(check.deadline_of(line)),
      explain.why_unidentified(posting),
    ])
  }

  titled("Unidentified", unicode.format_table(rows, [:left, :left, :left, :left, :right]))
}

fn titled(title: Str, body: Str) -> Text { "{title}\n{"-".repeat(title.size)}\n{body}" }
