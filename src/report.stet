// The report that people read.
import printf
import unicode { Align }
import ./audit { Finding }
import ./check { Check }
import ./credit
import ./explain
import ./money { show }
import ./outline { Listing, Section, Thresholds, Totals, days_left, days_waiting }
import ./sheet { or_blank }

// `has_requests` is whether any file of requests was given, even one with no rows.
pub fn text(check: Check, thresholds: Thresholds, has_requests: Bool) -> Text {
  var summary = List<List<Text>>(), details = List<Text>()
  for listing in take outline.listings(check, thresholds) {
    Listing { section, findings, total } = listing
    if section is :overdue | :waiting and not has_requests { continue }
    if section is not :settled | :unchecked { summary.push([section.title, show(total)]) }
    if not findings.is_empty() { details.push(findings_table(section, findings, check)) }
  }

  if not check.audit.unidentified.is_empty() { details.push(unidentified_table(check)) }
  opening: List<Text> = [heading(check), totals(check), unicode.format_table(summary, amounts)]
  (opening + details).join("\n")
}

const amounts: [Align; 2] = [:left, :right]

fn heading(check: Check) -> Text {
  months = check.bill_months()
  title = "Bills for {months[0]} to {months[months.size - 1]}, as of {check.terms.today}\n"
  title + explain.warnings(check).map(warning => "Warning: {warning}\n").join("")
}

fn totals(check: Check) -> Text {
  Totals { assigned, unidentified, billed } = outline.totals(check)
  rows: List<List<Text>> = [
    ["Assigned to a person and month", show(assigned)],
    ["Unidentified", show(unidentified)],
    ["Total billed", show(billed)],
  ]

  unicode.format_table(rows, amounts)
}

fn findings_table(section: Section, findings: [Finding], check: Check) -> Text {
  var rows: List<List<Text>> = [["Month", "Employee", "Plan", "Billed"] + extra_headings(section)]
  for finding in findings {
    Finding { key, account, .. } = finding
    who = "{key.employee} {check.name_of(key.employee)}"
    cells: List<Text> = ["{key.month}", who, key.plan, show(account.billed)]
    rows.push(cells + extra_cells(section, finding, check))
  }

  alignments: List<Align> = [:left, :left, :left, :right, :right, :right, :right, :right]
  aligned = unicode.format_table(rows, alignments)
  lines = aligned.lines()
  in_doubt = check.employees_with_unidentified()
  var body = "{lines[0]}\n"
  for at, finding in findings {
    body.add("{lines[at + 1]}\n")
    if section is not :settled | :unchecked {
      body.add(note("Proper tier: {finding.tiers} ({explain.enrollment(finding, check)})"))
    }

    body.add(note("Billed on: {explain.billing(finding, check)}"))
    if explain.asking(finding, check) is some(asked) { body.add(note("Requested: {asked}")) }
    if in_doubt.has(finding.key.employee) {
      body.add(note("Warning: this employee has an unidentified line, which may change this."))
    }
  }

  titled(section.title, body)
}

fn note(text: Str) -> Text { "         {printf.replace_control_chars(text)}\n" }

fn extra_headings(section: Section) -> List<Text> {
  match section {
    :expiring | :recoverable => ["Due", "Credit", "Request by", "Days left"]
    :overdue | :waiting => ["Due", "Credit", "Sent", "Days waiting"]
    :expired => ["Due", "Credit", "Deadline was"]
    :missing | :underbilled => ["Due", "Short by"]
    :settled => ["Due"]
    :unchecked => ["Deadline"]
  }
}

fn extra_cells(section: Section, finding: Finding, check: Check) -> List<Text> {
  today = check.terms.today
  due = show(finding.due)
  amount = show(outline.amount_under(section, finding, check))
  deadline = or_blank(finding.deadline)
  match section {
    :expiring | :recoverable => [due, amount, deadline, or_blank(days_left(finding, today))]
    :overdue | :waiting => {
      part = credit.requested(finding, check) else panic("only a requested credit is listed here")
      [due, amount, "{part.since}", "{days_waiting(part, today)}"]
    }
    :expired => [due, amount, deadline]
    :missing | :underbilled => [due, amount]
    :settled => [due]
    :unchecked => [deadline]
  }
}

fn unidentified_table(check: Check) -> Text {
  var rows: List<List<Text>> = [["Line", "Month", "Employee", "Plan", "Amount", "Deadline", "Why"]]
  for posting in check.audit.unidentified {
    line = posting.line
    rows.push([
      line.place(),
      explain.months_of(line),
      "{line.employee} {line.name}".trim(),
      line.plan,
      show(line.amount),
      or_blank(check.deadline_of(line)),
      explain.why_unidentified(posting),
    ])
  }

  titled("Unidentified", unicode.format_table(rows, [:left, :left, :left, :left, :right]))
}

fn titled(title: Str, body: Str) -> Text { "{title}\n{"-".repeat(title.size)}\n{body}" }
