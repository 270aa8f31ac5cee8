// The report that people read.
import printf
import time { Date }
import unicode { Align }
import ./audit { Finding }
import ./check { Check }
import ./explain
import ./money { show }

table Section | title: Str {
  expiring    | "Credits about to expire"
  recoverable | "Other recoverable credits"
  expired     | "Credits beyond the lookback limit"
  missing     | "Missing from coverage"
  underbilled | "Underbilled, or a dependent is missing"
  settled     | "Settled by a correction"
  unchecked   | "Not checked, as the month's bill wasn't given"
}

// A credit is about to expire if it has at most `soon` days left.
pub fn text(check: Check, soon: Int) -> Text {
  var summary = List<List<Text>>(), details = List<Text>()
  for section in Section.all {
    findings = check.findings_where(f => section_of(f, check.terms.today, soon) == section)
    if section is not :settled | :unchecked {
      summary.push([section.title, show(findings.sum(f => f.difference().abs()))])
    }

    if not findings.is_empty() { details.push(findings_table(section, findings, check)) }
  }

  if not check.audit.unidentified.is_empty() { details.push(unidentified_table(check)) }
  opening: List<Text> = [heading(check), totals(check), unicode.format_table(summary, amounts)]
  (opening + details).join("\n")
}

const amounts: [Align; 2] = [:left, :right]

fn section_of(finding: Finding, today: Date, soon: Int) -> Section? {
  claim (result is some(:expiring | :recoverable)) == (finding.status is :recoverable)
  claim (result == :expired) == (finding.status is :expired)
  claim (result == :missing) == (finding.status is :missing)

  match finding.status {
    :recoverable if days_left(finding, today) is some(days) and days <= soon => :expiring
    :recoverable => :recoverable
    :expired => :expired
    :missing => :missing
    :underbilled => :underbilled
    :settled => :settled
    :unchecked => :unchecked
    :correct => none
  }
}

fn days_left(finding: Finding, today: Date) -> Int? {
  time.days_between(today, try finding.deadline)
}

fn heading(check: Check) -> Text {
  months = check.bill_months()
  title = "Bills for {months[0]} to {months[months.size - 1]}, as of {check.terms.today}\n"
  title + explain.warnings(check).map(warning => "Warning: {warning}\n").join("")
}

fn totals(check: Check) -> Text {
  rows: List<List<Text>> = [
    ["Assigned to a person and month", show(check.audit.findings.sum(f => f.account.billed))],
    ["Unidentified", show(check.audit.unidentified.sum(posting => posting.line.amount))],
    ["Total billed", show(check.postings.sum(posting => posting.line.amount))],
  ]

  unicode.format_table(rows, amounts)
}

fn findings_table(section: Section, findings: [Finding], check: Check) -> Text {
  var rows: List<List<Text>> = [["Month", "Employee", "Plan", "Billed"] + extra_headings(section)]
  for finding in findings {
    Finding { key, account, .. } = finding
    who = "{key.employee} {check.name_of(key.employee)}"
    cells: List<Text> = ["{key.month}", who, key.plan, show(account.billed)]
    rows.push(cells + extra_cells(section, finding, check.terms.today))
  }

  alignments: List<Align> = [:left, :left, :left, :right, :right, :right, :right, :right]
  aligned = unicode.format_table(rows, alignments)
  lines = aligned.lines()
  in_doubt = check.employees_with_unidentified()
  var body = "{lines[0]}\n"
  for at, finding in findings {
    body.add("{lines[at + 1]}\n")
    if section is not :settled | :unchecked {
      body.add(note("Proper tier: {finding.tiers} ({explain.enrollment(finding, check)})"))
    }

    body.add(note("Billed on: {explain.billing(finding, check)}"))
    if in_doubt.has(finding.key.employee) {
      body.add(note("Warning: this employee has an unidentified line, which may change this."))
    }
  }

  titled(section.title, body)
}

fn note(text: Str) -> Text { "         {printf.replace_control_chars(text)}\n" }

fn extra_headings(section: Section) -> List<Text> {
  match section {
    :expiring | :recoverable => ["Due", "Credit", "Request by", "Days left"]
    :expired => ["Due", "Credit", "Deadline was"]
    :missing | :underbilled => ["Due", "Short by"]
    :settled => ["Due"]
    :unchecked => ["Deadline"]
  }
}

fn extra_cells(section: Section, finding: Finding, today: Date) -> List<Text> {
  due = show(finding.due)
  difference = show(finding.difference().abs())
  deadline = or_blank(finding.deadline)
  match section {
    :expiring | :recoverable => [due, difference, deadline, or_blank(days_left(finding, today))]
    :expired => [due, difference, deadline]
    :missing | :underbilled => [due, difference]
    :settled => [due]
    :unchecked => [deadline]
  }
}

fn unidentified_table(check: Check) -> Text {
  var rows: List<List<Text>> = [["Line", "Month", "Employee", "Plan", "Amount", "Deadline", "Why"]]
  for posting in check.audit.unidentified {
    line = posting.line
    rows.push([
      line.place(),
      line.coverage_month,
      "{line.employee} {line.name}".trim(),
      line.plan,
      show(line.amount),
      or_blank(check.deadline_of(line)),
      explain.why_unidentified(posting),
    ])
  }

  titled("Unidentified", unicode.format_table(rows, [:left, :left, :left, :left, :right]))
}

fn titled(title: Str, body: Str) -> Text { "{title}\n{"-".repeat(title.size)}\n{body}" }

pub fn or_blank<T: Shown>(value: T?) -> Text {
  if value is some(known) { "{known}" } else { "" }
}
