// The evidence for a finding, which an insurer will ask for along with the claim.
import printf
import time { Date, YearMonth }
import ./audit { Finding, Terms }
import ./bills { Line }
import ./check { Check }
import ./coverage { Coverage, Span }
import ./history { Change }
import ./ledger { Posting }
import ./money { show }
import ./period
import ./requests { Request }

// Something that changed a family's coverage, and the first day on which it mattered.
type Milestone { from: Date, text: Text }

// Says what could make the findings wrong.
pub fn warnings(check: Check) -> List<Text> {
  var found = List<Text>()
  months = check.bill_months()
  for at in 1..months.size {
    if months[at - 1].months_until(months[at]) == 1 { continue }
    found.push(
      "no bill between {months[at - 1]} and {months[at]}. Its corrections may settle these claims."
    )
  }

  if check.audit.unidentified.any(posting => posting.line.amount < 0) {
    found.push("an unidentified credit may already have settled some of these claims.")
  }

  for overruled in check.overruled() {
    found.push(
      "line {overruled.line_number} of the history is ignored for {overruled.plan}, "
        + "as line {overruled.by_line_number} was recorded later and ends that coverage first. "
        + "If it stands, record it again."
    )
  }

  for invoice, repeats in check.repeats.group_by(at => check.postings[at].line.invoice) {
    first = check.postings[repeats[0]].line
    found.push(
      "invoice {invoice} has repeated lines ({repeats.size}, starting at {first.place()}). "
        + "They're counted, so check that they weren't pasted twice."
    )
  }

  found.append(check.requests.filter_map(request => warning_about(request, check.terms)))
  found.map(warning => printf.replace_control_chars(warning))
}

fn warning_about(request: Request, terms: Terms) -> Text? {
  if not request.is_open { return none }
  month = request.key.month
  if not terms.months.has(month) {
    return "the request at {request.place()} isn't checked, as the bill for {month} wasn't given."
  }

  due = try terms.dues.get(request.key)?.amount
  if due <= request.due { return none }
  "the request at {request.place()} says {show(request.due)} was due, but {show(due)} is. "
    + "Withdraw it, and close it."
}

// An unidentified line's coverage month, in which a range of one month is that month alone.
pub fn months_of(line: Line) -> Text {
  if period.parse(line.coverage_month) is some(months) { "{months}" } else { line.coverage_month }
}

pub fn why_unidentified(posting: Posting) -> Str {
  :unidentified(reason, _) = posting.target else panic("this line was identified")
  reason.message
}

// Lists the lines that were netted, as in "invoice 7, 600.00 as EE; invoice 8, -600.00".
pub fn billing(finding: Finding, check: Check) -> Text {
  if finding.account.postings.is_empty() { return "no invoice" }
  finding.account.postings
    .sorted_by(at => check.postings[at].line.bill_month)
    .map(at => billed_for(finding.key.month, check.postings[at]))
    .join("; ")
}

fn billed_for(month: YearMonth, posting: Posting) -> Text {
  :accounts(_, _, months) = posting.target else panic("a finding's lines were identified")
  line = posting.line
  tier: Text = if line.tier.is_empty() { "" } else { " as {line.tier}" }
  whole: Text = if months.size() == 1 { "" } else { " (share of {show(line.amount)} for {months})" }
  "invoice {line.invoice}, {show(months.share(line.amount, month))}{tier}{whole}"
}

// Lists the month's requests, as in "2027-01-06, 1,250.00 down to 600.00 (closed)", if it has any.
pub fn asking(finding: Finding, check: Check) -> Text? {
  requests = check.requests_for(finding.key)
  if requests.is_empty() { return none }
  requests
    .sorted_by(request => request.sent)
    .map(request => {
      mark = if not request.is_open {
        " (closed)"
      } else if request.is_late(check.terms.rules) {
        " (late)"
      } else {
        ""
      }

      "{request.sent}, {show(request.billed)} down to {show(request.due)}{mark}"
    })
    .join("; ")
}

// Gives the family's latest change up to the end of the month, which is usually the cause.
pub fn enrollment(finding: Finding, check: Check) -> Text {
  coverage = check.roster[finding.key.employee].get(finding.key.plan) else return not_enrolled
  latest_change(coverage, finding.key.month)
}

const not_enrolled = "not enrolled by then"

fn latest_change(coverage: Coverage, month: YearMonth) -> Text {
  is_covered = coverage.tiers_by_day(month).any(tier => tier is not none)
  passed = coverage.spans
    .filter(span => is_covered or span.role is :employee)
    .flat_map(span => milestones(span, coverage))
    .filter(milestone => milestone.from <= month.last_day())
  latest = passed.map(milestone => milestone.from).max() else return not_enrolled
  texts = passed.filter(milestone => milestone.from == latest).map(milestone => milestone.text)
  Set.of(texts).keys().join("; ")
}

// Leaves out what isn't true of the person, who may have other spans, as after a renewal.
fn milestones(span: Span, coverage: Coverage) -> List<Milestone> {
  person = span.person
  opened_by = span.opened_by.change()
  var found = List<Milestone>()
  if span.first is some(first) and span.covers(first) and coverage.begins_for(person, first) {
    if opened_by.effective < first and is_out_until(first, span, coverage) {
      text = "{subject(opened_by)}not covered until {first}"
      found.push(Milestone { from: opened_by.effective, text })
    }

    text = "{subject(opened_by)}covered from {first}, recorded {opened_by.recorded}"
    found.push(Milestone { from: first, text })
  }

  if end_of(span) is some(end) and not coverage.covers(person, end.from) { found.push(end) }
  found
}

// Whether nothing else covers the person while they wait for this span's first day.
fn is_out_until(first: Date, span: Span, coverage: Coverage) -> Bool {
  since = span.opened_by.change().effective
  not coverage.covers(span.person, since) and not coverage.spans.any(other => {
    other.first is some(day) and since < day < first and coverage.covers(span.person, day)
  })
}

fn end_of(span: Span) -> Milestone? {
  if span.closed_by is some(end) and not span.ages_out {
    closed = end.change()
    verb = if span.role is :employee { "terminated" } else { "dropped" }
    return Milestone {
      from: if span.first is none { closed.effective } else { try span.last?.plus_days(1) },
      text: "{subject(closed)}{verb} {closed.effective}, recorded {closed.recorded}",
    }
  }

  from = try span.last?.plus_days(1)
  Milestone { from, text: "{subject(span.opened_by.change())}over the age limit from {from}" }
}

fn subject(change: Change) -> Text {
  if change.is_about_employee() { "" } else { "{change.dependent} " }
}
