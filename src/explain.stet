// The evidence for a finding, which an insurer will ask for along with the claim.
import time { Date, YearMonth }
import ./audit { Finding }
import ./check { Check }
import ./coverage { Coverage, Span }
import ./ledger { Posting }
import ./money { show }

// Something that changed a family's coverage, and the first day on which it mattered.
type Milestone { from: Date, text: Text }

// Says what could make the findings wrong.
pub fn warnings(check: Check) -> List<Text> {
  var found = List<Text>()
  months = check.bill_months()
  for at in 1..months.size {
    if months[at - 1].months_until(months[at]) == 1 { continue }
    found.push(
      "no bill between {months[at - 1]} and {months[at]}. Its corrections may settle these claims."
    )
  }

  if check.audit.unidentified.any(posting => posting.line.amount < 0) {
    found.push("an unidentified credit may already have settled some of these claims.")
  }

  for overruled in check.overruled() {
    found.push(
      "line {overruled.line} of the history is ignored, as line {overruled.by_line} was "
        + "recorded later and ends that coverage first. If it stands, record it again."
    )
  }

  found
}

pub fn why_unidentified(posting: Posting) -> Str {
  :unidentified(reason, _) = posting.target else panic("this line was identified")
  reason.message
}

// Lists the lines that were netted, as in "invoice 7, 600.00 as EE; invoice 8, -600.00".
pub fn billing(finding: Finding, check: Check) -> Text {
  if finding.account.postings.is_empty() { return "no invoice" }
  lines = finding.account.postings.map(at => check.postings[at].line)
  lines
    .sorted_by(line => line.bill_month)
    .map(line => {
      tier: Text = if line.tier.is_empty() { "" } else { " as {line.tier}" }
      "invoice {line.invoice}, {show(line.amount)}{tier}"
    })
    .join("; ")
}

// Gives the family's latest change up to the end of the month, which is usually the cause.
pub fn enrollment(finding: Finding, check: Check) -> Text {
  latest_change(check.roster[finding.key.employee][finding.key.plan], finding.key.month)
}

fn latest_change(coverage: Coverage, month: YearMonth) -> Text {
  is_covered = coverage.tiers_by_day(month).any(tier => tier is not none)
  passed = coverage.spans
    .filter(span => is_covered or span.role is :employee)
    .flat_map(span => milestones(span))
    .filter(milestone => milestone.from <= month.last_day())
  latest = passed.map(milestone => milestone.from).max() else return "not enrolled by then"
  passed.filter(milestone => milestone.from == latest).map(milestone => milestone.text).join("; ")
}

fn milestones(span: Span) -> List<Milestone> {
  opened = span.opened_by
  who: Text = if span.role is :employee { "" } else { "{opened.dependent} " }
  var found = List<Milestone>()
  if span.first is some(first) and span.covers(first) {
    if opened.effective < first {
      found.push(Milestone { from: opened.effective, text: "{who}not covered until {first}" })
    }

    text = "{who}covered from {first}, recorded {opened.recorded}"
    found.push(Milestone { from: first, text })
  }

  if span.closed_by is some(closed) and not span.ages_out {
    verb = if span.role is :employee { "terminated" } else { "dropped" }
    text = "{who}{verb} {closed.effective}, recorded {closed.recorded}"
    from: Date? = if span.first is none { closed.effective } else { span.last?.plus_days(1) }
    if from is some(day) { found.push(Milestone { from: day, text }) }
  } else if span.last is some(last) and last.plus_days(1) is some(from) {
    found.push(Milestone { from, text: "{who}over the age limit from {from}" })
  }

  found
}
