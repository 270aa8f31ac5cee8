// What the report lists under each heading, and its totals. src/report.stet only lays them out.
import time { Date }
import ./audit { Finding, Terms }
import ./check { Check }
import ./credit { Requested, cents_requested, cents_unrequested }
import ./ledger { cents_in }
import ./money { Usd }

// A section of money that's owed, one way or the other, has its total in the report's summary. One
// that lists errors cites each proper tier, as the evidence.
pub table Section | title: Str                                      | in_summary: Bool | cites_tier: Bool {
  expiring        | "Credits about to expire"                       | true             | true
  recoverable     | "Other recoverable credits"                     | true             | true
  overdue         | "Requested and overdue"                         | true             | true
  waiting         | "Requested and waiting"                         | true             | true
  expired         | "Credits beyond the lookback limit"             | true             | true
  missing         | "Missing from coverage"                         | true             | true
  underbilled     | "Underbilled, or a dependent is missing"        | true             | true
  settled         | "Settled by a correction"                       | false            | false
  unchecked       | "Not checked, as the month's bill wasn't given" | false            | false
}

// A credit is about to expire if it has at most `soon` days left, and a request is overdue once it
// has waited more than `chase` days.
pub data Thresholds { soon: Int, chase: Int }

pub data Listing { section: Section, findings: List<Finding>, total: Usd }

pub data Totals { assigned: Usd, unidentified: Usd, billed: Usd }

// What was billed beyond what was due, in a month whose bill was given.
spec fn cents_overbilled(finding: Finding, terms: Terms) -> Int {
  if not terms.months.has(finding.key.month) { return 0 }
  max(finding.account.billed.units - finding.due.units, 0)
}

spec fn belongs_in(
  section: Section,
  finding: Finding,
  check: Check,
  thresholds: Thresholds,
) -> Bool {
  today = time.epoch_day(check.terms.today)
  has_rest = cents_unrequested(finding, check) > 0
  in_time = check.terms.rules.is_in_time(finding.key.month, check.terms.today)
  is_near = finding.deadline is some(last) and time.epoch_day(last) <= today + thresholds.soon
  is_overdue = any request in check.requests {
    credit.asks_for_some(request, finding, check)
      and time.epoch_day(request.sent) + thresholds.chase < today
  }

  match section {
    :expiring => has_rest and in_time and is_near
    :recoverable => has_rest and in_time and not is_near
    :overdue => cents_requested(finding, check) > 0 and is_overdue
    :waiting => cents_requested(finding, check) > 0 and not is_overdue
    :expired => has_rest and not in_time
    :missing => finding.status is :missing
    :underbilled => finding.status is :underbilled
    :settled => finding.status is :settled
    :unchecked => finding.status is :unchecked
  }
}

spec fn Listing.is_of_requested(self) -> Bool { @section is :overdue | :waiting }
spec fn Listing.is_of_rest(self) -> Bool { @section is :expiring | :recoverable | :expired }
spec fn Listing.is_of_credits(self) -> Bool { @is_of_requested() or @is_of_rest() }

// What a finding adds to the total of a section that it's in.
spec fn cents_under(section: Section, finding: Finding, check: Check) -> Int {
  difference = finding.account.billed.units - finding.due.units
  match section {
    :overdue | :waiting => cents_requested(finding, check)
    :expiring | :recoverable | :expired => cents_unrequested(finding, check)
    :missing | :underbilled | :settled | :unchecked => max(difference, -difference)
  }
}

// Whether it has the findings that belong in its section, once each, and its total is their sum.
spec fn Listing.is_right(self, check: Check, thresholds: Thresholds) -> Bool {
  is_permutation(
    @findings,
    check.audit.findings.filter(f => belongs_in(@section, f, check, thresholds)),
  ) and @total.units == @findings.sum(f => cents_under(@section, f, check))
}

pub fn listings(check: Check, thresholds: Thresholds) -> List<Listing> {
  claim result.map(listing => listing.section) == Section.all
  claim every listing in result { listing.is_right(check, thresholds) }

  // What's requested of a credit is in exactly one of two sections, and the rest in exactly one of
  // three. Nothing else is in any of them.
  claim every f in check.audit.findings {
    result.count(listing => listing.is_of_requested() and listing.findings.has(f))
      == if cents_requested(f, check) > 0 { 1 } else { 0 }
  }

  claim every f in check.audit.findings {
    result.count(listing => listing.is_of_rest() and listing.findings.has(f))
      == if cents_overbilled(f, check.terms) > cents_requested(f, check) { 1 } else { 0 }
  }

  // Those five totals come to just what was overbilled.
  claim result.sum(listing => if listing.is_of_credits() { listing.total.units } else { 0 })
    == check.audit.findings.sum(f => cents_overbilled(f, check.terms))

  Section.all.map(section => listing_of(section, check, thresholds))
}

// The harm to rule out is being told to claim again, or that it's too late, after asking for all of
// a credit in time. So is being told to wait, when nothing that could be paid was asked for.
pub proof fn requests_are_heeded(
  check: Check,
  thresholds: Thresholds,
  listing: Listing,
  f: Finding,
) {
  require listings(check, thresholds).has(listing), listing.findings.has(f)

  spec live = check.requests.filter(
    r => r.key == f.key and r.is_open and check.terms.rules.is_in_time(r.key.month, r.sent)
  )
  claim if listing.is_of_requested() { not live.is_empty() }
  claim if listing.is_of_rest() {
    every r in live { r.due > f.due or r.billed < f.account.billed }
  }

  prove belongs_in(listing.section, f, check, thresholds)
  count_range(credit.cents_of(f, check), cent => credit.is_requested(cent, f, check))
  count_range(credit.cents_of(f, check), cent => not credit.is_requested(cent, f, check))
}

pub fn totals(check: Check) -> Totals {
  claim result.assigned.units == check.audit.findings.sum(f => f.account.billed.units)
  claim result.billed.units == cents_in(check.postings)
  claim result.assigned.units + result.unidentified.units == result.billed.units

  Totals {
    assigned: check.audit.findings.sum(f => f.account.billed),
    unidentified: check.audit.unidentified.sum(posting => posting.line.amount),
    billed: check.postings.sum(posting => posting.line.amount),
  }
}

fn listing_of(section: Section, check: Check, thresholds: Thresholds) -> Listing {
  claim result.section == section and result.is_right(check, thresholds)

  findings = check.findings_where(f => is_under(section, f, check, thresholds))
  prove every f in check.audit.findings {
    is_under(section, f, check, thresholds) == belongs_in(section, f, check, thresholds)
  }

  Listing { section, total: findings.sum(f => amount_under(section, f, check)), findings }
}

fn is_under(section: Section, finding: Finding, check: Check, thresholds: Thresholds) -> Bool {
  today = check.terms.today
  match section {
    :expiring | :recoverable => finding.status is :recoverable
      and is_expiring(finding, today, thresholds.soon) == (section is :expiring)
      and not credit.is_wholly_requested(finding, check)
    :overdue | :waiting => credit.requested(finding, check) is some(part)
      and (days_waiting(part, today) > thresholds.chase) == (section is :overdue)
    :expired => finding.status is :expired and not credit.is_wholly_requested(finding, check)
    :missing => finding.status is :missing
    :underbilled => finding.status is :underbilled
    :settled => finding.status is :settled
    :unchecked => finding.status is :unchecked
  }
}

fn is_expiring(finding: Finding, today: Date, soon: Int) -> Bool {
  days_left(finding, today) is some(days) and days <= soon
}

// The amount that's shown for a finding. A partly requested credit has one in each of two sections.
pub fn amount_under(section: Section, finding: Finding, check: Check) -> Usd {
  claim if section is not :expiring | :recoverable | :expired
      or cents_unrequested(finding, check) > 0 {
    result.units == cents_under(section, finding, check)
  }

  match section {
    :overdue | :waiting => credit.requested(finding, check)?.amount else 0
    :expiring | :recoverable | :expired => credit.unrequested(finding, check)
    :missing | :underbilled | :settled | :unchecked => finding.difference().abs()
  }
}

pub fn days_left(finding: Finding, today: Date) -> Int? {
  time.days_between(today, try finding.deadline)
}

pub fn days_waiting(part: Requested, today: Date) -> Int { time.days_between(part.since, today) }
