// What the report lists under each heading, and its totals. src/report.stet only lays them out.
import time { Date }
import ./audit { Finding, Terms }
import ./check { Check }
import ./ledger { cents_in }
import ./money { Usd }

pub table Section | title: Str {
  expiring        | "Credits about to expire"
  recoverable     | "Other recoverable credits"
  expired         | "Credits beyond the lookback limit"
  missing         | "Missing from coverage"
  underbilled     | "Underbilled, or a dependent is missing"
  settled         | "Settled by a correction"
  unchecked       | "Not checked, as the month's bill wasn't given"
}

pub data Listing { section: Section, findings: List<Finding>, total: Usd }

pub data Totals { assigned: Usd, unidentified: Usd, billed: Usd }

// What was billed beyond what was due, in a month whose bill was given.
spec fn cents_overbilled(finding: Finding, terms: Terms) -> Int {
  if not terms.months.has(finding.key.month) { return 0 }
  max(finding.account.billed.units - finding.due.units, 0)
}

// A credit is about to expire if it has at most `soon` days left.
spec fn belongs_in(section: Section, finding: Finding, terms: Terms, soon: Int) -> Bool {
  is_credit = cents_overbilled(finding, terms) > 0
  in_time = terms.rules.is_in_time(finding.key.month, terms.today)
  is_near =
    finding.deadline is some(last) and time.epoch_day(last) <= time.epoch_day(terms.today) + soon
  match section {
    :expiring => is_credit and in_time and is_near
    :recoverable => is_credit and in_time and not is_near
    :expired => is_credit and not in_time
    :missing => finding.status is :missing
    :underbilled => finding.status is :underbilled
    :settled => finding.status is :settled
    :unchecked => finding.status is :unchecked
  }
}

spec fn Listing.is_of_credits(self) -> Bool { @section is :expiring | :recoverable | :expired }

spec fn cents_off(finding: Finding) -> Int {
  max(
    finding.account.billed.units - finding.due.units,
    finding.due.units - finding.account.billed.units,
  )
}

// Whether it has the findings that belong in its section, once each, and its total is their sum.
spec fn Listing.is_right(self, check: Check, soon: Int) -> Bool {
  is_permutation(
    @findings,
    check.audit.findings.filter(f => belongs_in(@section, f, check.terms, soon)),
  ) and @total.units == @findings.sum(f => cents_off(f))
}

pub fn listings(check: Check, soon: Int) -> List<Listing> {
  claim result.map(listing => listing.section) == Section.all
  claim every listing in result { listing.is_right(check, soon) }

  // Each credit is in exactly one of the three sections of credits, and nothing else is in any.
  claim every f in check.audit.findings {
    result.count(listing => listing.is_of_credits() and listing.findings.has(f))
      == if cents_overbilled(f, check.terms) > 0 { 1 } else { 0 }
  }

  // Those three totals come to just what was overbilled.
  claim result.sum(listing => if listing.is_of_credits() { listing.total.units } else { 0 })
    == check.audit.findings.sum(f => cents_overbilled(f, check.terms))

  Section.all.map(section => listing_of(section, check, soon))
}

pub fn totals(check: Check) -> Totals {
  claim result.assigned.units == check.audit.findings.sum(f => f.account.billed.units)
  claim result.billed.units == cents_in(check.postings)
  claim result.assigned.units + result.unidentified.units == result.billed.units

  Totals {
    assigned: check.audit.findings.sum(f => f.account.billed),
    unidentified: check.audit.unidentified.sum(posting => posting.line.amount),
    billed: check.postings.sum(posting => posting.line.amount),
  }
}

fn listing_of(section: Section, check: Check, soon: Int) -> Listing {
  claim result.section == section and result.is_right(check, soon)

  findings = check.findings_where(f => section_of(f, check.terms.today, soon) == section)
  prove every f in check.audit.findings {
    (section_of(f, check.terms.today, soon) == section) == belongs_in(section, f, check.terms, soon)
  }

  Listing { section, total: findings.sum(f => f.difference().abs()), findings }
}

fn section_of(finding: Finding, today: Date, soon: Int) -> Section? {
  claim (result is some(:expiring | :recoverable)) == (finding.status is :recoverable)
  claim (result == :expired) == (finding.status is :expired)
  claim (result == :missing) == (finding.status is :missing)

  match finding.status {
    :recoverable if days_left(finding, today) is some(days) and days <= soon => :expiring
    :recoverable => :recoverable
    :expired => :expired
    :missing => :missing
    :underbilled => :underbilled
    :settled => :settled
    :unchecked => :unchecked
    :correct => none
  }
}

pub fn days_left(finding: Finding, today: Date) -> Int? {
  time.days_between(today, try finding.deadline)
}
