// The whole check, from the inputs that were read to all that a report needs.
import time { Date, YearMonth }
import ./audit { Audit, Finding, Terms }
import ./bills { Bills, Line }
import ./coverage { Overruled, Roster }
import ./history { Employee }
import ./identify
import ./ledger { Posting }
import ./premium
import ./rules { Rules }

pub data Check {
  terms: Terms,
  employees: Map<Text, Employee>,
  roster: Roster,
  postings: List<Posting>,
  audit: Audit,
}

// This fails if the rules have no rates for a month in which someone is covered.
pub fn run(
  bills: Bills,
  take employees: Map<Text, Employee>,
  take roster: Roster,
  take rules: Rules,
  today: Date,
) -> Check {
  months = bills.months()
  terms = Terms { dues: premium.dues(roster, months, rules), months, rules, today }
  postings = identify.postings(bills.lines, employees, terms.rules)
  Check { audit: audit.run(postings, terms), terms, employees, roster, postings }
}

pub fn Check.name_of(self, employee: Str) -> Str { @employees[employee].names.last() else "" }

// Even an unidentified line may turn out to be worth claiming, so its deadline matters.
pub fn Check.deadline_of(self, line: Line) -> Date? {
  @terms.rules.deadline(try YearMonth.parse(line.coverage_month))
}

// By month, which also puts the soonest deadline first.
pub fn Check.findings_where(self, is_wanted: fn(Finding) -> Bool) -> List<Finding> {
  @audit.findings.filter(is_wanted)
    .sorted_by(f => (f.key.month, f.key.employee[..], f.key.plan[..]))
}

pub fn Check.bill_months(self) -> List<YearMonth> { @terms.months.keys().sorted() }

// An unidentified line of theirs may be the correction that settles one of their findings.
pub fn Check.employees_with_unidentified(self) -> Set<Text> {
  Set.of(@audit.unidentified.filter_map(posting => {
    if posting.target is :unidentified(_, employee) { employee } else { none }
  }))
}

pub fn Check.overruled(self) -> List<Overruled> {
  var found = Set<Overruled>()
  for _, plans in @roster {
    for _, coverage in plans { found.extend(coverage.overruled) }
  }

  found.keys().sorted_by(overruled => overruled.line)
}
