// The whole check, from the inputs that were read to all that a report needs.
import time { Date, YearMonth }
import ./audit { Audit, Finding, Terms }
import ./bills { Bills, Line }
import ./coverage { Overruled, Roster }
import ./history { Employee }
import ./identify { concerns }
import ./ledger { Key, Posting, cents_billed, cents_in }
import ./period
import ./premium
import ./requests { Request }
import ./rules { Rules }

// Only `run` makes one, so its claims hold of whatever is reported.
pub type Check {
  pub readonly terms: Terms,
  employees: Map<Text, Employee>,
  pub readonly roster: Roster,
  pub readonly postings: List<Posting>,
  pub readonly repeats: List<Int>,  // The positions of the postings whose lines are repeats.
  pub readonly audit: Audit,
  pub readonly requests: List<Request>,  // These are in the order that they were read.
  requests_by_key: Map<Key, List<Request>>,
}
  claim @audit.findings.sum(f => f.account.billed.units) + cents_in(@audit.unidentified)
    == cents_in(@postings)
  claim every f in @audit.findings {
    audit.has_right_status(f, @terms.months.has(f.key.month), @terms.rules, @terms.today)
  }
  claim is_index_of(@requests_by_key, @requests)

spec fn is_index_of(by_key: Map<Key, List<Request>>, requests: [Request]) -> Bool {
  every key: Key {
    own = requests.filter(request => request.key == key)
    if by_key.get(key) is some(found) { found == own } else { own.is_empty() }
  }
}

fn index_by_key(requests: [Request]) -> Map<Key, List<Request>> {
  claim is_index_of(result, requests)

  requests.group_by(request => request.key)
}

// All that the bills charge for this employee, plan and month, less all that they credit.
spec fn cents_on_bills(
  lines: [Line],
  key: Key,
  employees: Map<Text, Employee>,
  rules: Rules,
) -> Int {
  lines.sum(line => if concerns(line, key, employees, rules) {
    share_of(line, key.month)
  } else {
    0
  })
}

spec fn share_of(line: Line, month: YearMonth) -> Int {
  months = period.parse(line.coverage_month) else return 0
  months.cents_for(line.amount.units, month)
}

spec fn concerns_nothing(line: Line, employees: Map<Text, Employee>, rules: Rules) -> Bool {
  opaque

  every key: Key { not concerns(line, key, employees, rules) }
}

pub fn run(
  bills: Bills,
  take employees: Map<Text, Employee>,
  take roster: Roster,
  take rules: Rules,
  take requests: List<Request>,
  today: Date,
) -> Check {
  // It only fails if the rules have no rates for a month in which someone is covered.
  claim fails == any key: Key {
    bills.has_bill_for(key.month)
      and premium.is_covered(key, roster)
      and rules.rates_for(key.plan, key.month) is none
  }

  claim if succeeds {
    result.terms.today == today
      and result.terms.rules == rules
      and result.requests == requests
      and result.postings.map(posting => posting.line) == bills.lines
      and every month: YearMonth { result.terms.months.has(month) == bills.has_bill_for(month) }
  }

  claim if succeeds {
    result.repeats == range_list(0, bills.lines.size).filter(at => bills.is_repeat(at))
  }

  // Every cent on the bills is in a finding or is unidentified, and no month has two findings.
  claim if succeeds {
    result.audit.findings.sum(f => f.account.billed.units) + cents_in(result.audit.unidentified)
      == bills.lines.sum(line => line.amount.units)
  }

  claim if succeeds {
    result.audit.unidentified.map(posting => posting.line)
      == bills.lines.filter(line => concerns_nothing(line, employees, rules))
  }

  claim if succeeds { result.audit.findings.all_distinct(f => f.key) }

  // Each finding nets its own shares from all the bills, and is judged just if its bill was given.
  claim if succeeds {
    every f in result.audit.findings {
      f.account.billed.units == cents_on_bills(bills.lines, f.key, employees, rules)
        and audit.has_right_status(f, bills.has_bill_for(f.key.month), rules, today)
        and audit.has_right_deadline(f, rules)
        and (f.status is :unchecked or premium.is_proper_premium(f.due.units, f.key, roster, rules))
    }
  }

  // Nothing that was billed or covered is overlooked.
  claim if succeeds {
    every key: Key {
      if cents_on_bills(bills.lines, key, employees, rules) != 0
          or bills.has_bill_for(key.month) and premium.is_covered(key, roster) {
        result.audit.findings.any(f => f.key == key)
      }
    }
  }

  months = bills.months()
  repeats = bills.repeats()
  terms = Terms { dues: premium.dues(roster, months, rules), months, rules, today }
  postings = identify.postings(bills.lines, employees, terms.rules)
  proof postings_follow_lines(postings, bills.lines, employees, terms.rules)
  requests_by_key = index_by_key(requests)
  Check {
    audit: audit.run(postings, terms),
    terms,
    employees,
    roster,
    postings,
    repeats,
    requests,
    requests_by_key,
  }
}

proof fn postings_follow_lines(
  postings: [Posting],
  lines: [Line],
  employees: Map<Text, Employee>,
  rules: Rules,
) {
  require postings.map(posting => posting.line) == lines
  require every p in postings { identify.is_right_target(p.line, p.target, employees, rules) }
  claim every key: Key {
    cents_billed(postings, key) == cents_on_bills(lines, key, employees, rules)
  }

  claim postings.filter(p => p.target is :unidentified(_, _)).map(p => p.line)
    == lines.filter(line => concerns_nothing(line, employees, rules))

  prove every key: Key {
    cents_billed(postings, key) == cents_on_bills(lines, key, employees, rules)
  }
}

pub fn Check.name_of(self, employee: Str) -> Str { @employees[employee].name }

pub fn Check.requests_for(self, key: Key) -> [Request] {
  claim result == @requests.filter(request => request.key == key)

  @requests_by_key.get(key) else return []
}

// Even an unidentified line may turn out to be worth claiming, so its deadline matters. A line for
// several months has no one deadline.
pub fn Check.deadline_of(self, line: Line) -> Date? {
  months = try period.parse(line.coverage_month)
  if months.size() == 1 { @terms.rules.deadline(months.first) } else { none }
}

// By month, which also puts the soonest deadline first.
pub fn Check.findings_where(self, is_wanted: fn(Finding) -> Bool) -> List<Finding> {
  @audit.findings.filter(is_wanted)
    .sorted_by(f => (f.key.month, f.key.employee[..], f.key.plan[..]))
}

pub fn Check.bill_months(self) -> List<YearMonth> { @terms.months.keys().sorted() }

// An unidentified line of theirs may be the correction that settles one of their findings.
pub fn Check.employees_with_unidentified(self) -> Set<Text> {
  Set.of(@audit.unidentified.filter_map(posting => {
    if posting.target is :unidentified(_, employee) { employee } else { none }
  }))
}

pub fn Check.overruled(self) -> List<Overruled> {
  var found = Set<Overruled>()
  for _, plans in @roster {
    for _, coverage in plans { found.extend(coverage.overruled) }
  }

  found.keys().sorted_by(overruled => overruled.line_number)
}
