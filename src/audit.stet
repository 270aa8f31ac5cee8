// Compares what was billed with what was due.
import time { Date, YearMonth }
import ./ledger { Account, Key, Posting, cents_billed, cents_in }
import ./money { Usd }
import ./premium { Due }
import ./rules { Rules, is_past }

pub type Status =
  | recoverable  // Overbilled, and there's still time to ask for the credit.
  | expired      // Overbilled, and the deadline has passed.
  | missing      // A premium was due, and nothing was charged.
  | underbilled
  | settled  // Right, after a correction on another month's bill.
  | correct
  | unchecked  // The month's own bill wasn't given, so what it charged isn't known.

pub data Finding {
  key: Key,
  account: Account,
  due: Usd,
  tiers: Text,
  deadline: Date?,  // This is none if it's after the year 9999.
  status: Status,
}

pub data Audit { findings: List<Finding>, unidentified: List<Posting> }

// What the postings are checked against. `months` are those whose bills were given.
pub data Terms { dues: Map<Key, Due>, months: Set<YearMonth>, rules: Rules, today: Date }

pub fn Finding.difference(self) -> Usd {
  claim result.units == @account.billed.units - @due.units

  @account.billed - @due
}

spec fn Terms.cents_due(self, key: Key) -> Int {
  if @dues.get(key) is some(due) { due.amount.units } else { 0 }
}

// Whether a finding is right, for a month in which this much was billed in all.
spec fn is_judged_rightly(finding: Finding, billed: Int, terms: Terms) -> Bool {
  finding.account.billed.units == billed
    and finding.due.units == terms.cents_due(finding.key)
    and has_right_status(finding, terms.months.has(finding.key.month), terms.rules, terms.today)
}

pub spec fn has_right_status(finding: Finding, has_bill: Bool, rules: Rules, today: Date) -> Bool {
  billed = finding.account.billed.units
  due = finding.due.units
  in_time = rules.is_in_time(finding.key.month, today)
  match finding.status {
    :recoverable => has_bill and billed > due and in_time
    :expired => has_bill and billed > due and not in_time
    :missing => has_bill and billed <= 0 < due
    :underbilled => has_bill and billed < due and not (billed <= 0 < due)
    :settled | :correct => has_bill and billed == due
    :unchecked => not has_bill
  }
}

// Whether the insurer accepts a request on every day up to the finding's deadline, and on no other.
pub spec fn has_right_deadline(finding: Finding, rules: Rules) -> Bool {
  every day: Date {
    rules.is_in_time(finding.key.month, day)
      == if finding.deadline is some(last) { day <= last } else { true }
  }
}

pub fn run(postings: [Posting], terms: Terms) -> Audit {
  // Every cent is in a finding or is unidentified, and no month has two findings.
  claim result.findings.sum(f => f.account.billed.units) + cents_in(result.unidentified)
    == cents_in(postings)
  claim result.unidentified == postings.filter(p => p.target is :unidentified(_, _))
  claim every i, a in result.findings {
    every j, b in result.findings { i == j or a.key != b.key }
  }

  // Each month is judged on all of its lines, whichever bills they came on.
  claim every f in result.findings { is_judged_rightly(f, cents_billed(postings, f.key), terms) }
  claim every f in result.findings { has_right_deadline(f, terms.rules) }

  // Nothing that was billed or was due is overlooked.
  claim every key: Key {
    if cents_billed(postings, key) != 0 or terms.dues.has(key) {
      result.findings.any(f => f.key == key)
    }
  }

  // The harm to rule out is a claim for money that was never paid, or has already come back.
  claim every f in result.findings {
    if f.status is :recoverable | :expired {
      0 < f.account.billed.units - f.due.units <= cents_billed(postings, f.key)
    }
  }

  netted = ledger.net(postings, terms.dues.keys())
  findings =
    netted.accounts.entry_list().map(entry => judge(entry.key, entry.value, postings, terms))
  Audit { findings, unidentified: netted.unidentified }
}

fn judge(key: Key, account: Account, postings: [Posting], terms: Terms) -> Finding {
  claim result.key == key and is_judged_rightly(result, account.billed.units, terms)
  claim has_right_deadline(result, terms.rules)

  due = terms.dues.get(key) else Due { amount: 0, tiers: "none" }
  deadline = terms.rules.deadline(key.month)
  status: Status = if not terms.months.has(key.month) {
    :unchecked
  } else if account.billed > due.amount {
    if is_past(deadline, terms.today) { :expired } else { :recoverable }
  } else if account.billed < due.amount {
    if due.amount > 0 and account.billed <= 0 { :missing } else { :underbilled }
  } else if account.postings.any(at => postings[at].line.bill_month != key.month) {
    :settled
  } else {
    :correct
  }

  Finding { key, account, due: due.amount, tiers: due.tiers, deadline, status }
}
