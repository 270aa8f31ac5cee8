// Compares what was billed with what was due.
import time { Date, YearMonth }
import ./ledger { Account, Key, Posting }
import ./money { Usd }
import ./premium { Due }
import ./rules { Rules }

pub type Status =
  | recoverable  // Overbilled, and there's still time to ask for the credit.
  | expired      // Overbilled, and the deadline has passed.
  | missing      // A premium was due, and nothing was charged.
  | underbilled
  | settled  // Right, after a correction on another month's bill.
  | correct
  | unchecked  // The month's own bill wasn't given, so what it charged isn't known.

pub data Finding {
  key: Key,
  account: Account,
  due: Usd,
  tiers: Text,
  deadline: Date?,  // This is none if it's after the year 9999.
  status: Status,
}

pub data Audit { findings: List<Finding>, unidentified: List<Posting> }

// What the postings are checked against. `months` are those whose bills were given.
pub data Terms { dues: Map<Key, Due>, months: Set<YearMonth>, rules: Rules, today: Date }

pub fn Finding.difference(self) -> Usd { @account.billed - @due }

pub fn run(postings: [Posting], terms: Terms) -> Audit {
  netted = ledger.net(postings, terms.dues.keys())
  var findings = List<Finding>()
  for key, account in netted.accounts {
    was_corrected = account.postings.any(at => postings[at].line.bill_month != key.month)
    findings.push(judge(key, account, was_corrected, terms))
  }

  Audit { findings, unidentified: netted.unidentified }
}

fn judge(key: Key, account: Account, was_corrected: Bool, terms: Terms) -> Finding {
  due = terms.dues.get(key) else Due { amount: 0, tiers: "none" }
  deadline = terms.rules.deadline(key.month)
  status: Status = if not terms.months.has(key.month) {
    :unchecked
  } else if account.billed > due.amount {
    if is_past(deadline, terms.today) { :expired } else { :recoverable }
  } else if account.billed < due.amount {
    if due.amount > 0 and account.billed <= 0 { :missing } else { :underbilled }
  } else if was_corrected {
    :settled
  } else {
    :correct
  }

  Finding { key, account, due: due.amount, tiers: due.tiers, deadline, status }
}

pub fn is_past(deadline: Date?, today: Date) -> Bool { deadline is some(last) and last < today }
