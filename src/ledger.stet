// Nets every charge and correction against the person, plan and month that it concerns.
import time { YearMonth }
import ./bills { Line }
import ./money { Usd }
import ./period { Period }

pub data Key { employee: Text, plan: Text, month: YearMonth }

pub table Reason   | message: Str {
  nobody_named     | "no employee is named"
  unknown_employee | "not in the history"
  shared_name      | "several employees have this name"
  unknown_plan     | "the plan isn't in the rules"
  no_month         | "no single coverage month"
}

// A line goes to an account for each of its months. One that's unidentified may still be known to
// be a certain employee's.
pub type Target =
  | accounts(employee: Text, plan: Text, months: Period)
  | unidentified(reason: Reason, employee: Text?)

pub data Posting { line: Line, target: Target }

// `postings` has the positions of the postings whose shares make up `billed`.
pub data Account { billed: Usd = 0, postings: List<Int> = [] }

pub data Ledger { accounts: Map<Key, Account> = Map(), unidentified: List<Posting> = [] }

// All that was charged for this person, plan and month, less all that was credited, on any bill.
pub spec fn cents_billed(postings: [Posting], key: Key) -> Int {
  postings.sum(p => p.cents_for(key))
}

pub spec fn Posting.cents_for(self, key: Key) -> Int {
  :accounts(employee, plan, months) = @target else return 0
  if employee != key.employee or plan != key.plan { return 0 }
  months.cents_for(@line.amount.units, key.month)
}

pub spec fn cents_in(postings: [Posting]) -> Int { postings.sum(p => p.line.amount.units) }

// Each key in `covered` gets an account even if it's on no bill.
pub fn net(postings: [Posting], covered: [Key]) -> Ledger {
  // No cent is lost or counted twice.
  claim result.cents() == cents_in(postings)

  // Each account has its share of all of its own lines, and of no others.
  claim every key: Key { result.cents_for(key) == cents_billed(postings, key) }
  claim result.unidentified == postings.filter(p => p.target is :unidentified(_, _))
  claim every key in covered { result.accounts.has(key) }

  var ledger = Ledger {}
  for at, posting in postings {
    invariant ledger.cents() == cents_in(postings[..at])
    invariant every key: Key { ledger.cents_for(key) == cents_billed(postings[..at], key) }

    match posting.target {
      :accounts(employee, plan, months) => {
        ledger.share_out(posting.line.amount, employee, plan, months, at)
      }
      :unidentified(_, _) => ledger.unidentified.push(posting)
    }
  }

  for at, key in covered {
    invariant every done in covered[..at] { ledger.accounts.has(done) }

    if not ledger.accounts.has(key) { ledger.accounts[key] = Account {} }
  }

  ledger
}

// Adds each month's share of the posting at this position to that month's account.
fn Ledger.share_out(edit self, amount: Usd, employee: Text, plan: Text, months: Period, at: Int) {
  claim @cents() == (old self).cents() + amount.units and @unidentified == old @unidentified
  claim every key: Key {
    @cents_for(key) - (old self).cents_for(key)
      == if key.employee == employee and key.plan == plan {
        months.cents_for(amount.units, key.month)
      } else {
        0
      }
  }

  proof period.shares_add_up(months, amount.units)
  all = months.list()
  for done, month in all {
    invariant @cents()
      == (old self).cents() + all[..done].sum(each => months.cents_for(amount.units, each))
    invariant every key: Key {
      is_done = key.employee == employee
        and key.plan == plan
        and months.first.months_until(key.month) < done
      @cents_for(key) - (old self).cents_for(key)
        == if is_done { months.cents_for(amount.units, key.month) } else { 0 }
    }

    edit account = @accounts.get_or_insert(Key { employee, plan, month }, Account {})
    account.billed += months.share(amount, month)
    account.postings.push(at)
  }
}

pub spec fn Ledger.cents(self) -> Int {
  @accounts.values().sum(account => account.billed.units) + cents_in(@unidentified)
}

pub spec fn Ledger.cents_for(self, key: Key) -> Int {
  if @accounts.get(key) is some(account) { account.billed.units } else { 0 }
}
