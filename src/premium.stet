// What a month should cost, given the tier on each of its days.
import time { YearMonth }
import ./coverage { Roster }
import ./ledger { Key }
import ./money { Usd }
import ./rules { PartialMonths, Premium, Rates, Rules }
import ./sheet { BadInput }
import ./tier { Tier }

// The tier on each day of one month, or none on a day without coverage.
type Days = List<Tier?> where 28 <= it.size <= 31

pub data Due { amount: Premium, tiers: Text }

// Whether a month with these tiers costs this much, under the rule for partial months.
spec fn is_price(cents: Int, days: [Tier?], rule: PartialMonths, rates: Rates) -> Bool {
  match rule {
    :daily => -days.size
      < 2 * (cents * days.size - days.sum(tier => monthly_rate(tier, rates).units))
      <= days.size
    :cutoff_day(cutoff) => cents == monthly_rate(tier_at_cutoff(days, cutoff), rates).units
    :whole_month => (any tier in days { monthly_rate(tier, rates).units == cents })
      and every tier in days { monthly_rate(tier, rates).units <= cents }
  }
}

// A cutoff day beyond the month's end means its last day.
spec fn tier_at_cutoff(days: [Tier?], cutoff: Int) -> Tier? {
  if 1 <= cutoff <= days.size { days[cutoff - 1] } else { try days.last() }
}

// The proper tier on each day of the month. There are none for an unknown employee or plan.
spec fn days_of(key: Key, roster: Roster) -> [Tier?] {
  plans = roster.get(key.employee) else return []
  coverage = plans.get(key.plan) else return []
  coverage.proper_tiers(key.month)
}

pub spec fn is_covered(key: Key, roster: Roster) -> Bool {
  any tier in days_of(key, roster) { tier is not none }
}

pub spec fn is_proper_premium(cents: Int, key: Key, roster: Roster, rules: Rules) -> Bool {
  if not is_covered(key, roster) { return cents == 0 }
  rules.rates_for(key.plan, key.month) is some(rates)
    and is_price(cents, days_of(key, roster), rules.partial_months, rates)
}

// Returns what's due for each employee, plan and month that has a day of coverage.
pub fn dues(roster: Roster, months: Set<YearMonth>, rules: Rules) -> Map<Key, Due> {
  claim fails == any key: Key {
    months.has(key.month)
      and is_covered(key, roster)
      and rules.rates_for(key.plan, key.month) is none
  }

  claim if succeeds {
    every key: Key {
      result.has(key) == (months.has(key.month) and is_covered(key, roster))
    }
  }

  claim if succeeds {
    every key, due in result { is_proper_premium(due.amount.units, key, roster, rules) }
  }

  var found = Map<Key, Due>()
  for employee, plans in roster {
    invariant every key, due in found { is_proper_premium(due.amount.units, key, roster, rules) }
    invariant every key: Key {
      found.has(key)
        == (not _rest.has(key.employee) and months.has(key.month) and is_covered(key, roster))
    }

    spec before_employee = found
    for plan, coverage in plans {
      invariant every key, due in found { is_proper_premium(due.amount.units, key, roster, rules) }
      invariant every key: Key {
        found.has(key)
          == (before_employee.has(key)
            or key.employee == employee
              and not _rest.has(key.plan)
              and months.has(key.month)
              and is_covered(key, roster))
      }

      spec before_plan = found
      for month in months {
        invariant every key, due in found {
          is_proper_premium(due.amount.units, key, roster, rules)
        }

        invariant every key: Key {
          found.has(key)
            == (before_plan.has(key)
              or key.employee == employee
                and key.plan == plan
                and not _rest.has(key.month)
                and months.has(key.month)
                and is_covered(key, roster))
        }

        days = coverage.tiers_by_day(month)
        prove days == days_of(Key { employee, plan, month }, roster)
        if days.all(tier => tier is none) { continue }
        rates = rules.rates_for(plan, month)
          else fail BadInput { message: "{plan} has no rates for {month}" }
        found[Key { employee, plan, month }] = due_for(days, rules.partial_months, rates)
      }
    }
  }

  found
}

fn due_for(days: Days, rule: PartialMonths, rates: Rates) -> Due {
  claim is_price(result.amount.units, days, rule, rates)

  // Whatever the rule, a month costs no less than its cheapest day's tier, nor more than its
  // dearest.
  claim any tier in days { monthly_rate(tier, rates) <= result.amount }
  claim any tier in days { result.amount <= monthly_rate(tier, rates) }

  charged = charged_days(days, rule, rates)
  Due { amount: price(charged, rates), tiers: describe(charged) }
}

// Returns the tier that each day is charged at, under the rule for partial months.
fn charged_days(days: Days, rule: PartialMonths, rates: Rates) -> Days {
  // No rule charges for a tier that wasn't held that month, or changes a month without changes.
  claim result.size == days.size
  claim every tier in result { tier is none or days.has(tier) }
  claim if days.all(tier => tier == days[0]) { result.all(tier => tier == days[0]) }

  claim match rule {
    :daily => result == days
    :cutoff_day(cutoff) => every tier in result { tier == tier_at_cutoff(days, cutoff) }
    :whole_month => (every tier in result { tier == result[0] })
      and every held in days { monthly_rate(held, rates) <= monthly_rate(result[0], rates) }
  }

  match rule {
    :daily => days
    :cutoff_day(cutoff) => List.filled(days.size, days[min(cutoff, days.size) - 1])
    :whole_month => List.filled(days.size, dearest(days, rates))
  }
}

// Each day costs its share of its tier's monthly rate. Only the total is rounded.
fn price(days: Days, rates: Rates) -> Premium {
  // The price is within half a cent of the exact one.
  spec exact = days.sum(tier => monthly_rate(tier, rates).units)
  claim -days.size < 2 * (result.units * days.size - exact) <= days.size

  // A month at one tier costs exactly its rate, and a month without coverage costs nothing.
  claim if days.all(tier => tier == days[0]) { result == monthly_rate(days[0], rates) }

  total = days.sum(tier => monthly_rate(tier, rates))
  total.div(days.size, :half_up)
}

fn monthly_rate(tier: Tier?, rates: Rates) -> Usd {
  if tier is some(held) { rates.of_tier(held) } else { 0 }
}

fn dearest(days: [Tier?], rates: Rates) -> Tier? {
  try days.filter_map(tier => tier).max_by(tier => rates.of_tier(tier))
}

// Says what's charged for, as in "family", or "family 10/31 + employee 21/31".
fn describe(days: Days) -> Text {
  var counts = Map<Tier, Int>()
  for tier in days {
    if tier is some(held) { counts.increment(held) }
  }

  if counts.is_empty() { return "none" }
  counts
    .map((tier, n) => if n == days.size { "{tier.name}" } else { "{tier.name} {n}/{days.size}" })
    .join(" + ")
}
