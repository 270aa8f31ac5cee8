// What a month should cost, given the tier on each of its days.
import time { YearMonth }
import ./coverage { Roster }
import ./ledger { Key }
import ./money { Usd }
import ./rules { PartialMonths, Premium, Rates, Rules }
import ./sheet { BadInput }
import ./tier { Tier }

// The tier on each day of one month, or none on a day without coverage.
type Days = List<Tier?> where 28 <= it.size <= 31

pub data Due { amount: Premium, tiers: Text }

// Returns what's due for each employee, plan and month that has a day of coverage.
pub fn dues(roster: Roster, months: Set<YearMonth>, rules: Rules) -> Map<Key, Due> {
  var found = Map<Key, Due>()
  for employee, plans in roster {
    for plan, coverage in plans {
      for month in months {
        days = coverage.tiers_by_day(month)
        if days.all(tier => tier is none) { continue }
        rates = rules.rates_for(plan, month)
          else fail BadInput { message: "{plan} has no rates for {month}" }
        charged = charged_days(days, rules.partial_months, rates)
        found[Key { employee, plan, month }] = Due {
          amount: price(charged, rates),
          tiers: describe(charged),
        }
      }
    }
  }

  found
}

// Returns the tier that each day is charged at, under the rule for partial months.
fn charged_days(days: Days, rule: PartialMonths, rates: Rates) -> Days {
  // No rule charges for a tier that wasn't held that month, or changes a month without changes.
  claim result.size == days.size
  claim every tier in result { tier is none or days.has(tier) }
  claim if days.all(tier => tier == days[0]) { result.all(tier => tier == days[0]) }

  match rule {
    :daily => days
    :cutoff_day(cutoff) => List.filled(days.size, days[min(cutoff, days.size) - 1])
    :whole_month => List.filled(days.size, dearest(days, rates))
  }
}

// Each day costs its share of its tier's monthly rate. Only the total is rounded.
fn price(days: Days, rates: Rates) -> Premium {
  // The price is within half a cent of the exact one.
  spec exact = days.sum(tier => monthly_rate(tier, rates).units)
  claim -days.size < 2 * (result.units * days.size - exact) <= days.size

  // A month at one tier costs exactly its rate, and a month without coverage costs nothing.
  claim if days.all(tier => tier == days[0]) { result == monthly_rate(days[0], rates) }

  total = days.sum(tier => monthly_rate(tier, rates))
  total.div(days.size, :half_up)
}

fn monthly_rate(tier: Tier?, rates: Rates) -> Usd {
  if tier is some(held) { rates.of_tier(held) } else { 0 }
}

fn dearest(days: [Tier?], rates: Rates) -> Tier? {
  try days.filter_map(tier => tier).max_by(tier => rates.of_tier(tier))
}

// Says what's charged for, as in "family", or "family 10/31 + employee 21/31".
fn describe(days: Days) -> Text {
  var counts = Map<Tier, Int>()
  for tier in days {
    if tier is some(held) { counts.increment(held) }
  }

  if counts.is_empty() { return "none" }
  counts
    .map((tier, n) => if n == days.size { "{tier.name}" } else { "{tier.name} {n}/{days.size}" })
    .join(" + ")
}
