// What a month should cost, given the tier on each of its days.
import ./money { Usd }
import ./rules { PartialMonths, Premium, Rates }
import ./tier { Tier }

// The tier on each day of one month, or none on a day without coverage.
pub type Days = List<Tier?> where 28 <= it.size <= 31

// Returns the tier that each day is charged at, under the rule for partial months.
pub fn charged_days(days: Days, rule: PartialMonths, rates: Rates) -> Days {
  match rule {
    :daily => days
    :cutoff_day(cutoff) => List.filled(days.size, days[min(cutoff, days.size) - 1])
    :whole_month => List.filled(days.size, dearest(days, rates))
  }
}

// Each day costs its share of its tier's monthly rate. Only the total is rounded.
pub fn price(days: Days, rates: Rates) -> Premium {
  total = days.sum(tier => monthly_rate(tier, rates))
  total.div(days.size, :half_up)
}

fn monthly_rate(tier: Tier?, rates: Rates) -> Usd {
  if tier is some(held) { rates.of_tier(held) } else { 0 }
}

fn dearest(days: [Tier?], rates: Rates) -> Tier? {
  try days.filter_map(tier => tier).max_by(tier => rates.of_tier(tier))
}

// Says what's charged for, as in "family", or "family 10/31 + employee 21/31".
pub fn describe(days: Days) -> Text {
  var counts = Map<Tier, Int>()
  for tier in days {
    if tier is some(held) { counts.increment(held) }
  }

  if counts.is_empty() { return "none" }
  counts
    .map((tier, n) => if n == days.size { "{tier.name}" } else { "{tier.name} {n}/{days.size}" })
    .join(" + ")
}
