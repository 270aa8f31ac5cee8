import ./samples { month, sample_rules }

// Prices a month made of runs of days, at rates of 500, 1,000, 900 and 1,500.
fn priced(rule: PartialMonths, runs: [(Int, Tier?)]) -> Text {
  rates = sample_rules().rates_for("PPO", month("2026-01")) else panic("PPO has rates")
  days = charged_days(runs.flat_map(((size, tier)) => List.filled(size, tier)), rule, rates)
  "{price(days, rates)} {describe(days)}"
}

test "a full month costs its rate, and an empty one nothing, under every rule" {
  rule: PartialMonths = each(:daily, :whole_month, :cutoff_day(1), :cutoff_day(31))
  size = each(28..32)
  expect priced(rule, [(size, :employee_spouse)]) == "1000.00 employee_spouse"
  expect priced(rule, [(size, none)]) == "0.00 none"
}

test "daily proration rounds once, to the nearest cent" {
  expect priced(:daily, [(21, none), (10, :employee)]) == "161.29 employee 10/31"
  expect priced(:daily, [(27, none), (1, :employee)]) == "17.86 employee 1/28"
  expect priced(:daily, [(10, :family), (21, :employee)]) == "822.58 family 10/31 + employee 21/31"
}

test "the cutoff day decides the whole month" {
  expect priced(:cutoff_day(15), [(14, none), (17, :family)]) == "1500.00 family"
  expect priced(:cutoff_day(15), [(15, none), (16, :family)]) == "0.00 none"
  expect priced(:cutoff_day(15), [(14, :family), (17, none)]) == "0.00 none"
  expect priced(:cutoff_day(15), [(15, :family), (16, :employee)]) == "1500.00 family"
}

test "a whole month is charged at the dearest tier held in it" {
  expect priced(:whole_month, [(10, :employee), (1, :family), (19, none)]) == "1500.00 family"
}
