import ./samples { day, month, rules_json, sample_rules }

fn refusal(before: Str, after: Str) -> Text {
  _ = parse(rules_json.replace(before, after)) catch e { return e.message }
  "accepted"
}

test "rules that are misspelled, out of range or ambiguous are refused" {
  expect refusal("child_age_limit", "child_age").contains("child_age")
  expect refusal("\"days\": 60", "\"days\": -1").contains("lookback")
  expect refusal("550", "550.001").contains("rates[0].employee")
  expect refusal("550", "-550").contains("rates[0].employee")
  expect refusal("2026-07", "2025-01") == "PPO has two sets of rates from 2025-01"
  expect refusal(`"daily"`, `{"cutoff_day": 32}`).contains("partial_months")
  expect refusal(`"daily"`, `{"cutoff_day": 15}`) == "accepted"
}

test "a month has the latest rates that have begun" {
  rules = sample_rules()
  expect rules.rates_for("PPO", month("2026-06"))?.of_tier(:employee_child) == 900
  expect rules.rates_for("PPO", month("2026-07"))?.of_tier(:employee_child) == 770
  expect rules.rates_for("PPO", month("2024-12")) is none
  expect rules.rates_for("HMO", month("2026-07")) is none
}

test "a new hire waits, and then starts by the rule" {
  var rules = sample_rules()
  expect rules.first_day_after_hire(day("2026-01-02")) == day("2026-02-01")
  expect rules.first_day_after_hire(day("2026-01-03")) == day("2026-03-01")
  expect rules.first_day_after_hire(day("9999-11-30")) is none
  rules.starts.hire = :first_of_next_month
  expect rules.first_day_after_hire(day("2026-01-02")) == day("2026-03-01")
  rules.starts.hire = :same_day
  expect rules.first_day_after_hire(day("2026-12-03")) == day("2027-01-02")
}

test "a child ages out by the rule for ends" {
  var rules = sample_rules()
  expect rules.last_day_as_child(day("2000-03-01")) == day("2026-03-31")
  rules.ends = :same_day
  expect rules.last_day_as_child(day("2000-03-01")) == day("2026-02-28")
  expect rules.last_day_as_child(day("2000-02-29")) == day("2026-02-27")
  rules.child_age_limit = none
  expect rules.last_day_as_child(day("2000-03-01")) is none
}

test "a deadline counts days or months from either end of the coverage month" {
  var rules = sample_rules()
  expect rules.deadline(month("2026-01")) == day("2026-04-01")
  expect rules.deadline(month("9999-12")) is none
  rules.lookback = :months(1)
  expect rules.deadline(month("2026-02")) == day("2026-03-31")
  rules.lookback_from = :month_start
  expect rules.deadline(month("2026-12")) == day("2027-01-01")
  rules.lookback = :days(60)
  expect rules.deadline(month("2026-01")) == day("2026-03-02")
}

test "a deadline is right for no lookback, a leap year and a lookback beyond the year 9999" {
  var rules = sample_rules()
  rules.lookback = each(:days(0), :months(0))
  expect rules.deadline(month("2028-02")) == day("2028-02-29")
  expect rules.deadline(month("9999-12")) == day("9999-12-31")
  rules.lookback = each(:days(Int.max_value()), :months(Int.max_value()))
  expect rules.deadline(month("2026-01")) is none
}
