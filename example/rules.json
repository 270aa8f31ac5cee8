{
  "waiting_days": 30,
  "starts": {
    "hire": "first_of_month_on_or_after",
    "spouse": "first_of_next_month",
    "child": "same_day"
  },
  "ends": "end_of_month",
  "partial_months": "daily",
  "child_age_limit": 26,
  "lookback": { "days": 60 },
  "lookback_from": "month_end",
  "rates": [
    { "plan": "PPO", "from": "2026-01",
      "employee": 600, "employee_spouse": 1250, "employee_children": 1100, "family": 1800 }
  ]
}
