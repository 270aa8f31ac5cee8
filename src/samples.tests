// Inputs that several modules' tests share.
import random { Rng }
import time { Date, YearMonth }
import ./bills { Bills, Line }
import ./period { Period }
import ./rules { Rules }

pub const rules_json = """
  \{
    "waiting_days": 30,
    "starts": \{
      "hire": "first_of_month_on_or_after", "spouse": "first_of_next_month", "child": "same_day"
    },
    "ends": "end_of_month",
    "partial_months": "daily",
    "child_age_limit": 26,
    "lookback": \{ "days": 60 },
    "lookback_from": "month_end",
    "rates": [
      \{ "plan": "PPO", "from": "2026-07", "employee": 550, "employee_spouse": 1100,
        "employee_child": 770, "employee_children": 990, "family": 1650 },
      \{ "plan": "PPO", "from": "2025-01", "employee": 500, "employee_spouse": 1000,
        "employee_children": 900, "family": 1500 },
      \{ "plan": "Dental", "from": "2025-01", "employee": 30, "employee_spouse": 60,
        "employee_children": 70, "family": 100 }
    ]
  }
  """

pub fn sample_rules() -> Rules {
  rules.parse(rules_json) catch e { panic("{e.message}") }
}

pub fn day(text: Str) -> Date { Date.parse(text) else panic("not a date") }
pub fn month(text: Str) -> YearMonth { YearMonth.parse(text) else panic("not a month") }
pub fn months(first: Str, last: Str) -> Period { Period { first: month(first), last: month(last) } }

pub fn history_csv(rows: [Str]) -> Text {
  "id,recorded,effective,employee,name,change,plan,dependent,born,replaces\n{rows.join("\n")}\n"
}

pub fn bill_csv(rows: [Str]) -> Text {
  "invoice,bill_month,employee,name,plan,tier,coverage_month,amount\n{rows.join("\n")}\n"
}

pub fn requests_csv(rows: [Str]) -> Text {
  "sent,employee,plan,coverage_month,billed,due,closed\n{rows.join("\n")}\n"
}

pub fn bill_lines(rows: [Str]) -> List<Line> {
  var bills = Bills.new()
  bills.add_file("bill.csv", bill_csv(rows))
  bills.lines
}

pub fn pick<T: Copy>(edit rng: Rng, choices: [T]) -> T {
  rng.choice(choices) else panic("there's a choice")
}
