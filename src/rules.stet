// The insurer's rules: when coverage starts and ends, what it costs, and how long a credit lasts.
import json { Json }
import time { Date, YearMonth }
import ./money { Usd }
import ./sheet { BadInput }
import ./tier { Tier }

pub data Rules {
  waiting_days: Count,
  starts: Starts,
  ends: EndRule,
  partial_months: PartialMonths,
  child_age_limit: Age?,
  lookback: Lookback,
  lookback_from: MonthEdge,
  rates: List<Rates>,
}

pub data Starts { hire: StartRule, spouse: StartRule, child: StartRule }
pub type StartRule = same_day | first_of_month_on_or_after | first_of_next_month
pub type EndRule = same_day | end_of_month
pub type PartialMonths = daily | whole_month | cutoff_day(time.Day)
pub type Lookback = days(Count) | months(Count)
pub type MonthEdge = month_start | month_end

// A plan's monthly premiums, from a month until its next rates begin.
pub data Rates {
  plan: PlanName,
  from: YearMonth,
  employee: Premium,
  employee_spouse: Premium,
  employee_child: Premium?,  // Only some plans price one child differently from several.
  employee_children: Premium,
  family: Premium,
}

pub type Premium = Usd where 0 <= it <= 1_000_000_000

pub type PlanName = Text
  where not it.is_empty() and it == it.trim(), "can't be blank, or have spaces around it"

pub type Count = Int where it >= 0
pub type Age = Int where 1 <= it <= 9999  // No date is more years away than this.

Rules is Json

pub fn parse(text: Str) -> Rules {
  rules = json.decode_strict<Rules>(text) catch e { fail BadInput { message: "{e}" } }
  var seen = Set<(Text, YearMonth)>()
  for rates in rules.rates {
    if not seen.add((rates.plan, rates.from)) {
      fail BadInput { message: "{rates.plan} has two sets of rates from {rates.from}" }
    }
  }

  rules
}

pub fn Rules.plans(self) -> Set<Text> { Set.of(@rates.map(rates => Text(rates.plan))) }

pub fn Rules.has_plan(self, plan: Str) -> Bool { @rates.any(rates => rates.plan == plan) }

pub fn Rules.rates_for(self, plan: Str, month: YearMonth) -> read Rates? {
  // They're the plan's latest rates that have begun, if any have.
  claim (result is not none) == @rates.any(rates => rates.plan == plan and rates.from <= month)
  claim if result is some(found) {
    @rates.has(found) and found.plan == plan and found.from <= month and every other in @rates {
      other.plan != plan or other.from <= found.from or other.from > month
    }
  }

  var latest: Int? = none
  for at, rates in @rates {
    if rates.plan != plan or rates.from > month { continue }
    if latest is some(best) and @rates[best].from > rates.from { continue }
    latest = at
  }

  @rates[try latest]
}

pub fn Rates.of_tier(self, tier: Tier) -> Premium {
  match tier {
    :employee => @employee
    :employee_spouse => @employee_spouse
    :employee_child => @employee_child else @employee_children
    :employee_children => @employee_children
    :family => @family
  }
}

// Whether the coverage of someone who became eligible on one day has begun by another.
spec fn StartRule.has_begun(self, eligible: Date, day: Date) -> Bool {
  is_later_month = day.year_month() > eligible.year_month()
  match self {
    :same_day => day >= eligible
    :first_of_month_on_or_after => is_later_month or (eligible.day == 1 and day >= eligible)
    :first_of_next_month => is_later_month
  }
}

// Each of the dates below is none if it would be after the year 9999.

pub fn StartRule.first_day(self, eligible: Date) -> Date? {
  claim every day: Date {
    (result is some(first) and first <= day) == @has_begun(eligible, day)
  }

  if self is :same_day or (self is :first_of_month_on_or_after and eligible.day == 1) {
    return eligible
  }

  eligible.with_day(1).plus_months(1)
}

pub fn Rules.first_day_after_hire(self, hired: Date) -> Date? {
  @starts.hire.first_day(try hired.plus_days(@waiting_days))
}

pub fn EndRule.last_day(self, left: Date) -> Date {
  // Coverage never ends before someone leaves, nor runs into another month.
  claim left <= result and result.year_month() == left.year_month()
  claim result.day
    == if self is :same_day { left.day } else { time.month_length(left.year, left.month) }

  match self {
    :same_day => left
    :end_of_month => left.with_day(31)
  }
}

// The last day on which a child is young enough to be covered, or none if there's no limit.
pub fn Rules.last_day_as_child(self, born: Date) -> Date? {
  birthday = try born.plus_months(12 * try @child_age_limit)
  match @ends {
    :same_day => birthday.plus_days(-1)
    :end_of_month => birthday.with_day(31)
  }
}

// Whether the insurer accepts a request on this day for a credit for this coverage month. It looks
// back from the request, and shares no code with `deadline`, which counts forward from the month.
pub spec fn Rules.is_in_time(self, month: YearMonth, day: Date) -> Bool {
  months_late = month.months_until(day.year_month())
  match (@lookback, @lookback_from) {
    (:days(limit), :month_start) => time.epoch_day(day) - time.epoch_day(month.first_day()) <= limit
    (:days(limit), :month_end) => time.epoch_day(day) - time.epoch_day(month.last_day()) <= limit
    (:months(limit), :month_start) => months_late < limit or (months_late == limit and day.day == 1)
    (:months(limit), :month_end) => months_late <= limit
  }
}

// The last day on which the insurer accepts a request for a credit for this coverage month.
pub fn Rules.deadline(self, month: YearMonth) -> Date? {
  claim every day: Date {
    @is_in_time(month, day) == if result is some(last) { day <= last } else { true }
  }

  match @lookback {
    :days(days) => @lookback_from.of(month).plus_days(days)
    :months(months) => @lookback_from.of(try month.plus_months(months))
  }
}

// Whether this day misses a deadline. The deadline's own day is in time.
pub fn is_past(deadline: Date?, day: Date) -> Bool { deadline is some(last) and last < day }

fn MonthEdge.of(self, month: YearMonth) -> Date {
  match self {
    :month_start => month.first_day()
    :month_end => month.last_day()
  }
}
