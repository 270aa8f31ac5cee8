import random { Rng }
import ./history
import ./model { after }
import ./samples { day, history_csv, pick, sample_rules }
import ./tier { Tier }
import ./worlds { draw_rules }

pub fn roster_after(rows: [Str], rules: Rules = sample_rules()) -> Roster {
  roster(history.parse(history_csv(rows), rules), rules)
}

// E1's coverage, by plan.
pub fn plans_after(rows: [Str], rules: Rules = sample_rules()) -> Map<Text, Coverage> {
  roster_after(rows, rules)["E1"]
}

fn Coverage.on(self, date: Str) -> Text { Text(@tier_on(day(date))?.name else "none") }

pub const enrolled = ",2026-01-01,2026-01-01,E1,,enroll,PPO,,,"
pub const joined = ",2025-01-01,2025-01-01,E1,,enroll,PPO,,,"
pub const renewed = ",2025-11-15,2026-01-01,E1,,enroll,PPO,,,"
pub const left_late = ",2026-02-10,2025-09-30,E1,,terminate,,,,"

// Starts and ends

test "the tier follows a marriage, births, a divorce and a termination" {
  ppo = plans_after([
    enrolled,
    ",2026-02-10,2026-02-10,E1,,add_spouse,,Sam,,",
    ",2026-04-20,2026-04-20,E1,,add_child,,Kit,2026-04-20,",
    ",2026-06-05,2026-06-05,E1,,drop_dependent,,SAM,,",
    ",2026-08-01,2026-08-01,E1,,add_child,,Lou,2020-01-01,",
    ",2026-09-02,2026-09-02,E1,,terminate,,,,",
  ])["PPO"]
  expect (ppo.on("2025-12-31"), ppo.on("2026-01-01")) == ("none", "employee")
  expect (ppo.on("2026-02-28"), ppo.on("2026-03-01")) == ("employee", "employee_spouse")
  expect (ppo.on("2026-04-19"), ppo.on("2026-04-20")) == ("employee_spouse", "family")
  expect (ppo.on("2026-06-30"), ppo.on("2026-07-01")) == ("family", "employee_child")
  expect (ppo.on("2026-09-30"), ppo.on("2026-10-01")) == ("employee_children", "none")
}

test "a change that names a plan leaves the others alone" {
  plans = plans_after([
    enrolled,
    ",2026-01-01,2026-01-01,E1,,enroll,Dental,,,",
    ",2026-01-01,2026-01-01,E1,,add_spouse,Dental,Sam,,",
    ",2026-01-31,2026-01-31,E1,,terminate,PPO,,,",
  ])
  expect (plans["PPO"].on("2026-01-01"), plans["PPO"].on("2026-02-01")) == ("employee", "none")
  expect plans["Dental"].on(each("2026-01-01", "2026-02-01")) == "employee_spouse"
}

test "someone who leaves during the waiting period is never covered" {
  var rules = sample_rules()
  rules.starts.hire = :same_day
  ppo = plans_after(
    [",2026-01-10,2026-01-10,E1,,hire,PPO,,,", ",2026-02-08,2026-02-08,E1,,terminate,,,,"],
    rules,
  )["PPO"]
  expect ppo.tiers_by_day(samples.month("2026-02")).all(tier => tier is none)
}

test "a child ages out unless disabled, and a renewal doesn't count them twice" {
  child = ",2026-01-01,2026-01-01,E1,,add_child,,Kit,2000-03-09,"
  ppo = plans_after([
    enrolled,
    child,
    child,
    ",2026-08-01,2026-08-01,E1,,drop_dependent,,Kit,,",
  ])["PPO"]
  expect (ppo.on("2026-03-31"), ppo.on("2026-04-01")) == ("employee_child", "employee")
  disabled =
    plans_after([enrolled, child, ",2026-02-01,2026-02-01,E1,,add_disabled_child,,Kit,,"])["PPO"]
  expect disabled.on("2026-04-01") == "employee_child"
}

test "a dependent who's dropped before the family's coverage begins is never covered" {
  var rules = sample_rules()
  rules.starts.hire = :same_day
  waiting = plans_after(
    [
      ",2026-01-10,2026-01-10,E1,,hire,PPO,,,", ",2026-01-10,2026-01-10,E1,,add_spouse,,Sam,,",
      ",2026-02-03,2026-02-03,E1,,drop_dependent,,Sam,,",
    ],
    rules,
  )
  expect waiting["PPO"].on("2026-02-09") == "employee"
}

test "a dependent who's dropped while the employee is away doesn't come back with them" {
  expect plans_after([
    enrolled,
    ",2026-01-01,2026-01-01,E1,,add_spouse,,Sam,,",
    ",2026-01-31,2026-01-31,E1,,terminate,,,,",
    ",2026-03-05,2026-03-05,E1,,drop_dependent,,Sam,,",
    ",2026-03-10,2026-03-10,E1,,enroll,PPO,,,",
  ])["PPO"].on("2026-03-10") == "employee"
}

test "a dependent is one person, however their name is written" {
  name = each("\"LEE, SAM\"", "Sam  Lee", "Sam\u{a0}Lee")
  expect plans_after([
    enrolled,
    ",2026-01-01,2026-01-01,E1,,add_spouse,,Sam Lee,,",
    ",2026-02-01,2026-02-01,E1,,add_spouse,,{name},,",
    ",2026-06-05,2026-06-05,E1,,drop_dependent,,Sam Lee,,",
  ])["PPO"].on("2026-07-01") == "employee"
}

test "correcting the name on a termination doesn't end the plan that followed it that day" {
  expect plans_after([
    ",2025-01-01,2025-01-01,E1,,enroll,Dental,,,",
    "7,2026-02-10,2026-03-01,E1,Ann Lea,terminate,,,,",
    ",2026-02-11,2026-03-01,E1,,enroll,PPO,,,",
    ",2026-03-10,2026-03-01,E1,Ann Lee,terminate,,,,7",
  ])["PPO"].on("2026-04-01") == "employee"
}

test "a plan that the employee never joined leaves nothing to price" {
  expect plans_after([enrolled, ",2026-01-01,2026-01-01,E1,,add_spouse,,Sam,,"]).keys() == ["PPO"]
}

test "an enrollment doesn't end another plan" {
  expect plans_after([enrolled, ",2026-03-01,2026-03-01,E1,,enroll,Dental,,,"])["PPO"]
      .on("2026-04-01")
    == "employee"
}

// Renewals, and the ends that overrule them

test "a backdated termination overrules a renewal that was already on file" {
  ppo = plans_after([joined, renewed, left_late])["PPO"]
  expect ppo.on("2026-01-01") == "none"
  expect ppo.overruled == [Overruled { line_number: 3, plan: "PPO", by_line_number: 4 }]
  expect plans_after([renewed, left_late])["PPO"].on("2026-01-01") == "none"
}

test "a backdated divorce overrules the spouse's renewal alone" {
  expect plans_after([
    joined,
    ",2025-01-01,2025-01-01,E1,,add_spouse,,Sam,,",
    renewed,
    ",2025-11-15,2026-01-01,E1,,add_spouse,,Sam,,",
    ",2026-02-10,2025-09-30,E1,,drop_dependent,,Sam,,",
  ])["PPO"].on("2026-01-01") == "employee"
}

test "a return stands if it's a rehire, or if the termination was known when it was recorded" {
  rehired = ",2025-11-01,2025-11-01,E1,,hire,Dental,,,"
  expect plans_after([joined, rehired, renewed, left_late])["PPO"].on("2026-01-01") == "employee"
  left = "7,2025-09-01,2025-08-31,E1,,terminate,,,,"
  expect plans_after([joined, left, renewed, left_late + "7"])["PPO"].on("2026-01-01") == "employee"
}

test "a renewal is left alone if the person has enrolled again, and wasn't rehired" {
  returned = ",2026-02-10,2025-12-01,E1,,enroll,PPO,,,"
  expect plans_after([joined, renewed, left_late, returned])["PPO"].overruled == []
}

test "a renewal stands if it's recorded once notice of leaving before it is on file" {
  notice = ",{each("2025-10-01", "2025-11-15")},2025-12-15,E1,,terminate,,,,"
  ppo = plans_after([joined, notice, renewed])["PPO"]
  expect ppo.on("2026-01-01") == "employee" and ppo.overruled.is_empty()
}

test "an enrollment that's overruled doesn't start a dependent early" {
  expect plans_after([
    joined,
    ",2025-09-01,2025-09-20,E1,,enroll,PPO,,,",
    ",2025-09-01,2025-09-20,E1,,add_spouse,,Sam,,",
    ",2025-10-10,2025-09-10,E1,,terminate,,,,",
  ])["PPO"].on("2025-09-20") == "employee"
}

test "correcting an ignored renewal, even just its name, makes it stand" {
  corrected = ",2026-02-11,2026-01-01,E1,Ann Lee,enroll,PPO,,,7"
  ppo = plans_after([joined, "7{renewed}", left_late, corrected])["PPO"]
  expect ppo.on("2026-01-01") == "employee" and ppo.overruled.is_empty()
}

test "an end that's corrected to another dependent or plan wasn't known for that one before" {
  expect plans_after([
    joined,
    ",2025-01-01,2025-01-01,E1,,add_spouse,,Sam,,",
    "7,2025-10-01,2025-09-30,E1,,drop_dependent,,Kit,,",
    ",2025-11-15,2026-01-01,E1,,add_spouse,,Sam,,",
    ",2026-02-10,2025-09-30,E1,,drop_dependent,,Sam,,7",
  ])["PPO"].on("2026-02-01") == "employee"

  left = "7,2025-10-01,2025-09-30,E1,,terminate,"
  expect plans_after([joined, left + "Dental,,,", renewed, left_late + "7"])["PPO"].on("2026-01-01")
    == "none"
  expect plans_after([joined, left + "PPO,,,", renewed, left_late + "7"])["PPO"].on("2026-01-01")
    == "employee"
}

test "an end that replaces another kind of change is only known from then" {
  mistake = "7,2025-10-01,2025-09-30,E1,,enroll,PPO,,,"
  expect plans_after([joined, mistake, renewed, left_late + "7"])["PPO"].on("2026-01-01") == "none"
}

// Each of E1's tiers on the PPO, from December 2025 to March 2026.
fn ppo_tiers(rows: [Str]) -> List<Tier?> {
  ppo = plans_after(rows)["PPO"]
  day("2025-12-01").through(day("2026-03-31")).map(date => ppo.tier_on(date))
}

test "moving an end to before a renewal treats it as voiding and re-entering the end would" {
  (start, end) = each(("enroll,PPO,", "terminate,,"), ("add_spouse,,Sam", "drop_dependent,,Sam"))
  recorded = each("2025-10-15", "2025-11-15", "2025-12-15")
  final_date = each("2025-12-20", "2025-12-31")

  // Row 8 moves the end past the renewal. The end is also corrected before that, and after.
  rows: List<Str> = [
    joined,
    ",2025-01-01,2025-01-01,E1,,add_spouse,,Sam,,",
    ",2025-11-15,2026-01-01,E1,,{start},,",
    "6,2025-09-01,{each("2025-12-10", "2026-01-01", "2026-03-01")},E1,,{end},,",
    "7,2025-10-01,{each("2026-01-01", "2026-01-31")},E1,,{end},,6",
    "9,2026-02-01,{final_date},E1,,{end},,8",
  ]
  moved = rows + ["8,{recorded},2025-12-31,E1,,{end},,7"]
  entered_again =
    rows + ["8,{recorded},2025-12-31,E1,,{end},,", ",{recorded},2025-12-31,E1,,void,,,,7"]
  expect ppo_tiers(moved) == ppo_tiers(entered_again)
  expect plans_after(moved)["PPO"].overruled == plans_after(entered_again)["PPO"].overruled
  expect plans_after(moved)["PPO"].overruled.is_empty() == (recorded != "2025-12-15")
}

// Rehires

test "a rehire waits again, and keeps their dependents" {
  ppo = plans_after([
    enrolled,
    ",2026-01-01,2026-01-01,E1,,add_spouse,,Sam,,",
    ",2026-01-31,2026-01-31,E1,,terminate,,,,",
    ",2026-03-10,2026-03-10,E1,,hire,PPO,,,",
    ",9999-12-31,9999-12-31,E1,,terminate,,,,",
  ])["PPO"]
  expect (ppo.on("2026-04-30"), ppo.on("2026-05-01")) == ("none", "employee_spouse")
}

test "someone who leaves and is rehired is covered as if their old renewal had never been made" {
  left = ",{each("2025-11-16", "2026-02-10")},{each("2025-11-15", "2025-11-16")},E1,,terminate,"
    + "{each("", "PPO")},,,"
  rehired = ",{each("2025-11-01", "2026-02-11")},{each("2025-12-20", "2026-01-01", "2026-01-02")},"
    + "E1,,hire,{each("PPO", "Dental")},,,"
  expect ppo_tiers([joined, renewed, left, rehired]) == ppo_tiers([joined, left, rehired])
  expect plans_after([joined, renewed, left, rehired])["PPO"].overruled
    == [Overruled { line_number: 3, plan: "PPO", by_line_number: 4 }]
}

// The rows for a job that ends in March, and those from a rehire on. They add a dependent called
// New with the rehire, and may be followed by other changes that month.
data Rehire {
  rules: Rules,
  old_job: List<Text>,
  new_job: List<Text>,
  is_renewed_that_day: Bool,  // Whether the old job's PPO was renewed for the day of the rehire.
}

fn draw_rehire(edit rng: Rng) -> Rehire {
  rules = draw_rules(edit rng)
  dates = List.filled_by(5, _ => after(day("2026-03-01"), 4 * rng.below(8))).sorted()
  plans: List<Str> = ["PPO", "Dental"]
  var old_job = plans.map(plan => ",2026-01-01,2026-01-01,E1,,enroll,{plan},,,")
  is_renewed = rng.below(2) == 0
  if is_renewed { old_job.push(",2026-01-01,{dates[0]},E1,,enroll,PPO,,,") }
  old_job.push(",{dates[0]},{dates[0]},E1,,terminate,,,,")

  add = pick(edit rng, ["add_spouse", "add_child", "add_disabled_child"])
  plan = pick(edit rng, plans)
  var changes: List<(Date, Text)> = [
    (dates[1], "hire,{plan},,"),
    (dates[1], "{add},{pick(edit rng, ["", "PPO", "Dental"])},New,2020-01-01"),
  ]
  rng.shuffle(edit changes)
  var later: List<Text> = [
    "enroll,{pick(edit rng, plans)},,",
    "terminate,,,",
    "drop_dependent,,New,",
  ]
  rng.shuffle(edit later)
  for at in 0..rng.below(4) { changes.push((dates[2 + at], later[at])) }
  new_job = changes.map(((date, cells)) => ",{date},{date},E1,,{cells},")
  Rehire { rules, old_job, new_job, is_renewed_that_day: is_renewed and dates[0] == dates[1] }
}

// The days from March to June on which this plan covers New.
fn days_of_new(coverage: read Coverage?) -> List<Date> {
  day("2026-03-01").through(day("2026-06-30")).filter(date => coverage?.covers("new", date) == true)
}

test "a dependent who's new with a rehire is covered as if there had been no old job" (seed: u32) {
  set_time_limit(120s)
  var rng = random.new(seed)
  for _ in 0..5 {
    Rehire { rules, old_job, new_job, is_renewed_that_day } = draw_rehire(edit rng)
    both_jobs = old_job + new_job
    rehired = plans_after(both_jobs.map(row => row[..]), rules)
    for plan in ["PPO", "Dental"] {
      // Being added on the day of a renewal still spares them their own wait.
      var as_new = copy rules
      if is_renewed_that_day and plan == "PPO" {
        (as_new.starts.spouse, as_new.starts.child) = (:same_day, :same_day)
      }

      only_hired = plans_after(new_job.map(row => row[..]), as_new)
      expect days_of_new(rehired.get(plan)) == days_of_new(only_hired.get(plan))
    }
  }
}

test "coverage that ends on the day of a hire is old, unless it began with the hire" {
  var rules = sample_rules()
  (rules.waiting_days, rules.starts.hire) = (0, :same_day)
  hired = ",2026-03-10,2026-03-10,E1,,hire,Dental,,,"
  added = ",2026-03-10,2026-03-10,E1,,add_child,,Kit,2020-01-01,"
  left = ",2026-03-10,2026-03-10,E1,,terminate,PPO,,,"
  (first, second) = each((hired, left), (left, hired))
  expect plans_after([enrolled, first, second, added], rules)["PPO"].on("2026-03-10") == "employee"

  one_day = plans_after(
    [
      ",2026-03-10,2026-03-10,E1,,hire,PPO,,,",
      hired,
      added,
      ",2026-03-10,2026-03-10,E1,,terminate,,,,",
    ],
    rules,
  )
  expect one_day[each("PPO", "Dental")].on("2026-03-31") == "employee_child"
}
