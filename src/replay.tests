import random
import ./history
import ./model { Plan }
import ./rules { Rates }
import ./samples { day, history_csv, sample_rules }
import ./sheet
import ./tier { Tier }
import ./worlds { Rehire }

pub fn roster_after(rows: [Str], rules: Rules = sample_rules()) -> Roster {
  roster(history.parse(history_csv(rows), rules), rules)
}

// E1's coverage, by plan.
pub fn plans_after(rows: [Str], rules: Rules = sample_rules()) -> Map<Text, Coverage> {
  roster_after(rows, rules)["E1"]
}

fn refusal(rows: [Str], rules: Rules = sample_rules()) -> Text {
  _ = roster_after(rows, rules) catch e { return e.message }
  "accepted"
}

fn Coverage.on(self, date: Str) -> Text { Text(@tier_on(day(date))?.name else "none") }

const enrolled = ",2026-01-01,2026-01-01,E1,,enroll,PPO,,,"
const joined = ",2025-01-01,2025-01-01,E1,,enroll,PPO,,,"
const renewed = ",2025-11-15,2026-01-01,E1,,enroll,PPO,,,"
const left_late = ",2026-02-10,2025-09-30,E1,,terminate,,,,"

test "the tier follows a marriage, births, a divorce and a termination" {
  ppo = plans_after([
    enrolled,
    ",2026-02-10,2026-02-10,E1,,add_spouse,,Sam,,",
    ",2026-04-20,2026-04-20,E1,,add_child,,Kit,2026-04-20,",
    ",2026-06-05,2026-06-05,E1,,drop_dependent,,SAM,,",
    ",2026-08-01,2026-08-01,E1,,add_child,,Lou,2020-01-01,",
    ",2026-09-02,2026-09-02,E1,,terminate,,,,",
  ])["PPO"]
  expect (ppo.on("2025-12-31"), ppo.on("2026-01-01")) == ("none", "employee")
  expect (ppo.on("2026-02-28"), ppo.on("2026-03-01")) == ("employee", "employee_spouse")
  expect (ppo.on("2026-04-19"), ppo.on("2026-04-20")) == ("employee_spouse", "family")
  expect (ppo.on("2026-06-30"), ppo.on("2026-07-01")) == ("family", "employee_child")
  expect (ppo.on("2026-09-30"), ppo.on("2026-10-01")) == ("employee_children", "none")
}

test "a change that names a plan leaves the others alone" {
  plans = plans_after([
    enrolled,
    ",2026-01-01,2026-01-01,E1,,enroll,Dental,,,",
    ",2026-01-01,2026-01-01,E1,,add_spouse,Dental,Sam,,",
    ",2026-01-31,2026-01-31,E1,,terminate,PPO,,,",
  ])
  expect (plans["PPO"].on("2026-01-01"), plans["PPO"].on("2026-02-01")) == ("employee", "none")
  expect plans["Dental"].on(each("2026-01-01", "2026-02-01")) == "employee_spouse"
}

test "someone who leaves during the waiting period is never covered" {
  var rules = sample_rules()
  rules.starts.hire = :same_day
  ppo = plans_after(
    [",2026-01-10,2026-01-10,E1,,hire,PPO,,,", ",2026-02-08,2026-02-08,E1,,terminate,,,,"],
    rules,
  )["PPO"]
  expect ppo.tiers_by_day(samples.month("2026-02")).all(tier => tier is none)
}

test "a rehire waits again, and keeps their dependents" {
  ppo = plans_after([
    enrolled,
    ",2026-01-01,2026-01-01,E1,,add_spouse,,Sam,,",
    ",2026-01-31,2026-01-31,E1,,terminate,,,,",
    ",2026-03-10,2026-03-10,E1,,hire,PPO,,,",
    ",9999-12-31,9999-12-31,E1,,terminate,,,,",
  ])["PPO"]
  expect (ppo.on("2026-04-30"), ppo.on("2026-05-01")) == ("none", "employee_spouse")
}

test "a child ages out unless disabled, and a renewal doesn't count them twice" {
  child = ",2026-01-01,2026-01-01,E1,,add_child,,Kit,2000-03-09,"
  ppo = plans_after([
    enrolled,
    child,
    child,
    ",2026-08-01,2026-08-01,E1,,drop_dependent,,Kit,,",
  ])["PPO"]
  expect (ppo.on("2026-03-31"), ppo.on("2026-04-01")) == ("employee_child", "employee")
  disabled =
    plans_after([enrolled, child, ",2026-02-01,2026-02-01,E1,,add_disabled_child,,Kit,,"])["PPO"]
  expect disabled.on("2026-04-01") == "employee_child"
}

test "a history that contradicts itself is refused" {
  expect refusal([
    enrolled,
    ",2026-01-31,2026-01-31,E1,,terminate,,,,",
    ",2026-03-31,2026-03-31,E1,,terminate,,,,",
  ]).starts_with("line 4: E1 isn't enrolled on 2026-03-31.")
  expect refusal([enrolled, ",2026-01-31,2026-01-31,E1,,drop_dependent,,Sam,,"])
    .starts_with("line 3: Sam isn't enrolled")
  expect refusal([enrolled, ",2026-01-31,2026-01-31,E1,,hire,PPO,,,"])
    .starts_with("line 3: E1 is already enrolled")
  expect refusal([
    ",2026-01-01,2026-01-01,E1,,add_spouse,,Sam,,",
    ",2026-01-02,2026-01-02,E1,,add_child,,Sam,2026-01-02,",
  ]) == "line 3: E1 has another dependent called Sam"
}

test "a history is refused just if the model finds a contradiction" (seed: u32) {
  set_time_limit(120s)
  rules = sample_rules()
  var rng = random.new(seed)

  // Some kinds of contradiction are rare, so each run tries several histories.
  for _ in 0..5 {
    (text, is_contradictory) = worlds.draw_damaged_history(edit rng)
    employees = history.parse(text, rules)
    if is_contradictory {
      expect roster(employees, rules) fails sheet.BadInput { .. }
    } else {
      expect roster(employees, rules).keys() == employees.keys()
    }
  }
}

test "a backdated termination overrules a renewal that was already on file" {
  ppo = plans_after([joined, renewed, left_late])["PPO"]
  expect ppo.on("2026-01-01") == "none"
  expect ppo.overruled == [Overruled { line_number: 3, plan: "PPO", by_line_number: 4 }]
  expect plans_after([renewed, left_late])["PPO"].on("2026-01-01") == "none"
}

test "a backdated divorce overrules the spouse's renewal alone" {
  expect plans_after([
    joined,
    ",2025-01-01,2025-01-01,E1,,add_spouse,,Sam,,",
    renewed,
    ",2025-11-15,2026-01-01,E1,,add_spouse,,Sam,,",
    ",2026-02-10,2025-09-30,E1,,drop_dependent,,Sam,,",
  ])["PPO"].on("2026-01-01") == "employee"
}

test "a return stands if it's a rehire, or if the termination was known when it was recorded" {
  rehired = ",2025-11-01,2025-11-01,E1,,hire,Dental,,,"
  expect plans_after([joined, rehired, renewed, left_late])["PPO"].on("2026-01-01") == "employee"
  left = "7,2025-09-01,2025-08-31,E1,,terminate,,,,"
  expect plans_after([joined, left, renewed, left_late + "7"])["PPO"].on("2026-01-01") == "employee"
}

test "a dependent who's dropped before the family's coverage begins is never covered" {
  var rules = sample_rules()
  rules.starts.hire = :same_day
  waiting = plans_after(
    [
      ",2026-01-10,2026-01-10,E1,,hire,PPO,,,", ",2026-01-10,2026-01-10,E1,,add_spouse,,Sam,,",
      ",2026-02-03,2026-02-03,E1,,drop_dependent,,Sam,,",
    ],
    rules,
  )
  expect waiting["PPO"].on("2026-02-09") == "employee"
}

test "a dependent who's dropped while the employee is away doesn't come back with them" {
  expect plans_after([
    enrolled,
    ",2026-01-01,2026-01-01,E1,,add_spouse,,Sam,,",
    ",2026-01-31,2026-01-31,E1,,terminate,,,,",
    ",2026-03-05,2026-03-05,E1,,drop_dependent,,Sam,,",
    ",2026-03-10,2026-03-10,E1,,enroll,PPO,,,",
  ])["PPO"].on("2026-03-10") == "employee"
}

test "an enrollment that's overruled doesn't start a dependent early" {
  expect plans_after([
    joined,
    ",2025-09-01,2025-09-20,E1,,enroll,PPO,,,",
    ",2025-09-01,2025-09-20,E1,,add_spouse,,Sam,,",
    ",2025-10-10,2025-09-10,E1,,terminate,,,,",
  ])["PPO"].on("2025-09-20") == "employee"
}

test "an end that's corrected to another dependent or plan wasn't known for that one before" {
  expect plans_after([
    joined,
    ",2025-01-01,2025-01-01,E1,,add_spouse,,Sam,,",
    "7,2025-10-01,2025-09-30,E1,,drop_dependent,,Kit,,",
    ",2025-11-15,2026-01-01,E1,,add_spouse,,Sam,,",
    ",2026-02-10,2025-09-30,E1,,drop_dependent,,Sam,,7",
  ])["PPO"].on("2026-02-01") == "employee"

  left = "7,2025-10-01,2025-09-30,E1,,terminate,"
  expect plans_after([joined, left + "Dental,,,", renewed, left_late + "7"])["PPO"].on("2026-01-01")
    == "none"
  expect plans_after([joined, left + "PPO,,,", renewed, left_late + "7"])["PPO"].on("2026-01-01")
    == "employee"
}

test "an end that replaces another kind of change is only known from then" {
  mistake = "7,2025-10-01,2025-09-30,E1,,enroll,PPO,,,"
  expect plans_after([joined, mistake, renewed, left_late + "7"])["PPO"].on("2026-01-01") == "none"
}

test "two children with one name aren't taken for a renewal" {
  expect refusal([
    ",2026-01-01,2026-01-01,E1,,add_child,,Kit,2020-01-01,",
    ",2026-01-02,2026-01-02,E1,,add_child,,Kit,2022-01-01,",
  ]) == "line 3: E1 has another dependent called Kit"
}

test "a dependent is one person, however their name is written" {
  name = each("\"LEE, SAM\"", "Sam  Lee", "Sam\u{a0}Lee")
  expect plans_after([
    enrolled,
    ",2026-01-01,2026-01-01,E1,,add_spouse,,Sam Lee,,",
    ",2026-02-01,2026-02-01,E1,,add_spouse,,{name},,",
    ",2026-06-05,2026-06-05,E1,,drop_dependent,,Sam Lee,,",
  ])["PPO"].on("2026-07-01") == "employee"
}

test "correcting the name on a termination doesn't end the plan that followed it that day" {
  expect plans_after([
    ",2025-01-01,2025-01-01,E1,,enroll,Dental,,,",
    "7,2026-02-10,2026-03-01,E1,Ann Lea,terminate,,,,",
    ",2026-02-11,2026-03-01,E1,,enroll,PPO,,,",
    ",2026-03-10,2026-03-01,E1,Ann Lee,terminate,,,,7",
  ])["PPO"].on("2026-04-01") == "employee"
}

test "two dependents with one name are refused, even on different plans" {
  expect refusal([
    ",2026-01-01,2026-01-01,E1,,add_spouse,PPO,Sam,,",
    ",2026-01-01,2026-01-01,E1,,add_child,Dental,Sam,2020-01-01,",
    ",2026-03-10,2026-03-10,E1,,drop_dependent,,Sam,,",
  ]) == "line 3: E1 has another dependent called Sam"
}

test "a name can only be added again for the same dependent, or once it's been dropped" {
  people: List<(Str, Str)> = [
    ("add_spouse", ""),
    ("add_child", "2020-01-01"),
    ("add_disabled_child", "2022-01-01"),
  ]
  first = people[each(0..3)]
  second = people[each(0..3)]
  added = ",2026-01-01,2026-01-01,E1,,{first.0},{each("", "PPO", "Dental")},Sam,{first.1},"
  again = ",2026-02-01,2026-02-01,E1,,{second.0},{each("", "PPO", "Dental")},Sam,{second.1},"
  expect refusal([added, again])
    == if first == second { "accepted" } else { "line 3: E1 has another dependent called Sam" }
  expect refusal([added, ",2026-02-01,2026-02-01,E1,,drop_dependent,,Sam,,", again]) == "accepted"
}

test "a plan that the employee never joined leaves nothing to price" {
  expect plans_after([enrolled, ",2026-01-01,2026-01-01,E1,,add_spouse,,Sam,,"]).keys() == ["PPO"]
}

// Each of E1's tiers on the PPO, from December 2025 to March 2026.
fn ppo_tiers(rows: [Str]) -> List<Tier?> {
  ppo = plans_after(rows)["PPO"]
  day("2025-12-01").through(day("2026-03-31")).map(date => ppo.tier_on(date))
}

test "someone who leaves and is rehired is covered as if their old renewal had never been made" {
  left = ",{each("2025-11-16", "2026-02-10")},{each("2025-11-15", "2025-11-16")},E1,,terminate,"
    + "{each("", "PPO")},,,"
  rehired = ",{each("2025-11-01", "2026-02-11")},{each("2025-12-20", "2026-01-01", "2026-01-02")},"
    + "E1,,hire,{each("PPO", "Dental")},,,"
  expect ppo_tiers([joined, renewed, left, rehired]) == ppo_tiers([joined, left, rehired])
  expect plans_after([joined, renewed, left, rehired])["PPO"].overruled
    == [Overruled { line_number: 3, plan: "PPO", by_line_number: 4 }]
}

test "a renewal is left alone if the person has enrolled again, and wasn't rehired" {
  returned = ",2026-02-10,2025-12-01,E1,,enroll,PPO,,,"
  expect plans_after([joined, renewed, left_late, returned])["PPO"].overruled == []
}

test "a new spouse needs the old one dropped by that day, on a plan that the employee joins" {
  sam = ",2026-01-01,2026-01-01,E1,,add_spouse,,Sam,,"
  plan = each("", "PPO", "Dental")
  pat = ",2026-06-10,2026-06-10,E1,,add_spouse,{plan},Pat,,"
  date = each("2026-06-09", "2026-06-10", "2026-06-11")
  drop = ",{date},{date},E1,,drop_dependent,{each("", "PPO")},Sam,,"
  is_drop_first = each(true, false)
  rows: List<Str> = if is_drop_first { [sam, drop, pat] } else { [sam, pat, drop] }
  message = refusal(rows + [each(enrolled, ",2027-01-01,2027-01-01,E1,,hire,PPO,,,")])
  if date == "2026-06-11" and plan != "Dental" {
    expect message.starts_with("line {if is_drop_first { 4 } else { 3 }}: Pat is added while Sam")
  } else {
    expect message == "accepted"
  }
}

test "a spouse whose renewal is ignored doesn't stand in the way of the next" {
  expect plans_after([
    joined,
    ",2025-01-01,2025-01-01,E1,,add_spouse,,Sam,,",
    ",2025-11-15,2026-01-01,E1,,add_spouse,,Sam,,",
    ",2026-02-10,2025-09-30,E1,,drop_dependent,,Sam,,",
    ",2026-02-10,{each("2025-12-01", "2026-01-10")},E1,,add_spouse,,Pat,,",
  ])["PPO"].on("2026-02-01") == "employee_spouse"
}

test "a disabled child is only added as a child once dropped, or on a plan that's never joined" {
  plan = each("", "PPO", "Dental")
  disabled = ",2026-01-01,2026-01-01,E1,,add_disabled_child,{plan},Kit,,"
  child = ",2026-06-10,2026-06-10,E1,,add_child,{each("", "PPO")},KIT,2000-03-09,"
  drop = ",2026-06-10,2026-06-10,E1,,drop_dependent,,Kit,,"
  expect refusal([enrolled, disabled, drop, child]) == "accepted"

  // A drop that comes after the add would end them both.
  message = refusal([enrolled, disabled, child, drop][..each(3, 4)])
  expect message.starts_with(if plan == "Dental" { "accepted" } else { "line 4: KIT is still on" })
}

test "a child of either kind can be added from the day of their birth, on any plan" {
  date = each("2026-03-08", "2026-03-09")
  added = ",{date},{date},E1,,{each("add_child", "add_disabled_child")},{each("", "Dental")},Kit,2026-03-09,"
  expect refusal([enrolled, added])
    .starts_with(if date == "2026-03-08" { "line 3: Kit is added on" } else { "accepted" })
}

test "a child's birth counts even if only their renewal gives it" {
  added = ",2026-03-08,2026-03-08,E1,,add_disabled_child,PPO,Kit,,"
  renewal = ",2027-01-01,2027-01-01,E1,,add_disabled_child,{each("PPO", "Dental")},Kit,2026-03-09,"
  expect refusal([enrolled, added, renewal]).starts_with("line 3: Kit is added on 2026-03-08")
  expect refusal([enrolled, added, ",2026-05-01,2026-05-01,E1,,drop_dependent,,Kit,,", renewal])
    == "accepted"
}

test "a child who's added too early is no fault if that row no longer counts" {
  early = "7,2025-11-15,2026-01-01,E1,,add_child,,Kit,2026-01-10,"
  undone = each(
    ",2026-02-01,2026-01-10,E1,,add_child,,Kit,2026-01-10,7",
    ",2026-02-01,2026-01-01,E1,,void,,,,7",
    ",2026-02-01,2025-12-01,E1,,drop_dependent,,Kit,,",
    ",2026-02-01,2025-12-01,E1,,drop_dependent,PPO,Kit,,",
  )
  expect plans_after([joined, early, undone])["PPO"].on("2026-01-09") == "employee"
}

test "a drop can name a plan just if the employee joins it, by a row that counts" {
  rows: List<Str> = [
    joined,
    ",2025-01-01,2025-01-01,E1,,add_spouse,,Sam,,",
    ",2025-06-01,2025-06-01,E1,,drop_dependent,Dental,Sam,,",
    "7,2025-11-15,2026-01-01,E1,,enroll,Dental,,,",
  ]
  expect plans_after(rows)["PPO"].on("2025-07-01") == "employee_spouse"

  undone = each(
    ",2025-12-01,2026-01-01,E1,,enroll,PPO,,,7",
    ",2025-12-01,2026-01-01,E1,,void,,,,7",
    left_late,
  )
  expect plans_after(rows + [undone]) fails sheet.BadInput {
    message: "line 4: Sam is dropped from Dental, which E1 never joins. "
      + "Name the right plan, or leave it blank for every plan. "
      + "To correct a row, add one with its id under \"replaces\"",
  }
}

test "a drop from the wrong plan is no fault once it's corrected" {
  expect plans_after([
    joined,
    ",2025-01-01,2025-01-01,E1,,add_spouse,,Sam,,",
    "7,2025-06-01,2025-06-01,E1,,drop_dependent,Dental,Sam,,",
    ",2025-08-01,2025-06-01,E1,,drop_dependent,{each("", "PPO")},Sam,,7",
  ])["PPO"].on("2025-07-01") == "employee"
}

test "correcting an ignored renewal, even just its name, makes it stand" {
  corrected = ",2026-02-11,2026-01-01,E1,Ann Lee,enroll,PPO,,,7"
  ppo = plans_after([joined, "7{renewed}", left_late, corrected])["PPO"]
  expect ppo.on("2026-01-01") == "employee" and ppo.overruled.is_empty()
}

test "an enrollment doesn't end another plan" {
  expect plans_after([enrolled, ",2026-03-01,2026-03-01,E1,,enroll,Dental,,,"])["PPO"]
      .on("2026-04-01")
    == "employee"
}

test "moving an end to before a renewal treats it as voiding and re-entering the end would" {
  (start, end) = each(("enroll,PPO,", "terminate,,"), ("add_spouse,,Sam", "drop_dependent,,Sam"))
  recorded = each("2025-10-15", "2025-11-15", "2025-12-15")
  final_date = each("2025-12-20", "2025-12-31")

  // Row 8 moves the end past the renewal. The end is also corrected before that, and after.
  rows: List<Str> = [
    joined,
    ",2025-01-01,2025-01-01,E1,,add_spouse,,Sam,,",
    ",2025-11-15,2026-01-01,E1,,{start},,",
    "6,2025-09-01,{each("2025-12-10", "2026-01-01", "2026-03-01")},E1,,{end},,",
    "7,2025-10-01,{each("2026-01-01", "2026-01-31")},E1,,{end},,6",
    "9,2026-02-01,{final_date},E1,,{end},,8",
  ]
  moved = rows + ["8,{recorded},2025-12-31,E1,,{end},,7"]
  entered_again =
    rows + ["8,{recorded},2025-12-31,E1,,{end},,", ",{recorded},2025-12-31,E1,,void,,,,7"]
  expect ppo_tiers(moved) == ppo_tiers(entered_again)
  expect plans_after(moved)["PPO"].overruled == plans_after(entered_again)["PPO"].overruled
  expect plans_after(moved)["PPO"].overruled.is_empty() == (recorded != "2025-12-15")
}

// The sample rules, with just these plans.
fn rules_with(plans: [Str]) -> Rules {
  rules = sample_rules()
  Rules { ..rules, rates: plans.map(plan => Rates { ..rules.rates[0], plan }) }
}

test "adding a plan that no row names changes nobody's coverage, and no refusal" (seed: u32) {
  set_time_limit(120s)
  var rng = random.new(seed)
  for _ in 0..50 {
    plans = Plan.all[..rng.below(3)]
    drawn = worlds.draw_short_history(edit rng, plans)
    rows = drawn.map(row => row[..])
    titles = plans.map(plan => plan.title)
    var more = copy titles
    more.insert(rng.below(more.size + 1), "HMO")
    (narrow, wide) = (rules_with(titles), rules_with(more))
    expect refusal(rows, wide) == refusal(rows, narrow)
    if refusal(rows, narrow) == "accepted" {
      expect roster_after(rows, wide) == roster_after(rows, narrow)
    }
  }
}

test "a plan that's only named by a replaced or voided row doesn't let two drops through" {
  rows: List<Str> = [
    joined,
    ",2025-01-01,2025-01-01,E1,,add_spouse,,Sam,,",
    ",2025-06-01,2025-06-01,E1,,drop_dependent,PPO,Sam,,",
    ",2025-08-01,2025-08-01,E1,,drop_dependent,,Sam,,",
    "7,2025-01-01,2025-01-01,E1,,enroll,Dental,,,",
    ",2025-01-02,2025-01-01,E1,,{each("enroll,PPO", "void,Dental")},,,7",
  ]
  expect refusal(rows).starts_with("line 5: Sam isn't enrolled")
}

test "a renewal that's ignored anyway never lets a second end through" (seed: u32) {
  set_time_limit(120s)
  var rng = random.new(seed)
  (start, end) =
    each(("enroll,PPO,", "terminate,PLAN,"), ("add_spouse,PLAN,Sam", "drop_dependent,PLAN,Sam"))

  // Every renewal is on file before either end is, and takes effect after both.
  var rows: List<Text> = [joined, ",2025-01-01,2025-01-01,E1,,add_spouse,,Sam,,"]
  for _ in 0..2 { rows.push(drawn_row(edit rng, "2025-11", "2025-12", end)) }
  without_renewals = refusal(rows.map(row => row[..]))
  expect without_renewals.contains("isn't enrolled")

  for _ in 0..1 + rng.below(3) { rows.push(drawn_row(edit rng, "2025-10", "2026-01", start)) }
  expect refusal(rows.map(row => row[..])) == without_renewals
}

// It's recorded and takes effect early in these months. PLAN becomes the PPO, or a blank.
fn drawn_row(edit rng: random.Rng, recorded: Str, effective: Str, change: Str) -> Text {
  cells = change.replace("PLAN", if rng.below(2) == 0 { "PPO" } else { "" })
  ",{recorded}-0{1 + rng.below(3)},{effective}-0{1 + rng.below(3)},E1,,{cells},,"
}

test "a first enrollment on two plans can be called off by an end for each" {
  rows: List<Str> = [
    joined,
    ",2025-01-01,2025-01-01,E1,,enroll,Dental,,,",
    ",2025-11-15,2026-01-01,E1,,add_spouse,,Sam,,",
    ",2025-12-01,2025-12-01,E1,,drop_dependent,PPO,Sam,,",
    ",2025-12-02,2025-12-02,E1,,drop_dependent,Dental,Sam,,",
  ]
  expect plans_after(rows)["PPO"].on("2026-02-01") == "employee"
}

// The days from March to June on which this plan covers New.
fn days_of_new(coverage: read Coverage?) -> List<Date> {
  day("2026-03-01").through(day("2026-06-30")).filter(date => coverage?.covers("new", date) == true)
}

test "a dependent who's new with a rehire is covered as if there had been no old job" (seed: u32) {
  set_time_limit(120s)
  var rng = random.new(seed)
  for _ in 0..5 {
    Rehire { rules, old_job, new_job, is_renewed_that_day } = worlds.draw_rehire(edit rng)
    both_jobs = old_job + new_job
    rehired = plans_after(both_jobs.map(row => row[..]), rules)
    for plan in ["PPO", "Dental"] {
      // Being added on the day of a renewal still spares them their own wait.
      var as_new = copy rules
      if is_renewed_that_day and plan == "PPO" {
        (as_new.starts.spouse, as_new.starts.child) = (:same_day, :same_day)
      }

      only_hired = plans_after(new_job.map(row => row[..]), as_new)
      expect days_of_new(rehired.get(plan)) == days_of_new(only_hired.get(plan))
    }
  }
}

test "coverage that ends on the day of a hire is old, unless it began with the hire" {
  var rules = sample_rules()
  (rules.waiting_days, rules.starts.hire) = (0, :same_day)
  hired = ",2026-03-10,2026-03-10,E1,,hire,Dental,,,"
  added = ",2026-03-10,2026-03-10,E1,,add_child,,Kit,2020-01-01,"
  left = ",2026-03-10,2026-03-10,E1,,terminate,PPO,,,"
  (first, second) = each((hired, left), (left, hired))
  expect plans_after([enrolled, first, second, added], rules)["PPO"].on("2026-03-10") == "employee"

  one_day = plans_after(
    [
      ",2026-03-10,2026-03-10,E1,,hire,PPO,,,",
      hired,
      added,
      ",2026-03-10,2026-03-10,E1,,terminate,,,,",
    ],
    rules,
  )
  expect one_day[each("PPO", "Dental")].on("2026-03-31") == "employee_child"
}

test "a renewal stands if it's recorded once notice of leaving before it is on file" {
  notice = ",{each("2025-10-01", "2025-11-15")},2025-12-15,E1,,terminate,,,,"
  ppo = plans_after([joined, notice, renewed])["PPO"]
  expect ppo.on("2026-01-01") == "employee" and ppo.overruled.is_empty()
}
