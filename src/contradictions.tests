import random { Rng }
import ./history
import ./model { Event, Member, Plan, after }
import ./replay { enrolled, joined, left_late, plans_after, roster, roster_after }
import ./rules { Rates, Rules }
import ./samples { day, history_csv, pick, sample_rules }
import ./worlds { cells_of, draw_event, draw_events }

fn refusal(rows: [Str], rules: Rules = sample_rules()) -> Text {
  _ = roster_after(rows, rules) catch e { return e.message }
  "accepted"
}

test "a history that contradicts itself is refused" {
  expect refusal([
    enrolled,
    ",2026-01-31,2026-01-31,E1,,terminate,,,,",
    ",2026-03-31,2026-03-31,E1,,terminate,,,,",
  ]).starts_with("line 4: E1 isn't enrolled on 2026-03-31.")
  expect refusal([enrolled, ",2026-01-31,2026-01-31,E1,,drop_dependent,,Sam,,"])
    .starts_with("line 3: Sam isn't enrolled")
  expect refusal([enrolled, ",2026-01-31,2026-01-31,E1,,hire,PPO,,,"])
    .starts_with("line 3: E1 is already enrolled")
  expect refusal([
    ",2026-01-01,2026-01-01,E1,,add_spouse,,Sam,,",
    ",2026-01-02,2026-01-02,E1,,add_child,,Sam,2026-01-02,",
  ]) == "line 3: E1 has another dependent called Sam"
}

// Returns a history with one change lost, repeated or added, and whether the model then refuses it.
fn draw_damaged_history(edit rng: Rng) -> (Text, Bool) {
  var events = draw_events(edit rng)
  if not events.is_empty() {
    at = rng.below(events.size)
    match rng.below(4) {
      0 => _ = events.remove(at)
      1 => events.push(events[at])
      else => {
        Event { worker, member, .. } = events[at]
        who = pick(edit rng, [member, pick(edit rng, Member.all)])
        events.push(draw_event(edit rng, worker, who, events.map(event => event.effective)))
      }
    }
  }

  for edit event in events { event.first_known = event.recorded }
  rows = events.map(event => ",{cells_of(edit rng, event)},")
  (history_csv(rows.map(row => row[..])), model.story_of(events) is none)
}

test "a history is refused just if the model finds a contradiction" (seed: u32) {
  set_time_limit(120s)
  rules = sample_rules()
  var rng = random.new(seed)

  // Some kinds of contradiction are rare, so each run tries several histories.
  for _ in 0..5 {
    (text, is_contradictory) = draw_damaged_history(edit rng)
    employees = history.parse(text, rules)
    if is_contradictory {
      expect roster(employees, rules) fails sheet.BadInput { .. }
    } else {
      expect roster(employees, rules).keys() == employees.keys()
    }
  }
}

// The sample rules, with just these plans.
fn rules_with(plans: [Str]) -> Rules {
  rules = sample_rules()
  Rules { ..rules, rates: plans.map(plan => Rates { ..rules.rates[0], plan }) }
}

// Returns a few rows about one family, which may well contradict each other. They name no plans but
// these, and some correct or void the row before.
fn draw_short_history(edit rng: Rng, plans: [Plan]) -> List<Text> {
  dates = List.filled_by(4, _ => after(day("2025-12-01"), rng.below(240)))
  members = [Member.employee, pick(edit rng, Member.all), pick(edit rng, Member.all)]
  var rows = List<Text>()
  for at in 0..1 + rng.below(4) {
    var event = draw_event(edit rng, :ann, pick(edit rng, members), dates)
    if event.plan is not none { event.plan = rng.choice(plans) else continue }
    rows.push("{at},{cells_of(edit rng, event)},")

    event.recorded = max(event.recorded, pick(edit rng, dates))
    match rng.below(5) {
      0 => rows.push(",{event.recorded},{event.effective},E1,,void,,,,{at}")
      1 | 2 if event.member is not :employee => {
        rows.push(",{cells_of(edit rng, Event { ..event, plan: none })},{at}")
      }
      else => {}
    }
  }

  // The baby gets the spouse's name, so that two dependents can share one.
  rows.map(row => row.replace("baby", "spouse").replace("BABY", "SPOUSE"))
}

test "adding a plan that no row names changes nobody's coverage, and no refusal" (seed: u32) {
  set_time_limit(120s)
  var rng = random.new(seed)
  for _ in 0..50 {
    plans = Plan.all[..rng.below(3)]
    drawn = draw_short_history(edit rng, plans)
    rows = drawn.map(row => row[..])
    titles = plans.map(plan => plan.title)
    var more = copy titles
    more.insert(rng.below(more.size + 1), "HMO")
    (narrow, wide) = (rules_with(titles), rules_with(more))
    expect refusal(rows, wide) == refusal(rows, narrow)
    if refusal(rows, narrow) == "accepted" {
      expect roster_after(rows, wide) == roster_after(rows, narrow)
    }
  }
}

test "a plan that's only named by a replaced or voided row doesn't let two drops through" {
  rows: List<Str> = [
    joined,
    ",2025-01-01,2025-01-01,E1,,add_spouse,,Sam,,",
    ",2025-06-01,2025-06-01,E1,,drop_dependent,PPO,Sam,,",
    ",2025-08-01,2025-08-01,E1,,drop_dependent,,Sam,,",
    "7,2025-01-01,2025-01-01,E1,,enroll,Dental,,,",
    ",2025-01-02,2025-01-01,E1,,{each("enroll,PPO", "void,Dental")},,,7",
  ]
  expect refusal(rows).starts_with("line 5: Sam isn't enrolled")
}

// It's recorded and takes effect early in these months. PLAN becomes the PPO, or a blank.
fn drawn_row(edit rng: Rng, recorded: Str, effective: Str, change: Str) -> Text {
  cells = change.replace("PLAN", if rng.below(2) == 0 { "PPO" } else { "" })
  ",{recorded}-0{1 + rng.below(3)},{effective}-0{1 + rng.below(3)},E1,,{cells},,"
}

test "a renewal that's ignored anyway never lets a second end through" (seed: u32) {
  set_time_limit(120s)
  var rng = random.new(seed)
  (start, end) =
    each(("enroll,PPO,", "terminate,PLAN,"), ("add_spouse,PLAN,Sam", "drop_dependent,PLAN,Sam"))

  // Every renewal is on file before either end is, and takes effect after both.
  var rows: List<Text> = [joined, ",2025-01-01,2025-01-01,E1,,add_spouse,,Sam,,"]
  for _ in 0..2 { rows.push(drawn_row(edit rng, "2025-11", "2025-12", end)) }
  without_renewals = refusal(rows.map(row => row[..]))
  expect without_renewals.contains("isn't enrolled")

  for _ in 0..1 + rng.below(3) { rows.push(drawn_row(edit rng, "2025-10", "2026-01", start)) }
  expect refusal(rows.map(row => row[..])) == without_renewals
}

test "a first enrollment on two plans can be called off by an end for each" {
  rows: List<Str> = [
    joined,
    ",2025-01-01,2025-01-01,E1,,enroll,Dental,,,",
    ",2025-11-15,2026-01-01,E1,,add_spouse,,Sam,,",
    ",2025-12-01,2025-12-01,E1,,drop_dependent,PPO,Sam,,",
    ",2025-12-02,2025-12-02,E1,,drop_dependent,Dental,Sam,,",
  ]
  expect plans_after(rows)["PPO"].tier_on(day("2026-02-01")) == :employee
}

test "two children with one name aren't taken for a renewal" {
  expect refusal([
    ",2026-01-01,2026-01-01,E1,,add_child,,Kit,2020-01-01,",
    ",2026-01-02,2026-01-02,E1,,add_child,,Kit,2022-01-01,",
  ]) == "line 3: E1 has another dependent called Kit"
}

test "two dependents with one name are refused, even on different plans" {
  expect refusal([
    ",2026-01-01,2026-01-01,E1,,add_spouse,PPO,Sam,,",
    ",2026-01-01,2026-01-01,E1,,add_child,Dental,Sam,2020-01-01,",
    ",2026-03-10,2026-03-10,E1,,drop_dependent,,Sam,,",
  ]) == "line 3: E1 has another dependent called Sam"
}

test "a name can only be added again for the same dependent, or once it's been dropped" {
  people: List<(Str, Str)> = [
    ("add_spouse", ""),
    ("add_child", "2020-01-01"),
    ("add_disabled_child", "2022-01-01"),
  ]
  first = people[each(0..3)]
  second = people[each(0..3)]
  added = ",2026-01-01,2026-01-01,E1,,{first.0},{each("", "PPO", "Dental")},Sam,{first.1},"
  again = ",2026-02-01,2026-02-01,E1,,{second.0},{each("", "PPO", "Dental")},Sam,{second.1},"
  expect refusal([added, again])
    == if first == second { "accepted" } else { "line 3: E1 has another dependent called Sam" }
  expect refusal([added, ",2026-02-01,2026-02-01,E1,,drop_dependent,,Sam,,", again]) == "accepted"
}

test "a new spouse needs the old one dropped by that day, on a plan that the employee joins" {
  sam = ",2026-01-01,2026-01-01,E1,,add_spouse,,Sam,,"
  plan = each("", "PPO", "Dental")
  pat = ",2026-06-10,2026-06-10,E1,,add_spouse,{plan},Pat,,"
  date = each("2026-06-09", "2026-06-10", "2026-06-11")
  drop = ",{date},{date},E1,,drop_dependent,{each("", "PPO")},Sam,,"
  is_drop_first = each(true, false)
  rows: List<Str> = if is_drop_first { [sam, drop, pat] } else { [sam, pat, drop] }
  message = refusal(rows + [each(enrolled, ",2027-01-01,2027-01-01,E1,,hire,PPO,,,")])
  if date == "2026-06-11" and plan != "Dental" {
    expect message.starts_with("line {if is_drop_first { 4 } else { 3 }}: Pat is added while Sam")
  } else {
    expect message == "accepted"
  }
}

test "a spouse whose renewal is ignored doesn't stand in the way of the next" {
  expect plans_after([
    joined,
    ",2025-01-01,2025-01-01,E1,,add_spouse,,Sam,,",
    ",2025-11-15,2026-01-01,E1,,add_spouse,,Sam,,",
    ",2026-02-10,2025-09-30,E1,,drop_dependent,,Sam,,",
    ",2026-02-10,{each("2025-12-01", "2026-01-10")},E1,,add_spouse,,Pat,,",
  ])["PPO"].tier_on(day("2026-02-01")) == :employee_spouse
}

test "a disabled child is only added as a child once dropped, or on a plan that's never joined" {
  plan = each("", "PPO", "Dental")
  disabled = ",2026-01-01,2026-01-01,E1,,add_disabled_child,{plan},Kit,,"
  child = ",2026-06-10,2026-06-10,E1,,add_child,{each("", "PPO")},KIT,2000-03-09,"
  drop = ",2026-06-10,2026-06-10,E1,,drop_dependent,,Kit,,"
  expect refusal([enrolled, disabled, drop, child]) == "accepted"

  // A drop that comes after the add would end them both.
  message = refusal([enrolled, disabled, child, drop][..each(3, 4)])
  expect message.starts_with(if plan == "Dental" { "accepted" } else { "line 4: KIT is still on" })
}

test "a child of either kind can be added from the day of their birth, on any plan" {
  date = each("2026-03-08", "2026-03-09")
  added = ",{date},{date},E1,,{each("add_child", "add_disabled_child")},{each("", "Dental")},Kit,2026-03-09,"
  expect refusal([enrolled, added])
    .starts_with(if date == "2026-03-08" { "line 3: Kit is added on" } else { "accepted" })
}

test "a child's birth counts even if only their renewal gives it" {
  added = ",2026-03-08,2026-03-08,E1,,add_disabled_child,PPO,Kit,,"
  renewal = ",2027-01-01,2027-01-01,E1,,add_disabled_child,{each("PPO", "Dental")},Kit,2026-03-09,"
  expect refusal([enrolled, added, renewal]).starts_with("line 3: Kit is added on 2026-03-08")
  expect refusal([enrolled, added, ",2026-05-01,2026-05-01,E1,,drop_dependent,,Kit,,", renewal])
    == "accepted"
}

test "a child who's added too early is no fault if that row no longer counts" {
  early = "7,2025-11-15,2026-01-01,E1,,add_child,,Kit,2026-01-10,"
  undone = each(
    ",2026-02-01,2026-01-10,E1,,add_child,,Kit,2026-01-10,7",
    ",2026-02-01,2026-01-01,E1,,void,,,,7",
    ",2026-02-01,2025-12-01,E1,,drop_dependent,,Kit,,",
    ",2026-02-01,2025-12-01,E1,,drop_dependent,PPO,Kit,,",
  )
  expect plans_after([joined, early, undone])["PPO"].tier_on(day("2026-01-09")) == :employee
}

test "a drop can name a plan just if the employee joins it, by a row that counts" {
  rows: List<Str> = [
    joined,
    ",2025-01-01,2025-01-01,E1,,add_spouse,,Sam,,",
    ",2025-06-01,2025-06-01,E1,,drop_dependent,Dental,Sam,,",
    "7,2025-11-15,2026-01-01,E1,,enroll,Dental,,,",
  ]
  expect plans_after(rows)["PPO"].tier_on(day("2025-07-01")) == :employee_spouse

  undone = each(
    ",2025-12-01,2026-01-01,E1,,enroll,PPO,,,7",
    ",2025-12-01,2026-01-01,E1,,void,,,,7",
    left_late,
  )
  expect plans_after(rows + [undone]) fails sheet.BadInput {
    message: "line 4: Sam is dropped from Dental, which E1 never joins. "
      + "Name the right plan, or leave it blank for every plan. "
      + "To correct a row, add one with its id under \"replaces\"",
  }
}

test "a drop from the wrong plan is no fault once it's corrected" {
  expect plans_after([
    joined,
    ",2025-01-01,2025-01-01,E1,,add_spouse,,Sam,,",
    "7,2025-06-01,2025-06-01,E1,,drop_dependent,Dental,Sam,,",
    ",2025-08-01,2025-06-01,E1,,drop_dependent,{each("", "PPO")},Sam,,7",
  ])["PPO"].tier_on(day("2025-07-01")) == :employee
}
