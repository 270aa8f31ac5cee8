// Draws a world for the model, and the requests that are sent in it, and writes them up as a
// careless employer and insurer would.
import json
import random { Rng }
import time { Date }
import ./model {
  Account, Act, Charge, Event, Member, Plan, Plea, Story, Worker, World, after, months,
}
import ./money { Usd }
import ./rules { EndRule, MonthEdge, PartialMonths, Rules, StartRule, Starts }
import ./samples { bill_csv, day, history_csv, pick, requests_csv, sample_rules }

pub data Case {
  world: World,
  story: Story,
  files: List<(Text, Text)>,
  arguments: Text,
  soon: Int,
  ignored_lines: List<(Int, Text)>,  // The line and the plan of each enrollment that's overruled.
}

pub fn dollars(cents: Int) -> Text { "{Usd.units(cents)}" }

pub fn draw(seed: u32) -> Case {
  var rng = random.new(seed)
  rules = draw_rules(edit rng)

  // Today is often a deadline, or the day after one.
  today = after(
    model.deadline_of(pick(edit rng, months), rules),
    pick(edit rng, [0, 1, rng.below(200) - 150]),
  )
  var world = World { rules, events: draw_events(edit rng), today }
  story = model.story_of(world.events) else panic("only events that fit were kept")
  rows = history_rows(edit rng, world.events, story)
  var files: List<(Text, Text)> = [
    ("rules.json", json.encode(rules)),
    ("history.csv", history_csv(rows.map(row => row[..]))),
  ]
  var arguments = "--rules rules.json --history history.csv --today {today}"

  // Each month has one invoice, and a file may hold several of them.
  world.charges = draw_charges(edit rng, story, rules)
  file_count = 1 + rng.below(4)
  for number, charges in world.charges.group_by(charge => charge.bill_month % file_count) {
    lines = charges.map(charge => bill_row(edit rng, charge))
    files.push(("bill{number}.csv", bill_csv(lines.map(line => line[..]))))
    arguments.add(" bill{number}.csv")
  }

  ignored_lines = story.warned_of(world.events).map(((at, plan)) => {
    place = rows.find_where(row => row.starts_with("{at},")) else panic("each event has a row")
    (2 + place, Text(plan.title))
  })

  // Some month's credits often have just this many days left, or one more.
  days_left = time.days_between(today, model.deadline_of(pick(edit rng, months), rules))
  soon = max(days_left - rng.below(2), 0)
  Case { world, story, files, arguments, soon, ignored_lines }
}

pub fn draw_rules(edit rng: Rng) -> Rules {
  [hire, spouse, child] =
    List.filled_by(3, _ => pick(edit rng, StartRule.all)) else panic("there are three")
  partial: [PartialMonths; 3] = [
    :daily,
    :whole_month,
    :cutoff_day(pick(edit rng, [31, 1 + rng.below(31)])),
  ]
  Rules {
    ..sample_rules(),
    waiting_days: pick(edit rng, [0, rng.below(15), rng.below(71)]),
    starts: Starts { hire, spouse, child },
    ends: pick(edit rng, EndRule.all),
    partial_months: pick(edit rng, partial),
    lookback: if rng.below(2) == 0 { :days(rng.below(71)) } else { :months(rng.below(8)) },
    lookback_from: pick(edit rng, MonthEdge.all),
  }
}

pub fn draw_events(edit rng: Rng) -> List<Event> {
  // With few dates, changes often take effect or are recorded on the same day.
  var dates = List.filled_by(2 + rng.below(10), _ => after(day("2025-12-01"), rng.below(240)))
  dates.extend([dates[0].with_day(1), dates[1].with_day(31)])
  dates.push(after(day(model.baby_born), -rng.below(2)))

  var events = List<Event>()
  for _ in 0..rng.below(70) {
    worker = pick(edit rng, [Worker.ann, :ann, :bo, :cy])
    member =
      pick(edit rng, [Member.employee, :employee, :employee, :spouse, :partner, :teen, :baby])
    events.push(draw_event(edit rng, worker, member, dates))
    if model.story_of(events) is none { _ = events.pop() }
  }

  events
}

pub fn draw_event(edit rng: Rng, worker: Worker, member: Member, dates: [Date]) -> Event {
  other: Act = match member {
    :employee => :hire
    :teen => :join_disabled
    :spouse | :partner | :baby => :join
  }

  act = pick(edit rng, [other, :join, :leave, :leave])
  needs_plan = member is :employee and act is not :leave
  recorded = pick(edit rng, dates)
  effective = pick(edit rng, dates)
  nearby = after(effective, pick(edit rng, [-1, 1]) * (1 + rng.below(30)))
  Event {
    worker,
    member,
    act,
    plan: if needs_plan or rng.below(2) == 0 { pick(edit rng, Plan.all) } else { none },
    effective,
    recorded,
    first_known: min(recorded, pick(edit rng, dates)),
    first_effective: pick(edit rng, dates.filter(date => date != effective) + [nearby]),
  }
}

// An event's row has its position as its id. The other rows go anywhere in the file.
fn history_rows(edit rng: Rng, events: [Event], story: Story) -> List<Text> {
  var rows = List<Text>(), others = List<Text>()
  for worker in Worker.all { others.append(naming_rows(edit rng, worker)) }

  for at, event in events {
    misdated = Event { ..event, recorded: event.first_known, effective: event.first_effective }
    is_correction = event.first_known < event.recorded or rng.below(4) == 0
    rows.push("{at},{cells_of(edit rng, event)},{if is_correction { "old{at}" } else { "" }}")
    if is_correction or rng.below(3) == 0 {
      others.push("old{at},{cells_of(edit rng, misdated)},")
      if not is_correction {
        others.push(
          ",{after(event.recorded, rng.below(2))},{event.effective},{event.worker.id},,void,,,,old{at}"
        )
      }
    }

    // A correction that says the same again changes nothing, unless it revives an overruled row.
    if not story.ignored.any(ignored => ignored.0 == at) and rng.below(3) == 0 {
      restated = Event { ..event, recorded: after(event.recorded, pick(edit rng, [0, 300])) }
      others.push(",{cells_of(edit rng, restated)},{at}")
    }
  }

  for row in take others { rows.insert(rng.below(rows.size + 1), row) }
  rows
}

// Rows that give a worker their two names, and cover nobody in 2026. If they stand, someone else's
// row is also filed under this worker, and voided.
fn naming_rows(edit rng: Rng, worker: Worker) -> List<Text> {
  id = worker.id
  first = "{id},2025-01-01,2025-01-01,{id},{worker.former_name}"
  second = ",2025-01-02,2025-01-01,{id},{worker.full_name}"
  if rng.below(2) == 0 { return ["{first},enroll,PPO,,,", "{second},void,,,,{id}"] }

  stranger = pick(edit rng, [pick(edit rng, Worker.all).full_name, "Di Gray"])
  [
    "{first},add_spouse,,Ex,,",
    "{second},drop_dependent,,Ex,,",
    "not{id},2025-01-03,2025-01-01,{id},{stranger},enroll,PPO,,,",
    ",2025-01-04,2025-01-01,{id},{pick(edit rng, [stranger, ""])},void,,,,not{id}",
  ]
}

pub fn cells_of(edit rng: Rng, event: Event) -> Text {
  name = spelling_of(edit rng, "{event.member.name} Doe")
  plan = event.plan?.title else ""
  change: Text = match (event.member, event.act) {
    (:employee, :hire) => "hire,{plan},,"
    (:employee, :leave) => "terminate,{plan},,"
    (:employee, _) => "enroll,{plan},,"
    (_, :leave) => "drop_dependent,{plan},{name},"
    (:spouse | :partner, _) => "add_spouse,{plan},{name},"
    (:teen, :join_disabled) => "add_disabled_child,{plan},{name},2000-05-10"
    (:teen, _) => "add_child,{plan},{name},2000-05-10"
    (:baby, _) => "add_child,{plan},{name},{model.baby_born}"
  }

  "{event.recorded},{event.effective},{event.worker.id},,{change}"
}

fn draw_charges(edit rng: Rng, story: Story, rules: Rules) -> List<Charge> {
  certain = pick(edit rng, months)
  given = months.filter(month => month == certain or rng.below(5) > 0)
  var charges = given.map(bill_month => Charge { bill_month, account: none, cents: 2500 })
  ranges = List.filled_by(rng.below(8), _ => draw_range(edit rng, given))
  charges.extend(ranges)
  for account in months.flat_map(month => model.accounts_in(month)) {
    due = story.cents_due(account, rules)
    var billed = ranges.filter_map(range => range.share_for(account)).sum()
    for at in 0..rng.below(4) {
      is_own_bill = at == 0 and given.has(account.month)
      cents = pick(edit rng, [
        due - billed,
        due - billed,
        due - billed + 1,
        -due,
        50_000,
        rng.below(65_536) - 32_768,
      ])
      is_garbled = rng.below(10) == 0
      if not is_garbled { billed += cents }
      charges.push(Charge {
        bill_month: if is_own_bill { account.month } else { pick(edit rng, given) },
        account: if is_garbled { none } else { account },
        cents,
      })
    }
  }

  rng.shuffle(edit charges)
  charges
}

// Its amount may divide equally, leave odd cents, or be too small to give each month a cent.
fn draw_range(edit rng: Rng, given: [Int]) -> Charge {
  first = 1 + rng.below(months.size - 1)
  length = 2 + rng.below(months.size - first)
  cents = pick(edit rng, [50_000 * length, rng.below(100_000), rng.below(length)])
  Charge {
    bill_month: pick(edit rng, given),
    account: pick(edit rng, model.accounts_in(first)),
    cents: pick(edit rng, [cents, -cents]),
    length,
  }
}

pub fn range_of(charge: Charge) -> Text {
  first = charge.account?.month else panic("this charge has an account")
  "2026-0{first} to 2026-0{first + charge.length - 1}"
}

// Each has a line's employee, name, plan, tier and coverage month.
const unidentifiable: List<Text> = [
  ",,Fee,,",
  ",,PPO,,2026-03",
  "E9,Ann Lee,PPO,,2026-03",
  ",Di Gray,PPO,,2026-03",
  ",Pat Roy,PPO,,2026-03",
  "E1,,ppo,,2026-03",
  "E2,,PPO,,",
  "E3,,PPO,,2026-04 to 2026-03",
  "E3,,PPO,,2026-03 to 2027-03",
  "E3,,PPO,,2026-03 - 2026-04",
  "E9,,PPO,,2026-03 to 2026-04",
  "E3,,ppo,,2026-03 to 2026-04",
]

fn bill_row(edit rng: Rng, charge: Charge) -> Text {
  cells: Text = if charge.account is some(account) {
    is_range = charge.length > 1 or rng.below(10) == 0
    covered: Text = if is_range { range_of(charge) } else { "2026-0{account.month}" }
    "{id_and_name(edit rng, account.worker)},{account.plan.title},,{covered}"
  } else {
    pick(edit rng, unidentifiable)
  }

  "{charge.bill_month},2026-0{charge.bill_month},{cells},{dollars(charge.cents)}"
}

fn id_and_name(edit rng: Rng, worker: Worker) -> Text {
  match rng.below(6) {
    0 | 1 => ",{spelling_of(edit rng, worker.full_name)}"
    2 if worker is :ann => ",{worker.former_name}"  // The other two share theirs.
    3 => "{worker.id},{pick(edit rng, Worker.all).full_name}"
    else => "{worker.id},"
  }
}

// Returns a cell with one of the ways to write this name.
fn spelling_of(edit rng: Rng, name: Str) -> Text {
  (first, some(last)) = name.cut(' ') else panic("each has two names")
  gap = pick(edit rng, [" ", "  ", "\u{a0}"])
  cell = pick(edit rng, ["{first}{gap}{last}", "\"{last},{gap}{first}\""])
  if rng.below(2) == 0 { cell.upper_ascii() } else { cell }
}

// Most requests are for credits, and are sent on or just after the deadline. Their amounts are
// often at the credit's ends, or a cent away from them.
pub fn draw_pleas(edit rng: Rng, case: Case) -> List<Plea> {
  World { rules, today, .. } = case.world
  verdicts = case.world.verdicts(case.story)
  var pleas = List<Plea>()
  for account in months.flat_map(month => model.accounts_in(month)) {
    verdict = verdicts.first_where(found => found.account == account)
    if rng.below(if verdict?.is_credit() == true { 1 } else { 6 }) > 0 { continue }
    (low, high) = (verdict?.due else 0, max(verdict?.billed else 0, 0))
    ends = [0, low, low, high, high, rng.below(high + 1), rng.below(high + 1), high + 500]
    deadline = model.deadline_of(account.month, rules)
    for _ in 0..rng.below(5) {
      amounts = List
        .filled_by(2, _ => max(pick(edit rng, ends) + pick(edit rng, [0, 0, 0, 1, -1]), 0))
        .sorted()
      pleas.push(Plea {
        account,
        sent: min(after(deadline, pick(edit rng, [0, 1, -rng.below(200)])), today),
        billed: max(amounts[1], amounts[0] + 1),
        due: amounts[0],
        is_closed: rng.below(5) == 0,
      })
    }
  }

  rng.shuffle(edit pleas)
  pleas
}

pub fn pleas_csv(pleas: [Plea]) -> Text {
  rows = pleas.map(plea => {
    Plea { account, sent, billed, due, is_closed } = plea
    closed: Text = if is_closed { "{sent}" } else { "" }
    what = "{account.worker.id},{account.plan.title},2026-0{account.month}"
    "{sent},{what},{dollars(billed)},{dollars(due)},{closed}"
  })

  requests_csv(rows.map(row => row[..]))
}
