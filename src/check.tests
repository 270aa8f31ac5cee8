// Compares the whole check with a slow model. The model knows only what really happened, while the
// program gets a history that's out of order, recorded late and full of corrected mistakes.
import csv
import ./export
import ./history
import ./money
import ./rules { EndRule, MonthEdge, PartialMonths, StartRule, Starts }
import ./samples { bill_csv, day, history_csv, sample_rules }

type Gap = Int where 1 <= it <= 45
type Wait = Int where 0 <= it <= 70
type MonthNumber = Int where 1 <= it <= 7  // Of 2026, whose bills are given for 2 to 7.

// Each event adds the member if they're out, and removes them if they're in.
type Member = hired | enrolled | spouse | teen | baby
type Event { gap: Gap, member: Member, late_by: Wait, first_misdated_by: Gap? }
type ChargeSize = proper | minus_proper | single | minus_single | cents(i16)
type Charge { billed_in: MonthNumber, month: MonthNumber, is_known: Bool, size: ChargeSize }

type Policy {
  wait: Wait,
  hire: StartRule,
  spouse: StartRule,
  child: StartRule,
  ends: EndRule,
  partial: PartialMonths,
  lookback_days: Wait,
  lookback_from: MonthEdge,
}

// Someone's time in the plan, by the dates that the employer would give.
type Stay { member: Member, joined: Date, left: Date? }

fn after(date: Date, days: Int) -> Date { date.plus_days(days) else panic("it's near 2026") }

fn days_of(month: Int) -> List<Date> {
  day("2026-01-01").through(day("2026-12-31")).filter(date => date.month == month)
}

fn is_employee(member: Member) -> Bool { member is :hired | :enrolled }

fn is_in(stay: Stay, date: Date, stays: [Stay], policy: Policy) -> Bool {
  var start = after(stay.joined, if stay.member is :hired { policy.wait } else { 0 })
  rule: StartRule = match stay.member {
    :hired => policy.hire
    :enrolled => :same_day
    :spouse => policy.spouse
    :teen | :baby => policy.child
  }

  if rule is :first_of_next_month { start = after(start, 1) }
  while rule is not :same_day and start.day != 1 { start = after(start, 1) }

  // The teen turns 26 on the 10th of May.
  too_old = day(if policy.ends is :same_day { "2026-05-10" } else { "2026-06-01" })
  if date < start or (stay.member is :teen and date >= too_old) { return false }
  left = stay.left else return true
  if date <= left { return true }

  // The rest of the month is only for someone who was covered when they left.
  left >= start
    and policy.ends is :end_of_month
    and date.year_month() == left.year_month()
    and stays.any(other => is_employee(other.member) and is_in(other, left, stays, policy))
}

fn cents_a_month_on(date: Date, stays: [Stay], policy: Policy) -> Int {
  members = stays.filter(stay => is_in(stay, date, stays, policy)).map(stay => stay.member)
  if not members.any(member => is_employee(member)) { return 0 }
  children = members.has(:teen) or members.has(:baby)
  has_both = members.has(:teen) and members.has(:baby)
  (before_july, from_july) = match (members.has(:spouse), children) {
    (false, false) => (500, 550)
    (true, false) => (1000, 1100)
    (false, true) => (900, if has_both { 990 } else { 770 })
    (true, true) => (1500, 1650)
  }

  100 * (if date.month < 7 { before_july } else { from_july })
}

fn cents_due(month: Int, stays: [Stay], policy: Policy) -> Int {
  rates = days_of(month).map(date => cents_a_month_on(date, stays, policy))
  match policy.partial {
    :daily => (2 * rates.sum() + rates.size) / (2 * rates.size)
    :whole_month => rates.max() else panic("a month has days")
    :cutoff_day(cutoff) => rates.get(cutoff - 1) else rates[rates.size - 1]
  }
}

// Returns what really happened, and the history's rows.
fn play(events: [Event]) -> (List<Stay>, List<Text>) {
  var stays = List<Stay>(), date = day("2025-12-20"), recorded = day("2025-01-01")
  var rows: List<Text> = [",2025-01-01,2025-01-01,E1,,enroll,Dental,,,"]
  rows.push(",2025-01-02,2025-01-02,E1,,terminate,,,,")
  for at, event in events {
    date = after(date, event.gap)
    recorded = max(recorded, after(date, event.late_by))
    member = event.member
    open = stays.find_where(stay => {
      stay.left is none
        and (stay.member == member or is_employee(stay.member) and is_employee(member))
    })

    if open is some(place) {
      stays[place].left = date
    } else {
      stays.push(Stay { member, joined: date, left: none })
    }

    cells: Text = match member {
      :hired | :enrolled if open is not none => "terminate,,,"
      _ if open is not none => "drop_dependent,,{member.name},"
      :hired => "hire,PPO,,"
      :enrolled => "enroll,PPO,,"
      :spouse => "add_spouse,,spouse,"
      :teen => "add_child,PPO,teen,2000-05-10"
      :baby => "add_child,,baby,2025-01-01"
    }

    if event.first_misdated_by is some(error) {
      rows.push("{at},{recorded},{after(date, 20 - error)},E1,,{cells},")
      rows.push(",2090-01-01,{date},E1,,{cells},{at}")
    } else {
      rows.push(",{recorded},{date},E1,,{cells},")
    }
  }

  (stays, rows.reversed())
}

fn dollars(cents: Int) -> Text { "{money.Usd.units(cents)}" }

test "the whole check matches a day-by-day model" (
  policy: Policy,
  events: List<Event>,
  charges: List<Charge>,
  days_into_year: u8,
) {
  set_time_limit(120s)
  today = after(day("2026-01-01"), days_into_year)
  (stays, history_rows) = play(events)
  dues = [0, 1, 2, 3, 4, 5, 6, 7].map(month => if month > 1 {
    cents_due(month, stays, policy)
  } else {
    0
  })

  var bill_rows = [2, 3, 4, 5, 6, 7].map(month => "{month},2026-0{month},,,Fee,,,0")
  var billed = [0; 8], corrected = [false; 8], stray = 0
  for charge in charges {
    cents = match charge.size {
      :proper => dues[charge.month]
      :minus_proper => -dues[charge.month]
      :single => 50_000
      :minus_single => -50_000
      :cents(cents) => Int(cents)
    }

    bill = max(Int(charge.billed_in), 2)
    who = if charge.is_known { "E1" } else { "E9" }
    bill_rows.push("{bill},2026-0{bill},{who},,PPO,,2026-0{charge.month},{dollars(cents)}")
    if charge.is_known {
      billed[charge.month] += cents
      if bill != charge.month { corrected[charge.month] = true }
    } else {
      stray += cents
    }
  }

  var expected = List<Text>()
  if corrected[1] { expected.push("2026-01 unchecked {dollars(billed[1])} ") }
  for month in 2..=7 {
    days = days_of(month)
    edge = if policy.lookback_from is :month_start { days[0] } else { days[days.size - 1] }
    deadline = after(edge, policy.lookback_days)
    status = match (billed[month] - dues[month]).sign() {
      1 => if today <= deadline { "recoverable" } else { "expired" }
      0 => if corrected[month] { "settled" } else { continue }
      else => if billed[month] <= 0 < dues[month] { "missing" } else { "underbilled" }
    }

    expected.push(
      "2026-0{month} {status} {dollars(billed[month])} {dollars(dues[month])} {deadline}"
    )
  }

  rules = Rules {
    ..sample_rules(),
    waiting_days: policy.wait,
    starts: Starts { hire: policy.hire, spouse: policy.spouse, child: policy.child },
    ends: policy.ends,
    partial_months: policy.partial,
    lookback: :days(policy.lookback_days),
    lookback_from: policy.lookback_from,
  }

  employees = history.parse(history_csv(history_rows.map(row => row[..])), rules)
  var bills = Bills.new()
  bills.add_file("bill.csv", bill_csv(bill_rows.map(row => row[..])))
  checked = run(bills, employees, coverage.roster(employees, rules), rules, today)

  var actual = List<Text>(), unidentified = 0
  for row in csv.rows(export.text(checked), ',')[1..] {
    match row[0][..] {
      "correct" => {}
      "unidentified" => unidentified += (money.Usd.read(row[6]) else panic("an amount")).units
      "unchecked" => actual.push("{row[1]} unchecked {row[6]} {row[7]}")
      else => actual.push("{row[1]} {row[0]} {row[6]} {row[7]} {row[9]}")
    }
  }

  expect actual == expected
  expect unidentified == stray
}
