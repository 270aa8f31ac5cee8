// A slow, day-by-day model of the whole check, which shares no logic with the program. It knows
// only what really happened and whom each line is for, and never sees a mistaken row or a file.
import time { Date }
import ./rules { Rules, StartRule }
import ./samples { day }

pub table Worker | id: Str | full_name: Str | former_name: Str {
  ann            | "E1"    | "Ann Lee"      | "Ann Cruz"
  bo             | "E2"    | "Bo Kim"       | "Pat Roy"
  cy             | "E3"    | "Cy Fox"       | "Pat Roy"
}

pub table Plan | title: Str {
  dental       | "Dental"
  ppo          | "PPO"
}

// The partner is a spouse with another name. The teen turns 26 on 2026-05-10.
pub type Member = employee | spouse | partner | teen | baby
pub const baby_born = "2026-01-20"
pub type Act = hire | join | join_disabled | leave

pub data Event {
  worker: Worker,
  member: Member,
  act: Act,
  plan: Plan?,  // This is none for every plan.
  effective: Date,
  recorded: Date,
  // When it was first recorded, and the effective date that it was given then.
  first_known: Date,
  first_effective: Date,
}

pub data Account { month: Int, worker: Worker, plan: Plan }  // Every month is one of 2026.

// It's for `length` months in a row, of which the account's is the first.
pub data Charge { bill_month: Int, account: Account?, cents: Int, length: Int = 1 }

// Each month in turn takes an equal part of what's left, rounded away from 0.
pub fn Charge.share_for(self, account: Account) -> Int? {
  first = try @account
  var left = @cents
  for done in 0..@length {
    share = left.sign() * left.abs().ceil_div(@length - done)
    if account == (Account { ..first, month: first.month + done }) { return share }
    left -= share
  }

  none
}

pub data World {
  rules: Rules,
  events: List<Event> = [],  // These are in the history file's order.
  charges: List<Charge> = [],
  today: Date,
}

pub data Verdict {
  account: Account,
  status: Text,
  tiers: Text,
  billed: Int,
  due: Int,
  deadline: Date,
}

// Someone's time in a plan, by the dates that the employer would give.
data Stay {
  plan: Plan,
  joined: Event,
  left: Date? = none,
  // The positions in the timeline of its end, and of the last hire on the day that it was joined.
  left_at: Int? = none,
  hire_at: Int?,
}

pub type Story {
  stays: List<Stay> = [],
  // The position of each event that was overruled, and the plan that it was overruled for.
  pub readonly ignored: List<(Int, Plan)> = [],
}

pub fn after(date: Date, days: Int) -> Date { date.plus_days(days) else panic("it's near 2026") }

// The 13th month is January 2027.
fn days_of(month: Int) -> List<Date> {
  List
    .filled_by(31, at => at + 1)
    .filter_map(n => Date.of(2026 + (month - 1) / 12, (month - 1) % 12 + 1, n))
}

fn Event.is_on(self, plan: Plan) -> Bool { @plan is none or @plan == plan }

fn Event.has_member_of(self, other: Event) -> Bool {
  @worker == other.worker and @member == other.member
}

fn Event.signs_up(self, worker: Worker, plan: Plan) -> Bool {
  @worker == worker and @member is :employee and @act is not :leave and @plan == plan
}

// Only the plans that a worker's events name have any bearing, unless they name none.
fn plans_of(worker: Worker, events: [Event]) -> List<Plan> {
  named =
    Plan.all.filter(plan => events.any(event => event.worker == worker and event.plan == plan))
  if named.is_empty() { Plan.all } else { named }
}

// Returns none if the events contradict each other.
pub fn story_of(events: [Event]) -> Story? {
  order = List
    .filled_by(events.size, at => at)
    .sorted_by(at => (events[at].effective, events[at].recorded, at))
  timeline = order.map(at => events[at])
  var story = Story {}, is_explained = timeline.map(event => event.act is not :leave)
  var clashes = List<(Worker, Plan)>()
  for at, event in timeline {
    for plan in plans_of(event.worker, events).filter(plan => event.is_on(plan)) {
      var is_in = false
      for edit stay in story.stays {
        if stay.plan != plan or stay.left is not none or not stay.joined.has_member_of(event) {
          continue
        }

        is_in = true
        if event.act is :leave { (stay.left, stay.left_at) = (event.effective, at) }
      }

      if event.act is :hire and is_in { return none }
      if event.act is :leave {
        if is_in { is_explained[at] = true }
        continue
      }

      ends = backdated_ends(event, plan, is_in, timeline)
      if event.act is not :hire and not ends.is_empty() {
        if ends is [only] { is_explained[only] = true }
        story.ignored.push((order[at], plan))
      } else {
        if story.stays.any(stay => stay.plan == plan and stay.clashes_with(event, timeline[at..])) {
          clashes.push((event.worker, plan))
        }

        hire_at = timeline.find_last_where(hire => {
          hire.act is :hire and hire.worker == event.worker and hire.effective == event.effective
        })

        story.stays.push(Stay { plan, joined: event, hire_at })
      }
    }
  }

  if clashes.any(((worker, plan)) => story.has_joined(worker, plan)) { return none }
  for stay in story.stays {
    Event { worker, member, effective, .. } = stay.joined
    is_ignored = story.ignored.any(ignored => events[ignored.0] == stay.joined)
    counts = story.has_joined(worker, stay.plan) or not is_ignored
    if counts and member is :baby and effective < day(baby_born) { return none }
  }

  for drop in events.filter(event => event.act is :leave and event.member is not :employee) {
    if drop.plan is some(plan) and not story.has_joined(drop.worker, plan) { return none }
  }

  if is_explained.has(false) { none } else { story }
}

// Whether this stay has to end before someone else, or the same person, can join like this.
fn Stay.clashes_with(self, join: Event, later: [Event]) -> Bool {
  if @left is not none or @joined.worker != join.worker { return false }
  match (@joined.member, join.member) {
    (:spouse, :partner) | (:partner, :spouse) => not later.any(end => {
      end.act is :leave
        and end.has_member_of(@joined)
        and end.is_on(@plan)
        and end.effective == join.effective
    })
    (:teen, :teen) => @joined.act is :join_disabled and join.act is :join
    else => false
  }
}

fn Story.has_joined(self, worker: Worker, plan: Plan) -> Bool {
  @stays.any(stay => stay.joined.signs_up(worker, plan))
}

// There's no warning about a plan that the worker never signed up for.
pub fn Story.warned_of(self, events: [Event]) -> List<(Int, Plan)> {
  @ignored.filter(((at, plan)) => events.any(event => event.signs_up(events[at].worker, plan)))
}

pub fn Story.has_renewal(self) -> Bool {
  open = @stays.filter(stay => stay.left is none)
  Set.of(open.map(stay => (stay.joined.worker, stay.joined.member, stay.plan))).size < open.size
}

// Finds the ends that nobody knew would come first when this renewal was recorded. If they were
// rehired in between, the renewal has to have been recorded since a rehire. If not, they have to be
// in the plan again.
fn backdated_ends(renewal: Event, plan: Plan, is_in: Bool, timeline: [Event]) -> List<Int> {
  List.filled_by(timeline.size, at => at).filter(at => {
    end = timeline[at]
    rehires = timeline[at..].filter(event => {
      event.act is :hire and event.has_member_of(renewal) and event.effective <= renewal.effective
    })

    is_saved = if rehires.is_empty() {
      is_in
    } else {
      rehires.any(h => h.effective <= renewal.recorded)
    }

    known = if end.first_effective < renewal.effective { end.first_known } else { end.recorded }
    end.act is :leave
      and end.has_member_of(renewal)
      and end.is_on(plan)
      and end.effective < renewal.effective
      and known > renewal.recorded
      and not is_saved
  })
}

// `family` has the stays of one worker's family on one plan.
fn is_covered(stay: Stay, date: Date, family: [Stay], rules: Rules) -> Bool {
  Event { member, act, effective, .. } = stay.joined
  rule: StartRule = match member {
    _ if act is :hire => rules.starts.hire
    _ if family.any(s => s.joined.member is :employee and s.joined.effective == effective) =>
      :same_day
    :spouse | :partner => rules.starts.spouse
    else => rules.starts.child
  }

  var start = after(effective, if act is :hire { rules.waiting_days } else { 0 })
  if rule is :first_of_next_month { start = after(start, 1) }
  while rule is not :same_day and start.day != 1 { start = after(start, 1) }

  too_old = day(if rules.ends is :same_day { "2026-05-10" } else { "2026-06-01" })
  if date < start or (member is :teen and act is :join and date >= too_old) { return false }
  if member is not :employee and not has_employee_for(stay, date, family, rules) { return false }
  left = stay.left else return true
  if date <= left { return true }

  // The rest of the month is only for someone who was covered when they left.
  left >= start
    and rules.ends is :end_of_month
    and date.year_month() == left.year_month()
    and has_employee_for(stay, left, family, rules)
}

// Whether the employee is covered, by a stay that this one can share.
fn has_employee_for(stay: Stay, date: Date, family: [Stay], rules: Rules) -> Bool {
  family.any(own => {
    own.joined.member is :employee
      and not own.is_old_to(stay)
      and is_covered(own, date, family, rules)
  })
}

// To a dependent who joins with a hire, the employee's stays that had ended by then are old.
fn Stay.is_old_to(self, other: Stay) -> Bool {
  (some(left_at), some(hire_at)) = (@left_at, other.hire_at) else return false
  hired = other.joined.effective
  other.joined.member is not :employee
    and (left_at < hire_at or @joined.effective < hired and @left == hired)
}

fn members_on(date: Date, family: [Stay], rules: Rules) -> List<Member> {
  members = family.filter(stay => is_covered(stay, date, family, rules)).map(s => s.joined.member)
  if members.has(:employee) { members } else { [] }
}

fn Story.family_of(self, account: Account) -> List<Stay> {
  @stays.filter(stay => stay.joined.worker == account.worker and stay.plan == account.plan)
}

pub fn Story.covers(self, member: Member, date: Date, account: Account, rules: Rules) -> Bool {
  members_on(date, @family_of(account), rules).has(member)
}

fn tier_on(date: Date, family: [Stay], rules: Rules) -> Text {
  members = members_on(date, family, rules)
  if members.is_empty() { return "none" }
  match (members.has(:spouse) or members.has(:partner), members.has(:teen), members.has(:baby)) {
    (false, false, false) => "employee"
    (true, false, false) => "employee_spouse"
    (true, _, _) => "family"
    (false, true, true) => "employee_children"
    else => "employee_child"
  }
}

// These are the rates of `samples.rules_json`.
fn cents_a_month(tier: Str, account: Account) -> Int {
  (dental, before_july, from_july) = match tier {
    "employee" => (30, 500, 550)
    "employee_spouse" => (60, 1000, 1100)
    "employee_child" => (70, 900, 770)
    "employee_children" => (70, 900, 990)
    "family" => (100, 1500, 1650)
    else => (0, 0, 0)
  }

  100
    * (if account.plan is :dental {
      dental
    } else if account.month < 7 {
      before_july
    } else {
      from_july
    })
}

fn Story.tiers_held(self, account: Account, rules: Rules) -> List<Text> {
  family = @family_of(account)
  days_of(account.month).map(date => tier_on(date, family, rules))
}

fn tiers_charged(held: [Text], account: Account, rules: Rules) -> List<Text> {
  match rules.partial_months {
    :daily => held
    :whole_month => [
      held.max_by(tier => cents_a_month(tier, account)) else panic("a month has days"),
    ]
    :cutoff_day(cutoff) => [held.get(cutoff - 1) else held[held.size - 1]]
  }
}

pub fn Story.cents_due(self, account: Account, rules: Rules) -> Int {
  rates = tiers_charged(@tiers_held(account, rules), account, rules)
    .map(tier => cents_a_month(tier, account))
  (2 * rates.sum() + rates.size) / (2 * rates.size)
}

fn in_words(tiers: [Text]) -> Text {
  if tiers.all(tier => tier == tiers[0]) { return tiers[0] }
  Set.of(tiers)
    .keys()
    .filter(tier => tier != "none")
    .map(tier => "{tier} {tiers.count(other => other == tier)}/{tiers.size}")
    .join(" + ")
}

pub fn deadline_of(month: Int, rules: Rules) -> Date {
  (more_months, more_days) = match rules.lookback {
    :days(n) => (0, n)
    :months(n) => (n, 0)
  }

  dates = days_of(month + more_months)
  after(
    if rules.lookback_from is :month_start { dates[0] } else { dates[dates.size - 1] },
    more_days,
  )
}

pub fn accounts_in(month: Int) -> List<Account> {
  Worker.all.flat_map(worker => Plan.all.map(plan => Account { month, worker, plan }))
}

pub const months = [1, 2, 3, 4, 5, 6, 7]

// By month, then employee and then plan.
pub fn World.verdicts(self, story: Story) -> List<Verdict> {
  months.flat_map(month => accounts_in(month)).filter_map(account => @verdict_on(account, story))
}

fn World.verdict_on(self, account: Account, story: Story) -> Verdict? {
  charges = @charges.filter(charge => charge.share_for(account) is not none)
  has_bill = @charges.any(charge => charge.bill_month == account.month)
  held = story.tiers_held(account, @rules)
  if charges.is_empty() and not (has_bill and held.any(tier => tier != "none")) { return none }

  billed = charges.filter_map(charge => charge.share_for(account)).sum()
  due = story.cents_due(account, @rules)
  deadline = deadline_of(account.month, @rules)
  status = match (billed - due).sign() {
    _ if not has_bill => "unchecked"
    1 => if @today <= deadline { "recoverable" } else { "expired" }
    0 => if charges.all(charge => charge.bill_month == account.month) {
      "correct"
    } else {
      "settled"
    }
    else => if billed <= 0 < due { "missing" } else { "underbilled" }
  }

  Verdict {
    account,
    status,
    tiers: in_words(tiers_charged(held, account, @rules)),
    billed,
    due,
    deadline,
  }
}

pub data Plea { account: Account, sent: Date, billed: Int, due: Int, is_closed: Bool }

// A credit's requested cents, and the first day on which any of them was requested.
pub data Pending { cents: Int = 0, since: Date? = none }

pub fn Verdict.is_credit(self) -> Bool { @status == "recoverable" or @status == "expired" }

// Looks at each cent of the credit in turn.
pub fn Verdict.pending(self, pleas: [Plea]) -> Pending {
  var pending = Pending {}
  counting = pleas.filter(p => p.account == @account and not p.is_closed and p.sent <= @deadline)
  if not @is_credit() or counting.is_empty() { return pending }
  for cent in @due + 1..=@billed {
    var is_requested = false
    for plea in counting {
      if cent <= plea.due or cent > plea.billed { continue }
      is_requested = true
      pending.since = min(pending.since else plea.sent, plea.sent)
    }

    if is_requested { pending.cents += 1 }
  }

  pending
}
