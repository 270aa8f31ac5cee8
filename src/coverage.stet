// Works out who should have been covered on each day, from the changes that still stand.
import time { Date, YearMonth }
import ./contradictions
import ./history { Change, Employee, Entry }
import ./rules { Rules }
import ./tier { Tier, tier_for }

pub type Role = employee | spouse | child

// One person's time on a plan. Spans may overlap, as when someone renews.
pub data Span {
  role: Role,
  person: Text,
  first: Date?,  // This is none if the coverage never began.
  last: Date?,
  ages_out: Bool,  // Whether `last` comes from the age limit.
  line: Int,       // The history's line for `opened_by`.
  opened_by: Change,
  closed_by: Change? = none,
  closed_line: Int? = none,  // The history's line for `closed_by`.
}

// One employee's family on one plan.
pub data Coverage { spans: List<Span> = [], overruled: List<Overruled> = [] }

// The history's lines for an enrollment that was ignored for a plan, and the end that overruled it.
pub data Overruled { line: Int, plan: Text, by_line: Int }

pub fn Span.covers(self, day: Date) -> Bool {
  // Both the first day and the last are covered.
  claim result == match (@first, @last) {
    (none, _) => false
    (some(first), none) => first <= day
    (some(first), some(last)) => first <= day <= last
  }

  @first is some(first) and first <= day and not (@last is some(last) and last < day)
}

spec fn Coverage.covers_any(self, role: Role, day: Date) -> Bool {
  any span in @spans { span.role == role and span.covers(day) }
}

// A child who has renewed has two spans, but is still one child.
spec fn Coverage.covers_two_children(self, day: Date) -> Bool {
  any a in @spans {
    any b in @spans {
      a.role is :child
        and b.role is :child
        and a.covers(day)
        and b.covers(day)
        and a.person != b.person
    }
  }
}

// Dependents are only covered while the employee is.
spec fn Coverage.proper_tier(self, day: Date) -> Tier? {
  if not @covers_any(:employee, day) { return none }
  match (@covers_any(:spouse, day), @covers_any(:child, day)) {
    (false, false) => :employee
    (true, false) => :employee_spouse
    (false, true) => if @covers_two_children(day) { :employee_children } else { :employee_child }
    (true, true) => :family
  }
}

pub spec fn Coverage.proper_tiers(self, month: YearMonth) -> [Tier?] {
  range_list(0, time.month_length(month.year, month.month))
    .map(at => @proper_tier(month.first_day().with_day(at + 1)))
}

pub fn Coverage.tier_on(self, day: Date) -> Tier? {
  claim result == @proper_tier(day)

  var is_covered = false, has_spouse = false, children = List<Str>()
  for at, span in @spans {
    invariant is_covered == @spans[..at].any(done => done.role is :employee and done.covers(day))
    invariant has_spouse == @spans[..at].any(done => done.role is :spouse and done.covers(day))
    invariant every i, a in children {
      every j, b in children { i == j or a != b }
    }

    invariant every child in children {
      any done in @spans[..at] {
        done.role is :child and done.covers(day) and done.person == child
      }
    }

    invariant every done in @spans[..at] {
      if done.role is :child and done.covers(day) { children.has(done.person) }
    }

    if not span.covers(day) { continue }
    match span.role {
      :employee => is_covered = true
      :spouse => has_spouse = true
      :child => _ = children.push_unique(span.person)
    }
  }

  if is_covered { tier_for(has_spouse, children.size) } else { none }
}

pub fn Coverage.tiers_by_day(self, month: YearMonth) -> List<Tier?> {
  claim result == @proper_tiers(month)

  month.first_day().through(month.last_day()).map(day => @tier_on(day))
}

pub fn Coverage.covers(self, person: Str, day: Date) -> Bool {
  @spans.any(span => span.role is :employee and span.covers(day))
    and @spans.any(span => span.person == person and span.covers(day))
}

pub fn Coverage.begins_for(self, person: Str, day: Date) -> Bool {
  @covers(person, day) and not (day.plus_days(-1) is some(eve) and @covers(person, eve))
}

// Everyone's coverage, by employee and then by plan. A plan that they never joined is left out.
pub type Roster = Map<Text, Map<Text, Coverage>>

pub fn roster(employees: Map<Text, Employee>, rules: Rules) -> Roster {
  var all = Roster()
  for id, employee in employees { all[id] = by_plan(employee.changes, rules) }
  all
}

// Returns an employee's coverage on each plan that they signed up for. A history that contradicts
// itself is refused, since a guess at what it meant could turn into a false claim.
fn by_plan(changes: [Entry], rules: Rules) -> Map<Text, Coverage> {
  var plans = Map.of(plans_named(changes, rules), plan => (plan, Coverage {}))
  var used_lines = Set<Int>()

  // The employee's changes go first, since a dependent's dates depend on the employee's coverage.
  for entry in changes.sorted_by(entry => not entry.change.is_about_employee()) {
    for plan, edit coverage in plans {
      if not entry.change.applies_to(plan) { continue }
      if entry.change.is_end() {
        if coverage.close(entry, rules) { used_lines.add(entry.line) }
        continue
      }

      end_lines = coverage.overruling_ends(entry, plan, changes)
      if end_lines.first() is some(by_line) {
        // If another end overrules it too, this one wasn't needed to call it off.
        if end_lines.size == 1 { used_lines.add(by_line) }
        coverage.overruled.push(Overruled { line: entry.line, plan, by_line })
      } else {
        coverage.spans.push(coverage.span_from(entry, changes, rules))
      }
    }

    if not entry.change.is_end() { contradictions.check_start(entry, plans) }
  }

  var joined = Map<Text, Coverage>()
  for entry in changes {
    Change { kind, plan, .. } = entry.change
    if kind is :hire | :enroll and not joined.has(plan) { joined[plan] = plans[plan] }
  }

  contradictions.check_finished(changes, joined, used_lines)
  joined
}

// The plans that a blank `plan` has any bearing on, in the rules' order. If the changes name none,
// a nameless one stands for every plan, so that they're still checked against each other.
fn plans_named(changes: [Entry], rules: Rules) -> List<Text> {
  named = Set.of(changes.map(entry => entry.change.plan))
  plans = rules.plans().keys().filter(plan => named.has(plan))
  if plans.is_empty() { [""] } else { plans }
}

// A renewal is often on file before anyone knows that the person is leaving. Returns the lines of
// the ends that were recorded after this enrollment but took effect before it, latest first. A
// rehire between the two only saves an enrollment that was recorded on or after its date.
fn Coverage.overruling_ends(self, start: Entry, plan: Str, changes: [Entry]) -> List<Int> {
  if start.change.kind is :hire { return [] }

  // With no rehire, someone who's on the plan again has enrolled since the end, and may renew.
  var may_renew = @is_open(start.change)
  if may_renew and start.change.kind is not :enroll { return [] }
  var lines = List<Int>()
  for other in reverse changes {
    change = other.change
    if change.effective > start.change.effective { continue }
    if change.kind is :hire and start.change.kind is :enroll {
      if change.effective <= start.change.recorded { break }
      may_renew = false
    }

    if not may_renew
        and change.is_end()
        and change.applies_to(plan)
        and change.person() == start.change.person()
        and change.effective < start.change.effective
        and other.known_since(plan, before: start.change.effective) > start.change.recorded {
      lines.push(other.line)
    }
  }

  lines
}

pub fn role_in(change: Change) -> Role {
  match change.kind {
    :hire | :enroll => :employee
    :add_spouse => :spouse
    :add_child | :add_disabled_child => :child
    :terminate | :drop_dependent | :void => panic("this change starts nothing")
  }
}

fn Coverage.span_from(self, entry: Entry, changes: [Entry], rules: Rules) -> Span {
  Entry { line, change, .. } = entry
  role = role_in(change)

  // Dependents who are signed up along with the employee don't wait any longer than they do.
  is_with_employee =
    @spans.any(span => span.role is :employee and span.opened_by.effective == change.effective)

  var first: Date? = match role {
    _ if change.kind is :hire => rules.first_day_after_hire(change.effective)
    :spouse if not is_with_employee => rules.starts.spouse.first_day(change.effective)
    :child if not is_with_employee => rules.starts.child.first_day(change.effective)
    else => change.effective
  }

  if role is not :employee and first == change.effective {
    first = @first_day_after_rehire(change, changes)
  }

  var last: Date? = none
  if change.kind is :add_child and change.born is some(born) {
    last = rules.last_day_as_child(born)
  }

  ages_out = last is not none
  Span { role, person: change.person(), first, last, ages_out, line, opened_by: change }
}

// For a dependent who would start on the day that they're added. If that's with a `hire`, and the
// employee has days left from their old coverage, they wait for the new coverage on this plan,
// which may never begin. One who's already covered that day has nothing to wait for.
fn Coverage.first_day_after_rehire(self, added: Change, changes: [Entry]) -> Date? {
  day = added.effective
  hire_at = changes.find_last_where(
    entry => entry.change.kind is :hire and entry.change.effective == day
  ) else return day
  var has_days_left = false, new_starts = List<Date>()
  for span in @spans {
    if span.role is not :employee { continue }
    if span.had_ended_by(day, changes[..hire_at]) {
      if span.covers(day) { has_days_left = true }
    } else if span.first is some(first) {
      new_starts.push(first)
    }
  }

  if has_days_left and not @covers(added.person(), day) {
    max(day, try new_starts.min())
  } else {
    day
  }
}

// Whether this is old coverage when the employee is hired. If it was opened and ended on that very
// day, its end has to come before the hire.
fn Span.had_ended_by(self, hired: Date, before_hire: [Entry]) -> Bool {
  @closed_by is some(end)
    and end.effective <= hired
    and (@opened_by.effective < hired or before_hire.any(entry => entry.line == @closed_line))
}

pub fn Span.is_open_for(self, person: Str) -> Bool { @person == person and @closed_by is none }

fn Coverage.is_open(self, change: Change) -> Bool {
  person = change.person()
  @spans.any(span => span.is_open_for(person))
}

// Whether the employee has a `hire` or an `enroll` on this plan that isn't ignored.
pub fn Coverage.is_joined(self) -> Bool { @spans.any(span => span.role is :employee) }

// Returns false if the person had nothing to end.
fn Coverage.close(edit self, entry: Entry, rules: Rules) -> Bool {
  change = entry.change
  person = change.person()

  // If the family isn't covered on the day, there's no coverage to run on to the month's end.
  is_covered = @tier_on(change.effective) is not none
  last = if is_covered { rules.ends.last_day(change.effective) } else { change.effective }
  var closed_any = false
  for edit span in @spans {
    if not span.is_open_for(person) { continue }

    // Someone who leaves before their coverage begins doesn't get the rest of that month.
    if span.first is some(first) and change.effective < first { span.first = none }
    span.ages_out = span.last is some(age_limit) and age_limit < last
    if not span.ages_out { span.last = last }
    span.closed_by = change
    span.closed_line = entry.line
    closed_any = true
  }

  closed_any
}
