// Who should have been covered on each day, and at which tier. src/replay.stet makes the spans.
import time { Date, YearMonth }
import ./history { Change, Entry }
import ./tier { Tier, tier_for }

pub type Role = employee | spouse | child

pub fn role_in(change: Change) -> Role {
  match change.kind {
    :hire | :enroll => :employee
    :add_spouse => :spouse
    :add_child | :add_disabled_child => :child
    :terminate | :drop_dependent | :void => panic("this change starts nothing")
  }
}

// One person's time on a plan. Spans may overlap, as when someone renews.
pub data Span {
  role: Role,
  person: Text,
  first: Date?,  // This is none if the coverage never began.
  last: Date?,
  ages_out: Bool,  // Whether `last` comes from the age limit.
  // One entry may open or close many spans, which share it.
  opened_by: Frozen<Entry>,
  closed_by: Frozen<Entry>? = none,
}

// One employee's family on one plan.
pub data Coverage { spans: List<Span> = [], overruled: List<Overruled> = [] }

// The history's lines for an enrollment that was ignored for a plan, and the end that overruled it.
pub data Overruled { line_number: Int, plan: Text, by_line_number: Int }

pub fn Span.covers(self, day: Date) -> Bool {
  // Both the first day and the last are covered.
  claim result == match (@first, @last) {
    (none, _) => false
    (some(first), none) => first <= day
    (some(first), some(last)) => first <= day <= last
  }

  @first is some(first) and first <= day and not (@last is some(last) and last < day)
}

pub fn Span.is_open_for(self, person: Str) -> Bool { @person == person and @closed_by is none }

// Whether the employee has a `hire` or an `enroll` on this plan that isn't ignored.
pub fn Coverage.is_joined(self) -> Bool { @spans.any(span => span.role is :employee) }

spec fn Coverage.covers_any(self, role: Role, day: Date) -> Bool {
  any span in @spans { span.role == role and span.covers(day) }
}

// A child who has renewed has two spans, but is still one child.
spec fn Coverage.covers_two_children(self, day: Date) -> Bool {
  any a in @spans {
    any b in @spans {
      a.role is :child
        and b.role is :child
        and a.covers(day)
        and b.covers(day)
        and a.person != b.person
    }
  }
}

// Dependents are only covered while the employee is.
spec fn Coverage.proper_tier(self, day: Date) -> Tier? {
  if not @covers_any(:employee, day) { return none }
  match (@covers_any(:spouse, day), @covers_any(:child, day)) {
    (false, false) => :employee
    (true, false) => :employee_spouse
    (false, true) => if @covers_two_children(day) { :employee_children } else { :employee_child }
    (true, true) => :family
  }
}

pub spec fn Coverage.proper_tiers(self, month: YearMonth) -> [Tier?] {
  range_list(0, time.month_length(month.year, month.month))
    .map(at => @proper_tier(month.first_day().with_day(at + 1)))
}

pub fn Coverage.tier_on(self, day: Date) -> Tier? {
  claim result == @proper_tier(day)

  var is_covered = false, has_spouse = false, children = List<Str>()
  for at, span in @spans {
    invariant is_covered == @spans[..at].any(done => done.role is :employee and done.covers(day))
    invariant has_spouse == @spans[..at].any(done => done.role is :spouse and done.covers(day))
    invariant every i, a in children {
      every j, b in children { i == j or a != b }
    }

    invariant every child in children {
      any done in @spans[..at] {
        done.role is :child and done.covers(day) and done.person == child
      }
    }

    invariant every done in @spans[..at] {
      if done.role is :child and done.covers(day) { children.has(done.person) }
    }

    if not span.covers(day) { continue }
    match span.role {
      :employee => is_covered = true
      :spouse => has_spouse = true
      :child => _ = children.push_unique(span.person)
    }
  }

  if is_covered { tier_for(has_spouse, children.size) } else { none }
}

pub fn Coverage.tiers_by_day(self, month: YearMonth) -> List<Tier?> {
  claim result == @proper_tiers(month)

  month.first_day().through(month.last_day()).map(day => @tier_on(day))
}

pub fn Coverage.covers(self, person: Str, day: Date) -> Bool {
  @spans.any(span => span.role is :employee and span.covers(day))
    and @spans.any(span => span.person == person and span.covers(day))
}

pub fn Coverage.begins_for(self, person: Str, day: Date) -> Bool {
  @covers(person, day) and not (day.plus_days(-1) is some(eve) and @covers(person, eve))
}

// Everyone's coverage, by employee and then by plan. A plan that they never joined is left out.
pub type Roster = Map<Text, Map<Text, Coverage>>
