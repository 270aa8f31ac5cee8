// Replays the changes that still stand, to work out each person's spans on each plan.
import time { Date }
import ./contradictions
import ./coverage { Coverage, Overruled, Roster, Span, role_in }
import ./history { Change, Employee, Entry }
import ./rules { Rules, StartRule }

// One employee's family, part of the way through their changes.
type Family {
  plans: Map<Text, Coverage>,
  // The line of each end that has closed a span, or was the only one to overrule a start.
  used_ends: Set<Int> = Set(),
}

// Fails if the history contradicts itself.
pub fn roster(employees: Map<Text, Employee>, rules: Rules) -> Roster {
  var all = Roster()
  for id, employee in employees { all[id] = by_plan(employee.changes, rules) }
  all
}

// Returns an employee's coverage on each plan that they signed up for.
fn by_plan(changes: [Entry], rules: Rules) -> Map<Text, Coverage> {
  var family = Family { plans: Map.of(plans_named(changes, rules), plan => (plan, Coverage {})) }

  // The employee's changes go first, since a dependent's dates depend on the employee's coverage.
  in_order = changes.sorted_by(entry => not entry.change().is_about_employee())
  for unshared in take in_order {
    entry = Frozen.of(unshared)
    if entry.change().is_end() {
      family.apply_end(entry, rules)
    } else {
      family.apply_start(entry, changes, rules)
      contradictions.check_start(entry, family.plans)
    }
  }

  signed_up = family.take_signed_up(changes)
  contradictions.check_finished(changes, signed_up, family.used_ends)
  signed_up
}

// Opens a span on each plan that the entry applies to, unless an end overrules it there.
fn Family.apply_start(edit self, entry: Frozen<Entry>, changes: [Entry], rules: Rules) {
  hire = last_hire_on(entry.change().effective, changes)
  for plan, edit coverage in @plans {
    if not entry.change().applies_to(plan) { continue }
    end_lines = overruling_ends(coverage, entry, plan, changes)
    if end_lines.first() is some(by_line_number) {
      // If another end overrules it too, this one wasn't needed to call it off.
      if end_lines.size == 1 { @used_ends.add(by_line_number) }
      coverage.overruled.push(Overruled {
        line_number: entry.row.line_number,
        plan,
        by_line_number,
      })
    } else {
      coverage.spans.push(span_from(coverage, entry, hire, rules))
    }
  }
}

fn Family.apply_end(edit self, entry: Frozen<Entry>, rules: Rules) {
  for plan, edit coverage in @plans {
    if not entry.change().applies_to(plan) { continue }
    if close(edit coverage, entry, rules) { @used_ends.add(entry.row.line_number) }
  }
}

// The plans that a `hire` or an `enroll` names, even one that's ignored, in the order of those
// rows.
fn Family.take_signed_up(edit self, changes: [Entry]) -> Map<Text, Coverage> {
  var signed_up = Map<Text, Coverage>()
  for entry in changes {
    Change { kind, plan, .. } = entry.change()
    if kind is :hire | :enroll and @plans.swap_remove(plan) is some(coverage) {
      signed_up[plan] = coverage
    }
  }

  signed_up
}

// The plans that a blank `plan` has any bearing on, in the rules' order. If the changes name none,
// a nameless one stands for every plan, so that they're still checked against each other.
fn plans_named(changes: [Entry], rules: Rules) -> List<Text> {
  named = Set.of(changes.map(entry => entry.change().plan))
  plans = rules.plans().keys().filter(plan => named.has(plan))
  if plans.is_empty() { [""] } else { plans }
}

// A renewal is often on file before anyone knows that the person is leaving. Returns the lines of
// the ends that were recorded after this enrollment but took effect before it, latest first. A
// rehire between the two only saves an enrollment that was recorded on or after its date.
fn overruling_ends(coverage: Coverage, start: Entry, plan: Str, changes: [Entry]) -> List<Int> {
  if start.change().kind is :hire { return [] }

  // With no rehire, someone who's on the plan again has enrolled since the end, and may renew.
  person = start.change().person()
  var may_renew = coverage.spans.any(span => span.is_open_for(person))
  if may_renew and start.change().kind is not :enroll { return [] }
  var lines = List<Int>()
  for other in reverse changes {
    change = other.change()
    if change.effective > start.change().effective { continue }
    if change.kind is :hire and start.change().kind is :enroll {
      if change.effective <= start.change().recorded { break }
      may_renew = false
    }

    if not may_renew
        and change.is_end()
        and change.applies_to(plan)
        and change.person() == person
        and change.effective < start.change().effective
        and other.known_since(plan, before: start.change().effective) > start.change().recorded {
      lines.push(other.row.line_number)
    }
  }

  lines
}

fn last_hire_on(day: Date, changes: [Entry]) -> read Entry? {
  changes.last_where(entry => entry.change().kind is :hire and entry.change().effective == day)
}

// `hire` is the employee's last one with the same effective date as this start, on any plan.
fn span_from(coverage: Coverage, start: Frozen<Entry>, hire: read Entry?, rules: Rules) -> Span {
  change = start.change()
  role = role_in(change)
  first: Date? = match role {
    :employee if change.kind is :hire => rules.first_day_after_hire(change.effective)
    :employee => change.effective
    :spouse => first_day_as_dependent(coverage, change, hire, rules.starts.spouse)
    :child => first_day_as_dependent(coverage, change, hire, rules.starts.child)
  }

  var last: Date? = none
  if change.kind is :add_child and change.born is some(born) {
    last = rules.last_day_as_child(born)
  }

  Span { role, person: change.person(), first, last, ages_out: last is not none, opened_by: start }
}

// Returns none if the dependent's coverage never begins.
fn first_day_as_dependent(
  coverage: Coverage,
  added: Change,
  hire: read Entry?,
  rule: StartRule,
) -> Date? {
  day = added.effective

  // Dependents who are signed up along with the employee don't wait any longer than they do.
  is_with_employee =
    coverage.spans.any(span => span.role is :employee and span.opened_by.change().effective == day)
  earliest = if is_with_employee { day } else { try rule.first_day(day) }

  // One who's new with a rehire gets none of the days left from the old job, and waits for the new
  // coverage on this plan. One who's already covered that day has nothing to wait for.
  if earliest == day
      and hire is some(rehire)
      and has_days_left(coverage, rehire)
      and not coverage.covers(added.person(), day) {
    max(day, try first_new_day(coverage, rehire))
  } else {
    earliest
  }
}

// Whether the employee is still covered by their old job on the day of this hire.
fn has_days_left(coverage: Coverage, hire: Entry) -> Bool {
  coverage.spans.any(span => {
    span.role is :employee and had_ended_by(span, hire) and span.covers(hire.change().effective)
  })
}

// The employee's first day on this plan, apart from their old job's. There may be none.
fn first_new_day(coverage: Coverage, hire: Entry) -> Date? {
  coverage.spans
    .filter_map(span => {
      if span.role is :employee and not had_ended_by(span, hire) { span.first } else { none }
    })
    .min()
}

// Whether this is old coverage when the employee is hired. If it was opened and ended on that very
// day, its end has to come before the hire.
fn had_ended_by(span: Span, hire: Entry) -> Bool {
  end = span.closed_by else return false
  hired = hire.change().effective
  end.change().effective <= hired
    and (span.opened_by.change().effective < hired or end.turn() < hire.turn())
}

// Returns false if the person had nothing to end.
fn close(edit coverage: Coverage, entry: Frozen<Entry>, rules: Rules) -> Bool {
  change = entry.change()
  person = change.person()

  // If the family isn't covered on the day, there's no coverage to run on to the month's end.
  is_covered = coverage.tier_on(change.effective) is not none
  last = if is_covered { rules.ends.last_day(change.effective) } else { change.effective }
  var closed_any = false
  for edit span in coverage.spans {
    if not span.is_open_for(person) { continue }

    // Someone who leaves before their coverage begins doesn't get the rest of that month.
    if span.first is some(first) and change.effective < first { span.first = none }
    span.ages_out = span.last is some(age_limit) and age_limit < last
    if not span.ages_out { span.last = last }
    span.closed_by = entry
    closed_any = true
  }

  closed_any
}
