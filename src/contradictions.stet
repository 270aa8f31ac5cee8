// Refuses a history that contradicts itself, since a guess at what it meant could turn into a false
// claim.
//
// Only the first contradiction that's found is shown, so the order of these checks decides the
// message. All of a family's starts go through `check_start` before `check_finished` runs, and
// each of those makes its checks from top to bottom.
import ./coverage { Coverage, role_in }
import ./history { Change, Entry }
import ./sheet { BadInput, bad_line }

// Checks a `hire`, an `enroll` or an `add_` that has just been applied to these plans.
pub fn check_start(entry: Entry, plans: Map<Text, Coverage>) {
  refuse_second_hire(entry, plans)
  refuse_namesake(entry, plans)
  refuse_if_unborn(entry, plans)
  refuse_if_disabled(entry, plans)
}

// Checks a family once all of its changes are applied. `plans` are those that the employee signed
// up for, and `used_ends` has the line of each end that closed a span or alone overruled a start.
pub fn check_finished(changes: [Entry], plans: Map<Text, Coverage>, used_ends: Set<Int>) {
  for entry in changes { refuse_unused_end(entry, used_ends) }
  for entry in changes { refuse_stray_drop(entry, plans) }
  for plan, coverage in plans { refuse_second_spouse(plan, coverage) }
}

// How a message ends, which depends on whether its row may itself have been meant as a correction.
table Ending             | text: Str {
  if_meant_as_correction | "To correct another row, put its id under \"replaces\""
  how_to_correct         | "To correct a row, add one with its id under \"replaces\""
}

fn contradiction(line_number: Int, message: Str, ending: Ending?) -> BadInput {
  if ending is some(advice) {
    bad_line(line_number, "{message}. {advice.text}")
  } else {
    bad_line(line_number, message)
  }
}

// The hire has opened a span of its own, so any other that's open is an earlier enrollment.
fn refuse_second_hire(entry: Entry, plans: Map<Text, Coverage>) {
  change = entry.change()
  if change.kind is not :hire { return }
  person = change.person()
  if plans[change.plan].spans.count(span => span.is_open_for(person)) > 1 {
    fail contradiction(
      entry.row.line_number,
      "{change.who()} is already enrolled",
      :if_meant_as_correction,
    )
  }
}

// Even on different plans, two dependents with one name would both be ended by one drop.
fn refuse_namesake(entry: Entry, plans: Map<Text, Coverage>) {
  change = entry.change()
  person = change.person()
  for _, coverage in plans {
    for span in coverage.spans {
      if not span.is_open_for(person) { continue }
      if span.role != role_in(change) or births_differ(span.opened_by.change(), change) {
        fail contradiction(
          entry.row.line_number,
          "{change.employee} has another dependent called {change.dependent}",
          none,
        )
      }
    }
  }
}

fn births_differ(a: Change, b: Change) -> Bool {
  a.born is not none and b.born is not none and a.born != b.born
}

// `born` may be blank, so this also checks the earlier rows that the entry renews.
fn refuse_if_unborn(entry: Entry, plans: Map<Text, Coverage>) {
  born = entry.change().born else return
  person = entry.change().person()
  for _, coverage in plans {
    for span in coverage.spans {
      added = span.opened_by.change()
      if span.role is :child and added.effective >= born { break }  // Later spans were added later.
      if span.role is not :child or not span.is_open_for(person) { continue }
      if is_ignored(span.opened_by.row.line_number, plans)
          or is_ignored(entry.row.line_number, plans) {
        continue
      }

      fail contradiction(
        span.opened_by.row.line_number,
        "{added.dependent} is added on {added.effective}, before their birth on {born}. "
          + "Correct the date that's wrong",
        :how_to_correct,
      )
    }
  }
}

// Whether a row is ignored for some plan, and stands on none that the employee joins.
fn is_ignored(line_number: Int, plans: Map<Text, Coverage>) -> Bool {
  plans.any(
    (_, coverage) => coverage.overruled.any(overruled => overruled.line_number == line_number)
  )
    and not plans.any((_, coverage) => {
      coverage.is_joined()
        and coverage.spans.any(span => span.opened_by.row.line_number == line_number)
    })
}

// The disabled child's span would outlast the new one, so the age limit wouldn't come back.
fn refuse_if_disabled(entry: Entry, plans: Map<Text, Coverage>) {
  change = entry.change()
  if change.kind is not :add_child { return }
  person = change.person()
  for plan, coverage in plans {
    if not (change.applies_to(plan) and coverage.is_joined()) { continue }
    for span in coverage.spans {
      if span.is_open_for(person) and span.opened_by.change().kind is :add_disabled_child {
        fail contradiction(
          entry.row.line_number,
          "{change.dependent} is still on {plan} as a disabled child. "
            + "Use add_disabled_child, or to bring back the age limit, drop them first",
          :how_to_correct,
        )
      }
    }
  }
}

fn refuse_unused_end(entry: Entry, used_ends: Set<Int>) {
  change = entry.change()
  if change.is_end() and not used_ends.has(entry.row.line_number) {
    fail contradiction(
      entry.row.line_number,
      "{change.who()} isn't enrolled on {change.effective}",
      :if_meant_as_correction,
    )
  }
}

// A dependent who was added to every plan would stay on the one that was meant.
fn refuse_stray_drop(entry: Entry, plans: Map<Text, Coverage>) {
  Change { kind, plan, employee, dependent, .. } = entry.change()
  if kind is :drop_dependent and not plan.is_empty() and plans.get(plan)?.is_joined() != true {
    fail contradiction(
      entry.row.line_number,
      "{dependent} is dropped from {plan}, which {employee} never joins. "
        + "Name the right plan, or leave it blank for every plan",
      :how_to_correct,
    )
  }
}

// A spouse who's renewed under another name would stay covered after being dropped. This looks at
// the finished spans, as the first one's drop may come later on the day that the second is added.
fn refuse_second_spouse(plan: Str, coverage: Coverage) {
  if not coverage.is_joined() { return }
  for at, span in coverage.spans {
    if span.role is not :spouse { continue }
    added = span.opened_by.change()
    for other in coverage.spans[..at] {
      if other.role is not :spouse or other.person == span.person { continue }
      if other.closed_by is some(drop) and drop.change().effective <= added.effective { continue }
      name = other.opened_by.change().dependent
      fail contradiction(
        span.opened_by.row.line_number,
        "{added.dependent} is added while {name} is still the spouse on {plan}. "
          + "Drop {name} by {added.effective}, or if they're one person, use one name",
        :how_to_correct,
      )
    }
  }
}
