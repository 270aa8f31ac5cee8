// The employer's enrollment history: a list of changes, some of which replace earlier ones.
import csv
import time { Date }
import ./rules { Rules }
import ./sheet { bad_line }

pub type Kind =
  | hire    // Coverage starts after the waiting period.
  | enroll  // Coverage starts on this very day, as at open enrollment.
  | terminate
  | add_spouse
  | add_child
  | add_disabled_child  // The age limit doesn't apply.
  | drop_dependent
  | void  // This only withdraws the change that it replaces.

pub data Change {
  id: Text = "",
  recorded: Date,
  effective: Date,
  employee: EmployeeId,
  name: Text = "",
  kind: Kind,
  plan: Text,  // A blank one means every plan.
  dependent: Text = "",
  born: Date? = none,
  replaces: Text = "",
}

Change is csv.Csv { kind as "change" }

pub type EmployeeId = Text where not it.is_empty(), "can't be blank"
pub type Entry = sheet.Row<Change>

pub fn Change.is_end(self) -> Bool { @kind is :terminate | :drop_dependent }

pub fn Change.who(self) -> Str {
  if @dependent.is_empty() { @employee } else { @dependent }
}

pub data Employee {
  // Each name that the history has used for them, with the most recent last.
  names: List<Text> = [],
  // The changes that still stand, in the order that they took effect.
  changes: List<Entry> = [],
}

// Returns the employees by their ids.
pub fn parse(text: Str, rules: Rules) -> Map<Text, Employee> {
  var entries = sheet.rows<Change>(text, ["id", "name", "dependent", "born", "replaces"])
  for entry in entries {
    if fault_in(entry.cells, rules) is some(fault) { fail bad_line(entry.line, fault) }
  }

  entries.sort_by(entry => entry.cells.recorded)
  replaced = replaced_ids(entries)

  var employees = Map<Text, Employee>()
  for entry in entries {
    change = entry.cells
    edit employee = employees.get_or_insert(change.employee, Employee {})
    if not change.name.is_empty() { employee.names.push(change.name) }
    if change.kind != :void and not replaced.has(change.id) { employee.changes.push(entry) }
  }

  // The sort is stable, so one day's changes stay in the order that they were recorded.
  for _, edit employee in employees { employee.changes.sort_by(entry => entry.cells.effective) }
  employees
}

fn fault_in(change: Change, rules: Rules) -> Text? {
  if change.kind is :void {
    return if change.replaces.is_empty() { "void needs the id that it replaces" } else { none }
  }

  if change.plan.is_empty() {
    if change.kind is :hire | :enroll { return "{change.kind.name} needs a plan" }
  } else if not rules.has_plan(change.plan) {
    return "the rules have no plan called \"{change.plan}\""
  }

  is_about_employee = change.kind is :hire | :enroll | :terminate
  if is_about_employee and not change.dependent.is_empty() {
    return "{change.kind.name} is about the employee, so it can't name a dependent"
  }

  if not is_about_employee and change.dependent.is_empty() {
    return "{change.kind.name} needs a dependent"
  }

  if change.kind is :add_child and change.born is none and rules.child_age_limit is not none {
    return "add_child needs a date under \"born\", since the rules have an age limit"
  }

  none
}

// Returns the ids of the changes that have been replaced. The entries are in recorded order.
fn replaced_ids(entries: [Entry]) -> Set<Text> {
  var owners = Map<Text, Text>(), replaced = Set<Text>()
  for entry in entries {
    Change { id, employee, replaces, .. } = entry.cells
    if not replaces.is_empty() {
      if owners.get(replaces) != employee {
        fail bad_line(entry.line, "{employee} has no earlier change with the id {replaces}")
      }

      if not replaced.add(replaces) {
        fail bad_line(entry.line, "change {replaces} has already been replaced")
      }
    }

    if owners.has(id) { fail bad_line(entry.line, "the id {id} is used twice") }
    if not id.is_empty() { owners[id] = employee }
  }

  replaced
}
