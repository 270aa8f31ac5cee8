// The employer's enrollment history: a list of changes, some of which replace earlier ones.
import csv
import time { Date }
import ./names { name_key }
import ./rules { Rules }
import ./sheet { Row, bad_line }

pub type Kind =
  | hire    // Coverage starts after the waiting period.
  | enroll  // Coverage starts on this very day, as at open enrollment.
  | terminate
  | add_spouse
  | add_child
  | add_disabled_child  // The age limit doesn't apply.
  | drop_dependent
  | void  // This only withdraws the change that it replaces.

pub data Change {
  id: Text = "",
  recorded: Date,
  effective: Date,
  employee: EmployeeId,
  name: Text = "",
  kind: Kind,
  plan: Text,  // A blank one means every plan.
  dependent: Text = "",
  born: Date? = none,
  replaces: Text = "",
}

Change is csv.Csv { kind as "change" }

pub type EmployeeId = Text where not it.is_empty(), "can't be blank"

// A row that no other replaces.
pub data Entry {
  row: Row<Change>,
  // The row that this one replaced, then the one that that replaced, and so on.
  replaced: List<Row<Change>>,
}

pub fn Entry.change(self) -> read Change { @row.cells }

fn Entry.is_void(self) -> Bool { @change().kind is :void }

// Since when the history has said that this event comes before a day, on this plan. That's earlier
// than this row if the rows that it corrects said so too.
pub fn Entry.known_since(self, plan: Str, before: Date) -> Date {
  require @change().effective < before

  var since = @change().recorded
  for earlier in @replaced {
    if not (earlier.cells.is_same_event(@change()) and earlier.cells.applies_to(plan)) { break }
    if earlier.cells.effective >= before { break }
    since = earlier.cells.recorded
  }

  since
}

// One day's changes apply in the order that they were recorded, and then in the file's. A
// correction that leaves the event, its plan and its date alone keeps the old row's turn.
pub fn Entry.turn(self) -> (Date, Date, Int) {
  var recorded = @change().recorded, line_number = @row.line_number
  for earlier in @replaced {
    is_moved =
      earlier.cells.effective != @change().effective or earlier.cells.plan != @change().plan
    if is_moved or not earlier.cells.is_same_event(@change()) { break }
    (recorded, line_number) = (earlier.cells.recorded, earlier.line_number)
  }

  (@change().effective, recorded, line_number)
}

// Its own row and those that it replaced, latest first, apart from any with a blank name.
fn Entry.named_rows(self) -> List<read Row<Change>> {
  var named = List<read Row<Change>>()
  if not @row.cells.name.is_empty() { named.push(@row) }
  for earlier in @replaced {
    if not earlier.cells.name.is_empty() { named.push(earlier) }
  }

  named
}

fn Change.is_same_event(self, other: Change) -> Bool {
  @kind == other.kind and @person() == other.person()
}

pub fn Change.is_end(self) -> Bool { @kind is :terminate | :drop_dependent }

pub fn Change.is_about_employee(self) -> Bool { @kind is :hire | :enroll | :terminate }

pub fn Change.applies_to(self, plan: Str) -> Bool { @plan == plan or @plan.is_empty() }

// Identifies a member of the family. It's blank for the employee.
pub fn Change.person(self) -> Text { name_key(@dependent) }

pub fn Change.who(self) -> Str {
  if @dependent.is_empty() { @employee } else { @dependent }
}

pub data Employee {
  // The name to print, which is the most recent one that hasn't been corrected.
  name: Text,
  // Each name that they've had.
  names: List<Text>,
  // The changes that still stand, in the order that they took effect.
  changes: List<Entry>,
}

// Returns the employees by their ids, in the order that they were first recorded.
pub fn parse(text: Str, rules: Rules) -> Map<Text, Employee> {
  rows = read_rows(text, rules)
  var entries_by_id = Map.of(rows, row => (Text(row.cells.employee), List<Entry>()))
  for entry in take latest_entries(rows) { entries_by_id[entry.change().employee].push(entry) }

  var employees = Map<Text, Employee>()
  for id, entries in take entries_by_id {
    (name, names) = names_in(entries)
    employees[id] = Employee { name, names, changes: standing_in_turn(entries) }
  }

  employees
}

// Returns the rows in the order that they were recorded, and then in the file's.
fn read_rows(text: Str, rules: Rules) -> List<Row<Change>> {
  var rows = sheet.rows<Change>(text, ["id", "name", "dependent", "born", "replaces"])
  for row in rows {
    if fault_in(row.cells, rules) is some(fault) { fail bad_line(row.line_number, fault) }
  }

  rows.sort_by(row => row.cells.recorded)
  rows
}

fn standing_in_turn(take entries: List<Entry>) -> List<Entry> {
  entries.retain(entry => not entry.is_void())
  entries.sort_by(entry => entry.turn())
  entries
}

// Returns the name to print for the employee with these entries, and each name that they've had.
fn names_in(entries: [Entry]) -> (Text, List<Text>) {
  // A voided row may have been someone else's, so its name only counts if there's no other.
  has_other = entries.any(entry => not entry.is_void() and not entry.named_rows().is_empty())
  var chains = List<List<read Row<Change>>>()
  for entry in entries {
    if not (has_other and entry.is_void()) { chains.push(entry.named_rows()) }
  }

  // A correction's name takes the place of those before it, and of the rest, the latest is printed.
  printed =
    chains.filter_map(chain => chain.first()).max_by(row => (row.cells.recorded, row.line_number))
  (printed?.cells.name else "", chains.flat_map(chain => chain.map(row => row.cells.name)))
}

fn fault_in(change: Change, rules: Rules) -> Text? {
  if change.kind is :void {
    return if change.replaces.is_empty() { "void needs the id that it replaces" } else { none }
  }

  if change.plan.is_empty() {
    if change.kind is :hire | :enroll { return "{change.kind.name} needs a plan" }
  } else if not rules.has_plan(change.plan) {
    return "the rules have no plan called \"{change.plan}\""
  }

  if change.is_about_employee() and not change.person().is_empty() {
    return "{change.kind.name} is about the employee, so it can't name a dependent"
  }

  if not change.is_about_employee() and change.person().is_empty() {
    return "{change.kind.name} needs a dependent"
  }

  if change.kind is :add_child and change.born is none and rules.child_age_limit is not none {
    return "add_child needs a date under \"born\", since the rules have an age limit"
  }

  none
}

// Returns an entry for each row that no other replaces.
fn latest_entries(rows: [Row<Change>]) -> List<Entry> {
  replaced_by_id = replaced_rows(rows)
  var entries = List<Entry>(), reached = Set<Text>()
  for row in rows {
    if replaced_by_id.has(row.cells.id) { continue }

    // This can't lead into a circle, since no row is replaced twice.
    var replaced = List<Row<Change>>(), id = row.cells.replaces[..]
    while replaced_by_id.get(id) is some(earlier) {
      replaced.push(earlier)
      reached.add(id)
      id = earlier.cells.replaces
    }

    entries.push(Entry { row, replaced })
  }

  // Rows that replace each other in a circle would all vanish.
  for row in rows {
    if replaced_by_id.has(row.cells.id) and not reached.has(row.cells.id) {
      fail nothing_to_replace(row)
    }
  }

  entries
}

// Returns the rows that others replace, by their ids.
fn replaced_rows(rows: [Row<Change>]) -> Map<Text, Row<Change>> {
  var places = Map<Text, Int>(), replaced = Map<Text, Row<Change>>()
  for at, row in rows {
    id = row.cells.id
    if places.has(id) { fail bad_line(row.line_number, "the id {id} is used twice") }
    if not id.is_empty() { places[id] = at }
  }

  for row in rows {
    Change { recorded, employee, replaces, .. } = row.cells
    if replaces.is_empty() { continue }
    at = places.get(replaces) else fail nothing_to_replace(row)
    earlier = rows[at].cells
    if earlier.employee != employee or earlier.recorded > recorded { fail nothing_to_replace(row) }
    if replaced.has(replaces) {
      fail bad_line(row.line_number, "change {replaces} has already been replaced")
    }

    replaced[replaces] = rows[at]
  }

  replaced
}

fn nothing_to_replace(row: Row<Change>) -> sheet.BadInput {
  bad_line(
    row.line_number,
    "{row.cells.employee} has no earlier change with the id {row.cells.replaces}",
  )
}
