// Decides which employee, plan and month a line of a bill is for.
import time { YearMonth }
import unicode
import ./bills { Line }
import ./history { Employee }
import ./ledger { Key, Posting, Reason, Target }
import ./rules { Rules }

type Directory { ids: Set<Text> = Set(), ids_by_name: Map<Text, List<Text>> = Map() }

// A line counts against the id, plan and coverage month that it names, and not its bill's month.
spec fn is_as_written(line: Line, target: Target) -> Bool {
  :account(key) = target else return true
  key.plan == line.plan
    and YearMonth.parse(line.coverage_month) == key.month
    and (line.employee.is_empty() or key.employee == line.employee)
}

pub fn postings(lines: [Line], employees: Map<Text, Employee>, rules: Rules) -> List<Posting> {
  claim result.size == lines.size
  claim every at, posting in result { posting.line == lines[at] }
  claim every posting in result { is_as_written(posting.line, posting.target) }

  var directory = Directory {}
  for id, employee in employees {
    directory.ids.add(id)
    for name in employee.names {
      directory.ids_by_name.get_or_insert(name_key(name), []).push_unique(id)
    }
  }

  lines.map(line => Posting { line, target: target_of(line, directory, rules) })
}

fn target_of(line: Line, directory: Directory, rules: Rules) -> Target {
  claim is_as_written(line, result)

  employee = directory.employee_of(line) catch reason { return :unidentified(reason, none) }
  if not rules.has_plan(line.plan) { return :unidentified(:unknown_plan, employee) }
  month = YearMonth.parse(line.coverage_month) else return :unidentified(:no_month, employee)
  :account(Key { employee, plan: line.plan, month })
}

// A name is only used if there's no id. An unknown id may well be a namesake's.
fn Directory.employee_of(self, line: Line) -> Text {
  if not line.employee.is_empty() {
    if not @ids.has(line.employee) { fail Reason.unknown_employee }
    return line.employee
  }

  if line.name.is_empty() { fail Reason.nobody_named }
  ids = @ids_by_name.get(name_key(line.name)) else fail Reason.unknown_employee
  [id] = ids else fail Reason.shared_name
  id
}

// "LEE, ANN" and "Ann Lee" have the same key.
fn name_key(name: Str) -> Text {
  (last, first) = name.cut(',')
  unicode.name_key("{first else ""} {last}".words().list().join(" "))
}
