// Decides which employee, plan and months a line of a bill is for.
import ./bills { Line }
import ./history { Employee }
import ./ledger { Key, Posting, Reason, Target }
import ./names { name_key }
import ./period
import ./rules { Rules }

// Employees' ids, by the `name_key` of each name that they've had.
type IdsByName = Map<Text, List<Text>>

// Whether a line has this employee's id or, if it has no id, a name that they've had.
spec fn mentions(line: Line, id: Text, employees: Map<Text, Employee>) -> Bool {
  if not line.employee.is_empty() { return id == line.employee and employees.has(id) }
  not line.name.is_empty() and is_called(id, name_key(line.name), employees)
}

spec fn mentions_only(line: Line, id: Text, employees: Map<Text, Employee>) -> Bool {
  mentions(line, id, employees)
    and every other: Text { other == id or not mentions(line, other, employees) }
}

spec fn is_called(id: Text, key: Text, employees: Map<Text, Employee>) -> Bool {
  employees.get(id) is some(employee) and any name in employee.names { name_key(name) == key }
}

// A line counts against the employee, plan and coverage months that it names, and not its bill's
// month.
pub spec fn concerns(line: Line, key: Key, employees: Map<Text, Employee>, rules: Rules) -> Bool {
  opaque

  mentions_only(line, key.employee, employees)
    and key.plan == line.plan
    and rules.rates.any(rates => rates.plan == line.plan)
    and period.parse(line.coverage_month) is some(months)
    and months.has(key.month)
}

// A line goes to the accounts that it concerns, and is only unidentified if there are none. Even
// then it keeps its employee, if that much is known, so that the report can warn of it.
pub spec fn is_right_target(
  line: Line,
  target: Target,
  employees: Map<Text, Employee>,
  rules: Rules,
) -> Bool {
  match target {
    :accounts(employee, plan, months) => period.parse(line.coverage_month) == months
      and concerns(line, Key { employee, plan, month: months.first }, employees, rules)
      and every key: Key {
        concerns(line, key, employees, rules)
          == (key.employee == employee and key.plan == plan and months.has(key.month))
      }
    :unidentified(_, known) => (every key: Key { not concerns(line, key, employees, rules) })
      and every id: Text { (known == id) == mentions_only(line, id, employees) }
  }
}

pub fn postings(lines: [Line], employees: Map<Text, Employee>, rules: Rules) -> List<Posting> {
  claim result.size == lines.size
  claim every at, posting in result { posting.line == lines[at] }
  claim every posting in result {
    is_right_target(posting.line, posting.target, employees, rules)
  }

  ids_by_name = index_names(employees)
  lines.map(line => Posting { line, target: target_of(line, employees, ids_by_name, rules) })
}

// Whether each name leads to all the employees who've had it, once each, and to nobody else.
spec fn is_index_of(ids_by_name: IdsByName, employees: Map<Text, Employee>) -> Bool {
  (every key: Text {
    every id: Text { lists(ids_by_name, key, id) == is_called(id, key, employees) }
  }) and every _, ids in ids_by_name { ids.all_distinct(id => id) }
}

spec fn lists(ids_by_name: IdsByName, key: Text, id: Text) -> Bool {
  ids_by_name.get(key) is some(ids) and ids.has(id)
}

fn index_names(employees: Map<Text, Employee>) -> IdsByName {
  claim is_index_of(result, employees)

  var ids_by_name = IdsByName()
  for id, employee in employees {
    invariant every _, ids in ids_by_name { ids.all_distinct(each => each) }
    invariant every key: Text {
      every other: Text {
        lists(ids_by_name, key, other)
          == (not _rest.has(other) and is_called(other, key, employees))
      }
    }

    spec before = ids_by_name
    for at, name in employee.names {
      invariant every _, ids in ids_by_name { ids.all_distinct(each => each) }
      invariant every key: Text {
        every other: Text {
          lists(ids_by_name, key, other)
            == (lists(before, key, other)
              or other == id and any done in employee.names[..at] { name_key(done) == key })
        }
      }

      ids_by_name.get_or_insert(name_key(name), []).push_unique(id)
    }
  }

  ids_by_name
}

fn target_of(
  line: Line,
  employees: Map<Text, Employee>,
  ids_by_name: IdsByName,
  rules: Rules,
) -> Target {
  proved require is_index_of(ids_by_name, employees)
  claim is_right_target(line, result, employees, rules)

  employee = employee_of(line, employees, ids_by_name) catch reason {
    return :unidentified(reason, none)
  }

  if not rules.has_plan(line.plan) { return :unidentified(:unknown_plan, employee) }
  months = period.parse(line.coverage_month) else return :unidentified(:no_month, employee)
  :accounts(employee, line.plan, months)
}

// A name is only used if there's no id. An unknown id may well be a namesake's.
fn employee_of(line: Line, employees: Map<Text, Employee>, ids_by_name: IdsByName) -> Text {
  proved require is_index_of(ids_by_name, employees)
  claim if succeeds { mentions_only(line, result, employees) }
  claim if fails {
    every id: Text { not mentions_only(line, id, employees) }
  }

  if not line.employee.is_empty() {
    if not employees.has(line.employee) { fail Reason.unknown_employee }
    return line.employee
  }

  if line.name.is_empty() { fail Reason.nobody_named }
  ids = ids_by_name.get(name_key(line.name)) else fail Reason.unknown_employee
  prove if ids.size > 1 {
    ids[0] != ids[1] and mentions(line, ids[0], employees) and mentions(line, ids[1], employees)
  }

  [id] = ids else fail Reason.shared_name
  id
}
