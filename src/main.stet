// The command line. This is the only module that reads files or prints.
import cli
import io
import system
import time { Date }
import zone
import ./bills { Bills }
import ./check
import ./explain
import ./export
import ./history
import ./outline { Thresholds }
import ./replay
import ./report
import ./requests { Request }
import ./rules
import ./sheet { BadInput }

// Compares an insurer's monthly bills with an employer's enrollment history.
data Options {
  bills: Files,              // the insurer's bills (CSV)
  history: cli.File,         // the enrollment history (CSV)
  rules: cli.File,           // the insurer's rates and rules (JSON)
  requests: List<cli.File>,  // credit requests that have been sent (CSV)
  today: Date?,              // count deadlines from this day, and not from the real one
  soon: rules.Count = 30,    // a credit with at most this many days left is about to expire
  chase: rules.Count = 45,   // a request that has waited more than this many days is overdue
  csv: Bool,                 // print every person and month as CSV, in place of the report
  ask: Bool,                 // print the credit requests to send as CSV, in place of the report
} where not (ask and csv), "--ask can't be used with --csv"

Options is cli.Cli {
  bills as "BILL",
  requests as "--requests FILE",
  today as "--today DATE",
  soon as "--soon DAYS",
  chase as "--chase DAYS"
}

type Files = List<cli.File> where it.size > 0, "is required"

// Passes the file's text to `parse`, and adds the file's name to any complaint.
fn read_file<T: Owned>(file: cli.File, parse: fn(Str) -> T fails BadInput) -> T {
  text = io.read_text(file.path()) catch e { fail BadInput { message: e.unquoted() } }
  parse(text) catch e { fail in_file(file, e) }
}

fn in_file(file: cli.File, fault: BadInput) -> BadInput {
  BadInput { message: "{file.text()}: {fault.message}" }
}

fn local_date() -> Date {
  here = zone.local(system.time_zone()) catch e { fail BadInput { message: "{e}. Try --today" } }
  here.to_local(Clock.now()).date
}

fn run(options: Options) -> Text {
  plan_rules = read_file(options.rules, text => rules.parse(text))
  employees = read_file(options.history, text => history.parse(text, plan_rules))
  roster = replay.roster(employees, plan_rules) catch e { fail in_file(options.history, e) }
  var bills = Bills.new()
  for file in options.bills { read_file(file, text => bills.add_file(file.text(), text)) }

  today = options.today else local_date()
  var sent = List<Request>()
  for file in options.requests {
    sent.append(
      read_file(file, text => requests.parse(file.text(), text, employees, plan_rules, today))
    )
  }

  checked = check.run(bills, employees, roster, plan_rules, sent, today) catch e {
    fail in_file(options.rules, e)
  }

  has_requests = not options.requests.is_empty()
  thresholds = Thresholds { soon: options.soon, chase: options.chase }
  if not (options.csv or options.ask) { return report.text(checked, thresholds, has_requests) }
  for warning in explain.warnings(checked) { io.print_error("billcheck: warning: {warning}") }
  if options.ask { export.asks(checked) } else { export.text(checked, has_requests) }
}

fn main() -> u8 {
  options = cli.read<Options>("billcheck") catch e { return cli.report(e) }
  output = run(options) catch e {
    return io.report(2, "billcheck: {system.unquoted_line(e.message)}")
  }

  io.with_stdout(add => add(output)) catch e {
    return io.report(3, "billcheck: output was lost: {e}")
  }

  0
}
