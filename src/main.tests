// Runs the real main on a simulated machine. The tests here are of the command itself, and those in
// end_to_end/ use these helpers for a subject each.
import json
import server/scenarios { CommandResult, run_command, start_command, write_file }
import ./money { Usd }
import ./rules { Rates, Rules }
import ./samples

const example: [(Str, [u8])] = embed "../example/"
const example_rules_json: Str = embed "../example/rules.json"
pub const inputs = "--rules rules.json --history history.csv --today 2027-01-06"
pub const all_bills = "bill-2026-10.csv bill-2026-11.csv bill-2026-12.csv"

// The machine has the files in example/.
pub fn with_example(scene: fn()) {
  scenarios.run(main, autostart: false, () => {
    for (name, contents) in example { write_file(name, contents) }
    scene()
  })
}

pub fn text_of(name: Str) -> Text {
  scenarios.read_file(name) else panic("the example has this file")
}

pub fn refused(message: Str) -> CommandResult {
  CommandResult { exit_code: 2, stderr: "billcheck: {message}\n" }
}

pub fn with_files(files: [(Text, Text)], scene: fn()) {
  scenarios.run(main, autostart: false, () => {
    for (name, contents) in files { write_file(name, contents) }
    scene()
  })
}

pub fn example_rules() -> Rules {
  rules.parse(example_rules_json) catch e { panic("{e.message}") }
}

// The example's rules with a second plan, which costs this much for an employee alone.
pub fn with_hmo(rate: Usd = 400) -> Rules {
  var rules = example_rules()
  rules.rates.push(Rates {
    ..rules.rates[0],
    plan: "HMO",
    employee: rate,
    employee_spouse: rate * 2,
    employee_children: rate * 2 - 100,
    family: rate * 3,
  })

  rules
}

// Runs the tool once, with these rows as history.csv and bills.csv. Any `requests` are given to it
// as asked.csv, and `flags` may name the other `files`.
pub fn run_on(
  history: [Str],
  bill: [Str],
  flags: Str = "",
  today: Str = "2027-02-10",
  rules: Rules = example_rules(),
  requests: [Str]? = none,
  files: [(Text, Text)] = [],
) -> CommandResult {
  var result = CommandResult {}
  with_files(files, () => {
    write_file("rules.json", json.encode(rules))
    write_file("history.csv", samples.history_csv(history))
    write_file("bills.csv", samples.bill_csv(bill))
    var arguments = "bills.csv --rules rules.json --history history.csv --today {today}"
    if requests is some(rows) {
      write_file("asked.csv", samples.requests_csv(rows))
      arguments.add(" --requests asked.csv")
    }

    result = run_command("{arguments} {flags}")
  })

  result
}

test "the example gives its report" with scenarios {
  with_example(() => {
    expect run_command("{inputs} {all_bills}") == CommandResult { stdout: text_of("report.txt") }
  })
}

test "bad input is refused, with the file's name" with scenarios {
  with_example(() => {
    expect run_command("{inputs} x") == refused("x: no such file or folder")
    expect run_command("{inputs} bill-2026-10.csv bill-2026-10.csv")
      == refused("bill-2026-10.csv: line 2: invoice 4410 was already read from bill-2026-10.csv")
    expect run_command(inputs).exit_code == 2

    write_file("rules.json", text_of("rules.json").replace("2026-01", "2026-11"))
    expect run_command("{inputs} {all_bills}")
      == refused("rules.json: PPO has no rates for 2026-10")

    write_file("history.csv", text_of("history.csv").replace(",,,,9", ",,,,"))
    expect run_command("{inputs} {all_bills}").stderr
      .starts_with("billcheck: history.csv: line 10: E1 isn't enrolled on 2026-11-30.")
  })
}

test "a reader that goes away ends the tool with 141" with scenarios {
  with_example(() => {
    process = start_command("{inputs} {all_bills}")
    process.close_output()
    expect process.wait_for_exit(1m) == 141
  })
}
