// Writing requests with --ask, and reading them back.
import csv
import random { Rng }
import server/scenarios { CommandResult }
import ../main { refused, run_on }
import ../samples { pick }
import ./printed { ask_header, repeats_warning }
import ./rows { autumn_bills, autumn_requests, backdated, bo_left, cy_hired, winter_bills }

test "--ask writes the recoverable credits, and giving them back leaves none" with scenarios {
  history = backdated + [cy_hired]
  result = run_on(history, autumn_bills, "--ask", today: "2027-01-06")
  expect result == CommandResult {
    stdout: """
      sent,employee,name,plan,coverage_month,proper_tier,billed,due,already_requested,credit,deadline,source,why,closed
      2027-01-06,E1,Ann Lee,PPO,2026-11,none,600.00,0.00,0.00,600.00,2027-01-29,"invoice 11, 600.00","terminated 2026-09-18, recorded 2026-12-15",
      2027-01-06,E1,Ann Lee,PPO,2026-12,none,600.00,0.00,0.00,600.00,2027-03-01,"invoice 12, 600.00","terminated 2026-09-18, recorded 2026-12-15",
      2027-01-06,E2,Bo Kim,PPO,2026-12,employee,1250.00,600.00,0.00,650.00,2027-03-01,"invoice 12, 1,250.00","Sam Kim dropped 2026-11-20, recorded 2027-01-04",

      """,
  }

  files: List<(Text, Text)> = [("asked.csv", result.stdout)]
  expect run_on(
    history,
    autumn_bills,
    "--requests asked.csv --ask",
    today: "2027-01-06",
    files: files,
  ) == CommandResult { stdout: ask_header }
}

test "--ask asks for the rest of a credit, and again after a request is closed" with scenarios {
  asked = autumn_requests[1..] + ["2027-01-06,E1,PPO,2027-01,600,0,2027-02-10"]
  expect run_on(backdated + [bo_left], winter_bills, "--ask", today: "2027-03-01", requests: asked)
    == CommandResult {
      stdout: """
        sent,employee,name,plan,coverage_month,proper_tier,billed,due,already_requested,credit,deadline,source,why,closed
        2027-03-01,E2,Bo Kim,PPO,2026-12,none,1250.00,0.00,650.00,600.00,2027-03-01,"invoice 12, 1,250.00","terminated 2026-11-30, recorded 2027-02-08",
        2027-03-01,E1,Ann Lee,PPO,2027-01,none,600.00,0.00,0.00,600.00,2027-04-01,"invoice 13, 600.00","terminated 2026-09-18, recorded 2026-12-15",

        """,
    }
}

test "--ask warns on standard error, and can't be used with --csv" with scenarios {
  bill = autumn_bills + [autumn_bills[0]]
  result = run_on(backdated, bill, "--ask", today: "2028-01-01")
  expect result == CommandResult {
    stdout: ask_header,
    stderr: "billcheck: warning: {repeats_warning("10", 1, "bills.csv:8")}\n",
  }

  both = run_on(backdated, bill, "--ask --csv", today: "2027-01-06")
  expect (both.exit_code, both.stdout) == (2, "")
  expect both.stderr.contains("--ask can't be used with --csv")
}

fn quoted(cell: Str) -> Text { "\"{cell.replace("\"", "\"\"")}\"" }

// Returns what --ask prints for these ids, who were billed on this plan, and what it then does
// when it's given that back.
fn ask_twice(ids: [Text], plan: Str, amounts: [Str]) -> (Text, CommandResult) {
  history = ids.map(id => ",2026-01-01,2030-01-01,{quoted(id)},,enroll,{quoted(plan)},,,")
  bill = ids.flat_map(id => {
    amounts.map(amount => "12,2026-12,{quoted(id)},,{quoted(plan)},,2026-12,{amount}")
  })

  var rules = samples.sample_rules()
  for edit rates in rules.rates {
    if rates.plan == "Dental" { rates.plan = Text(plan) }
  }

  (history_rows, bill_rows) = (history.map(row => row[..]), bill.map(row => row[..]))
  asked = run_on(history_rows, bill_rows, "--ask", "2027-01-06", rules).stdout
  flags = "--requests asked.csv --ask"
  (
    asked,
    run_on(history_rows, bill_rows, flags, "2027-01-06", rules, files: [("asked.csv", asked)]),
  )
}

// Returns an id or a plan that a spreadsheet might run, or that can't be printed as it is.
fn draw_awkward_name(edit rng: Rng) -> Text {
  pieces: List<Str> = ["=", "@", "+", "-", "'", "'", "\"", ",", ";", "1", "a b", "\u{1b}", "\u{a0}"]
  List.filled_by(1 + rng.below(3), _ => pick(edit rng, pieces)).join("")
}

test "an id or a plan that --ask marks or replaces is read back" (seed: u32) with scenarios {
  set_time_limit(120s)
  var rng = random.new(seed)
  ids = Set.of(List.filled_by(8, _ => draw_awkward_name(edit rng))).keys()
  (asked, again) = ask_twice(ids, draw_awkward_name(edit rng), ["600"])
  expect csv.rows(asked, ',').size == 1 + ids.size
  expect again == CommandResult { stdout: ask_header }
}

test "a request for more than any one line can charge is read back" with scenarios {
  (asked, again) = ask_twice(["E1"], "Dental", ["1000000000", "0.01"])
  expect csv.rows(asked, ',')[1][6] == "1000000000.01"
  expect again == CommandResult { stdout: ask_header }
}

test "a request that could be either of two employees' stops the run" with scenarios {
  expect ask_twice(["E\t1", "E\n1"], "Dental", ["600"]).1 == refused(
    "asked.csv: line 2: \"E\u{fffd}1\" could be any of 2 that differ only in a control character. "
      + "Rename them"
  )
}
