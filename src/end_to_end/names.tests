// Which of an employee's names is printed, and which a bill's line can match.
import csv
import random { Rng }
import server/scenarios { CommandResult, run_command, write_file }
import ../main { all_bills, inputs, run_on, text_of, with_example }
import ../samples { pick }
import ../worlds { dollars }
import ./printed { read_report }
import ./rows { billed_for_ann }

test "a row that was filed under the wrong employee and voided leaves no trace" with scenarios {
  with_example(() => {
    misfiled = "12,2026-12-20,2026-12-01,E3,Pat Gray,enroll,PPO,,,\n"
    voided = ",2026-12-21,2026-12-01,E3,,void,,,,12\n"
    write_file("history.csv", text_of("history.csv") + misfiled + voided)
    write_file("bill-2026-12.csv", text_of("bill-2026-12.csv").replace("E9", ""))
    report = read_report(run_command("{inputs} {all_bills}").stdout)
    expect report.rows_under("Other recoverable credits")
      == ["2026-12 E3 Cy Fox PPO 1,100.00 600.00 500.00 2027-03-01 54"]
  })
}

test "a corrected name isn't printed, even if its correction is above it" with scenarios {
  history: List<Str> = [
    "3,2026-11-20,2026-11-15,E1,Ann Lee,terminate,,,,2",
    "2,2026-11-20,2026-11-15,E1,Bo Kim,terminate,,,,",
    "1,2025-11-14,2026-01-01,E1,Ann Lee,enroll,PPO,,,",
  ]
  expect run_on(history, billed_for_ann, "--ask") == CommandResult {
    stdout: """
      sent,employee,name,plan,coverage_month,proper_tier,billed,due,already_requested,credit,deadline,source,why,closed
      2027-02-10,E1,Ann Lee,PPO,2026-12,none,600.00,0.00,0.00,600.00,2027-03-01,"invoice 1, 600.00","terminated 2026-11-15, recorded 2026-11-20",
      2027-02-10,E1,Ann Lee,PPO,2027-01,none,600.00,0.00,0.00,600.00,2027-04-01,"invoice 2, 600.00","terminated 2026-11-15, recorded 2026-11-20",
      2027-02-10,E1,Ann Lee,PPO,2027-02,none,600.00,0.00,0.00,600.00,2027-04-29,"invoice 3, 600.00","terminated 2026-11-15, recorded 2026-11-20",

      """,
  }

  output = run_on(history, billed_for_ann, each("", "--csv")).stdout
  expect (output.count("Ann Lee"), output.count("Bo Kim")) == (3, 0)
}

// A row about E1 that's recorded on this day of January 2026. Each row of a chain corrects the one
// before it, and only the last may be a void.
data NamingRow { chain: Int, step: Int, recorded: Int, name: Text, is_void: Bool }

// No two rows give the same name, and some give none. They're in any order.
fn draw_naming_rows(edit rng: Rng) -> List<NamingRow> {
  var rows = List<NamingRow>()
  for chain in 0..1 + rng.below(3) {
    var recorded = 1 + rng.below(2)
    last = rng.below(4)
    for step in 0..=last {
      recorded += pick(edit rng, [0, 0, 1])
      name: Text = if rng.below(3) == 0 { "" } else { "Name{chain}{step}" }
      is_void = 0 < step and step == last and rng.below(3) == 0
      rows.push(NamingRow { chain, step, recorded, name, is_void })
    }
  }

  rng.shuffle(edit rows)
  rows
}

fn NamingRow.text(self) -> Text {
  change = if @is_void { "void" } else { "enroll" }
  replaces: Text = if @step == 0 { "" } else { "{@chain}.{@step - 1}" }
  "{@chain}.{@step},2026-01-0{@recorded},2026-01-01,E1,{@name},{change},PPO,,,{replaces}"
}

test "the name printed is the latest that isn't corrected, and every one matches a line" (seed: u32)
    with scenarios {
  set_time_limit(120s)
  var rng = random.new(seed)
  rows = draw_naming_rows(edit rng)
  named = rows.filter(row => not row.name.is_empty())
  not_voided = named.filter(row => not rows.any(last => last.chain == row.chain and last.is_void))
  counting = if not_voided.is_empty() { named } else { not_voided }
  latest = counting
      .filter(row => not named.any(later => later.chain == row.chain and later.step > row.step))
      .sorted_by(row => row.recorded)
      .last()?.name
    else ""

  history = rows.map(row => row.text())
  bill = named.map(row => "1,2026-12,,{row.name},PPO,,2026-12,1") + ["1,2026-12,E1,,PPO,,2026-12,0"]
  finding =
    csv.rows(run_on(history.map(row => row[..]), bill.map(row => row[..]), "--csv").stdout, ',')[1]
  expect (finding[3], finding[6]) == (latest, dollars(100 * counting.size))
}
