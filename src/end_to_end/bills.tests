// Bills whose lines are repeated, mistyped or hard to identify.
import random { Rng }
import server/scenarios { CommandResult, run_command, write_file }
import ../main { all_bills, inputs, refused, run_on, text_of, with_example, with_hmo }
import ../samples { pick }
import ./printed { renewal_ignored, repeats_warning }
import ./rows { ann_enrolled, ann_left, ann_renewed, bo_enrolled }

test "a bill that's left out is pointed out" with scenarios {
  with_example(() => {
    expect run_command("{inputs} bill-2026-10.csv bill-2026-12.csv").stdout
      .contains("Warning: no bill between 2026-10 and 2026-12.")
    expect run_command("{inputs} bill-2026-11.csv").stdout
      .contains("2026-10  E4 Di Roy  PPO   -600.00  2026-12-30\n")
  })
}

test "a mistyped bill month stops the run" with scenarios {
  bill: List<Str> = ["4410,2027-01,E1,,PPO,,2027-01,600", "4410,2027-10,E2,,PPO,,2027-01,600"]
  expect run_on([ann_enrolled, bo_enrolled], bill, each("", "--csv")) == refused(
    "bills.csv: line 3: invoice 4410 has the bill month 2027-10 here, but began with 2027-01. "
      + "Correct the wrong one, or give each month its own invoice number"
  )
}

test "an invoice that was pasted twice is counted, with a warning" with scenarios {
  result = run_on(
    [ann_enrolled, bo_enrolled],
    [
      "4410,2027-01,E1,,PPO,,2027-01,600",
      "4410,2027-01,E2,,PPO,,2027-01,600",
      "4410,2027-01,E1,,PPO,,2027-01,$600.00",
      "4410,2027-01,E2,,PPO,,2027-01,600",
      "4411,2027-02,E1,,PPO,,2027-02,600",
      "4411,2027-02,E2,,PPO,,2027-02,600",
    ],
  )
  expect result == CommandResult {
    stdout: """
      Bills for 2027-01 to 2027-02, as of 2027-02-10
      Warning: {repeats_warning("4410", 2, "bills.csv:4")}

      Assigned to a person and month  3,600.00
      Unidentified                        0.00
      Total billed                    3,600.00

      Credits about to expire                     0.00
      Other recoverable credits               1,200.00
      Credits beyond the lookback limit           0.00
      Missing from coverage                       0.00
      Underbilled, or a dependent is missing      0.00

      Other recoverable credits
      -------------------------
      Month    Employee    Plan    Billed     Due  Credit  Request by  Days left
      2027-01  E1 Ann Lee  PPO   1,200.00  600.00  600.00  2027-04-01         50
               Proper tier: employee (covered from 2026-01-01, recorded 2025-11-14)
               Billed on: invoice 4410, 600.00; invoice 4410, 600.00
      2027-01  E2 Bo Kim   PPO   1,200.00  600.00  600.00  2027-04-01         50
               Proper tier: employee (covered from 2026-01-01, recorded 2025-11-14)
               Billed on: invoice 4410, 600.00; invoice 4410, 600.00

      """,
  }
}

// The choices for a line's employee, name, plan, tier, coverage month and amount.
const near_misses: List<List<Text>> = [
  ["E1", "e1", ""],
  ["", "Ann Lee", "ann lee", "\"LEE, ANN\""],
  ["PPO", "ppo", "HMO"],
  ["", "EE", "ee"],
  ["2027-01", "2026-12", "", "soon", "2026-12 to 2027-01", "2027-01 to 2027-01"],
  ["600", "-600", "600.01", "0"],
]

// Returns a bill's rows, and the position of each that says the same as an earlier one. Each row
// copies another's cells, on any of these invoices, and half the time one cell is drawn again.
fn draw_repetitive_bill(edit rng: Rng, invoices: [Str]) -> (List<Text>, List<Int>) {
  var drawn: List<List<Text>> = [near_misses.map(choices => pick(edit rng, choices))]
  var meanings = List<Text>(), rows = List<Text>(), repeats = List<Int>()
  for at in 0..1 + rng.below(12) {
    var cells = pick(edit rng, drawn)
    column = rng.below(2 * cells.size)
    if column < cells.size { cells[column] = pick(edit rng, near_misses[column]) }
    drawn.push(cells)

    meaning = "{pick(edit rng, invoices)},2027-01,{cells.join(",")}"
    if meanings.has(meaning) { repeats.push(at) }
    meanings.push(meaning)
    respelled = meaning.replace(",600", ",$600").replace("-600", "(600.00)")
    rows.push(if rng.below(2) == 0 { meaning } else { respelled })
  }

  (rows, repeats)
}

test "each invoice with a repeated line is warned of once, and last, and no other is" (seed: u32)
    with scenarios {
  set_time_limit(120s)
  var rng = random.new(seed), files = List<List<Text>>(), expected = List<Text>()
  for (file, invoices) in [("bills.csv", ["8", "9"]), ("also.csv", ["6", "7"])] {
    (rows, repeats) = draw_repetitive_bill(edit rng, invoices)
    for invoice, own in repeats.group_by(at => Text(rows[at].cut(',').0)) {
      expected.push(repeats_warning(invoice, own.size, "{file}:{own[0] + 2}"))
    }

    files.push(rows)
  }

  also = samples.bill_csv(files[1].map(row => row[..]))
  (flags, prefix) = each(("", "Warning: "), ("--csv", "billcheck: warning: "))
  bill = files[0].map(row => row[..])
  history = [ann_enrolled, ann_renewed, ann_left]
  result = run_on(history, bill, "also.csv {flags}", rules: with_hmo(), files: [("also.csv", also)])
  expect result.exit_code == 0

  output = if flags.is_empty() { result.stdout } else { result.stderr }
  warnings = output.lines().filter_map(line => line.strip_prefix(prefix).map(rest => Text(rest)))
  others = warnings.find(renewal_ignored) else panic("that's the last of the other warnings")
  expect warnings[others + 1..] == expected
  expect output.count("repeated lines") == expected.size
}

test "a line goes by its id or by a name that still counts, and any other is unidentified"
    with scenarios {
  history: List<Str> = [
    "1,2025-11-14,2026-01-01,E1,Ann Cruz,enroll,PPO,,,",
    "2,2026-06-01,2026-01-01,E1,Ann Lee,enroll,PPO,,,1",
    "3,2025-11-14,2026-01-01,E2,Bo Kim,enroll,PPO,,,",
    "4,2025-11-14,2026-01-01,E3,Bo Kim,enroll,PPO,,,",
    "5,2026-12-01,2026-12-01,E1,Pat Gray,terminate,,,,",
    "6,2026-12-02,2026-12-01,E1,,void,,,,5",
  ]
  bill: List<Str> = [
    "1,2026-12,,\"CRUZ, ANN\",PPO,,2026-12,\"$1,250.00\"",
    "1,2026-12,E2,Ann Lee,PPO,,2026-12,600",
    "1,2026-12,,Bo Kim,PPO,,2026-12,600",
    "1,2026-12,,Pat Gray,PPO,,2026-11,(600.00)",
    "1,2026-12,,,,,,25",
  ]
  expect run_on(history, bill, "--csv", requests: ["2027-01-06,E1,PPO,2026-12,1250,1100,"])
    == CommandResult {
      stdout: """
        status,month,employee,name,plan,proper_tier,billed,due,difference,deadline,source,why,requested
        recoverable,2026-12,E1,Ann Lee,PPO,employee,1250.00,600.00,650.00,2027-03-01,"invoice 1, 1,250.00","covered from 2026-01-01, recorded 2026-06-01",150.00
        correct,2026-12,E2,Bo Kim,PPO,employee,600.00,600.00,0.00,2027-03-01,"invoice 1, 600.00","covered from 2026-01-01, recorded 2025-11-14",
        "missing","2026-12","E3","Bo Kim","PPO","employee","0.00","600.00","-600.00","2027-03-01","no invoice","covered from 2026-01-01, recorded 2025-11-14",""
        unidentified,2026-12,,Bo Kim,PPO,,600.00,,,2027-03-01,bills.csv:4,several employees have this name,
        "unidentified","2026-11","","Pat Gray","PPO","","-600.00","","","2027-01-29","bills.csv:5","not in the history",""
        unidentified,,,,,,25.00,,,,bills.csv:6,no employee is named,

        """,
      stderr: "billcheck: warning: "
        + "an unidentified credit may already have settled some of these claims.\n",
    }
}

test "a claim is flagged if an unidentified line may have settled it" with scenarios {
  with_example(() => {
    write_file("bill-2026-12.csv", text_of("bill-2026-12.csv") + "4412,2026-12,E1,,PPO,,,-1200\n")
    expect run_command("{inputs} {all_bills}").stdout.count("has an unidentified line") == 2
  })
}
