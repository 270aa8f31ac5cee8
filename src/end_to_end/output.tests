// The report and --csv, on the example's files.
import csv
import server/scenarios { run_command, write_file }
import ../main { all_bills, inputs, text_of, with_example }
import ./printed { read_report, word_at }

test "--soon says which credits are about to expire" with scenarios {
  with_example(() => {
    expect run_command("{inputs} {all_bills} --soon 23").stdout.contains("about to expire\n---")
    expect not run_command("{inputs} {all_bills} --soon 22").stdout.contains("about to expire\n---")
  })
}

test "a credit whose deadline is after the year 9999 is recoverable, and never about to expire"
    with scenarios {
  with_example(() => {
    write_file("rules.json", text_of("rules.json").replace(`"days": 60`, `"days": 9999999`))
    report = read_report(run_command("{inputs} bill-2026-10.csv --soon 99999999").stdout)
    expect report.rows_under("Other recoverable credits")
      == ["2026-10 E1 Ann Lee PPO 600.00 0.00 600.00", "2026-10 E4 Di Roy PPO 600.00 0.00 600.00"]
  })
}

test "--csv has every month and unidentified line, and warns on standard error" with scenarios {
  with_example(() => {
    write_file("bill-2026-11.csv", text_of("bill-2026-11.csv") + "4411,2026-11,,=1+1,,,,-25\n")
    result = run_command("{inputs} bill-2026-11.csv --csv")
    rows = csv.rows(result.stdout, ',').map(cells => cells.join(","))
    expect rows.size == 6
    expect rows[1].starts_with("unchecked,2026-10,E4,Di Roy,PPO,,-600.00,,,2026-12-30,")
    expect rows[2]
      == "recoverable,2026-11,E1,Ann Lee,PPO,none,600.00,0.00,600.00,2027-01-29,"
        + "invoice 4411, 600.00 as EE,terminated 2026-09-18, recorded 2026-12-15"
    expect rows[4].starts_with("correct,2026-11,E3,Cy Fox,PPO,employee_child,1100.00,1100.00,0.00,")
    expect rows[5] == "unidentified,,,'=1+1,,,-25.00,,,,bill-2026-11.csv:6,not in the history"
    expect result.stderr
      == "billcheck: warning: an unidentified credit may already have settled some of these claims.\n"
  })
}

test "a bill can't send escapes to the terminal" with scenarios {
  with_example(() => {
    hostile = "\"9\u{1b}\n\",2026-12,E1,,PPO,\u{1b},2026-12,1\n9,2026-12,\u{1b},,PPO,,\u{1b},1\n"
    write_file("bill-2026-12.csv", text_of("bill-2026-12.csv") + hostile.repeat(2))
    for format in ["", " --csv"] {
      result = run_command("{inputs} {all_bills}{format}")
      expect result.exit_code == 0 and not result.stdout.contains("\u{1b}")
    }
  })
}

test "a name with a line break in it doesn't push a credit out of its section" with scenarios {
  with_example(() => {
    write_file("history.csv", text_of("history.csv").replace("Ann Lee", "\"Ann\nLee\""))
    report = read_report(run_command("{inputs} bill-2026-10.csv").stdout)
    expect report.rows_under("Credits beyond the lookback limit").map(row => word_at(row, 1))
      == ["E1", "E4"]
  })
}
