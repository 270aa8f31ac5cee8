// Following the requests that have been sent, with --requests.
import csv
import server/scenarios { CommandResult, run_command, write_file }
import ../main { all_bills, inputs, refused, run_on, with_example }
import ../samples
import ./printed { read_report, repeats_warning }
import ./rows {
  autumn_bills, autumn_requests, backdated, bo_left, cy_hired, di_enrolled, winter_bills,
}

// The rows under a section of a report on Bo's December, whose deadline is 2027-03-01.
fn december_rows(title: Str, result: CommandResult) -> List<Text> {
  read_report(result.stdout)
    .rows_under(title)
    .map(row => Text(row.trim_prefix("2026-12 E2 Bo Kim PPO 1,250.00 600.00 ")))
}

// Bo's December was requested on 2027-01-06, and hasn't been paid.
fn unpaid_on(today: Str, flags: Str = "") -> CommandResult {
  run_on(backdated, autumn_bills[5..], flags, today, requests: [
    "2027-01-06,E2,PPO,2026-12,1250,600,",
  ])
}

test "a request is overdue after 45 days, or as --chase says, and never expires" with scenarios {
  expect december_rows("Requested and waiting", unpaid_on("2027-02-20")) == ["650.00 2027-01-06 45"]
  expect december_rows("Requested and overdue", unpaid_on("2027-02-21")) == ["650.00 2027-01-06 46"]
  expect december_rows("Requested and waiting", unpaid_on("2027-01-06", "--chase 0")).size == 1
  expect december_rows("Requested and overdue", unpaid_on("2027-01-07", "--chase 0")).size == 1
  expect december_rows("Requested and overdue", unpaid_on("2027-03-02")) == ["650.00 2027-01-06 55"]
  expect december_rows("Credits beyond the lookback limit", unpaid_on("2027-03-02")) == []
  expect unpaid_on("2027-01-06", "--chase -1").exit_code == 2
}

test "requests overlap, and only those that count for some of the credit date it" with scenarios {
  asked: List<Str> = [
    "2027-01-01,E2,PPO,2026-12,1250,600,2027-01-05",
    "2027-01-02,E2,PPO,2026-12,600,0,",
    "2027-01-03,E2,PPO,2026-12,2000,1250,",
    "2027-03-01,E2,PPO,2026-12,1300,1200,",
    "2027-02-01,E2,PPO,2026-12,800,700,",
    "2027-02-02,E2,PPO,2026-12,900,500,",
    "2027-02-03,E2,PPO,2026-12,1000,850,",
    "2027-03-02,E2,PPO,2026-12,1250,600,",
  ]
  result = run_on(backdated, autumn_bills[5..], today: "2027-03-02", requests: asked)
  expect december_rows("Requested and waiting", result) == ["450.00 2027-02-01 29"]
  expect december_rows("Credits beyond the lookback limit", result) == ["200.00 2027-03-01"]
}

test "a credit that's paid and then charged again is requested until that's closed" with scenarios {
  again: List<Str> = ["13,2027-01,E2,,PPO,,2026-12,-650", "14,2027-02,E2,,PPO,,2026-12,650"]
  bill = autumn_bills[5..] + again
  open = run_on(backdated, bill, today: "2027-02-20", requests: autumn_requests[2..])
  expect december_rows("Requested and waiting", open) == ["650.00 2027-01-06 45"]

  closed =
    run_on(backdated, bill, today: "2027-02-20", requests: [autumn_requests[2] + "2027-01-20"])
  expect december_rows("Credits about to expire", closed) == ["650.00 2027-03-01 9"]
}

test "requests are followed while they're unpaid, partly paid and paid" with scenarios {
  january: List<Str> = [
    "13,2027-01,E2,,PPO,,2027-01,600",
    "13,2027-01,E2,,PPO,,2026-12,-650",
    "13,2027-01,E1,,PPO,,2026-12,-250",
    "13,2027-01,E3,,PPO,,2026-12,600",
    "13,2027-01,E3,,PPO,,2027-01,600",
  ]
  expect run_on(
    backdated + [cy_hired],
    autumn_bills + january,
    today: "2027-02-20",
    requests: autumn_requests,
  )
    == CommandResult {
      stdout: """
        Bills for 2026-10 to 2027-01, as of 2027-02-20

        Assigned to a person and month  6,450.00
        Unidentified                        0.00
        Total billed                    6,450.00

        Credits about to expire                   0.00
        Other recoverable credits                 0.00
        Requested and overdue                     0.00
        Requested and waiting                   950.00
        Credits beyond the lookback limit       600.00
        Missing from coverage                     0.00
        Underbilled, or a dependent is missing    0.00

        Requested and waiting
        ---------------------
        Month    Employee    Plan  Billed   Due  Credit        Sent  Days waiting
        2026-11  E1 Ann Lee  PPO   600.00  0.00  600.00  2027-01-06            45
                 Proper tier: none (terminated 2026-09-18, recorded 2026-12-15)
                 Billed on: invoice 11, 600.00
                 Requested: 2027-01-06, 600.00 down to 0.00
        2026-12  E1 Ann Lee  PPO   350.00  0.00  350.00  2027-01-06            45
                 Proper tier: none (terminated 2026-09-18, recorded 2026-12-15)
                 Billed on: invoice 12, 600.00; invoice 13, -250.00
                 Requested: 2027-01-06, 600.00 down to 0.00

        Credits beyond the lookback limit
        ---------------------------------
        Month    Employee    Plan  Billed   Due  Credit  Deadline was
        2026-10  E1 Ann Lee  PPO   600.00  0.00  600.00    2026-12-30
                 Proper tier: none (terminated 2026-09-18, recorded 2026-12-15)
                 Billed on: invoice 10, 600.00

        Settled by a correction
        -----------------------
        Month    Employee   Plan  Billed     Due
        2026-12  E2 Bo Kim  PPO   600.00  600.00
                 Billed on: invoice 12, 1,250.00; invoice 13, -650.00
                 Requested: 2027-01-06, 1,250.00 down to 600.00
        2026-12  E3 Cy Fox  PPO   600.00  600.00
                 Billed on: invoice 13, 600.00

        """,
    }
}

test "a credit that has grown since it was requested has a part left to ask for" with scenarios {
  bill: List<Str> = [
    "12,2026-12,E2,,PPO,,2026-12,1250",
    "13,2027-01,E2,,PPO,,2027-01,1250",
    "14,2027-02,E2,,PPO,,2026-12,-650",
  ]
  asked: List<Str> = ["2027-01-06,E2,PPO,2026-12,1250,600,", "2027-02-03,E2,PPO,2027-01,1250,600,"]
  again =
    "sent,employee,plan,coverage_month,billed,due\n2027-01-06,E2,PPO,2027-01,\"$1,250.00\",600\n"
  expect run_on(
    backdated[2..] + [bo_left],
    bill,
    "--requests again.csv",
    today: "2027-02-21",
    requests: asked,
    files: [("again.csv", again)],
  )
    == CommandResult {
      stdout: """
        Bills for 2026-12 to 2027-02, as of 2027-02-21

        Assigned to a person and month  1,850.00
        Unidentified                        0.00
        Total billed                    1,850.00

        Credits about to expire                 600.00
        Other recoverable credits               600.00
        Requested and overdue                   650.00
        Requested and waiting                     0.00
        Credits beyond the lookback limit         0.00
        Missing from coverage                     0.00
        Underbilled, or a dependent is missing    0.00

        Credits about to expire
        -----------------------
        Month    Employee   Plan  Billed   Due  Credit  Request by  Days left
        2026-12  E2 Bo Kim  PPO   600.00  0.00  600.00  2027-03-01          8
                 Proper tier: none (terminated 2026-11-30, recorded 2027-02-08)
                 Billed on: invoice 12, 1,250.00; invoice 14, -650.00
                 Requested: 2027-01-06, 1,250.00 down to 600.00

        Other recoverable credits
        -------------------------
        Month    Employee   Plan    Billed   Due  Credit  Request by  Days left
        2027-01  E2 Bo Kim  PPO   1,250.00  0.00  600.00  2027-04-01         39
                 Proper tier: none (terminated 2026-11-30, recorded 2027-02-08)
                 Billed on: invoice 13, 1,250.00
                 Requested: 2027-01-06, 1,250.00 down to 600.00; 2027-02-03, 1,250.00 down to 600.00

        Requested and overdue
        ---------------------
        Month    Employee   Plan    Billed   Due  Credit        Sent  Days waiting
        2027-01  E2 Bo Kim  PPO   1,250.00  0.00  650.00  2027-01-06            46
                 Proper tier: none (terminated 2026-11-30, recorded 2027-02-08)
                 Billed on: invoice 13, 1,250.00
                 Requested: 2027-01-06, 1,250.00 down to 600.00; 2027-02-03, 1,250.00 down to 600.00

        """,
    }
}

test "a late or closed request is noted, but doesn't count" with scenarios {
  bill = autumn_bills.map(row => row.replace("E2", "E4").replace("1250", "600"))
  asked: List<Str> = [
    "2027-01-06,E4,PPO,2026-12,600,0,",
    "2026-11-02,E1,PPO,2026-09,600,0,",
    "2026-12-31,E1,PPO,2026-10,600,0,",
    "2027-01-29,E1,PPO,2026-11,600,0,",
    "2027-01-06,E1,PPO,2026-12,600,0,2027-01-20",
    "2026-12-01,E4,PPO,2026-11,600,0,2026-12-03",
  ]
  expect run_on(
    backdated[..2] + [di_enrolled],
    bill.map(row => row[..]),
    "--chase 4",
    today: "2027-02-03",
    requests: asked,
  )
    == CommandResult {
      stdout: """
        Bills for 2026-10 to 2026-12, as of 2027-02-03
        Warning: the request at asked.csv:2 says 0.00 was due, but 600.00 is. Withdraw it, and close it.
        Warning: the request at asked.csv:3 isn't checked, as the bill for 2026-09 wasn't given.

        Assigned to a person and month  3,600.00
        Unidentified                        0.00
        Total billed                    3,600.00

        Credits about to expire                 600.00
        Other recoverable credits                 0.00
        Requested and overdue                   600.00
        Requested and waiting                     0.00
        Credits beyond the lookback limit       600.00
        Missing from coverage                     0.00
        Underbilled, or a dependent is missing    0.00

        Credits about to expire
        -----------------------
        Month    Employee    Plan  Billed   Due  Credit  Request by  Days left
        2026-12  E1 Ann Lee  PPO   600.00  0.00  600.00  2027-03-01         26
                 Proper tier: none (terminated 2026-09-18, recorded 2026-12-15)
                 Billed on: invoice 12, 600.00
                 Requested: 2027-01-06, 600.00 down to 0.00 (closed)

        Requested and overdue
        ---------------------
        Month    Employee    Plan  Billed   Due  Credit        Sent  Days waiting
        2026-11  E1 Ann Lee  PPO   600.00  0.00  600.00  2027-01-29             5
                 Proper tier: none (terminated 2026-09-18, recorded 2026-12-15)
                 Billed on: invoice 11, 600.00
                 Requested: 2027-01-29, 600.00 down to 0.00

        Credits beyond the lookback limit
        ---------------------------------
        Month    Employee    Plan  Billed   Due  Credit  Deadline was
        2026-10  E1 Ann Lee  PPO   600.00  0.00  600.00    2026-12-30
                 Proper tier: none (terminated 2026-09-18, recorded 2026-12-15)
                 Billed on: invoice 10, 600.00
                 Requested: 2026-12-31, 600.00 down to 0.00 (late)

        """,
    }
}

test "an unchecked month's requests are noted too, and a closed one isn't called late"
    with scenarios {
  bill: List<Str> = ["12,2026-12,E1,,PPO,,2026-10,600", "12,2026-12,E1,,PPO,,,5"]
  asked: List<Str> = [
    "2027-01-06,E1,PPO,2026-10,600,2,2027-01-06",
    "2027-01-06,E1,PPO,2026-10,600,1,",
    "2026-12-30,E1,PPO,2026-10,600,3,",
  ]
  lines = run_on(backdated[..2], bill, today: "2027-01-06", requests: asked).stdout.lines()
  expect lines.filter_map(line => line.strip_prefix("         ")) == [
    "Billed on: invoice 12, 600.00",
    "Requested: 2026-12-30, 600.00 down to 3.00; 2027-01-06, 600.00 down to 2.00 (closed); "
      + "2027-01-06, 600.00 down to 1.00 (late)",
    "Warning: this employee has an unidentified line, which may change this.",
  ]
}

test "the totals of requests are shown with --requests, even if there are none" with scenarios {
  plain = run_on(backdated, autumn_bills, "--chase 0", today: "2027-01-06").stdout
  expect not plain.contains("Requested")
  expect read_report(
    run_on(backdated, autumn_bills, today: "2027-01-06", requests: []).stdout
  ).summary[1..5]
    == [
      "Other recoverable credits 1,250.00",
      "Requested and overdue 0.00",
      "Requested and waiting 0.00",
      "Credits beyond the lookback limit 600.00",
    ]
}

test "--csv says how much of each credit is requested" with scenarios {
  bill = winter_bills + ["12,2026-12,E4,,PPO,,2026-12,600"]
  asked = autumn_requests[1..] + ["2027-01-06,E4,PPO,2026-12,600,0,"]
  result =
    run_on(backdated + [bo_left, di_enrolled], bill, "--csv", today: "2027-03-02", requests: asked)
  expect result.exit_code == 0 and result.stderr.contains("Withdraw")
  expect result.stdout == """
    status,month,employee,name,plan,proper_tier,billed,due,difference,deadline,source,why,requested
    requested,2026-12,E1,Ann Lee,PPO,none,600.00,0.00,600.00,2027-03-01,"invoice 12, 600.00","terminated 2026-09-18, recorded 2026-12-15",600.00
    expired,2026-12,E2,Bo Kim,PPO,none,1250.00,0.00,1250.00,2027-03-01,"invoice 12, 1,250.00","terminated 2026-11-30, recorded 2027-02-08",650.00
    correct,2026-12,E4,Di Roy,PPO,employee,600.00,600.00,0.00,2027-03-01,"invoice 12, 600.00","covered from 2026-01-01, recorded 2025-11-01",
    recoverable,2027-01,E1,Ann Lee,PPO,none,600.00,0.00,600.00,2027-04-01,"invoice 13, 600.00","terminated 2026-09-18, recorded 2026-12-15",
    "missing","2027-01","E4","Di Roy","PPO","employee","0.00","600.00","-600.00","2027-04-01","no invoice","covered from 2026-01-01, recorded 2025-11-01",""

    """
}

test "--csv only has the last column with --requests, and then on every row" with scenarios {
  with_example(() => {
    write_file("asked.csv", samples.requests_csv([]))
    plain = csv.rows(run_command("{inputs} {all_bills} --csv").stdout, ',')
    wider = csv.rows(run_command("{inputs} {all_bills} --csv --requests asked.csv").stdout, ',')
    expect wider[0] == plain[0] + ["requested"]
    expect wider[1..] == plain[1..].map(row => row + [""])
  })
}

test "open requests that are unchecked or ask too much are warned of last, as read" with scenarios {
  asked: List<Str> = [
    "2027-01-06,E2,PPO,2026-10,1250,600,",  // This one is late.
    "2027-01-06,E2,PPO,2026-09,1250,0,",
    "2027-01-06,E2,PPO,2026-09,1250,0,2027-01-06",
    "2027-01-06,E2,PPO,2026-11,1250,0,2027-01-06",
    "2027-01-06,E2,PPO,2026-12,1250,600,",
    "2027-01-06,E2,PPO,2026-12,1250,600.01,",
    "2027-01-06,E3,PPO,2026-10,600,0,",  // Nothing was billed or due.
  ]
  again = samples.requests_csv(["2027-01-01,E2,PPO,2026-12,1250,599.99,"])
  result = run_on(
    backdated + [cy_hired],
    autumn_bills + [autumn_bills[0]],
    "--requests again.csv --csv",
    today: "2027-01-06",
    requests: asked,
    files: [("again.csv", again)],
  )
  expect result.stderr.replace("billcheck: warning: ", "") == """
    {repeats_warning("10", 1, "bills.csv:8")}
    the request at asked.csv:2 says 600.00 was due, but 1,250.00 is. Withdraw it, and close it.
    the request at asked.csv:3 isn't checked, as the bill for 2026-09 wasn't given.
    the request at again.csv:2 says 599.99 was due, but 600.00 is. Withdraw it, and close it.

    """
}

test "a request for an unknown employee stops the run" with scenarios {
  asked: List<Str> = ["2027-01-06,E1,PPO,2026-11,600,0,", "2027-01-06,E7,PPO,2026-12,600,0,"]
  expect run_on(backdated + [cy_hired], autumn_bills, today: "2027-01-06", requests: asked)
    == refused("asked.csv: line 3: the history has no employee with the id \"E7\"")
}
