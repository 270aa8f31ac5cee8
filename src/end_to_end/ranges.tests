// Lines that are for several months.
import csv
import server/scenarios { CommandResult }
import ../main { refused, run_on }
import ./rows { autumn_bills, backdated }

const bo_and_cy: List<Str> = [backdated[2], ",2026-09-21,2026-09-21,E3,Cy Fox,hire,PPO,,,"]

test "one credit for two months settles them both" with scenarios {
  bill: List<Str> = [
    "10,2026-10,E1,,PPO,,2026-10,600",
    "11,2026-11,E1,,PPO,,2026-11,600",
    "12,2026-12,E1,,PPO,,2026-12,600",
    "13,2027-01,E1,,PPO,EE,2026-11 to 2026-12,-1200",
  ]
  expect run_on(backdated[..2], bill, today: "2027-01-06") == CommandResult {
    stdout: """
      Bills for 2026-10 to 2027-01, as of 2027-01-06

      Assigned to a person and month  600.00
      Unidentified                      0.00
      Total billed                    600.00

      Credits about to expire                   0.00
      Other recoverable credits                 0.00
      Credits beyond the lookback limit       600.00
      Missing from coverage                     0.00
      Underbilled, or a dependent is missing    0.00

      Credits beyond the lookback limit
      ---------------------------------
      Month    Employee    Plan  Billed   Due  Credit  Deadline was
      2026-10  E1 Ann Lee  PPO   600.00  0.00  600.00    2026-12-30
               Proper tier: none (terminated 2026-09-18, recorded 2026-12-15)
               Billed on: invoice 10, 600.00

      Settled by a correction
      -----------------------
      Month    Employee    Plan  Billed   Due
      2026-11  E1 Ann Lee  PPO     0.00  0.00
               Billed on: invoice 11, 600.00; invoice 13, -600.00 as EE (share of -1,200.00 for 2026-11 to 2026-12)
      2026-12  E1 Ann Lee  PPO     0.00  0.00
               Billed on: invoice 12, 600.00; invoice 13, -600.00 as EE (share of -1,200.00 for 2026-11 to 2026-12)

      """,
  }
}

test "a charge for three months is shared among them in --csv" with scenarios {
  bill: List<Str> = [
    "11,2026-11,E2,,PPO,,2026-11,600",
    "12,2026-12,E2,,PPO,,2026-12,600",
    "13,2027-01,E2,,PPO,,2027-01,600",
    "13,2027-01,E3,,PPO,,2026-11 to 2027-01,\"$1,800.00\"",
  ]
  expect run_on(bo_and_cy, bill, "--csv", today: "2027-01-06") == CommandResult {
    stdout: """
      status,month,employee,name,plan,proper_tier,billed,due,difference,deadline,source,why
      correct,2026-11,E2,Bo Kim,PPO,employee,600.00,600.00,0.00,2027-01-29,"invoice 11, 600.00","covered from 2026-01-01, recorded 2025-11-01"
      settled,2026-11,E3,Cy Fox,PPO,employee,600.00,600.00,0.00,2027-01-29,"invoice 13, 600.00 (share of 1,800.00 for 2026-11 to 2027-01)","covered from 2026-11-01, recorded 2026-09-21"
      correct,2026-12,E2,Bo Kim,PPO,employee,600.00,600.00,0.00,2027-03-01,"invoice 12, 600.00","covered from 2026-01-01, recorded 2025-11-01"
      settled,2026-12,E3,Cy Fox,PPO,employee,600.00,600.00,0.00,2027-03-01,"invoice 13, 600.00 (share of 1,800.00 for 2026-11 to 2027-01)","covered from 2026-11-01, recorded 2026-09-21"
      correct,2027-01,E2,Bo Kim,PPO,employee,600.00,600.00,0.00,2027-04-01,"invoice 13, 600.00","covered from 2026-01-01, recorded 2025-11-01"
      correct,2027-01,E3,Cy Fox,PPO,employee,600.00,600.00,0.00,2027-04-01,"invoice 13, 600.00 (share of 1,800.00 for 2026-11 to 2027-01)","covered from 2026-11-01, recorded 2026-09-21"

      """,
  }
}

test "each share has its own month's deadline and requests" with scenarios {
  bill: List<Str> = [
    "10,2026-10,E1,,PPO,,2026-10,600",
    "11,2026-11,E1,,PPO,,2026-11,600",
    "12,2026-12,E1,,PPO,,2026-12,600",
    "13,2027-01,E1,,PPO,,2026-10 to 2026-12,-750",
  ]
  asked: List<Str> = ["2026-12-16,E1,PPO,2026-11,600,0,"]
  expect run_on(backdated[..2], bill, today: "2027-01-06", requests: asked) == CommandResult {
    stdout: """
      Bills for 2026-10 to 2027-01, as of 2027-01-06

      Assigned to a person and month  1,050.00
      Unidentified                        0.00
      Total billed                    1,050.00

      Credits about to expire                   0.00
      Other recoverable credits               350.00
      Requested and overdue                     0.00
      Requested and waiting                   350.00
      Credits beyond the lookback limit       350.00
      Missing from coverage                     0.00
      Underbilled, or a dependent is missing    0.00

      Other recoverable credits
      -------------------------
      Month    Employee    Plan  Billed   Due  Credit  Request by  Days left
      2026-12  E1 Ann Lee  PPO   350.00  0.00  350.00  2027-03-01         54
               Proper tier: none (terminated 2026-09-18, recorded 2026-12-15)
               Billed on: invoice 12, 600.00; invoice 13, -250.00 (share of -750.00 for 2026-10 to 2026-12)

      Requested and waiting
      ---------------------
      Month    Employee    Plan  Billed   Due  Credit        Sent  Days waiting
      2026-11  E1 Ann Lee  PPO   350.00  0.00  350.00  2026-12-16            21
               Proper tier: none (terminated 2026-09-18, recorded 2026-12-15)
               Billed on: invoice 11, 600.00; invoice 13, -250.00 (share of -750.00 for 2026-10 to 2026-12)
               Requested: 2026-12-16, 600.00 down to 0.00

      Credits beyond the lookback limit
      ---------------------------------
      Month    Employee    Plan  Billed   Due  Credit  Deadline was
      2026-10  E1 Ann Lee  PPO   350.00  0.00  350.00    2026-12-30
               Proper tier: none (terminated 2026-09-18, recorded 2026-12-15)
               Billed on: invoice 10, 600.00; invoice 13, -250.00 (share of -750.00 for 2026-10 to 2026-12)

      """,
  }

  expect run_on(backdated[..2], bill, "--ask", today: "2027-01-06", requests: asked)
    == CommandResult {
      stdout: """
        sent,employee,name,plan,coverage_month,proper_tier,billed,due,already_requested,credit,deadline,source,why,closed
        "2027-01-06","E1","Ann Lee","PPO","2026-12","none","350.00","0.00","0.00","350.00","2027-03-01","invoice 12, 600.00; invoice 13, -250.00 (share of -750.00 for 2026-10 to 2026-12)","terminated 2026-09-18, recorded 2026-12-15",""

        """,
    }
}

test "a range makes no month judged, and one of one month is just that month" with scenarios {
  bill: List<Str> = [
    "11,2026-11,E1,,PPO,,2026-11,600",
    "12,2026-12,E1,,PPO,,2026-12,600",
    "13,2027-01,E1,,PPO,,2026-10 to 2026-11,-1200",
    "13,2027-01,E1,,PPO,,2026-12 to 2026-12,-600",
  ]
  expect run_on(backdated[..2], bill, today: "2027-01-06") == CommandResult {
    stdout: """
      Bills for 2026-11 to 2027-01, as of 2027-01-06

      Assigned to a person and month  -600.00
      Unidentified                       0.00
      Total billed                    -600.00

      Credits about to expire                 0.00
      Other recoverable credits               0.00
      Credits beyond the lookback limit       0.00
      Missing from coverage                   0.00
      Underbilled, or a dependent is missing  0.00

      Settled by a correction
      -----------------------
      Month    Employee    Plan  Billed   Due
      2026-11  E1 Ann Lee  PPO     0.00  0.00
               Billed on: invoice 11, 600.00; invoice 13, -600.00 (share of -1,200.00 for 2026-10 to 2026-11)
      2026-12  E1 Ann Lee  PPO     0.00  0.00
               Billed on: invoice 12, 600.00; invoice 13, -600.00

      Not checked, as the month's bill wasn't given
      ---------------------------------------------
      Month    Employee    Plan   Billed    Deadline
      2026-10  E1 Ann Lee  PPO   -600.00  2026-12-30
               Billed on: invoice 13, -600.00 (share of -1,200.00 for 2026-10 to 2026-11)

      """,
  }
}

test "a range may be 12 months long" with scenarios {
  bill: List<Str> = [
    "12,2026-12,E2,,PPO,,2026-12,600",
    "12,2026-12,E2,,PPO,,2026-01 to 2026-12,120",
  ]
  expect run_on(bo_and_cy[..1], bill, "--csv", today: "2027-01-06") == CommandResult {
    stdout: """
      status,month,employee,name,plan,proper_tier,billed,due,difference,deadline,source,why
      unchecked,2026-01,E2,Bo Kim,PPO,,10.00,,,2026-04-01,"invoice 12, 10.00 (share of 120.00 for 2026-01 to 2026-12)","covered from 2026-01-01, recorded 2025-11-01"
      unchecked,2026-02,E2,Bo Kim,PPO,,10.00,,,2026-04-29,"invoice 12, 10.00 (share of 120.00 for 2026-01 to 2026-12)","covered from 2026-01-01, recorded 2025-11-01"
      unchecked,2026-03,E2,Bo Kim,PPO,,10.00,,,2026-05-30,"invoice 12, 10.00 (share of 120.00 for 2026-01 to 2026-12)","covered from 2026-01-01, recorded 2025-11-01"
      unchecked,2026-04,E2,Bo Kim,PPO,,10.00,,,2026-06-29,"invoice 12, 10.00 (share of 120.00 for 2026-01 to 2026-12)","covered from 2026-01-01, recorded 2025-11-01"
      unchecked,2026-05,E2,Bo Kim,PPO,,10.00,,,2026-07-30,"invoice 12, 10.00 (share of 120.00 for 2026-01 to 2026-12)","covered from 2026-01-01, recorded 2025-11-01"
      unchecked,2026-06,E2,Bo Kim,PPO,,10.00,,,2026-08-29,"invoice 12, 10.00 (share of 120.00 for 2026-01 to 2026-12)","covered from 2026-01-01, recorded 2025-11-01"
      unchecked,2026-07,E2,Bo Kim,PPO,,10.00,,,2026-09-29,"invoice 12, 10.00 (share of 120.00 for 2026-01 to 2026-12)","covered from 2026-01-01, recorded 2025-11-01"
      unchecked,2026-08,E2,Bo Kim,PPO,,10.00,,,2026-10-30,"invoice 12, 10.00 (share of 120.00 for 2026-01 to 2026-12)","covered from 2026-01-01, recorded 2025-11-01"
      unchecked,2026-09,E2,Bo Kim,PPO,,10.00,,,2026-11-29,"invoice 12, 10.00 (share of 120.00 for 2026-01 to 2026-12)","covered from 2026-01-01, recorded 2025-11-01"
      unchecked,2026-10,E2,Bo Kim,PPO,,10.00,,,2026-12-30,"invoice 12, 10.00 (share of 120.00 for 2026-01 to 2026-12)","covered from 2026-01-01, recorded 2025-11-01"
      unchecked,2026-11,E2,Bo Kim,PPO,,10.00,,,2027-01-29,"invoice 12, 10.00 (share of 120.00 for 2026-01 to 2026-12)","covered from 2026-01-01, recorded 2025-11-01"
      "recoverable","2026-12","E2","Bo Kim","PPO","employee","610.00","600.00","10.00","2027-03-01","invoice 12, 600.00; invoice 12, 10.00 (share of 120.00 for 2026-01 to 2026-12)","covered from 2026-01-01, recorded 2025-11-01"

      """,
  }
}

test "a range that can't be read or identified is one line, with no deadline" with scenarios {
  bill: List<Str> = [
    "13,2027-01,E2,,PPO,,2027-01,600",
    "13,2027-01,E2,,PPO,,2026-12 to 2026-11,-40",
    "13,2027-01,E2,,PPO,,2026-01 to 2027-01,-130",
    "13,2027-01,E2,,PPO,,2026-11 - 2026-12,-60",
    "13,2027-01,E9,,PPO,,2026-11 to 2026-12,1200",
    "13,2027-01,E2,,HMO,,2026-11 to 2026-12,80",
  ]
  expect run_on(bo_and_cy[..1], bill, today: "2027-01-06") == CommandResult {
    stdout: """
      Bills for 2027-01 to 2027-01, as of 2027-01-06
      Warning: an unidentified credit may already have settled some of these claims.

      Assigned to a person and month    600.00
      Unidentified                    1,050.00
      Total billed                    1,650.00

      Credits about to expire                 0.00
      Other recoverable credits               0.00
      Credits beyond the lookback limit       0.00
      Missing from coverage                   0.00
      Underbilled, or a dependent is missing  0.00

      Unidentified
      ------------
      Line         Month               Employee  Plan    Amount  Deadline  Why
      bills.csv:3  2026-12 to 2026-11  E2        PPO     -40.00            no single coverage month
      bills.csv:4  2026-01 to 2027-01  E2        PPO    -130.00            no single coverage month
      bills.csv:5  2026-11 - 2026-12   E2        PPO     -60.00            no single coverage month
      bills.csv:6  2026-11 to 2026-12  E9        PPO   1,200.00            not in the history
      bills.csv:7  2026-11 to 2026-12  E2        HMO      80.00            the plan isn't in the rules

      """,
  }
}

test "an unidentified range of one month is listed as that month, with its deadline"
    with scenarios {
  flags = each("", "--csv")
  bill: List<Str> = ["12,2026-12,E9,,PPO,,2026-11,600"]
  plain = run_on(bo_and_cy[..1], bill, flags, today: "2027-01-06")
  expect plain.stdout.contains("2027-01-29")

  as_range: List<Str> = ["12,2026-12,E9,,PPO,,2026-11 to 2026-11,600"]
  expect run_on(bo_and_cy[..1], as_range, flags, today: "2027-01-06") == plain
}

test "a repeated range is one repeat" with scenarios {
  bill: List<Str> = [
    "11,2026-11,E2,,PPO,,2026-11,600",
    "12,2026-12,E2,,PPO,,2026-12,600",
    "12,2026-12,E3,,PPO,,2026-11 to 2026-12,1200",
    "12,2026-12,E3,,PPO,,2026-11 to 2026-12,1200",
  ]
  expect run_on(bo_and_cy, bill, today: "2027-01-06") == CommandResult {
    stdout: """
      Bills for 2026-11 to 2026-12, as of 2027-01-06
      Warning: invoice 12 has repeated lines (1, starting at bills.csv:5). They're counted, so check that they weren't pasted twice.

      Assigned to a person and month  3,600.00
      Unidentified                        0.00
      Total billed                    3,600.00

      Credits about to expire                 600.00
      Other recoverable credits               600.00
      Credits beyond the lookback limit         0.00
      Missing from coverage                     0.00
      Underbilled, or a dependent is missing    0.00

      Credits about to expire
      -----------------------
      Month    Employee   Plan    Billed     Due  Credit  Request by  Days left
      2026-11  E3 Cy Fox  PPO   1,200.00  600.00  600.00  2027-01-29         23
               Proper tier: employee (covered from 2026-11-01, recorded 2026-09-21)
               Billed on: invoice 12, 600.00 (share of 1,200.00 for 2026-11 to 2026-12); invoice 12, 600.00 (share of 1,200.00 for 2026-11 to 2026-12)

      Other recoverable credits
      -------------------------
      Month    Employee   Plan    Billed     Due  Credit  Request by  Days left
      2026-12  E3 Cy Fox  PPO   1,200.00  600.00  600.00  2027-03-01         54
               Proper tier: employee (covered from 2026-11-01, recorded 2026-09-21)
               Billed on: invoice 12, 600.00 (share of 1,200.00 for 2026-11 to 2026-12); invoice 12, 600.00 (share of 1,200.00 for 2026-11 to 2026-12)

      """,
  }
}

test "ranges that only overlap, or say one month another way, aren't repeats" with scenarios {
  bill = ["2026-11 to 2026-12,1200", "2026-12,600", "2026-12 to 2026-12,600"].map(
    cells => "12,2026-12,E2,,PPO,,{cells}"
  )
  result = run_on(bo_and_cy[..1], bill.map(row => row[..]), "--csv", today: "2027-01-06")
  expect result.stderr == "" and csv.rows(result.stdout, ',')[2][6] == "1800.00"
}

test "a request can't be for a range" with scenarios {
  months = each("2026-11 to 2026-12", "2026-11 to 2026-11")
  expect run_on(backdated, autumn_bills, today: "2027-01-06", requests: [
    "2027-01-06,E1,PPO,{months},600,0,",
  ]) == refused("asked.csv: coverage_month: must be a year and month, such as 2026-01, on line 2")
}
