// The rules for partial months, which the example has only one of.
import server/scenarios { CommandResult }
import ../main { example_rules, run_on }
import ../rules { Rates, Rules }
import ../samples

test "with whole months and ends on the day, a child who ages out is charged for that month"
    with scenarios {
  var rules = Rules {
    ..example_rules(),
    ends: :same_day,
    partial_months: :whole_month,
    lookback: :months(2),
    lookback_from: :month_start,
  }

  rules.rates[0].employee_child = 900
  rules.rates.push(Rates {
    plan: "PPO",
    from: samples.month("2027-01"),
    employee: 660,
    employee_spouse: 1375,
    employee_child: 990,
    employee_children: 1210,
    family: 1980,
  })

  history: List<Str> = [
    "1,2025-11-14,2026-01-01,E1,Ann Lee,enroll,PPO,,,",
    "2,2025-11-14,2026-01-01,E1,Ann Lee,add_child,,Kit,2000-12-10,",
    "3,2025-11-14,2026-01-01,E1,Ann Lee,add_child,,Lou,2010-03-04,",
    "4,2025-11-14,2026-01-01,E2,Bo Kim,enroll,PPO,,,",
    "5,2027-01-20,2026-11-30,E2,Bo Kim,terminate,,,,",
  ]
  bill: List<Str> = [
    "1,2026-12,E1,,PPO,,2026-12,1100",
    "1,2026-12,E2,,PPO,,2026-12,600",
    "2,2027-01,E1,,PPO,,2027-01,1210",
  ]
  expect run_on(history, bill, "--csv", rules: rules) == CommandResult {
    stdout: """
      status,month,employee,name,plan,proper_tier,billed,due,difference,deadline,source,why
      correct,2026-12,E1,Ann Lee,PPO,employee_children,1100.00,1100.00,0.00,2027-02-01,"invoice 1, 1,100.00",Kit over the age limit from 2026-12-10
      expired,2026-12,E2,Bo Kim,PPO,none,600.00,0.00,600.00,2027-02-01,"invoice 1, 600.00","terminated 2026-11-30, recorded 2027-01-20"
      recoverable,2027-01,E1,Ann Lee,PPO,employee_child,1210.00,990.00,220.00,2027-03-01,"invoice 2, 1,210.00",Kit over the age limit from 2026-12-10

      """,
  }
}

test "a cutoff day charges in full for the tier that's held on that day" with scenarios {
  rules = Rules { ..example_rules(), ends: :same_day, partial_months: :cutoff_day(15) }
  history: List<Str> = [
    "1,2025-11-14,2026-01-01,E1,Ann Lee,enroll,PPO,,,",
    "2,2026-12-20,2026-12-14,E1,Ann Lee,terminate,,,,",
    "3,2025-11-14,2026-01-01,E2,Bo Kim,enroll,PPO,,,",
    "4,2026-12-20,2026-12-15,E2,Bo Kim,terminate,,,,",
    "5,2026-12-10,2026-12-16,E3,Cy Fox,enroll,PPO,,,",
    "6,2026-12-10,2026-12-15,E4,Di Roy,enroll,PPO,,,",
    "7,2025-11-14,2026-01-01,E5,Ed Poe,enroll,PPO,,,",
    "8,2026-11-25,2026-11-21,E5,Ed Poe,add_spouse,,Sam,,",
  ]
  bill: List<Str> = [
    "1,2026-12,E1,,PPO,,2026-12,600",
    "1,2026-12,E2,,PPO,,2026-12,600",
    "1,2026-12,E5,,PPO,,2026-12,600",
  ]
  expect run_on(history, bill, "--soon 18", rules: rules) == CommandResult {
    stdout: """
      Bills for 2026-12 to 2026-12, as of 2027-02-10

      Assigned to a person and month  1,800.00
      Unidentified                        0.00
      Total billed                    1,800.00

      Credits about to expire                   0.00
      Other recoverable credits               600.00
      Credits beyond the lookback limit         0.00
      Missing from coverage                   600.00
      Underbilled, or a dependent is missing  650.00

      Other recoverable credits
      -------------------------
      Month    Employee    Plan  Billed   Due  Credit  Request by  Days left
      2026-12  E1 Ann Lee  PPO   600.00  0.00  600.00  2027-03-01         19
               Proper tier: none (terminated 2026-12-14, recorded 2026-12-20)
               Billed on: invoice 1, 600.00

      Missing from coverage
      ---------------------
      Month    Employee   Plan  Billed     Due  Short by
      2026-12  E4 Di Roy  PPO     0.00  600.00    600.00
               Proper tier: employee (covered from 2026-12-15, recorded 2026-12-10)
               Billed on: no invoice

      Underbilled, or a dependent is missing
      --------------------------------------
      Month    Employee   Plan  Billed       Due  Short by
      2026-12  E5 Ed Poe  PPO   600.00  1,250.00    650.00
               Proper tier: employee_spouse (Sam covered from 2026-12-01, recorded 2026-11-25)
               Billed on: invoice 1, 600.00

      """,
  }
}
