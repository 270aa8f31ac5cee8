Bills for 2026-10 to 2026-12, as of 2027-01-06

Assigned to a person and month  8,250.00
Unidentified                      625.00
Total billed                    8,875.00

Credits about to expire                 600.00
Other recoverable credits               500.00
Credits beyond the lookback limit       600.00
Missing from coverage                   600.00
Underbilled, or a dependent is missing  733.33

Credits about to expire
-----------------------
Month    Employee    Plan  Billed   Due  Credit  Request by  Days left
2026-11  E1 Ann Lee  PPO   600.00  0.00  600.00  2027-01-29         23
         Proper tier: none (terminated 2026-09-18, recorded 2026-12-15)
         Billed on: invoice 4411, 600.00 as EE

Other recoverable credits
-------------------------
Month    Employee   Plan    Billed     Due  Credit  Request by  Days left
2026-12  E3 Cy Fox  PPO   1,100.00  600.00  500.00  2027-03-01         54
         Proper tier: employee (Kit Fox over the age limit from 2026-12-01)
         Billed on: invoice 4412, 1,100.00 as EE+CH

Credits beyond the lookback limit
---------------------------------
Month    Employee    Plan  Billed   Due  Credit  Deadline was
2026-10  E1 Ann Lee  PPO   600.00  0.00  600.00    2026-12-30
         Proper tier: none (terminated 2026-09-18, recorded 2026-12-15)
         Billed on: invoice 4410, 600.00 as EE

Missing from coverage
---------------------
Month    Employee   Plan  Billed     Due  Short by
2026-12  E5 Ed Cho  PPO     0.00  600.00    600.00
         Proper tier: employee (covered from 2026-12-01, recorded 2026-10-19)
         Billed on: no invoice

Underbilled, or a dependent is missing
--------------------------------------
Month    Employee   Plan    Billed       Due  Short by
2026-11  E2 Bo Kim  PPO   1,250.00  1,433.33    183.33
         Proper tier: employee_spouse 20/30 + family 10/30 (Lou Kim covered from 2026-11-21, recorded 2026-12-08)
         Billed on: invoice 4411, 1,250.00 as EE+SP
2026-12  E2 Bo Kim  PPO   1,250.00  1,800.00    550.00
         Proper tier: family (Lou Kim covered from 2026-11-21, recorded 2026-12-08)
         Billed on: invoice 4412, 1,250.00 as EE+SP

Settled by a correction
-----------------------
Month    Employee   Plan  Billed   Due
2026-10  E4 Di Roy  PPO     0.00  0.00
         Billed on: invoice 4410, 600.00 as EE; invoice 4411, -600.00 as EE

Unidentified
------------
Line                Month    Employee      Plan       Amount  Deadline    Why
bill-2026-12.csv:4  2026-12  E9 GRAY, PAT  PPO        600.00  2027-03-01  not in the history
bill-2026-12.csv:5                         Admin fee   25.00              no employee is named
