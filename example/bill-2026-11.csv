invoice,bill_month,employee,name,plan,tier,coverage_month,amount
4411,2026-11,E1,"LEE, ANN",PPO,EE,2026-11,600.00
4411,2026-11,E2,"KIM, BO",PPO,EE+SP,2026-11,"1,250.00"
4411,2026-11,E3,"FOX, CY",PPO,EE+CH,2026-11,"1,100.00"
4411,2026-11,,"ROY, DI",PPO,EE,2026-10,(600.00)
