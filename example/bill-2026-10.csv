invoice,bill_month,employee,name,plan,tier,coverage_month,amount
4410,2026-10,E1,"LEE, ANN",PPO,EE,2026-10,600.00
4410,2026-10,E2,"KIM, BO",PPO,EE+SP,2026-10,"1,250.00"
4410,2026-10,E3,"FOX, CY",PPO,EE+CH,2026-10,"1,100.00"
4410,2026-10,E4,"ROY, DI",PPO,EE,2026-10,600.00
