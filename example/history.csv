id,recorded,effective,employee,name,change,plan,dependent,born,replaces
1,2025-11-14,2026-01-01,E1,Ann Lee,enroll,PPO,,,
2,2025-11-14,2026-01-01,E2,Bo Kim,enroll,PPO,,,
3,2025-11-14,2026-01-01,E2,Bo Kim,add_spouse,,Sam Kim,,
4,2025-11-17,2026-01-01,E3,Cy Fox,enroll,PPO,,,
5,2025-11-17,2026-01-01,E3,Cy Fox,add_child,,Kit Fox,2000-11-09,
6,2025-11-18,2026-01-01,E4,Di Roy,enroll,PPO,,,
7,2026-10-01,2026-09-30,E4,Di Roy,terminate,,,,
8,2026-10-19,2026-10-19,E5,Ed Cho,hire,PPO,,,
9,2026-11-30,2026-11-30,E1,Ann Lee,terminate,,,,
10,2026-12-08,2026-11-21,E2,Bo Kim,add_child,,Lou Kim,2026-11-21,
11,2026-12-15,2026-09-18,E1,Ann Lee,terminate,,,,9
