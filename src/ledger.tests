import ./samples { bill_lines, month, months }

test "a correction is netted against its own month, and a fee is kept apart" {
  [charge, credit, fee] = bill_lines([
    "1,2026-01,E1,,PPO,,2026-01,500",
    "2,2026-02,E1,,PPO,,2026-01,-200",
    "2,2026-02,,,,,,25",
  ]) else panic("there are three lines")
  january = Key { employee: "E1", plan: "PPO", month: month("2026-01") }
  february = Key { ..january, month: month("2026-02") }
  postings: List<Posting> = [
    Posting { line: charge, target: :accounts("E1", "PPO", months("2026-01", "2026-01")) },
    Posting { line: credit, target: :accounts("E1", "PPO", months("2026-01", "2026-01")) },
    Posting { line: fee, target: :unidentified(:nobody_named, none) },
  ]

  ledger = net(postings, [february])
  expect ledger.accounts[january] == Account { billed: 300, postings: [0, 1] }
  expect ledger.accounts[february] == Account {}
  expect ledger.unidentified == [postings[2]]
}
