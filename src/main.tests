// These tests run the real main on a simulated machine.
import server/scenarios { CommandResult, run_command }

const bill = """
  invoice,bill_month,employee,plan,coverage_month,amount
  1,2026-01,E1,PPO,2026-01,1500.00
  1,2026-01,E1,PPO,2025-12,(250.00)
  """

fn with_tool(scene: fn()) {
  scenarios.run(main, autostart: false, files: [("jan.csv", bill)], scene)
}

fn refused(message: Str) -> CommandResult {
  CommandResult { exit_code: 2, stderr: "billcheck: {message}\n" }
}

test "the bills are added up" with scenarios {
  with_tool(() => {
    expect run_command("jan.csv") == CommandResult { stdout: "Billed 1,250.00\n" }
  })
}

test "bad input is refused, with the file's name" with scenarios {
  with_tool(() => {
    expect run_command("x") == refused("x: no such file or folder")
    expect run_command("jan.csv jan.csv")
      == refused("jan.csv: line 2: invoice 1 was already read from jan.csv")
    expect run_command("").exit_code == 2
  })
}
