// These tests run the real main on a simulated machine, which has the files in example/.
import csv
import json
import random
import server/scenarios { CommandResult, run_command, start_command, write_file }
import ./audit
import ./model { Account, Member, Pending, Plea, Verdict, after }
import ./money { Usd }
import ./rules { Rates, Rules }
import ./samples
import ./worlds { Case, dollars }
import ./end_to_end/printed {
  Report, ask_header, cents_of, read_report, repeats_warning, shown, word_at,
}
import ./end_to_end/rows {
  autumn_bills, autumn_requests, backdated, bo_left, cy_hired, di_enrolled, winter_bills,
}

const example: [(Str, [u8])] = embed "../example/"
const example_rules_json: Str = embed "../example/rules.json"
pub const inputs = "--rules rules.json --history history.csv --today 2027-01-06"
pub const all_bills = "bill-2026-10.csv bill-2026-11.csv bill-2026-12.csv"

pub fn with_example(scene: fn()) {
  scenarios.run(main, autostart: false, () => {
    for (name, contents) in example { write_file(name, contents) }
    scene()
  })
}

pub fn text_of(name: Str) -> Text {
  scenarios.read_file(name) else panic("the example has this file")
}

pub fn refused(message: Str) -> CommandResult {
  CommandResult { exit_code: 2, stderr: "billcheck: {message}\n" }
}

test "the example gives its report" with scenarios {
  with_example(() => {
    expect run_command("{inputs} {all_bills}") == CommandResult { stdout: text_of("report.txt") }
  })
}

test "--soon says which credits are about to expire" with scenarios {
  with_example(() => {
    expect run_command("{inputs} {all_bills} --soon 23").stdout.contains("about to expire\n---")
    expect not run_command("{inputs} {all_bills} --soon 22").stdout.contains("about to expire\n---")
  })
}

test "bad input is refused, with the file's name" with scenarios {
  with_example(() => {
    expect run_command("{inputs} x") == refused("x: no such file or folder")
    expect run_command("{inputs} bill-2026-10.csv bill-2026-10.csv")
      == refused("bill-2026-10.csv: line 2: invoice 4410 was already read from bill-2026-10.csv")
    expect run_command(inputs).exit_code == 2

    write_file("rules.json", text_of("rules.json").replace("2026-01", "2026-11"))
    expect run_command("{inputs} {all_bills}")
      == refused("rules.json: PPO has no rates for 2026-10")

    write_file("history.csv", text_of("history.csv").replace(",,,,9", ",,,,"))
    expect run_command("{inputs} {all_bills}").stderr
      .starts_with("billcheck: history.csv: line 10: E1 isn't enrolled on 2026-11-30.")
  })
}

test "a bill can't send escapes to the terminal" with scenarios {
  with_example(() => {
    hostile = "\"9\u{1b}\n\",2026-12,E1,,PPO,\u{1b},2026-12,1\n9,2026-12,\u{1b},,PPO,,\u{1b},1\n"
    write_file("bill-2026-12.csv", text_of("bill-2026-12.csv") + hostile.repeat(2))
    for format in ["", " --csv"] {
      result = run_command("{inputs} {all_bills}{format}")
      expect result.exit_code == 0 and not result.stdout.contains("\u{1b}")
    }
  })
}

test "--csv has every month and unidentified line, and warns on standard error" with scenarios {
  with_example(() => {
    write_file("bill-2026-11.csv", text_of("bill-2026-11.csv") + "4411,2026-11,,=1+1,,,,-25\n")
    result = run_command("{inputs} bill-2026-11.csv --csv")
    rows = csv.rows(result.stdout, ',').map(cells => cells.join(","))
    expect rows.size == 6
    expect rows[1].starts_with("unchecked,2026-10,E4,Di Roy,PPO,,-600.00,,,2026-12-30,")
    expect rows[2]
      == "recoverable,2026-11,E1,Ann Lee,PPO,none,600.00,0.00,600.00,2027-01-29,"
        + "invoice 4411, 600.00 as EE,terminated 2026-09-18, recorded 2026-12-15"
    expect rows[4].starts_with("correct,2026-11,E3,Cy Fox,PPO,employee_child,1100.00,1100.00,0.00,")
    expect rows[5] == "unidentified,,,'=1+1,,,-25.00,,,,bill-2026-11.csv:6,not in the history"
    expect result.stderr
      == "billcheck: warning: an unidentified credit may already have settled some of these claims.\n"
  })
}

test "a reader that goes away ends the tool with 141" with scenarios {
  with_example(() => {
    process = start_command("{inputs} {all_bills}")
    process.close_output()
    expect process.wait_for_exit(1m) == 141
  })
}

pub fn with_files(files: [(Text, Text)], scene: fn()) {
  scenarios.run(main, autostart: false, () => {
    for (name, contents) in files { write_file(name, contents) }
    scene()
  })
}

// A verdict's cells, as far as the deadline.
fn csv_row(verdict: Verdict) -> Text {
  Verdict { account, status, tiers, billed, due, deadline } = verdict
  amounts: Text = if status == "unchecked" {
    ",{dollars(billed)},,"
  } else {
    "{tiers},{dollars(billed)},{dollars(due)},{dollars(billed - due)}"
  }

  who = "{account.worker.id},{account.worker.full_name},{account.plan.title}"
  "{status},2026-0{account.month},{who},{amounts},{deadline}"
}

// The lines that are for an account, by their bill's month and then as they were written.
fn source_of(account: Account, case: Case) -> Text {
  notes = case.world.charges.sorted_by(charge => charge.bill_month).filter_map(charge => {
    note = "invoice {charge.bill_month}, {shown(try charge.share_for(account))}"
    if charge.length == 1 { return note }
    "{note} (share of {shown(charge.cents)} for {worlds.range_of(charge)})"
  })

  if notes.is_empty() { "no invoice" } else { notes.join("; ") }
}

fn lines_warned_of(output: Str) -> Set<(Int, Text)> {
  warnings = output.lines().filter(line => line.contains("of the history is ignored"))
  Set.of(warnings.filter_map(line => {
    number = line.words().filter_map(word => word.to_int())[0]
    (plan, _) = (line.cut_text("ignored for ").1 else "").cut(',')
    (number, Text(plan))
  }))
}

test "the whole check matches a day-by-day model" (seed: u32) with scenarios {
  set_time_limit(120s)
  case = worlds.draw(seed)
  with_files(case.files, () => {
    result = run_command("{case.arguments} --csv")
    expect result.exit_code == 0
    expect lines_warned_of(result.stderr) == Set.of(case.ignored_lines)

    rows = copy csv.rows(result.stdout, ',')[1..]
    expect rows.filter(row => row[0] != "unidentified").map(row => row[..11].join(","))
      == case.world.verdicts(case.story).map(v => "{csv_row(v)},{source_of(v.account, case)}")

    charges = case.world.charges
    expect rows.filter(row => row[0] == "unidentified").map(row => cents_of(row[6])).sorted()
      == charges.filter(charge => charge.account is none).map(charge => charge.cents).sorted()
    expect rows.sum(row => cents_of(row[6])) == charges.sum(charge => charge.cents)
  })
}

// Whether a part of a note is true, both on the day that it gives and at the end of the month.
fn is_true(note: Str, account: Account, case: Case) -> Bool {
  Case { story, world, .. } = case
  member = Member.all.first_where(m => note.lower_ascii().contains(m.name)) else Member.employee
  month_end = samples.month("2026-0{account.month}").last_day()
  if story.covers(member, month_end, account, world.rules) != note.contains("covered from") {
    return false
  }

  if not note.contains("covered") { return true }
  start = note.words().filter_map(word => Date.parse(word.trim_suffix(",")))[0]
  story.covers(member, start, account, world.rules)
    and not story.covers(member, after(start, -1), account, world.rules)
}

test "each note is true of who the model says is covered" (seed: u32) with scenarios {
  set_time_limit(120s)
  case = worlds.draw(seed)
  with_files(case.files, () => {
    result = run_command("{case.arguments} --csv")
    expect result.exit_code == 0

    rows = csv.rows(result.stdout, ',')
    for at, verdict in case.world.verdicts(case.story) {
      notes = rows[at + 1][11].split_text("; ").map(note => Text(note))
      expect notes.filter(note => not is_true(note, verdict.account, case)) == []
      expect Set.of(notes).size == notes.size
    }
  })
}

test "a few drawn worlds have every status, and each awkward kind of history and bill" {
  set_time_limit(120s)
  cases = List.filled_by(20, seed => worlds.draw(u32(seed)))
  statuses = cases.flat_map(case => case.world.verdicts(case.story).map(verdict => verdict.status))
  expect Set.of(statuses) == Set.of(audit.Status.all.map(status => Text(status.name)))
  expect cases.any(case => not case.ignored_lines.is_empty())
  expect cases.any(case => case.story.has_renewal())
  expect cases.any(case => case.world.charges.any(charge => charge.cents % charge.length < 0))
  expect cases.any(case => {
    times =
      case.world.events.map(event => (event.worker, event.member, event.effective, event.recorded))
    Set.of(times).size < times.size
  })
}

// The report's sections of findings, in order. This is kept apart from the program's own list.
table Heading | title: Str {
  expiring    | "Credits about to expire"
  recoverable | "Other recoverable credits"
  overdue     | "Requested and overdue"
  waiting     | "Requested and waiting"
  expired     | "Credits beyond the lookback limit"
  missing     | "Missing from coverage"
  underbilled | "Underbilled, or a dependent is missing"
  settled     | "Settled by a correction"
  unchecked   | "Not checked, as the month's bill wasn't given"
}

fn Heading.is_of_requests(self) -> Bool { self is :overdue | :waiting }

fn Heading.is_of_credits(self) -> Bool {
  @is_of_requests() or self is :expiring | :recoverable | :expired
}

fn Heading.has_total(self) -> Bool { @is_of_credits() or self is :missing | :underbilled }

// The sum of the credits or shortfalls that are printed under a heading.
fn printed_sum(report: Report, heading: Heading) -> Int {
  report.rows_under(heading.title).sum(row => {
    [_month, _id, _first_name, _last_name, _plan, _billed, _due, amount, ..] =
      row.words().list() else panic("the row is too short")
    cents_of(amount)
  })
}

// The requests that were given, and the days after which one is overdue.
data Asked { pleas: List<Plea>, chase: Int }

// Returns a verdict's rows, each with its heading. A partly requested credit has two.
fn report_rows(verdict: Verdict, case: Case, asked: Asked?) -> List<(Heading, Text)> {
  Verdict { account, status, billed, due, deadline, .. } = verdict
  today = case.world.today
  who = "{account.worker.id} {account.worker.full_name} {account.plan.title}"
  start = "2026-0{account.month} {who} {shown(billed)}"
  var rows = List<(Heading, Text)>(), rest = (billed - due).abs()
  if asked is some(Asked { pleas, chase })
      and verdict.pending(pleas) is Pending { cents, since: some(since) } {
    days = time.days_between(since, today)
    heading: Heading = if days > chase { :overdue } else { :waiting }
    rows.push((heading, "{start} {shown(due)} {shown(cents)} {since} {days}"))
    rest -= cents
    if rest == 0 { return rows }
  }

  days_left = time.days_between(today, deadline)
  amounts = "{start} {shown(due)} {shown(rest)}"
  match status[..] {
    "recoverable" if days_left <= case.soon =>
      rows.push((:expiring, "{amounts} {deadline} {days_left}"))
    "recoverable" => rows.push((:recoverable, "{amounts} {deadline} {days_left}"))
    "expired" => rows.push((:expired, "{amounts} {deadline}"))
    "missing" => rows.push((:missing, amounts))
    "underbilled" => rows.push((:underbilled, amounts))
    "settled" => rows.push((:settled, "{start} {shown(due)}"))
    "unchecked" => rows.push((:unchecked, "{start} {deadline}"))
    else => {}
  }

  rows
}

// Checks that each section has the model's rows, that the summary has their sums, and that the
// credits come to what was overbilled.
fn expect_sections(report: Report, case: Case, asked: Asked?) {
  verdicts = case.world.verdicts(case.story)
  expected = verdicts.flat_map(verdict => report_rows(verdict, case, asked))
  headings = Heading.all.filter(heading => asked is not none or not heading.is_of_requests())
  for heading in headings {
    expect report.rows_under(heading.title)
      == expected.filter(((under, _)) => under == heading).map(((_, row)) => row)
  }

  expect report.sections.all(section => {
    section.title == "Unidentified" or headings.any(heading => heading.title == section.title)
  })

  expect report.summary == headings
    .filter(heading => heading.has_total())
    .map(heading => { "{heading.title} {shown(printed_sum(report, heading))}" })

  expect headings
      .filter(heading => heading.is_of_credits())
      .sum(heading => printed_sum(report, heading))
    == verdicts.filter(v => v.is_credit()).sum(v => v.billed - v.due)
}

test "the printed report lists each month once, and its totals are its sections' sums" (seed: u32)
    with scenarios {
  set_time_limit(120s)
  case = worlds.draw(seed)
  with_files(case.files, () => {
    result = run_command("{case.arguments} --soon {case.soon}")
    expect result.exit_code == 0
    expect lines_warned_of(result.stdout) == Set.of(case.ignored_lines)

    report = read_report(result.stdout)
    expect_sections(report, case, none)

    // Cells may be blank here, but only the place and the amount have a dot.
    unidentified = report.rows_under("Unidentified")
      .map(row => cents_of(row.words().filter(word => word.contains("."))[1]))
    charges = case.world.charges
    expect unidentified.sorted()
      == charges.filter(charge => charge.account is none).map(charge => charge.cents).sorted()
    total = charges.sum(charge => charge.cents)
    expect report.totals == [
      "Assigned to a person and month {shown(total - unidentified.sum())}",
      "Unidentified {shown(unidentified.sum())}",
      "Total billed {shown(total)}",
    ]
    expect result.stdout.contains("Warning: an unidentified credit")
      == unidentified.any(cents => cents < 0)
  })
}

test "a credit whose deadline is after the year 9999 is recoverable, and never about to expire"
    with scenarios {
  with_example(() => {
    write_file("rules.json", text_of("rules.json").replace(`"days": 60`, `"days": 9999999`))
    report = read_report(run_command("{inputs} bill-2026-10.csv --soon 99999999").stdout)
    expect report.rows_under("Other recoverable credits")
      == ["2026-10 E1 Ann Lee PPO 600.00 0.00 600.00", "2026-10 E4 Di Roy PPO 600.00 0.00 600.00"]
  })
}

test "a name with a line break in it doesn't push a credit out of its section" with scenarios {
  with_example(() => {
    write_file("history.csv", text_of("history.csv").replace("Ann Lee", "\"Ann\nLee\""))
    report = read_report(run_command("{inputs} bill-2026-10.csv").stdout)
    expect report.rows_under("Credits beyond the lookback limit").map(row => word_at(row, 1))
      == ["E1", "E4"]
  })
}

pub fn example_rules() -> Rules {
  rules.parse(example_rules_json) catch e { panic("{e.message}") }
}

// The example's rules with a second plan, which costs this much for an employee alone.
pub fn with_hmo(rate: Usd = 400) -> Rules {
  var rules = example_rules()
  rules.rates.push(Rates {
    ..rules.rates[0],
    plan: "HMO",
    employee: rate,
    employee_spouse: rate * 2,
    employee_children: rate * 2 - 100,
    family: rate * 3,
  })

  rules
}

// Runs the tool once, with these rows as history.csv and bills.csv. Any `requests` are given to it
// as asked.csv, and `flags` may name the other `files`.
pub fn run_on(
  history: [Str],
  bill: [Str],
  flags: Str = "",
  today: Str = "2027-02-10",
  rules: Rules = example_rules(),
  requests: [Str]? = none,
  files: [(Text, Text)] = [],
) -> CommandResult {
  var result = CommandResult {}
  with_files(files, () => {
    write_file("rules.json", json.encode(rules))
    write_file("history.csv", samples.history_csv(history))
    write_file("bills.csv", samples.bill_csv(bill))
    var arguments = "bills.csv --rules rules.json --history history.csv --today {today}"
    if requests is some(rows) {
      write_file("asked.csv", samples.requests_csv(rows))
      arguments.add(" --requests asked.csv")
    }

    result = run_command("{arguments} {flags}")
  })

  result
}

test "a request for an unknown employee stops the run" with scenarios {
  asked: List<Str> = ["2027-01-06,E1,PPO,2026-11,600,0,", "2027-01-06,E7,PPO,2026-12,600,0,"]
  expect run_on(backdated + [cy_hired], autumn_bills, today: "2027-01-06", requests: asked)
    == refused("asked.csv: line 3: the history has no employee with the id \"E7\"")
}

test "open requests that are unchecked or ask too much are warned of last, as read" with scenarios {
  asked: List<Str> = [
    "2027-01-06,E2,PPO,2026-10,1250,600,",  // This one is late.
    "2027-01-06,E2,PPO,2026-09,1250,0,",
    "2027-01-06,E2,PPO,2026-09,1250,0,2027-01-06",
    "2027-01-06,E2,PPO,2026-11,1250,0,2027-01-06",
    "2027-01-06,E2,PPO,2026-12,1250,600,",
    "2027-01-06,E2,PPO,2026-12,1250,600.01,",
    "2027-01-06,E3,PPO,2026-10,600,0,",  // Nothing was billed or due.
  ]
  again = samples.requests_csv(["2027-01-01,E2,PPO,2026-12,1250,599.99,"])
  result = run_on(
    backdated + [cy_hired],
    autumn_bills + [autumn_bills[0]],
    "--requests again.csv --csv",
    today: "2027-01-06",
    requests: asked,
    files: [("again.csv", again)],
  )
  expect result.stderr.replace("billcheck: warning: ", "") == """
    {repeats_warning("10", 1, "bills.csv:8")}
    the request at asked.csv:2 says 600.00 was due, but 1,250.00 is. Withdraw it, and close it.
    the request at asked.csv:3 isn't checked, as the bill for 2026-09 wasn't given.
    the request at again.csv:2 says 599.99 was due, but 600.00 is. Withdraw it, and close it.

    """
}

// The rows under a section of a report on Bo's December, whose deadline is 2027-03-01.
fn december_rows(title: Str, result: CommandResult) -> List<Text> {
  read_report(result.stdout)
    .rows_under(title)
    .map(row => Text(row.trim_prefix("2026-12 E2 Bo Kim PPO 1,250.00 600.00 ")))
}

// Bo's December was requested on 2027-01-06, and hasn't been paid.
fn unpaid_on(today: Str, flags: Str = "") -> CommandResult {
  run_on(backdated, autumn_bills[5..], flags, today, requests: [
    "2027-01-06,E2,PPO,2026-12,1250,600,",
  ])
}

test "a request is overdue after 45 days, or as --chase says, and never expires" with scenarios {
  expect december_rows("Requested and waiting", unpaid_on("2027-02-20")) == ["650.00 2027-01-06 45"]
  expect december_rows("Requested and overdue", unpaid_on("2027-02-21")) == ["650.00 2027-01-06 46"]
  expect december_rows("Requested and waiting", unpaid_on("2027-01-06", "--chase 0")).size == 1
  expect december_rows("Requested and overdue", unpaid_on("2027-01-07", "--chase 0")).size == 1
  expect december_rows("Requested and overdue", unpaid_on("2027-03-02")) == ["650.00 2027-01-06 55"]
  expect december_rows("Credits beyond the lookback limit", unpaid_on("2027-03-02")) == []
  expect unpaid_on("2027-01-06", "--chase -1").exit_code == 2
}

test "requests overlap, and only those that count for some of the credit date it" with scenarios {
  asked: List<Str> = [
    "2027-01-01,E2,PPO,2026-12,1250,600,2027-01-05",
    "2027-01-02,E2,PPO,2026-12,600,0,",
    "2027-01-03,E2,PPO,2026-12,2000,1250,",
    "2027-03-01,E2,PPO,2026-12,1300,1200,",
    "2027-02-01,E2,PPO,2026-12,800,700,",
    "2027-02-02,E2,PPO,2026-12,900,500,",
    "2027-02-03,E2,PPO,2026-12,1000,850,",
    "2027-03-02,E2,PPO,2026-12,1250,600,",
  ]
  result = run_on(backdated, autumn_bills[5..], today: "2027-03-02", requests: asked)
  expect december_rows("Requested and waiting", result) == ["450.00 2027-02-01 29"]
  expect december_rows("Credits beyond the lookback limit", result) == ["200.00 2027-03-01"]
}

test "the totals of requests are shown with --requests, even if there are none" with scenarios {
  plain = run_on(backdated, autumn_bills, "--chase 0", today: "2027-01-06").stdout
  expect not plain.contains("Requested")
  expect read_report(
    run_on(backdated, autumn_bills, today: "2027-01-06", requests: []).stdout
  ).summary[1..5]
    == [
      "Other recoverable credits 1,250.00",
      "Requested and overdue 0.00",
      "Requested and waiting 0.00",
      "Credits beyond the lookback limit 600.00",
    ]
}

test "requests are followed while they're unpaid, partly paid and paid" with scenarios {
  january: List<Str> = [
    "13,2027-01,E2,,PPO,,2027-01,600",
    "13,2027-01,E2,,PPO,,2026-12,-650",
    "13,2027-01,E1,,PPO,,2026-12,-250",
    "13,2027-01,E3,,PPO,,2026-12,600",
    "13,2027-01,E3,,PPO,,2027-01,600",
  ]
  expect run_on(
    backdated + [cy_hired],
    autumn_bills + january,
    today: "2027-02-20",
    requests: autumn_requests,
  )
    == CommandResult {
      stdout: """
        Bills for 2026-10 to 2027-01, as of 2027-02-20

        Assigned to a person and month  6,450.00
        Unidentified                        0.00
        Total billed                    6,450.00

        Credits about to expire                   0.00
        Other recoverable credits                 0.00
        Requested and overdue                     0.00
        Requested and waiting                   950.00
        Credits beyond the lookback limit       600.00
        Missing from coverage                     0.00
        Underbilled, or a dependent is missing    0.00

        Requested and waiting
        ---------------------
        Month    Employee    Plan  Billed   Due  Credit        Sent  Days waiting
        2026-11  E1 Ann Lee  PPO   600.00  0.00  600.00  2027-01-06            45
                 Proper tier: none (terminated 2026-09-18, recorded 2026-12-15)
                 Billed on: invoice 11, 600.00
                 Requested: 2027-01-06, 600.00 down to 0.00
        2026-12  E1 Ann Lee  PPO   350.00  0.00  350.00  2027-01-06            45
                 Proper tier: none (terminated 2026-09-18, recorded 2026-12-15)
                 Billed on: invoice 12, 600.00; invoice 13, -250.00
                 Requested: 2027-01-06, 600.00 down to 0.00

        Credits beyond the lookback limit
        ---------------------------------
        Month    Employee    Plan  Billed   Due  Credit  Deadline was
        2026-10  E1 Ann Lee  PPO   600.00  0.00  600.00    2026-12-30
                 Proper tier: none (terminated 2026-09-18, recorded 2026-12-15)
                 Billed on: invoice 10, 600.00

        Settled by a correction
        -----------------------
        Month    Employee   Plan  Billed     Due
        2026-12  E2 Bo Kim  PPO   600.00  600.00
                 Billed on: invoice 12, 1,250.00; invoice 13, -650.00
                 Requested: 2027-01-06, 1,250.00 down to 600.00
        2026-12  E3 Cy Fox  PPO   600.00  600.00
                 Billed on: invoice 13, 600.00

        """,
    }
}

test "a credit that has grown since it was requested has a part left to ask for" with scenarios {
  bill: List<Str> = [
    "12,2026-12,E2,,PPO,,2026-12,1250",
    "13,2027-01,E2,,PPO,,2027-01,1250",
    "14,2027-02,E2,,PPO,,2026-12,-650",
  ]
  asked: List<Str> = ["2027-01-06,E2,PPO,2026-12,1250,600,", "2027-02-03,E2,PPO,2027-01,1250,600,"]
  again =
    "sent,employee,plan,coverage_month,billed,due\n2027-01-06,E2,PPO,2027-01,\"$1,250.00\",600\n"
  expect run_on(
    backdated[2..] + [bo_left],
    bill,
    "--requests again.csv",
    today: "2027-02-21",
    requests: asked,
    files: [("again.csv", again)],
  )
    == CommandResult {
      stdout: """
        Bills for 2026-12 to 2027-02, as of 2027-02-21

        Assigned to a person and month  1,850.00
        Unidentified                        0.00
        Total billed                    1,850.00

        Credits about to expire                 600.00
        Other recoverable credits               600.00
        Requested and overdue                   650.00
        Requested and waiting                     0.00
        Credits beyond the lookback limit         0.00
        Missing from coverage                     0.00
        Underbilled, or a dependent is missing    0.00

        Credits about to expire
        -----------------------
        Month    Employee   Plan  Billed   Due  Credit  Request by  Days left
        2026-12  E2 Bo Kim  PPO   600.00  0.00  600.00  2027-03-01          8
                 Proper tier: none (terminated 2026-11-30, recorded 2027-02-08)
                 Billed on: invoice 12, 1,250.00; invoice 14, -650.00
                 Requested: 2027-01-06, 1,250.00 down to 600.00

        Other recoverable credits
        -------------------------
        Month    Employee   Plan    Billed   Due  Credit  Request by  Days left
        2027-01  E2 Bo Kim  PPO   1,250.00  0.00  600.00  2027-04-01         39
                 Proper tier: none (terminated 2026-11-30, recorded 2027-02-08)
                 Billed on: invoice 13, 1,250.00
                 Requested: 2027-01-06, 1,250.00 down to 600.00; 2027-02-03, 1,250.00 down to 600.00

        Requested and overdue
        ---------------------
        Month    Employee   Plan    Billed   Due  Credit        Sent  Days waiting
        2027-01  E2 Bo Kim  PPO   1,250.00  0.00  650.00  2027-01-06            46
                 Proper tier: none (terminated 2026-11-30, recorded 2027-02-08)
                 Billed on: invoice 13, 1,250.00
                 Requested: 2027-01-06, 1,250.00 down to 600.00; 2027-02-03, 1,250.00 down to 600.00

        """,
    }
}

test "a late or closed request is noted, but doesn't count" with scenarios {
  bill = autumn_bills.map(row => row.replace("E2", "E4").replace("1250", "600"))
  asked: List<Str> = [
    "2027-01-06,E4,PPO,2026-12,600,0,",
    "2026-11-02,E1,PPO,2026-09,600,0,",
    "2026-12-31,E1,PPO,2026-10,600,0,",
    "2027-01-29,E1,PPO,2026-11,600,0,",
    "2027-01-06,E1,PPO,2026-12,600,0,2027-01-20",
    "2026-12-01,E4,PPO,2026-11,600,0,2026-12-03",
  ]
  expect run_on(
    backdated[..2] + [di_enrolled],
    bill.map(row => row[..]),
    "--chase 4",
    today: "2027-02-03",
    requests: asked,
  )
    == CommandResult {
      stdout: """
        Bills for 2026-10 to 2026-12, as of 2027-02-03
        Warning: the request at asked.csv:2 says 0.00 was due, but 600.00 is. Withdraw it, and close it.
        Warning: the request at asked.csv:3 isn't checked, as the bill for 2026-09 wasn't given.

        Assigned to a person and month  3,600.00
        Unidentified                        0.00
        Total billed                    3,600.00

        Credits about to expire                 600.00
        Other recoverable credits                 0.00
        Requested and overdue                   600.00
        Requested and waiting                     0.00
        Credits beyond the lookback limit       600.00
        Missing from coverage                     0.00
        Underbilled, or a dependent is missing    0.00

        Credits about to expire
        -----------------------
        Month    Employee    Plan  Billed   Due  Credit  Request by  Days left
        2026-12  E1 Ann Lee  PPO   600.00  0.00  600.00  2027-03-01         26
                 Proper tier: none (terminated 2026-09-18, recorded 2026-12-15)
                 Billed on: invoice 12, 600.00
                 Requested: 2027-01-06, 600.00 down to 0.00 (closed)

        Requested and overdue
        ---------------------
        Month    Employee    Plan  Billed   Due  Credit        Sent  Days waiting
        2026-11  E1 Ann Lee  PPO   600.00  0.00  600.00  2027-01-29             5
                 Proper tier: none (terminated 2026-09-18, recorded 2026-12-15)
                 Billed on: invoice 11, 600.00
                 Requested: 2027-01-29, 600.00 down to 0.00

        Credits beyond the lookback limit
        ---------------------------------
        Month    Employee    Plan  Billed   Due  Credit  Deadline was
        2026-10  E1 Ann Lee  PPO   600.00  0.00  600.00    2026-12-30
                 Proper tier: none (terminated 2026-09-18, recorded 2026-12-15)
                 Billed on: invoice 10, 600.00
                 Requested: 2026-12-31, 600.00 down to 0.00 (late)

        """,
    }
}

test "an unchecked month's requests are noted too, and a closed one isn't called late"
    with scenarios {
  bill: List<Str> = ["12,2026-12,E1,,PPO,,2026-10,600", "12,2026-12,E1,,PPO,,,5"]
  asked: List<Str> = [
    "2027-01-06,E1,PPO,2026-10,600,2,2027-01-06",
    "2027-01-06,E1,PPO,2026-10,600,1,",
    "2026-12-30,E1,PPO,2026-10,600,3,",
  ]
  lines = run_on(backdated[..2], bill, today: "2027-01-06", requests: asked).stdout.lines()
  expect lines.filter_map(line => line.strip_prefix("         ")) == [
    "Billed on: invoice 12, 600.00",
    "Requested: 2026-12-30, 600.00 down to 3.00; 2027-01-06, 600.00 down to 2.00 (closed); "
      + "2027-01-06, 600.00 down to 1.00 (late)",
    "Warning: this employee has an unidentified line, which may change this.",
  ]
}

test "--csv says how much of each credit is requested" with scenarios {
  bill = winter_bills + ["12,2026-12,E4,,PPO,,2026-12,600"]
  asked = autumn_requests[1..] + ["2027-01-06,E4,PPO,2026-12,600,0,"]
  result =
    run_on(backdated + [bo_left, di_enrolled], bill, "--csv", today: "2027-03-02", requests: asked)
  expect result.exit_code == 0 and result.stderr.contains("Withdraw")
  expect result.stdout == """
    status,month,employee,name,plan,proper_tier,billed,due,difference,deadline,source,why,requested
    requested,2026-12,E1,Ann Lee,PPO,none,600.00,0.00,600.00,2027-03-01,"invoice 12, 600.00","terminated 2026-09-18, recorded 2026-12-15",600.00
    expired,2026-12,E2,Bo Kim,PPO,none,1250.00,0.00,1250.00,2027-03-01,"invoice 12, 1,250.00","terminated 2026-11-30, recorded 2027-02-08",650.00
    correct,2026-12,E4,Di Roy,PPO,employee,600.00,600.00,0.00,2027-03-01,"invoice 12, 600.00","covered from 2026-01-01, recorded 2025-11-01",
    recoverable,2027-01,E1,Ann Lee,PPO,none,600.00,0.00,600.00,2027-04-01,"invoice 13, 600.00","terminated 2026-09-18, recorded 2026-12-15",
    "missing","2027-01","E4","Di Roy","PPO","employee","0.00","600.00","-600.00","2027-04-01","no invoice","covered from 2026-01-01, recorded 2025-11-01",""

    """
}

test "--csv only has the last column with --requests, and then on every row" with scenarios {
  with_example(() => {
    write_file("asked.csv", samples.requests_csv([]))
    plain = csv.rows(run_command("{inputs} {all_bills} --csv").stdout, ',')
    wider = csv.rows(run_command("{inputs} {all_bills} --csv --requests asked.csv").stdout, ',')
    expect wider[0] == plain[0] + ["requested"]
    expect wider[1..] == plain[1..].map(row => row + [""])
  })
}

test "--ask writes the recoverable credits, and giving them back leaves none" with scenarios {
  history = backdated + [cy_hired]
  result = run_on(history, autumn_bills, "--ask", today: "2027-01-06")
  expect result == CommandResult {
    stdout: """
      sent,employee,name,plan,coverage_month,proper_tier,billed,due,already_requested,credit,deadline,source,why,closed
      2027-01-06,E1,Ann Lee,PPO,2026-11,none,600.00,0.00,0.00,600.00,2027-01-29,"invoice 11, 600.00","terminated 2026-09-18, recorded 2026-12-15",
      2027-01-06,E1,Ann Lee,PPO,2026-12,none,600.00,0.00,0.00,600.00,2027-03-01,"invoice 12, 600.00","terminated 2026-09-18, recorded 2026-12-15",
      2027-01-06,E2,Bo Kim,PPO,2026-12,employee,1250.00,600.00,0.00,650.00,2027-03-01,"invoice 12, 1,250.00","Sam Kim dropped 2026-11-20, recorded 2027-01-04",

      """,
  }

  files: List<(Text, Text)> = [("asked.csv", result.stdout)]
  expect run_on(
    history,
    autumn_bills,
    "--requests asked.csv --ask",
    today: "2027-01-06",
    files: files,
  ) == CommandResult { stdout: ask_header }
}

test "--ask asks for the rest of a credit, and again after a request is closed" with scenarios {
  asked = autumn_requests[1..] + ["2027-01-06,E1,PPO,2027-01,600,0,2027-02-10"]
  expect run_on(backdated + [bo_left], winter_bills, "--ask", today: "2027-03-01", requests: asked)
    == CommandResult {
      stdout: """
        sent,employee,name,plan,coverage_month,proper_tier,billed,due,already_requested,credit,deadline,source,why,closed
        2027-03-01,E2,Bo Kim,PPO,2026-12,none,1250.00,0.00,650.00,600.00,2027-03-01,"invoice 12, 1,250.00","terminated 2026-11-30, recorded 2027-02-08",
        2027-03-01,E1,Ann Lee,PPO,2027-01,none,600.00,0.00,0.00,600.00,2027-04-01,"invoice 13, 600.00","terminated 2026-09-18, recorded 2026-12-15",

        """,
    }
}

test "--ask warns on standard error, and can't be used with --csv" with scenarios {
  bill = autumn_bills + [autumn_bills[0]]
  result = run_on(backdated, bill, "--ask", today: "2028-01-01")
  expect result == CommandResult {
    stdout: ask_header,
    stderr: "billcheck: warning: {repeats_warning("10", 1, "bills.csv:8")}\n",
  }

  both = run_on(backdated, bill, "--ask --csv", today: "2027-01-06")
  expect (both.exit_code, both.stdout) == (2, "")
  expect both.stderr.contains("--ask can't be used with --csv")
}

fn quoted(cell: Str) -> Text { "\"{cell.replace("\"", "\"\"")}\"" }

// Returns what --ask prints for these ids, who were billed on this plan, and what it then does
// when it's given that back.
fn ask_twice(ids: [Text], plan: Str, amounts: [Str]) -> (Text, CommandResult) {
  history = ids.map(id => ",2026-01-01,2030-01-01,{quoted(id)},,enroll,{quoted(plan)},,,")
  bill = ids.flat_map(id => {
    amounts.map(amount => "12,2026-12,{quoted(id)},,{quoted(plan)},,2026-12,{amount}")
  })

  var rules = samples.sample_rules()
  for edit rates in rules.rates {
    if rates.plan == "Dental" { rates.plan = Text(plan) }
  }

  (history_rows, bill_rows) = (history.map(row => row[..]), bill.map(row => row[..]))
  asked = run_on(history_rows, bill_rows, "--ask", "2027-01-06", rules).stdout
  flags = "--requests asked.csv --ask"
  (
    asked,
    run_on(history_rows, bill_rows, flags, "2027-01-06", rules, files: [("asked.csv", asked)]),
  )
}

test "an id or a plan that --ask marks or replaces is read back" (seed: u32) with scenarios {
  set_time_limit(120s)
  var rng = random.new(seed)
  ids = Set.of(List.filled_by(8, _ => worlds.draw_awkward_name(edit rng))).keys()
  (asked, again) = ask_twice(ids, worlds.draw_awkward_name(edit rng), ["600"])
  expect csv.rows(asked, ',').size == 1 + ids.size
  expect again == CommandResult { stdout: ask_header }
}

test "a request for more than any one line can charge is read back" with scenarios {
  (asked, again) = ask_twice(["E1"], "Dental", ["1000000000", "0.01"])
  expect csv.rows(asked, ',')[1][6] == "1000000000.01"
  expect again == CommandResult { stdout: ask_header }
}

test "a request that could be either of two employees' stops the run" with scenarios {
  expect ask_twice(["E\t1", "E\n1"], "Dental", ["600"]).1 == refused(
    "asked.csv: line 2: \"E\u{fffd}1\" could be any of 2 that differ only in a control character. "
      + "Rename them"
  )
}

// Draws a world and its requests. The scene gets the arguments that name all of their files.
fn with_drawn_requests(seed: u32, scene: fn(Case, [Plea], Str)) {
  case = worlds.draw(seed)
  var rng = random.new(seed)
  pleas = worlds.draw_pleas(edit rng, case)
  with_files(case.files, () => {
    write_file("first.csv", worlds.pleas_csv(pleas[..pleas.size / 2]))
    write_file("second.csv", worlds.pleas_csv(pleas[pleas.size / 2..]))
    scene(case, pleas, "{case.arguments} --requests first.csv --requests second.csv")
  })
}

test "requests only change --csv's status and last column, as the model says" (seed: u32)
    with scenarios {
  set_time_limit(120s)
  with_drawn_requests(seed, (case, pleas, arguments) => {
    var expected =
      csv.rows(run_command("{case.arguments} --csv").stdout, ',').map(row => row + [""])
    expected[0][12] = "requested"
    for at, verdict in case.world.verdicts(case.story) {
      cents = verdict.pending(pleas).cents
      if cents == 0 { continue }
      expected[at + 1][12] = dollars(cents)
      if cents == verdict.billed - verdict.due { expected[at + 1][0] = "requested" }
    }

    expect csv.rows(run_command("{arguments} --csv").stdout, ',') == expected
  })
}

test "the report has each overbilled cent once, where the model puts it" (seed: u32)
    with scenarios {
  set_time_limit(120s)
  with_drawn_requests(seed, (case, pleas, arguments) => {
    // Some request has often waited just this long, or a day more.
    waits = pleas.map(plea => time.days_between(plea.sent, case.world.today))
    chase = max((waits.first() else 0) - Int(seed % 2), 0)
    result = run_command("{arguments} --soon {case.soon} --chase {chase}")
    expect_sections(read_report(result.stdout), case, Asked { pleas, chase })
  })
}

test "--ask has what the model has left, and then there's nothing to ask for" (seed: u32)
    with scenarios {
  set_time_limit(120s)
  with_drawn_requests(seed, (case, pleas, arguments) => {
    expected = case.world.verdicts(case.story).filter_map(verdict => {
      Verdict { account, status, tiers, billed, due, deadline } = verdict
      cents = verdict.pending(pleas).cents
      if status != "recoverable" or cents == billed - due { return none }
      who = "{account.worker.id},{account.worker.full_name},{account.plan.title}"
      amounts = [billed, due, cents, billed - due - cents].map(each => dollars(each)).join(",")
      "{case.world.today},{who},2026-0{account.month},{tiers},{amounts},{deadline}"
    })

    asked = run_command("{arguments} --ask").stdout
    expect csv.rows(asked, ',')[1..].map(row => row[..11].join(",")) == expected

    write_file("asked.csv", asked)
    again = run_command("{arguments} --requests asked.csv --ask")
    expect (again.exit_code, again.stdout) == (0, ask_header)
    expect not again.stderr.contains("asked.csv")
  })
}

test "a few drawn worlds have credits that are wholly, partly and not requested" {
  set_time_limit(120s)
  var kinds = Set<(Text, Bool, Bool)>()
  for seed in 0..10 {
    case = worlds.draw(u32(seed))
    var rng = random.new(u32(seed))
    pleas = worlds.draw_pleas(edit rng, case)
    for verdict in case.world.verdicts(case.story).filter(found => found.is_credit()) {
      cents = verdict.pending(pleas).cents
      kinds.add((verdict.status, cents > 0, cents < verdict.billed - verdict.due))
    }
  }

  expect kinds.size == 6  // Each is both recoverable and expired.
}

test "a credit that's paid and then charged again is requested until that's closed" with scenarios {
  again: List<Str> = ["13,2027-01,E2,,PPO,,2026-12,-650", "14,2027-02,E2,,PPO,,2026-12,650"]
  bill = autumn_bills[5..] + again
  open = run_on(backdated, bill, today: "2027-02-20", requests: autumn_requests[2..])
  expect december_rows("Requested and waiting", open) == ["650.00 2027-01-06 45"]

  closed =
    run_on(backdated, bill, today: "2027-02-20", requests: [autumn_requests[2] + "2027-01-20"])
  expect december_rows("Credits about to expire", closed) == ["650.00 2027-03-01 9"]
}
