// These tests run the real main on a simulated machine, which has the files in example/.
import csv
import json
import random
import server/scenarios { CommandResult, run_command, start_command, write_file }
import ./audit
import ./model { Account, Member, Pending, Plea, Verdict, after }
import ./money { Usd }
import ./rules { Rates, Rules }
import ./samples
import ./worlds { Case, dollars }
import ./end_to_end/printed { Report, ask_header, cents_of, read_report, shown, word_at }

const example: [(Str, [u8])] = embed "../example/"
const example_rules_json: Str = embed "../example/rules.json"
pub const inputs = "--rules rules.json --history history.csv --today 2027-01-06"
pub const all_bills = "bill-2026-10.csv bill-2026-11.csv bill-2026-12.csv"

pub fn with_example(scene: fn()) {
  scenarios.run(main, autostart: false, () => {
    for (name, contents) in example { write_file(name, contents) }
    scene()
  })
}

pub fn text_of(name: Str) -> Text {
  scenarios.read_file(name) else panic("the example has this file")
}

pub fn refused(message: Str) -> CommandResult {
  CommandResult { exit_code: 2, stderr: "billcheck: {message}\n" }
}

test "the example gives its report" with scenarios {
  with_example(() => {
    expect run_command("{inputs} {all_bills}") == CommandResult { stdout: text_of("report.txt") }
  })
}

test "--soon says which credits are about to expire" with scenarios {
  with_example(() => {
    expect run_command("{inputs} {all_bills} --soon 23").stdout.contains("about to expire\n---")
    expect not run_command("{inputs} {all_bills} --soon 22").stdout.contains("about to expire\n---")
  })
}

test "bad input is refused, with the file's name" with scenarios {
  with_example(() => {
    expect run_command("{inputs} x") == refused("x: no such file or folder")
    expect run_command("{inputs} bill-2026-10.csv bill-2026-10.csv")
      == refused("bill-2026-10.csv: line 2: invoice 4410 was already read from bill-2026-10.csv")
    expect run_command(inputs).exit_code == 2

    write_file("rules.json", text_of("rules.json").replace("2026-01", "2026-11"))
    expect run_command("{inputs} {all_bills}")
      == refused("rules.json: PPO has no rates for 2026-10")

    write_file("history.csv", text_of("history.csv").replace(",,,,9", ",,,,"))
    expect run_command("{inputs} {all_bills}").stderr
      .starts_with("billcheck: history.csv: line 10: E1 isn't enrolled on 2026-11-30.")
  })
}

test "a bill can't send escapes to the terminal" with scenarios {
  with_example(() => {
    hostile = "\"9\u{1b}\n\",2026-12,E1,,PPO,\u{1b},2026-12,1\n9,2026-12,\u{1b},,PPO,,\u{1b},1\n"
    write_file("bill-2026-12.csv", text_of("bill-2026-12.csv") + hostile.repeat(2))
    for format in ["", " --csv"] {
      result = run_command("{inputs} {all_bills}{format}")
      expect result.exit_code == 0 and not result.stdout.contains("\u{1b}")
    }
  })
}

test "--csv has every month and unidentified line, and warns on standard error" with scenarios {
  with_example(() => {
    write_file("bill-2026-11.csv", text_of("bill-2026-11.csv") + "4411,2026-11,,=1+1,,,,-25\n")
    result = run_command("{inputs} bill-2026-11.csv --csv")
    rows = csv.rows(result.stdout, ',').map(cells => cells.join(","))
    expect rows.size == 6
    expect rows[1].starts_with("unchecked,2026-10,E4,Di Roy,PPO,,-600.00,,,2026-12-30,")
    expect rows[2]
      == "recoverable,2026-11,E1,Ann Lee,PPO,none,600.00,0.00,600.00,2027-01-29,"
        + "invoice 4411, 600.00 as EE,terminated 2026-09-18, recorded 2026-12-15"
    expect rows[4].starts_with("correct,2026-11,E3,Cy Fox,PPO,employee_child,1100.00,1100.00,0.00,")
    expect rows[5] == "unidentified,,,'=1+1,,,-25.00,,,,bill-2026-11.csv:6,not in the history"
    expect result.stderr
      == "billcheck: warning: an unidentified credit may already have settled some of these claims.\n"
  })
}

test "a reader that goes away ends the tool with 141" with scenarios {
  with_example(() => {
    process = start_command("{inputs} {all_bills}")
    process.close_output()
    expect process.wait_for_exit(1m) == 141
  })
}

pub fn with_files(files: [(Text, Text)], scene: fn()) {
  scenarios.run(main, autostart: false, () => {
    for (name, contents) in files { write_file(name, contents) }
    scene()
  })
}

// A verdict's cells, as far as the deadline.
fn csv_row(verdict: Verdict) -> Text {
  Verdict { account, status, tiers, billed, due, deadline } = verdict
  amounts: Text = if status == "unchecked" {
    ",{dollars(billed)},,"
  } else {
    "{tiers},{dollars(billed)},{dollars(due)},{dollars(billed - due)}"
  }

  who = "{account.worker.id},{account.worker.full_name},{account.plan.title}"
  "{status},2026-0{account.month},{who},{amounts},{deadline}"
}

// The lines that are for an account, by their bill's month and then as they were written.
fn source_of(account: Account, case: Case) -> Text {
  notes = case.world.charges.sorted_by(charge => charge.bill_month).filter_map(charge => {
    note = "invoice {charge.bill_month}, {shown(try charge.share_for(account))}"
    if charge.length == 1 { return note }
    "{note} (share of {shown(charge.cents)} for {worlds.range_of(charge)})"
  })

  if notes.is_empty() { "no invoice" } else { notes.join("; ") }
}

fn lines_warned_of(output: Str) -> Set<(Int, Text)> {
  warnings = output.lines().filter(line => line.contains("of the history is ignored"))
  Set.of(warnings.filter_map(line => {
    number = line.words().filter_map(word => word.to_int())[0]
    (plan, _) = (line.cut_text("ignored for ").1 else "").cut(',')
    (number, Text(plan))
  }))
}

test "the whole check matches a day-by-day model" (seed: u32) with scenarios {
  set_time_limit(120s)
  case = worlds.draw(seed)
  with_files(case.files, () => {
    result = run_command("{case.arguments} --csv")
    expect result.exit_code == 0
    expect lines_warned_of(result.stderr) == Set.of(case.ignored_lines)

    rows = copy csv.rows(result.stdout, ',')[1..]
    expect rows.filter(row => row[0] != "unidentified").map(row => row[..11].join(","))
      == case.world.verdicts(case.story).map(v => "{csv_row(v)},{source_of(v.account, case)}")

    charges = case.world.charges
    expect rows.filter(row => row[0] == "unidentified").map(row => cents_of(row[6])).sorted()
      == charges.filter(charge => charge.account is none).map(charge => charge.cents).sorted()
    expect rows.sum(row => cents_of(row[6])) == charges.sum(charge => charge.cents)
  })
}

// Whether a part of a note is true, both on the day that it gives and at the end of the month.
fn is_true(note: Str, account: Account, case: Case) -> Bool {
  Case { story, world, .. } = case
  member = Member.all.first_where(m => note.lower_ascii().contains(m.name)) else Member.employee
  month_end = samples.month("2026-0{account.month}").last_day()
  if story.covers(member, month_end, account, world.rules) != note.contains("covered from") {
    return false
  }

  if not note.contains("covered") { return true }
  start = note.words().filter_map(word => Date.parse(word.trim_suffix(",")))[0]
  story.covers(member, start, account, world.rules)
    and not story.covers(member, after(start, -1), account, world.rules)
}

test "each note is true of who the model says is covered" (seed: u32) with scenarios {
  set_time_limit(120s)
  case = worlds.draw(seed)
  with_files(case.files, () => {
    result = run_command("{case.arguments} --csv")
    expect result.exit_code == 0

    rows = csv.rows(result.stdout, ',')
    for at, verdict in case.world.verdicts(case.story) {
      notes = rows[at + 1][11].split_text("; ").map(note => Text(note))
      expect notes.filter(note => not is_true(note, verdict.account, case)) == []
      expect Set.of(notes).size == notes.size
    }
  })
}

test "a few drawn worlds have every status, and each awkward kind of history and bill" {
  set_time_limit(120s)
  cases = List.filled_by(20, seed => worlds.draw(u32(seed)))
  statuses = cases.flat_map(case => case.world.verdicts(case.story).map(verdict => verdict.status))
  expect Set.of(statuses) == Set.of(audit.Status.all.map(status => Text(status.name)))
  expect cases.any(case => not case.ignored_lines.is_empty())
  expect cases.any(case => case.story.has_renewal())
  expect cases.any(case => case.world.charges.any(charge => charge.cents % charge.length < 0))
  expect cases.any(case => {
    times =
      case.world.events.map(event => (event.worker, event.member, event.effective, event.recorded))
    Set.of(times).size < times.size
  })
}

// The report's sections of findings, in order. This is kept apart from the program's own list.
table Heading | title: Str {
  expiring    | "Credits about to expire"
  recoverable | "Other recoverable credits"
  overdue     | "Requested and overdue"
  waiting     | "Requested and waiting"
  expired     | "Credits beyond the lookback limit"
  missing     | "Missing from coverage"
  underbilled | "Underbilled, or a dependent is missing"
  settled     | "Settled by a correction"
  unchecked   | "Not checked, as the month's bill wasn't given"
}

fn Heading.is_of_requests(self) -> Bool { self is :overdue | :waiting }

fn Heading.is_of_credits(self) -> Bool {
  @is_of_requests() or self is :expiring | :recoverable | :expired
}

fn Heading.has_total(self) -> Bool { @is_of_credits() or self is :missing | :underbilled }

// The sum of the credits or shortfalls that are printed under a heading.
fn printed_sum(report: Report, heading: Heading) -> Int {
  report.rows_under(heading.title).sum(row => {
    [_month, _id, _first_name, _last_name, _plan, _billed, _due, amount, ..] =
      row.words().list() else panic("the row is too short")
    cents_of(amount)
  })
}

// The requests that were given, and the days after which one is overdue.
data Asked { pleas: List<Plea>, chase: Int }

// Returns a verdict's rows, each with its heading. A partly requested credit has two.
fn report_rows(verdict: Verdict, case: Case, asked: Asked?) -> List<(Heading, Text)> {
  Verdict { account, status, billed, due, deadline, .. } = verdict
  today = case.world.today
  who = "{account.worker.id} {account.worker.full_name} {account.plan.title}"
  start = "2026-0{account.month} {who} {shown(billed)}"
  var rows = List<(Heading, Text)>(), rest = (billed - due).abs()
  if asked is some(Asked { pleas, chase })
      and verdict.pending(pleas) is Pending { cents, since: some(since) } {
    days = time.days_between(since, today)
    heading: Heading = if days > chase { :overdue } else { :waiting }
    rows.push((heading, "{start} {shown(due)} {shown(cents)} {since} {days}"))
    rest -= cents
    if rest == 0 { return rows }
  }

  days_left = time.days_between(today, deadline)
  amounts = "{start} {shown(due)} {shown(rest)}"
  match status[..] {
    "recoverable" if days_left <= case.soon =>
      rows.push((:expiring, "{amounts} {deadline} {days_left}"))
    "recoverable" => rows.push((:recoverable, "{amounts} {deadline} {days_left}"))
    "expired" => rows.push((:expired, "{amounts} {deadline}"))
    "missing" => rows.push((:missing, amounts))
    "underbilled" => rows.push((:underbilled, amounts))
    "settled" => rows.push((:settled, "{start} {shown(due)}"))
    "unchecked" => rows.push((:unchecked, "{start} {deadline}"))
    else => {}
  }

  rows
}

// Checks that each section has the model's rows, that the summary has their sums, and that the
// credits come to what was overbilled.
fn expect_sections(report: Report, case: Case, asked: Asked?) {
  verdicts = case.world.verdicts(case.story)
  expected = verdicts.flat_map(verdict => report_rows(verdict, case, asked))
  headings = Heading.all.filter(heading => asked is not none or not heading.is_of_requests())
  for heading in headings {
    expect report.rows_under(heading.title)
      == expected.filter(((under, _)) => under == heading).map(((_, row)) => row)
  }

  expect report.sections.all(section => {
    section.title == "Unidentified" or headings.any(heading => heading.title == section.title)
  })

  expect report.summary == headings
    .filter(heading => heading.has_total())
    .map(heading => { "{heading.title} {shown(printed_sum(report, heading))}" })

  expect headings
      .filter(heading => heading.is_of_credits())
      .sum(heading => printed_sum(report, heading))
    == verdicts.filter(v => v.is_credit()).sum(v => v.billed - v.due)
}

test "the printed report lists each month once, and its totals are its sections' sums" (seed: u32)
    with scenarios {
  set_time_limit(120s)
  case = worlds.draw(seed)
  with_files(case.files, () => {
    result = run_command("{case.arguments} --soon {case.soon}")
    expect result.exit_code == 0
    expect lines_warned_of(result.stdout) == Set.of(case.ignored_lines)

    report = read_report(result.stdout)
    expect_sections(report, case, none)

    // Cells may be blank here, but only the place and the amount have a dot.
    unidentified = report.rows_under("Unidentified")
      .map(row => cents_of(row.words().filter(word => word.contains("."))[1]))
    charges = case.world.charges
    expect unidentified.sorted()
      == charges.filter(charge => charge.account is none).map(charge => charge.cents).sorted()
    total = charges.sum(charge => charge.cents)
    expect report.totals == [
      "Assigned to a person and month {shown(total - unidentified.sum())}",
      "Unidentified {shown(unidentified.sum())}",
      "Total billed {shown(total)}",
    ]
    expect result.stdout.contains("Warning: an unidentified credit")
      == unidentified.any(cents => cents < 0)
  })
}

test "a credit whose deadline is after the year 9999 is recoverable, and never about to expire"
    with scenarios {
  with_example(() => {
    write_file("rules.json", text_of("rules.json").replace(`"days": 60`, `"days": 9999999`))
    report = read_report(run_command("{inputs} bill-2026-10.csv --soon 99999999").stdout)
    expect report.rows_under("Other recoverable credits")
      == ["2026-10 E1 Ann Lee PPO 600.00 0.00 600.00", "2026-10 E4 Di Roy PPO 600.00 0.00 600.00"]
  })
}

test "a name with a line break in it doesn't push a credit out of its section" with scenarios {
  with_example(() => {
    write_file("history.csv", text_of("history.csv").replace("Ann Lee", "\"Ann\nLee\""))
    report = read_report(run_command("{inputs} bill-2026-10.csv").stdout)
    expect report.rows_under("Credits beyond the lookback limit").map(row => word_at(row, 1))
      == ["E1", "E4"]
  })
}

pub fn example_rules() -> Rules {
  rules.parse(example_rules_json) catch e { panic("{e.message}") }
}

// The example's rules with a second plan, which costs this much for an employee alone.
pub fn with_hmo(rate: Usd = 400) -> Rules {
  var rules = example_rules()
  rules.rates.push(Rates {
    ..rules.rates[0],
    plan: "HMO",
    employee: rate,
    employee_spouse: rate * 2,
    employee_children: rate * 2 - 100,
    family: rate * 3,
  })

  rules
}

// Runs the tool once, with these rows as history.csv and bills.csv. Any `requests` are given to it
// as asked.csv, and `flags` may name the other `files`.
pub fn run_on(
  history: [Str],
  bill: [Str],
  flags: Str = "",
  today: Str = "2027-02-10",
  rules: Rules = example_rules(),
  requests: [Str]? = none,
  files: [(Text, Text)] = [],
) -> CommandResult {
  var result = CommandResult {}
  with_files(files, () => {
    write_file("rules.json", json.encode(rules))
    write_file("history.csv", samples.history_csv(history))
    write_file("bills.csv", samples.bill_csv(bill))
    var arguments = "bills.csv --rules rules.json --history history.csv --today {today}"
    if requests is some(rows) {
      write_file("asked.csv", samples.requests_csv(rows))
      arguments.add(" --requests asked.csv")
    }

    result = run_command("{arguments} {flags}")
  })

  result
}

// Draws a world and its requests. The scene gets the arguments that name all of their files.
fn with_drawn_requests(seed: u32, scene: fn(Case, [Plea], Str)) {
  case = worlds.draw(seed)
  var rng = random.new(seed)
  pleas = worlds.draw_pleas(edit rng, case)
  with_files(case.files, () => {
    write_file("first.csv", worlds.pleas_csv(pleas[..pleas.size / 2]))
    write_file("second.csv", worlds.pleas_csv(pleas[pleas.size / 2..]))
    scene(case, pleas, "{case.arguments} --requests first.csv --requests second.csv")
  })
}

test "requests only change --csv's status and last column, as the model says" (seed: u32)
    with scenarios {
  set_time_limit(120s)
  with_drawn_requests(seed, (case, pleas, arguments) => {
    var expected =
      csv.rows(run_command("{case.arguments} --csv").stdout, ',').map(row => row + [""])
    expected[0][12] = "requested"
    for at, verdict in case.world.verdicts(case.story) {
      cents = verdict.pending(pleas).cents
      if cents == 0 { continue }
      expected[at + 1][12] = dollars(cents)
      if cents == verdict.billed - verdict.due { expected[at + 1][0] = "requested" }
    }

    expect csv.rows(run_command("{arguments} --csv").stdout, ',') == expected
  })
}

test "the report has each overbilled cent once, where the model puts it" (seed: u32)
    with scenarios {
  set_time_limit(120s)
  with_drawn_requests(seed, (case, pleas, arguments) => {
    // Some request has often waited just this long, or a day more.
    waits = pleas.map(plea => time.days_between(plea.sent, case.world.today))
    chase = max((waits.first() else 0) - Int(seed % 2), 0)
    result = run_command("{arguments} --soon {case.soon} --chase {chase}")
    expect_sections(read_report(result.stdout), case, Asked { pleas, chase })
  })
}

test "--ask has what the model has left, and then there's nothing to ask for" (seed: u32)
    with scenarios {
  set_time_limit(120s)
  with_drawn_requests(seed, (case, pleas, arguments) => {
    expected = case.world.verdicts(case.story).filter_map(verdict => {
      Verdict { account, status, tiers, billed, due, deadline } = verdict
      cents = verdict.pending(pleas).cents
      if status != "recoverable" or cents == billed - due { return none }
      who = "{account.worker.id},{account.worker.full_name},{account.plan.title}"
      amounts = [billed, due, cents, billed - due - cents].map(each => dollars(each)).join(",")
      "{case.world.today},{who},2026-0{account.month},{tiers},{amounts},{deadline}"
    })

    asked = run_command("{arguments} --ask").stdout
    expect csv.rows(asked, ',')[1..].map(row => row[..11].join(",")) == expected

    write_file("asked.csv", asked)
    again = run_command("{arguments} --requests asked.csv --ask")
    expect (again.exit_code, again.stdout) == (0, ask_header)
    expect not again.stderr.contains("asked.csv")
  })
}

test "a few drawn worlds have credits that are wholly, partly and not requested" {
  set_time_limit(120s)
  var kinds = Set<(Text, Bool, Bool)>()
  for seed in 0..10 {
    case = worlds.draw(u32(seed))
    var rng = random.new(u32(seed))
    pleas = worlds.draw_pleas(edit rng, case)
    for verdict in case.world.verdicts(case.story).filter(found => found.is_credit()) {
      cents = verdict.pending(pleas).cents
      kinds.add((verdict.status, cents > 0, cents < verdict.billed - verdict.due))
    }
  }

  expect kinds.size == 6  // Each is both recoverable and expired.
}
