// Compares the whole command with the day-by-day model, on drawn worlds.
import csv
import random
import time { Date }
import server/scenarios { run_command, write_file }
import ../audit
import ../main { with_files }
import ../model { Account, Member, Pending, Plea, Verdict, after }
import ../samples
import ../worlds { Case, dollars }
import ./printed { Report, ask_header, cents_of, read_report, shown }

// A verdict's cells, as far as the deadline.
fn csv_row(verdict: Verdict) -> Text {
  Verdict { account, status, tiers, billed, due, deadline } = verdict
  amounts: Text = if status == "unchecked" {
    ",{dollars(billed)},,"
  } else {
    "{tiers},{dollars(billed)},{dollars(due)},{dollars(billed - due)}"
  }

  who = "{account.worker.id},{account.worker.full_name},{account.plan.title}"
  "{status},2026-0{account.month},{who},{amounts},{deadline}"
}

// The lines that are for an account, by their bill's month and then as they were written.
fn source_of(account: Account, case: Case) -> Text {
  notes = case.world.charges.sorted_by(charge => charge.bill_month).filter_map(charge => {
    note = "invoice {charge.bill_month}, {shown(try charge.share_for(account))}"
    if charge.length == 1 { return note }
    "{note} (share of {shown(charge.cents)} for {worlds.range_of(charge)})"
  })

  if notes.is_empty() { "no invoice" } else { notes.join("; ") }
}

fn lines_warned_of(output: Str) -> Set<(Int, Text)> {
  warnings = output.lines().filter(line => line.contains("of the history is ignored"))
  Set.of(warnings.filter_map(line => {
    number = line.words().filter_map(word => word.to_int())[0]
    (plan, _) = (line.cut_text("ignored for ").1 else "").cut(',')
    (number, Text(plan))
  }))
}

test "the whole check matches a day-by-day model" (seed: u32) with scenarios {
  set_time_limit(120s)
  case = worlds.draw(seed)
  with_files(case.files, () => {
    result = run_command("{case.arguments} --csv")
    expect result.exit_code == 0
    expect lines_warned_of(result.stderr) == Set.of(case.ignored_lines)

    rows = copy csv.rows(result.stdout, ',')[1..]
    expect rows.filter(row => row[0] != "unidentified").map(row => row[..11].join(","))
      == case.world.verdicts(case.story).map(v => "{csv_row(v)},{source_of(v.account, case)}")

    charges = case.world.charges
    expect rows.filter(row => row[0] == "unidentified").map(row => cents_of(row[6])).sorted()
      == charges.filter(charge => charge.account is none).map(charge => charge.cents).sorted()
    expect rows.sum(row => cents_of(row[6])) == charges.sum(charge => charge.cents)
  })
}

// Whether a part of a note is true, both on the day that it gives and at the end of the month.
fn is_true(note: Str, account: Account, case: Case) -> Bool {
  Case { story, world, .. } = case
  member = Member.all.first_where(m => note.lower_ascii().contains(m.name)) else Member.employee
  month_end = samples.month("2026-0{account.month}").last_day()
  if story.covers(member, month_end, account, world.rules) != note.contains("covered from") {
    return false
  }

  if not note.contains("covered") { return true }
  start = note.words().filter_map(word => Date.parse(word.trim_suffix(",")))[0]
  story.covers(member, start, account, world.rules)
    and not story.covers(member, after(start, -1), account, world.rules)
}

test "each note is true of who the model says is covered" (seed: u32) with scenarios {
  set_time_limit(120s)
  case = worlds.draw(seed)
  with_files(case.files, () => {
    result = run_command("{case.arguments} --csv")
    expect result.exit_code == 0

    rows = csv.rows(result.stdout, ',')
    for at, verdict in case.world.verdicts(case.story) {
      notes = rows[at + 1][11].split_text("; ").map(note => Text(note))
      expect notes.filter(note => not is_true(note, verdict.account, case)) == []
      expect Set.of(notes).size == notes.size
    }
  })
}

// The report's sections of findings, in order. This is kept apart from the program's own list.
table Heading | title: Str {
  expiring    | "Credits about to expire"
  recoverable | "Other recoverable credits"
  overdue     | "Requested and overdue"
  waiting     | "Requested and waiting"
  expired     | "Credits beyond the lookback limit"
  missing     | "Missing from coverage"
  underbilled | "Underbilled, or a dependent is missing"
  settled     | "Settled by a correction"
  unchecked   | "Not checked, as the month's bill wasn't given"
}

fn Heading.is_of_requests(self) -> Bool { self is :overdue | :waiting }

fn Heading.is_of_credits(self) -> Bool {
  @is_of_requests() or self is :expiring | :recoverable | :expired
}

fn Heading.has_total(self) -> Bool { @is_of_credits() or self is :missing | :underbilled }

// The sum of the credits or shortfalls that are printed under a heading.
fn printed_sum(report: Report, heading: Heading) -> Int {
  report.rows_under(heading.title).sum(row => {
    [_month, _id, _first_name, _last_name, _plan, _billed, _due, amount, ..] =
      row.words().list() else panic("the row is too short")
    cents_of(amount)
  })
}

// The requests that were given, and the days after which one is overdue.
data Asked { pleas: List<Plea>, chase: Int }

// Returns a verdict's rows, each with its heading. A partly requested credit has two.
fn report_rows(verdict: Verdict, case: Case, asked: Asked?) -> List<(Heading, Text)> {
  Verdict { account, status, billed, due, deadline, .. } = verdict
  today = case.world.today
  who = "{account.worker.id} {account.worker.full_name} {account.plan.title}"
  start = "2026-0{account.month} {who} {shown(billed)}"
  var rows = List<(Heading, Text)>(), rest = (billed - due).abs()
  if asked is some(Asked { pleas, chase })
      and verdict.pending(pleas) is Pending { cents, since: some(since) } {
    days = time.days_between(since, today)
    heading: Heading = if days > chase { :overdue } else { :waiting }
    rows.push((heading, "{start} {shown(due)} {shown(cents)} {since} {days}"))
    rest -= cents
    if rest == 0 { return rows }
  }

  days_left = time.days_between(today, deadline)
  amounts = "{start} {shown(due)} {shown(rest)}"
  match status[..] {
    "recoverable" if days_left <= case.soon =>
      rows.push((:expiring, "{amounts} {deadline} {days_left}"))
    "recoverable" => rows.push((:recoverable, "{amounts} {deadline} {days_left}"))
    "expired" => rows.push((:expired, "{amounts} {deadline}"))
    "missing" => rows.push((:missing, amounts))
    "underbilled" => rows.push((:underbilled, amounts))
    "settled" => rows.push((:settled, "{start} {shown(due)}"))
    "unchecked" => rows.push((:unchecked, "{start} {deadline}"))
    else => {}
  }

  rows
}

// Checks that each section has the model's rows, that the summary has their sums, and that the
// credits come to what was overbilled.
fn expect_sections(report: Report, case: Case, asked: Asked?) {
  verdicts = case.world.verdicts(case.story)
  expected = verdicts.flat_map(verdict => report_rows(verdict, case, asked))
  headings = Heading.all.filter(heading => asked is not none or not heading.is_of_requests())
  for heading in headings {
    expect report.rows_under(heading.title)
      == expected.filter(((under, _)) => under == heading).map(((_, row)) => row)
  }

  expect report.sections.all(section => {
    section.title == "Unidentified" or headings.any(heading => heading.title == section.title)
  })

  expect report.summary == headings
    .filter(heading => heading.has_total())
    .map(heading => { "{heading.title} {shown(printed_sum(report, heading))}" })

  expect headings
      .filter(heading => heading.is_of_credits())
      .sum(heading => printed_sum(report, heading))
    == verdicts.filter(v => v.is_credit()).sum(v => v.billed - v.due)
}

test "the printed report lists each month once, and its totals are its sections' sums" (seed: u32)
    with scenarios {
  set_time_limit(120s)
  case = worlds.draw(seed)
  with_files(case.files, () => {
    result = run_command("{case.arguments} --soon {case.soon}")
    expect result.exit_code == 0
    expect lines_warned_of(result.stdout) == Set.of(case.ignored_lines)

    report = read_report(result.stdout)
    expect_sections(report, case, none)

    // Cells may be blank here, but only the place and the amount have a dot.
    unidentified = report.rows_under("Unidentified")
      .map(row => cents_of(row.words().filter(word => word.contains("."))[1]))
    charges = case.world.charges
    expect unidentified.sorted()
      == charges.filter(charge => charge.account is none).map(charge => charge.cents).sorted()
    total = charges.sum(charge => charge.cents)
    expect report.totals == [
      "Assigned to a person and month {shown(total - unidentified.sum())}",
      "Unidentified {shown(unidentified.sum())}",
      "Total billed {shown(total)}",
    ]
    expect result.stdout.contains("Warning: an unidentified credit")
      == unidentified.any(cents => cents < 0)
  })
}

// Draws a world and its requests. The scene gets the arguments that name all of their files.
fn with_drawn_requests(seed: u32, scene: fn(Case, [Plea], Str)) {
  case = worlds.draw(seed)
  var rng = random.new(seed)
  pleas = worlds.draw_pleas(edit rng, case)
  with_files(case.files, () => {
    write_file("first.csv", worlds.pleas_csv(pleas[..pleas.size / 2]))
    write_file("second.csv", worlds.pleas_csv(pleas[pleas.size / 2..]))
    scene(case, pleas, "{case.arguments} --requests first.csv --requests second.csv")
  })
}

test "requests only change --csv's status and last column, as the model says" (seed: u32)
    with scenarios {
  set_time_limit(120s)
  with_drawn_requests(seed, (case, pleas, arguments) => {
    var expected =
      csv.rows(run_command("{case.arguments} --csv").stdout, ',').map(row => row + [""])
    expected[0][12] = "requested"
    for at, verdict in case.world.verdicts(case.story) {
      cents = verdict.pending(pleas).cents
      if cents == 0 { continue }
      expected[at + 1][12] = dollars(cents)
      if cents == verdict.billed - verdict.due { expected[at + 1][0] = "requested" }
    }

    expect csv.rows(run_command("{arguments} --csv").stdout, ',') == expected
  })
}

test "the report has each overbilled cent once, where the model puts it" (seed: u32)
    with scenarios {
  set_time_limit(120s)
  with_drawn_requests(seed, (case, pleas, arguments) => {
    // Some request has often waited just this long, or a day more.
    waits = pleas.map(plea => time.days_between(plea.sent, case.world.today))
    chase = max((waits.first() else 0) - Int(seed % 2), 0)
    result = run_command("{arguments} --soon {case.soon} --chase {chase}")
    expect_sections(read_report(result.stdout), case, Asked { pleas, chase })
  })
}

test "--ask has what the model has left, and then there's nothing to ask for" (seed: u32)
    with scenarios {
  set_time_limit(120s)
  with_drawn_requests(seed, (case, pleas, arguments) => {
    expected = case.world.verdicts(case.story).filter_map(verdict => {
      Verdict { account, status, tiers, billed, due, deadline } = verdict
      cents = verdict.pending(pleas).cents
      if status != "recoverable" or cents == billed - due { return none }
      who = "{account.worker.id},{account.worker.full_name},{account.plan.title}"
      amounts = [billed, due, cents, billed - due - cents].map(each => dollars(each)).join(",")
      "{case.world.today},{who},2026-0{account.month},{tiers},{amounts},{deadline}"
    })

    asked = run_command("{arguments} --ask").stdout
    expect csv.rows(asked, ',')[1..].map(row => row[..11].join(",")) == expected

    write_file("asked.csv", asked)
    again = run_command("{arguments} --requests asked.csv --ask")
    expect (again.exit_code, again.stdout) == (0, ask_header)
    expect not again.stderr.contains("asked.csv")
  })
}

test "a few drawn worlds have every status, and each awkward kind of history and bill" {
  set_time_limit(120s)
  cases = List.filled_by(20, seed => worlds.draw(u32(seed)))
  statuses = cases.flat_map(case => case.world.verdicts(case.story).map(verdict => verdict.status))
  expect Set.of(statuses) == Set.of(audit.Status.all.map(status => Text(status.name)))
  expect cases.any(case => not case.ignored_lines.is_empty())
  expect cases.any(case => case.story.has_renewal())
  expect cases.any(case => case.world.charges.any(charge => charge.cents % charge.length < 0))
  expect cases.any(case => {
    times =
      case.world.events.map(event => (event.worker, event.member, event.effective, event.recorded))
    Set.of(times).size < times.size
  })
}

test "a few drawn worlds have credits that are wholly, partly and not requested" {
  set_time_limit(120s)
  var kinds = Set<(Text, Bool, Bool)>()
  for seed in 0..10 {
    case = worlds.draw(u32(seed))
    var rng = random.new(u32(seed))
    pleas = worlds.draw_pleas(edit rng, case)
    for verdict in case.world.verdicts(case.story).filter(found => found.is_credit()) {
      cents = verdict.pending(pleas).cents
      kinds.add((verdict.status, cents > 0, cents < verdict.billed - verdict.due))
    }
  }

  expect kinds.size == 6  // Each is both recoverable and expired.
}
