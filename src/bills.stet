// The insurer's bills, as they were written.
import csv
import time { YearMonth }
import ./money { Amount }
import ./sheet { BadInput }

// A charge, or if it's negative, a credit. Who and what it's for is kept as text, since a line
// that can't be identified still has to be counted.
pub data Line {
  file: Text,
  line_number: Int,
  invoice: Text,
  bill_month: YearMonth,
  employee: Text,
  name: Text,
  plan: Text,
  tier: Text,
  coverage_month: Text,
  amount: Amount,
}

pub fn Line.place(self) -> Text { "{@file}:{@line_number}" }

pub type Bills { pub readonly lines: List<Line> = [], files_by_invoice: Map<Text, Text> = Map() }
  claim has_one_month_each(@lines)
  claim every line in @lines { @files_by_invoice.has(line.invoice) }

// An invoice has one bill month.
spec fn has_one_month_each(lines: [Line]) -> Bool {
  every a in lines {
    every b in lines { a.invoice != b.invoice or a.bill_month == b.bill_month }
  }
}

data Cells {
  invoice: Invoice,
  bill_month: YearMonth,
  employee: Text,
  name: Text = "",
  plan: Text,
  tier: Text = "",
  coverage_month: Text,
  amount: Text,
}

Cells is csv.Csv

type Invoice = Text where not it.is_empty(), "can't be blank"

pub fn Bills.new() -> Bills { Bills {} }

// Adds a file's lines. An invoice that an earlier file had is refused, because counting it again
// would make everyone on it look overbilled.
pub fn Bills.add_file(edit self, file: Str, text: Str) {
  // The file's lines are added once, and those of earlier files are kept.
  claim @lines == if succeeds { old @lines + read_lines(file, text) } else { old @lines }

  lines = read_lines(file, text)
  for line in lines {
    if @files_by_invoice.get(line.invoice) is some(earlier) {
      fail sheet.bad_line(
        line.line_number,
        "invoice {line.invoice} was already read from {earlier}",
      )
    }
  }

  refuse_second_month(lines)
  for line in lines { @files_by_invoice[line.invoice] = file }
  @lines.append(lines)
}

// A mistyped month would count as billed, and everyone else would be missing from it.
fn refuse_second_month(lines: [Line]) {
  claim succeeds == has_one_month_each(lines)

  var months = Map<Str, YearMonth>()
  for at, line in lines {
    invariant every done in lines[..at] { months.get(done.invoice) == done.bill_month }
    invariant every invoice, month in months {
      any done in lines[..at] { done.invoice == invoice and done.bill_month == month }
    }

    first = months.get_or_insert(line.invoice, line.bill_month)
    if line.bill_month != first {
      fail sheet.bad_line(
        line.line_number,
        "invoice {line.invoice} has the bill month {line.bill_month} here, but began with {first}. "
          + "Correct the wrong one, or give each month its own invoice number",
      )
    }
  }
}

// Whether this month's own bill was given.
pub spec fn Bills.has_bill_for(self, month: YearMonth) -> Bool {
  any line in @lines { line.bill_month == month }
}

pub fn Bills.months(self) -> Set<YearMonth> {
  claim every month: YearMonth { result.has(month) == @has_bill_for(month) }

  Set.of(@lines.map(line => line.bill_month))
}

// Whether an earlier line of its invoice has the same amount, and the same cells as written.
pub spec fn Bills.is_repeat(self, at: Int) -> Bool {
  line = @lines.get(at) else return false
  any earlier in @lines[..at] {
    earlier.invoice == line.invoice
      and earlier.amount == line.amount
      and earlier.employee == line.employee
      and earlier.name == line.name
      and earlier.plan == line.plan
      and earlier.tier == line.tier
      and earlier.coverage_month == line.coverage_month
  }
}

// Returns the positions of the repeats, which may be double charges or may have been pasted twice.
pub fn Bills.repeats(self) -> List<Int> {
  claim result == range_list(0, @lines.size).filter(at => @is_repeat(at))

  var seen = Set<Wording>(), repeats = List<Int>()
  for at, line in @lines {
    invariant repeats == range_list(0, at).filter(done => @is_repeat(done))
    invariant every wording: Wording {
      seen.has(wording) == @lines[..at].any(done => done.wording() == wording)
    }

    if not seen.add(line.wording()) { repeats.push(at) }
  }

  repeats
}

type Wording = (Str, Str, Str, Str, Str, Str, Int)

fn Line.wording(self) -> Wording {
  (@invoice, @employee, @name, @plan, @tier, @coverage_month, @amount.units)
}

fn read_lines(file: Str, text: Str) -> List<Line> {
  var lines = List<Line>()
  for row in take sheet.rows<Cells>(text, ["name", "tier"]) {
    Cells { invoice, bill_month, employee, name, plan, tier, coverage_month, amount } = row.cells
    lines.push(Line {
      file,
      line_number: row.line_number,
      invoice,
      bill_month,
      employee,
      name,
      plan,
      tier,
      coverage_month,
      amount: money.parse(amount) else fail sheet.bad_line(
        row.line_number,
        "the amount \"{amount}\" isn't dollars and cents, of at most a billion dollars",
      ),
    })
  }

  if lines.is_empty() { fail BadInput { message: "the bill has no lines" } }
  lines
}
