// The months that a line of a bill is for, and how its amount is shared among them.
import time { YearMonth }
import ./money { Usd }

const max_months = 12

// It includes both months.
pub data Period { first: YearMonth, last: YearMonth }
  where 0 <= first.months_until(last) < max_months

// Whether the text is one month, or a month, " to " and a month that are 1 to 12 months in all.
spec fn names(text: [u8], first: YearMonth, last: YearMonth) -> Bool {
  if text.size != 18 { return YearMonth.parse(text) == first and first == last }
  YearMonth.parse(text[..7]) == first
    and text[7..11] == " to ".bytes
    and YearMonth.parse(text[11..]) == last
    and 1 <= first.months_until(last) + 1 <= 12
}

// Reads a month, such as 2026-11, or a range, such as 2026-11 to 2026-12.
pub fn parse(text: Str) -> Period? {
  claim every first: YearMonth {
    every last: YearMonth {
      (result is some(found) and found.first == first and found.last == last)
        == names(text.bytes, first, last)
    }
  }

  if YearMonth.parse(text) is some(month) { return Period { first: month, last: month } }
  (from, to) = text.cut_text(" to ")
  first = try YearMonth.parse(from)
  last = try YearMonth.parse(try to)
  if 0 <= first.months_until(last) < max_months { Period { first, last } } else { none }
}

pub Period is Shown {
  fn text(self) -> Text {
    if @first == @last { "{@first}" } else { "{@first} to {@last}" }
  }
}

pub fn Period.size(self) -> Int { @first.months_until(@last) + 1 }

pub fn Period.list(self) -> List<YearMonth> {
  claim result.size == @size() and every at, month in result { @first.months_until(month) == at }

  @first.through(@last)
}

pub spec fn Period.has(self, month: YearMonth) -> Bool { @first <= month <= @last }

// What a month gets if the cents are dealt out one at a time, starting with the first month.
pub spec fn Period.cents_for(self, cents: Int, month: YearMonth) -> Int {
  if not @has(month) { return 0 }
  dealt = (max(cents, -cents) + month.months_until(@last)) / (@first.months_until(@last) + 1)
  if cents < 0 { -dealt } else { dealt }
}

// The earliest months get any odd cents, so a credit undoes a charge for the same months exactly.
pub fn Period.share(self, amount: Usd, month: YearMonth) -> Usd {
  require @first <= month <= @last
  claim result.units == @cents_for(amount.units, month)

  odd_cents = amount.units % @size()
  extra = if @first.months_until(month) < odd_cents.abs() { odd_cents.sign() } else { 0 }
  Usd.units(amount.units / @size() + extra)
}

// No cent is lost or made up.
pub proof fn shares_add_up(months: Period, cents: Int) {
  claim months.list().sum(month => months.cents_for(cents, month)) == cents

  first_shares(months, cents, months.list())
}

proof fn first_shares(months: Period, cents: Int, done: [YearMonth]) {
  require done.size <= months.size()
  require every at, month in done { months.first.months_until(month) == at }
  decreases done.size

  spec whole = max(cents, -cents)
  spec dealt = done.size * (whole / months.size()) + min(done.size, whole % months.size())
  claim done.sum(month => months.cents_for(cents, month)) == if cents < 0 { -dealt } else { dealt }

  if not done.is_empty() { first_shares(months, cents, done[..done.size - 1]) }
}

// The harm to rule out is a month that gets more than its part, a charge that comes out of a
// credit, or a cent that's still billed after the whole charge was credited.
pub proof fn shares_are_fair(months: Period, cents: Int, a: YearMonth, b: YearMonth) {
  require months.has(a), months.has(b)
  claim months.cents_for(cents, a) <= months.cents_for(cents, b) + 1
  claim min(cents, 0) <= months.cents_for(cents, a) <= max(cents, 0)
  claim months.cents_for(cents, a) + months.cents_for(-cents, a) == 0
  claim if months.first == months.last { months.cents_for(cents, a) == cents }
}
