// The months that a line of a bill is for, and how its amount is shared among them.
import time { YearMonth }
import ./money { Usd }

const max_months = 12

// It includes both months.
pub data Period { first: YearMonth, last: YearMonth }
  where 0 <= first.months_until(last) < max_months

// Reads a month, such as 2026-11, or a range, such as 2026-11 to 2026-12.
pub fn parse(text: Str) -> Period? {
  if YearMonth.parse(text) is some(month) { return Period { first: month, last: month } }
  (from, to) = text.cut_text(" to ")
  first = try YearMonth.parse(from)
  last = try YearMonth.parse(try to)
  if 0 <= first.months_until(last) < max_months { Period { first, last } } else { none }
}

pub Period is Shown {
  fn text(self) -> Text {
    if @first == @last { "{@first}" } else { "{@first} to {@last}" }
  }
}

pub fn Period.size(self) -> Int { @first.months_until(@last) + 1 }

pub spec fn Period.has(self, month: YearMonth) -> Bool { @first <= month <= @last }

// What a month gets if the cents are dealt out one at a time, starting with the first month.
pub spec fn Period.cents_for(self, cents: Int, month: YearMonth) -> Int {
  if not @has(month) { return 0 }
  dealt = (max(cents, -cents) + month.months_until(@last)) / (@first.months_until(@last) + 1)
  if cents < 0 { -dealt } else { dealt }
}

// The earliest months get any odd cents, so a credit undoes a charge for the same months exactly.
pub fn Period.share(self, amount: Usd, month: YearMonth) -> Usd {
  require @first <= month <= @last
  claim result.units == @cents_for(amount.units, month)

  odd_cents = amount.units % @size()
  extra = if @first.months_until(month) < odd_cents.abs() { odd_cents.sign() } else { 0 }
  Usd.units(amount.units / @size() + extra)
}
