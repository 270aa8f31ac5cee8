import ./money { Amount }
import ./samples { months }

fn shares(amount: Usd, text: Str) -> List<Usd> {
  period = parse(text) else panic("not a period")
  period.list().map(each => period.share(amount, each))
}

test "a month or a range of up to 12 months is read" {
  expect parse(each("2026-11", "2026-11 to 2026-11")) == months("2026-11", "2026-11")
  expect parse("2026-11 to 2027-01") == months("2026-11", "2027-01")
  expect parse(each("0000-01 to 0000-12", "2026-02 to 2027-01", "9999-01 to 9999-12"))?.size() == 12
}

test "a range that runs backwards or is too long isn't read" {
  expect parse(each("2026-12 to 2026-11", "2027-01 to 2026-12", "2026-01 to 2027-01")) is none
}

test "a range that's worded any other way isn't read" {
  between = each(" - ", "-", " TO ", " To ", "to", "  to ", " to  ", "\u{a0}to ", " through ", ", ")
  expect parse("2026-11{between}2026-12") is none
}

test "a range needs just two whole months" {
  expect parse(each("", " to ", "2026-11 to", "2026-11 to ", " to 2026-12")) is none
  expect parse(each("2026-11 to 12", "2026-1 to 2026-12", "2026-11 to 2026-13")) is none
  expect parse(each("2026-11-01 to 2026-12-31", "2026-10 to 2026-11 to 2026-12")) is none
}

test "the earliest months get the odd cents, of a charge or a credit" {
  expect shares(-1200, "2026-11 to 2026-12") == [-600, -600]
  expect shares(100, "2026-11 to 2027-01") == [33.34, 33.33, 33.33]
  expect shares(-100.01, "2026-11 to 2027-01") == [-33.34, -33.34, -33.33]
  expect shares(-0.01, "2026-11 to 2027-01") == [-0.01, 0, 0]
}

test "shares are those that the library gives for equal weights" (amount: Amount) {
  size = each(1..=12)
  expect shares(amount, "2026-01 to 2026-{size.zero_pad(2)}")
    == Usd.units(amount.units).split_by_weights(List.filled(size, 1))
}
