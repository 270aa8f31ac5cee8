test "amounts are read as bills write them" {
  expect parse(each("1234.5", "1,234.50", "$1,234.50")) == 1234.50
  expect parse(each("-1234.50", "-$1,234.50", "(1,234.50)", "($1234.50)")) == -1234.50
  expect parse("0") == 0
}

test "an amount is never guessed at or rounded" {
  expect parse(each("", "-", "12,50", "1234,567", "1.005", "1.5e3", "--5", "(-5)", "(5", "5 CR"))
    is none
  expect parse(each("1000000000.01", "-1000000000.01", "99999999999999999999")) is none
}

test "an amount that's shown reads back the same" (amount: Amount) {
  expect parse(show(amount)) == amount
}
