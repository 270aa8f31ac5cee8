// Exact amounts of money, and how they're written.

pub type Usd = Decimal(2)

// One line of a bill. The range keeps the total of all the lines far from overflowing.
pub type Amount = Usd where -1_000_000_000 <= it <= 1_000_000_000

// Reads an amount as bills write it, such as 1234.5, -$1,234.50 or ($1,234.50).
pub fn parse(text: Str) -> Amount? { Amount.of(try parse_sum(text)) }

// The same for a sum of lines, which may be more than any one of them can be.
pub fn parse_sum(text: Str) -> Usd? {
  (is_credit, unsigned) = split_sign(text)
  (dollars, cents) = unsigned.trim_prefix("$").cut('.')
  if not is_whole_number(dollars) { return none }
  if cents is some(digits) and not is_digits(digits) { return none }

  size = try Usd.read("{dollars.replace(",", "")}.{cents else "0"}")
  if is_credit { -size } else { size }
}

pub fn show(amount: Usd) -> Text { amount.text().with_commas() }

// Returns whether the text is marked as negative, and the text without that mark.
fn split_sign(text: Str) -> (Bool, Str) {
  if text.strip_prefix("(")?.strip_suffix(")") is some(inside) { return (true, inside) }
  if text.strip_prefix("-") is some(rest) { return (true, rest) }
  (false, text)
}

// Commas have to separate thousands, so that a decimal comma, as in 12,50, isn't read as 1250.
fn is_whole_number(text: Str) -> Bool {
  (first, some(rest)) = text.cut(',') else return is_digits(text)
  is_digits(first) and first.size <= 3 and rest.split(',').all(g => g.size == 3 and is_digits(g))
}

fn is_digits(text: Str) -> Bool { not text.is_empty() and text.bytes.all(b => b.is_digit()) }
