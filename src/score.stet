// Points, and the scores that teachers gave.

pub type Points = Decimal(2)

// The range is far beyond any marking scale, and keeps a sum of scores from overflowing.
pub type Amount = Points where -1_000_000 <= it <= 1_000_000

// A score keeps the text that it was read from, so that it can be shown exactly as it was written.
pub type Score { pub readonly written: Text, pub readonly points: Amount }
  claim parse_amount(@written) == @points

// Reads a number such as 4, 4.5 or 4,5.
pub fn parse_amount(text: Str) -> Amount? {
  // `Points.read` would take an exponent, which in a score is a typing mistake.
  if text.has('e') or text.has('E') { return none }
  Amount.of(try Points.read(text.replace(",", ".")))
}

pub fn parse(text: Str) -> Score? {
  claim (result is none) == (parse_amount(text) is none)
  claim if result is some(score) { score.written == text }

  Score { written: text, points: try parse_amount(text) }
}

// Writes a sum or a difference of scores exactly, with no more places than it needs.
pub fn exact_text(points: Points) -> Text { points.text().without_trailing_zeros() }

expect parse("4,50") == Score { written: "4,50", points: 4.5 }
expect parse("-1") == Score { written: "-1", points: -1 }
expect exact_text(40) == "40" and exact_text(4.5) == "4.5" and exact_text(0) == "0"

test "what isn't plainly a score is refused" {
  expect parse(each("", "-", "8+", "1e1", "4,5,6", "4.125", "1000000.01", "four")) is none
}

test "every amount is read back, with a decimal point or a comma" (amount: Amount) {
  (whole, hundredths) = (amount.units.abs() / 100, amount.units.abs() % 100)
  sign = if amount < 0 { "-" } else { "" }
  expect parse_amount("{sign}{whole}{each(".", ",")}{hundredths.zero_pad(2)}") == amount
  expect parse_amount(exact_text(amount)) == amount
}
