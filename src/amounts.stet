// Decimal numbers as whole counts of their smallest unit. The contract chooses the number of
// decimals at run time, so this can't be a Decimal type.

pub type Decimals = Int where 0 <= it <= 18  // An Int has room for no more.

// Every Int but the lowest, so that any amount can be negated.
pub type Units = Int where it >= -0x7fff_ffff_ffff_ffff

fn is_digits(text: Str) -> Bool {
  not text.is_empty() and text.bytes.all(byte => byte.is_digit())
}

// Reads a number such as -1234.50. Returns none for anything that would have to be rounded or
// guessed at, such as 0.005 with two decimals, or 1,234.
pub fn parse(text: Str, decimals: Decimals) -> Units? {
  (whole, after_point) = text.trim_prefix("-").cut('.')
  fraction = after_point else "0"
  if not is_digits(whole) or not is_digits(fraction) { return none }

  significant = fraction.first_bytes(decimals)
  if fraction.bytes[significant.size..].any(digit => digit != '0') { return none }

  sign = if text.starts_with("-") { "-" } else { "" }
  Units.of(try "{sign}{whole}{significant.pad_end(decimals, '0')}".to_int())
}

pub fn show(units: i128, decimals: Decimals) -> Text {
  sign = if units < 0 { "-" } else { "" }
  digits = units.text().trim_prefix("-").pad_start(decimals + 1, '0')
  if decimals == 0 { return "{sign}{digits}" }
  "{sign}{digits.first_bytes(digits.size - decimals)}.{digits.last_bytes(decimals)}"
}

// Says what `parse` accepts, for a message.
pub fn description(decimals: Decimals) -> Text {
  if decimals == 0 { return "a plain whole number in range" }
  "a plain number in range, with at most {decimals.with_noun("decimal", "decimals")}"
}

test "an amount is read in its smallest unit" {
  expect parse("1234.56", 2) == 123456
  expect parse("12.5", 2) == 1250
  expect parse("012", 2) == 1200
  expect parse("-0.01", 2) == -1
  expect parse("12.5000", 2) == 1250
  expect parse("12.00", 0) == 12
}

test "nothing is rounded or guessed at" {
  text = each("", "-", ".", "1.", ".5", "0.005", "1,234", "1e3", "+1", "--1", "1.-5", "1.2.3", "১")
  expect parse(text, 2) is none
}

test "an amount that's too large is refused" {
  expect parse("92233720368547758.07", 2) == Int.max_value()
  expect parse(each("92233720368547758.08", "-92233720368547758.08"), 2) is none
}

test "an amount is shown with all its decimals" {
  expect show(123450, 2) == "1234.50"
  expect show(-5, 3) == "-0.005"
  expect show(0, 0) == "0"
}

test "what's shown reads back exactly" (units: Units, decimals: Decimals) {
  expect parse(show(units, decimals), decimals) == units
}
