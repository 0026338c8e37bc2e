// Decimal numbers as whole counts of their smallest unit. The contract chooses the number of
// decimals at run time, so this can't be a Decimal type.

pub type Decimals = Int where 0 <= it <= 18  // An Int has room for no more.

// Every Int but the lowest, so that any amount can be negated.
pub type Units = Int where it >= -0x7fff_ffff_ffff_ffff

fn is_digits(text: Str) -> Bool {
  not text.is_empty() and text.bytes.all(byte => byte.is_digit())
}

// Whether the text is a plain number that's exactly this many units: 1.5 is 150, with two decimals.
pub spec fn is_exactly(text: [u8], decimals: Decimals, units: Int) -> Bool {
  is_negative = text.starts_with("-")
  (whole, after_point) = (if is_negative { text[1..] } else { text }).cut('.')
  fraction = after_point else "0"
  kept = min(decimals, fraction.size)
  size = value_of_digits(whole, 10) * 10.power(decimals)
    + value_of_digits(fraction[..kept], 10) * 10.power(decimals - kept)
  (every digit in whole + fraction { '0' <= digit <= '9' })
    and (every digit in fraction[kept..] { digit == '0' })
    and units == if is_negative { -size } else { size }
}

// Reads a number such as -1234.50. Returns none for anything that would have to be rounded or
// guessed at, such as 0.005 with two decimals, or 1,234.
pub fn parse(text: Str, decimals: Decimals) -> Units? {
  claim if result is some(units) { is_exactly(text, decimals, units) }

  (whole, after_point) = text.trim_prefix("-").cut('.')
  fraction = after_point else "0"
  if not is_digits(whole) or not is_digits(fraction) { return none }

  significant = fraction.first_bytes(decimals)
  if fraction.bytes[significant.size..].any(digit => digit != '0') { return none }

  sign = if text.starts_with("-") { "-" } else { "" }
  padded = significant.pad_end(decimals, '0')
  spec zeros = repeated_byte('0', decimals - significant.size)
  prove significant.size == min(decimals, fraction.size)
  proof digits_are_one_byte(significant)
  proof {
    zeros_are_nothing(decimals - significant.size)
    digits_join(significant, zeros)
  }

  spec size = value_of_digits(whole.bytes + padded.bytes, 10)
  prove size
    == value_of_digits(whole, 10) * 10.power(decimals)
      + value_of_digits(significant, 10) * 10.power(decimals - significant.size)
  written = "{sign}{whole}{padded}"
  units = try written.to_int()
  prove units == if text.starts_with("-") { -size } else { size }
  Units.of(units)
}

proof fn digits_join(high: [u8], low: [u8]) {
  claim value_of_digits(high + low, 10)
    == value_of_digits(high, 10) * 10.power(low.size) + value_of_digits(low, 10)

  if low.size > 0 { digits_join(high, low[..low.size - 1]) }
}

proof fn digits_are_one_byte(digits: [u8]) {
  require every digit in digits { '0' <= digit <= '9' }
  claim digits.char_count() == digits.size

  if digits.size > 0 { digits_are_one_byte(digits[..digits.size - 1]) }
}

proof fn zeros_are_nothing(count: Int) {
  claim value_of_digits(repeated_byte('0', count), 10) == 0

  if count > 0 { zeros_are_nothing(count - 1) }
}

pub fn show(units: i128, decimals: Decimals) -> Text {
  sign = if units < 0 { "-" } else { "" }
  digits = units.text().trim_prefix("-").pad_start(decimals + 1, '0')
  if decimals == 0 { return "{sign}{digits}" }
  "{sign}{digits.first_bytes(digits.size - decimals)}.{digits.last_bytes(decimals)}"
}

// Says what `parse` accepts, for a message.
pub fn description(decimals: Decimals) -> Text {
  if decimals == 0 { return "a plain whole number in range" }
  "a plain number in range, with at most {decimals.with_noun("decimal", "decimals")}"
}

test "an amount is read in its smallest unit" {
  expect parse("1234.56", 2) == 123456
  expect parse("12.5", 2) == 1250
  expect parse("012", 2) == 1200
  expect parse("-0.01", 2) == -1
  expect parse("12.5000", 2) == 1250
  expect parse("12.00", 0) == 12
}

test "nothing is rounded or guessed at" {
  text = each("", "-", ".", "1.", ".5", "0.005", "1,234", "1e3", "+1", "--1", "1.-5", "1.2.3", "১")
  expect parse(text, 2) is none
}

test "an amount that's too large is refused" {
  expect parse("92233720368547758.07", 2) == Int.max_value()
  expect parse(each("92233720368547758.08", "-92233720368547758.08"), 2) is none
}

test "an amount is shown with all its decimals" {
  expect show(123450, 2) == "1234.50"
  expect show(-5, 3) == "-0.005"
  expect show(0, 0) == "0"
}

test "what's shown reads back exactly" (units: Units, decimals: Decimals) {
  expect parse(show(units, decimals), decimals) == units
}
