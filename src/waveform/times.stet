// Times and lengths of time, in whole picoseconds. Text is converted digit by digit, because a
// float can't tell picoseconds apart three hours into a capture.
pub module

// About 46 days. It's chosen so that the sum or difference of any two times fits in an Int.
pub const max_time = 4_000_000_000_000_000_000

pub type Time = Int where -max_time <= it <= max_time
pub type Length = Int where 0 <= it <= max_time

// The times from `start` up to `end`, not including `end`.
pub data Span { start: Time, end: Time }

pub fn Span.contains(self, time: Int) -> Bool { @start <= time < @end }

// A unit is 10^digits picoseconds.
pub table Unit | digits: Int {
  ps           | 0
  ns           | 3
  us           | 6
  ms           | 9
  s            | 12
}

// A number that was rounded to the nearest picosecond, with halves going away from zero.
pub data Rounded { time: Time, is_exact: Bool }

const decimal_digits = ascii_set("0123456789")

// Reads a number such as 12, -0.5 or 1.25e-9. Returns none if it isn't one, or is out of range.
pub fn parse_number(text: [u8], unit: Unit) -> Rounded? {
  is_negative = text.starts_with("-")
  whole_start = if is_negative or text.starts_with("+") { 1 } else { 0 }
  whole_end = text.skip(whole_start, decimal_digits)
  fraction_start = if text.get(whole_end) == '.' { whole_end + 1 } else { whole_end }
  fraction_end = text.skip(fraction_start, decimal_digits)
  whole = text[whole_start..whole_end]
  fraction = text[fraction_start..fraction_end]
  if whole.is_empty() and fraction.is_empty() { return none }

  exponent = try parse_exponent(text[fraction_end..])
  size = try round_digits(whole, fraction, whole.size + exponent + unit.digits)
  Rounded { ..size, time: if is_negative { -size.time } else { size.time } }
}

fn parse_exponent(text: [u8]) -> i16? {
  if text.is_empty() { return 0 }
  if text[0] is not 'e' | 'E' { return none }
  i16.of(try text[1..].to_int())
}

// Reads the digits of `whole` and then of `fraction`, with the decimal point after `point` of them.
fn round_digits(whole: [u8], fraction: [u8], point: Int) -> Rounded? {
  var value = 0, rounds_up = false, is_exact = true
  for at in 0..max(whole.size + fraction.size, point) {
    character = if at < whole.size { whole[at] } else { fraction.get(at - whole.size) else '0' }
    digit = Int(character) - '0'
    if at < point {
      if value > max_time / 10 { return none }
      value = value * 10 + digit
    } else {
      if at == point { rounds_up = digit >= 5 }
      if digit != 0 { is_exact = false }
    }
  }

  Rounded { time: try Time.of(value + Int(rounds_up)), is_exact }
}

// Reads a time with its unit, such as 2.5ns or 90m. Only 0 needs no unit. Returns none for a time
// that isn't a whole number of picoseconds.
pub fn parse(text: Str) -> Time? {
  if text == "0" { return 0 }
  number = text.trim_end_chars(ascii_set_where(c => c is 'a'..='z'))
  (unit, factor) = match text[number.size..] {
    "h" => (Unit.s, 3600)
    "m" => (Unit.s, 60)
    name => (try Unit.from_name(name), 1)
  }

  rounded = try parse_number(number, unit)
  if not rounded.is_exact { return none }
  Time.of(try rounded.time.checked_mul(factor))
}

// Writes a number of picoseconds exactly, in this unit but without its name.
pub fn format_number(picoseconds: Int, unit: Unit) -> Text {
  scale = Int(10).pow(unit.digits)
  sign = if picoseconds < 0 { "-" } else { "" }
  whole = (picoseconds / scale).abs()
  fraction = (picoseconds % scale).abs()
  if fraction == 0 { return "{sign}{whole}" }
  "{sign}{whole}.{fraction.zero_pad(unit.digits).trim_end_chars("0")}"
}

// Writes a number of picoseconds exactly, in the largest unit of which it's at least one.
pub fn format(picoseconds: Int) -> Text {
  unit = Unit.all.last_where(each => picoseconds / Int(10).pow(each.digits) != 0) else Unit.ps
  "{format_number(picoseconds, unit)}{unit.name}"
}
