// Voltages, as the 16-bit floats that the store keeps.
pub module

import half { F16 }

// A finite F16, held as its bits, which is also how it's saved.
pub type Voltage = u16 where (it & 0x7c00) != 0x7c00

// A voltage that has no minus sign.
pub type Magnitude = Voltage where it < 0x8000

// A voltage as a count of 2^-24 V. Every F16 is a whole number of these, so sums are exact.
pub type Level = Int where -(1 << 40) <= it <= 1 << 40

// Rounds a number of volts to the nearest F16. Returns none unless that's finite.
pub fn parse(text: [u8]) -> Voltage? { Voltage.of(F16.from_f64(try text.to_float()).bits()) }

// Returns none for a negative number too, even one that would round to 0. It reads -0 as 0.
pub fn parse_magnitude(text: [u8]) -> Magnitude? {
  number = try text.to_float()
  if number < 0.0 { none } else { Magnitude.of(F16.from_f64(number.abs()).bits()) }
}

const negative_zero: Voltage = 0x8000

// `parse` gives the same bits back. An F16 by itself would print a negative zero as 0.
pub fn format(voltage: Voltage) -> Text {
  if voltage == negative_zero { "-0" } else { "{F16.from_bits(voltage)}" }
}

// This reads the F16's fields itself, since a proof can follow that, and not a float's arithmetic.
pub fn level(voltage: Voltage) -> Level {
  claim never panics

  exponent = Int((voltage & 0x7c00) >> 10)
  fraction = Int(voltage & 0x3ff)
  size = if exponent == 0 { fraction } else { (0x400 + fraction) << (exponent - 1) }
  if voltage < 0x8000 { size } else { -size }
}
