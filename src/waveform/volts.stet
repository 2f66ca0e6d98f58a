// Voltages, as the 16-bit floats that the store keeps.
pub module

import half { F16 }

// A finite F16, held as its bits, which is also how it's saved.
pub type Voltage = u16 where (it & 0x7c00) != 0x7c00

// A voltage as a count of 2^-24 V. Every F16 is a whole number of these, so sums are exact.
pub type Level = Int where -(1 << 40) <= it <= 1 << 40

// Rounds a number of volts to the nearest F16. Returns none unless that's finite.
pub fn parse(text: [u8]) -> Voltage? { Voltage.of(F16.from_f64(try text.to_float()).bits()) }

pub fn format(voltage: Voltage) -> Text { "{F16.from_bits(voltage)}" }

pub fn level(voltage: Voltage) -> Level {
  scaled = F16.from_bits(voltage).to_f32() * 16_777_216.0
  scaled.to_int(-(1 << 40), 1 << 40) else panic("a finite F16 is less than 2^16")
}
