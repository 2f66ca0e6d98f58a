test "a voltage is rounded to 11 bits" {
  expect parse("3.3").map(voltage => format(voltage)) == "3.3007813"
  expect parse("-1.5e0").map(voltage => level(voltage)) == -25_165_824
  expect parse("6e-8").map(voltage => level(voltage)) == 1
}

test "only a finite number is a voltage" {
  expect parse("65504") is not none
  expect parse(each("", "high", "nan", "inf", "65520", "-1e9", "3.3V")) is none
}

test "a magnitude is a voltage that isn't negative" {
  expect parse_magnitude("3.3") == parse("3.3") and parse_magnitude("65504") == parse("65504")
  expect parse_magnitude(each("0", "-0", "1e-9")) == 0
  expect parse_magnitude(each("-0.5", "-1e-9", "", "wide", "nan", "inf", "65520")) is none
}

test "every voltage reads back the same" {
  for bits in u16(0)..=0xffff {
    voltage = Voltage.of(bits) else continue
    expect parse(format(voltage)) == voltage
  }
}

test "every voltage above zero has its own level, and its negative has the opposite" {
  for bits in u16(1)..0x7c00 {
    expect level(bits) > level(bits - 1) and level(bits | 0x8000) == -level(bits)
  }
}

test "every level is its F16's exact value" {
  for bits in u16(0)..=0xffff {
    voltage = Voltage.of(bits) else continue
    expect F64(level(voltage)) == F64(F16.from_bits(voltage).to_f32()) * 16_777_216.0
  }
}
