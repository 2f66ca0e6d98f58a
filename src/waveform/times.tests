fn seconds(text: Str) -> Int? { parse_number(text, :s)?.time }

test "a time is read in each unit" {
  expect parse("7ps") == 7 and parse("2.5ns") == 2_500 and parse("-1us") == -1_000_000
  expect parse(".5ms") == 500_000_000 and parse("1e-9s") == 1_000 and parse("0") == 0
  expect parse("90m") == 5_400_000_000_000_000 and parse("1.5h") == parse("90m")
}

test "a time needs a unit, and a whole number of picoseconds" {
  expect parse(each("", "5", "ns", "5 ns", "5ks", "1.2.3ns", "0.5ps", "--1ns", "1ens", "2000h"))
    is none
}

test "a picosecond isn't lost hours into a capture" {
  expect seconds("36000.000000000001") == 36_000_000_000_000_001
  expect seconds("3.6000000000000001E+04") == 36_000_000_000_000_001
}

test "finer digits are rounded to the nearest picosecond" {
  expect seconds("9.999999999e-10") == 1_000 and seconds("1.4999e-12") == 1
  expect seconds("1.5e-12") == 2 and seconds("-1.5e-12") == -2
  expect seconds("5e-13") == 1 and seconds("5e-14") == 0 and seconds("0e300") == 0
}

test "the range of times ends at four million seconds" {
  expect seconds("4000000") == max_time and seconds("-4e6") == -max_time
  expect seconds(each("4000000.000000000001", "4000000.0000000000005", "1e7", "1e99999")) is none
}

test "a time is printed in the unit that suits it" {
  expect format(0) == "0ps" and format(-999) == "-999ps" and format(1_000) == "1ns"
  expect format(12_050) == "12.05ns" and format(3_600_000_000_000_001) == "3600.000000000001s"
}

test "a printed time reads back the same" (time: Time, unit: Unit) {
  expect parse(format(time)) == time
  expect parse_number(format_number(time, unit), unit) == Rounded { time, is_exact: true }
}
