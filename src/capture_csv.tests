test "the header names the signals" {
  expect parse_header(`"Time (s)", clk ,"D0, probe"`) == ["clk", "D0, probe"]
}

test "a header is refused unless each signal has a name of its own" {
  expect parse_header(each("", "time", "0,0,3.3", `time,"clk`)) fails Problem.bad_header
  expect parse_header(each("time,clk,", "time,a\u{1b}b")) fails Problem.bad_name
  expect parse_header("time,clk,clk") fails Problem.repeated_name
}

// The ways to write a cell of the header that has this text.
fn spellings(text: Str) -> List<Text> {
  var cells: List<Text> = ["\"{text.replace("\"", "\"\"")}\""]
  if not text.has('"') and not text.has(',') { cells.push(text) }
  cells
}

const not_names: List<Text> = ["", " ", "\t", "\u{a0}", "\u{feff}", "\""]

test "the first column is taken for the time just when it has a name" {
  (before, after) = (not_names[each(0..not_names.size)], not_names[each(0..not_names.size)])
  name = each("", "t", "index", "#", ",", "µ")
  for cell in spellings("{before}{name}{after}") {
    header = "{cell},time,clk"
    if name.is_empty() {
      expect parse_header(header) fails Problem.unnamed_time
    } else {
      expect parse_header(header) == ["time", "clk"]
    }
  }
}

test "a row has a time and a voltage for each signal" {
  var rows = RowReader(2, :ns)
  expect rows.read(`-1.5, 0.25,"-2"`) == -1_500
  expect rows.voltages.map(volts.format) == ["0.25", "-2"]
}

test "a bad row is refused" {
  var rows = RowReader(2, :s)
  expect rows.read(each("1", "1,0", "1,0,0,0", "1,0,0,")) fails Problem.wrong_cell_count
  expect rows.read(each(",0,0", "1ns,0,0", "4000000,0,0")) fails Problem.bad_time
  expect rows.read(each("1,0,", "1,x,0", "1,0,1e9", "1,nan,0")) fails Problem.bad_voltage
}

test "times have to go up, after they're rounded" {
  var rows = RowReader(1, :ps)
  expect rows.read("5,0") == 5
  expect rows.read(each("4,0", "5,0", "5.4,0")) fails Problem.time_not_later
}
