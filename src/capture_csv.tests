test "the header names the signals" {
  expect parse_header(`"Time (s)", clk ,"D0, probe"`) == ["clk", "D0, probe"]
}

test "a header is refused unless each signal has a name of its own" {
  expect parse_header(each("", "time", "0,0,3.3")) fails Problem.bad_header
  expect parse_header(each(`time,"clk`, `time, "clk`, `time,"a" "b"`)) fails Problem.misquoted_name
  expect parse_header(each("time,clk,", "time,a\u{1b}b")) fails Problem.bad_name
  expect parse_header("time,clk,clk") fails Problem.repeated_name
}

// The ways to write a cell of the header that has this text.
fn spellings(text: Str) -> List<Text> {
  quoted = "\"{text.replace("\"", "\"\"")}\""
  var cells: List<Text> = [quoted, " {quoted}", "{quoted} ", "\t {quoted} \t"]
  if not text.has('"') and not text.has(',') { cells.push(text) }
  cells
}

const not_names: List<Text> = ["", " ", "\t", "\u{a0}", "\u{feff}", "\""]

test "the first column is taken for the time just when it has a name" {
  (before, after) = (not_names[each(0..not_names.size)], not_names[each(0..not_names.size)])
  name = each("", "t", "index", "#", ",", "µ")
  for cell in spellings("{before}{name}{after}") {
    header = "{cell},time,clk"
    if name.is_empty() {
      expect parse_header(header) fails Problem.unnamed_time
    } else {
      expect parse_header(header) == ["time", "clk"]
    }
  }
}

test "a signal has the same name however its cell is written" {
  for text in texts_of(["a", ",", "\"", " "], 4).filter(text => not text.is_blank()) {
    for cell in spellings(text) {
      expect parse_header("time,{cell},z") == [text.trim(), "z"]
      expect parse_header("time,z,{cell}") == ["z", text.trim()]
    }
  }
}

// It's empty if the header is accepted.
fn reason_against(header: [u8]) -> Text {
  _ = parse_header(header) catch e { return "{e.message}" }
  ""
}

test "a header that one stray byte spoils is refused for that byte" {
  (header, byte) = (`time,"clk",data`, u8(each(0..256)))
  if byte == '\n' { return }  // That would end the line.

  reason = match byte {
    0x80..=0xff => "UTF-8"
    '"' => "quote"
    '\r' => "carriage return"
    else => ""
  }

  expect reason_against(concat([header, [byte]])).contains(reason)
  for at in 0..=header.size {
    expect reason_against(concat([header[..at], [byte], header[at..]]))
      != "{Problem.bad_header.message}"
  }
}

test "a row has a time and a voltage for each signal" {
  var rows = RowReader(2, :ns)
  expect rows.read(`-1.5, 0.25,"-2"`) == -1_500
  expect rows.voltages.map(volts.format) == ["0.25", "-2"]
}

test "a bad row is refused" {
  var rows = RowReader(2, :s)
  expect rows.read(each("1", "1,0", "1,0,0,0", "1,0,0,")) fails Problem.wrong_cell_count
  expect rows.read(each(",0,0", "1ns,0,0", "4000000,0,0")) fails Problem.bad_time
  expect rows.read(each("1,0,", "1,x,0", "1,0,1e9", "1,nan,0")) fails Problem.bad_voltage
}

test "times have to go up, after they're rounded" {
  var rows = RowReader(1, :ps)
  expect rows.read("5,0") == 5
  expect rows.read(each("4,0", "5,0", "5.4,0")) fails Problem.time_not_later
}

test "a blank line is no row, but it counts toward a bad line's number" {
  var rows = RowReader(1, :ps)
  expect rows.read_line("5,0") == 5 and rows.read_line(each("", " \t")) is none
  expect rows.read_line("6") fails BadLine { number: 4, reason: :wrong_cell_count }
  expect rows.count == 1
}

// Where a reader is in a cell. `spaced` is after a quoted number, and before its closing quote.
type Place = start | bare | opened | quoted | spaced | done

// A slow reader of a row whose only digit is 1. Returns each cell's digits, or none unless each is
// one number, bare or inside one pair of quotes.
fn digits_in(row: Str) -> List<Text>? {
  var cells: List<Text> = [""], place = Place.start
  for c in "{row},".chars {
    place = match (place, c) {
      (:start | :opened | :spaced | :done, ' ' | '\t') => place
      (:start, '"') => :opened
      (:start | :bare, '1') => :bare
      (:opened | :quoted, '1') => :quoted
      (:quoted, ' ' | '\t') => :spaced
      (:bare, ' ' | '\t') | (:quoted | :spaced, '"') => :done
      (:bare | :done, ',') => :start
      else => return none
    }

    if c == '1' { cells[cells.size - 1].push('1') }
    if c == ',' { cells.push("") }
  }

  cells[..cells.size - 1]
}

// Every text of up to `size` of these pieces.
fn texts_of(pieces: [Text], size: Int) -> List<Text> {
  if size == 0 { return [""] }
  [Text("")] + texts_of(pieces, size - 1).flat_map(rest => pieces.map(piece => piece + rest))
}

test "a row is read just when each cell is one number, bare or inside one pair of quotes" {
  signal_count = each(1, 2)
  for row in texts_of(["1", ",", "\"", " ", "\t"], 7) {
    var rows = RowReader(signal_count, :ps)
    if digits_in(row) is some(cells) and cells.size == 1 + signal_count {
      expect rows.read(row) == cells[0].to_int()
      expect rows.voltages == cells[1..].filter_map(cell => volts.parse(cell))
    } else {
      expect rows.read(row) fails _
    }
  }
}
