// Reads and writes a record as CSV, with the time in the first column and a depth above each other.
import csv
import ./degrees { Places, Reading, stands_for }
import ./record { Depth, Heading, Record, Sensor }
import ./stamps { Stamp }

pub type Problem =
  | no_heading
  | bad_heading
  | bad_depth(Text)
  | bad_time(Text)
  | mixed_times(Text)
  | bad_reading(Text)
  | impossible_reading(Text)
  | wrong_width(found: Int, expected: Int)

pub data Error { line: Int, problem: Problem }

Error is Shown {
  fn text(self) -> Text {
    reason = match @problem {
      :no_heading => "expected a heading such as time,2.5,5,7.5"
      :bad_heading => "the heading needs a time column and then depths, separated by commas"
      :bad_depth(cell) => "'{cell}' isn't a depth from 0 to 11000 meters"
      :bad_time(cell) =>
        "'{cell}' isn't a time such as 2026-03-01T06:00:00Z, or a number of seconds"
      :mixed_times(cell) => "'{cell}' isn't the same kind of time as the first row's"
      :bad_reading(cell) =>
        "'{cell}' isn't a temperature. If it marks a failed sensor, use --missing"
      :impossible_reading(cell) =>
        "'{cell}' is outside -50 to 150 degrees. If it marks a failed sensor, use --missing"
      :wrong_width(found, expected) => "expected {expected} cells, but found {found}"
    }

    "line {@line}: {reason}"
  }
}

// Each temperature's cell as it was written, row by row, or none where it marks a failed sensor.
pub type Cells = ProofOnly<List<List<u8>?>>

spec fn are_read_from(readings: [Reading?], cells: [List<u8>?], has_finer_digits: Bool) -> Bool {
  readings.size == cells.size and every at in 0..cells.size {
    match (readings[at], cells[at]) {
      (some(reading), some(text)) => stands_for(reading, text, has_finer_digits)
      (none, none) => true
      else => false
    }
  }
}

// A table that has been read. `has_finer_digits` says that some reading had digits finer than a
// tick.
pub type Table {
  pub readonly record: Record,
  pub readonly has_finer_digits: Bool,
  pub readonly cells: Cells,
}
  claim are_read_from(@record.readings, @cells, @has_finer_digits)

// What a logger writes in a failed sensor's cell.
pub type Code = Text
  where not it.has(',') and not it.has('\n'), "has to be one cell's text. Repeat it for each code"

// Builds a record a line at a time.
pub type Reader {
  missing_codes: List<Text>,
  line: Int = 0,
  time_name: Text = "",
  sensors: List<Sensor> = [],
  time_style: stamps.Style? = none,
  times: List<Stamp> = [],
  readings: List<Reading?> = [],
  places: Places = 0,
  has_finer_digits: Bool = false,
  cells: Cells = proof_only([]),
}
  claim are_read_from(@readings, @cells, @has_finer_digits)

pub fn Reader.new(codes: [Code]) -> Reader {
  Reader { missing_codes: codes.map(code => bare(code).utf8_lossy()) }
}

pub fn Reader.add_line(edit self, line: [u8]) fails Error {
  // Each line after the heading is a row, unless it's blank, and nothing else adds or drops one.
  claim if succeeds {
    if old @sensors.is_empty() or line.trim().is_empty() {
      @times == old @times and @cells == old @cells
    } else {
      line.parts(',').size == @sensors.size + 1 and @has_added(old self, line.parts(','))
    }
  }

  @line += 1
  if line.trim().is_empty() { return }
  (if @sensors.is_empty() { @add_heading(line) } else { @add_row(line) }) catch problem {
    fail Error { line: @line, problem }
  }
}

pub fn Reader.finish(take self) -> Table fails Error {
  claim if succeeds {
    result.record.times == old @times and result.cells == old @cells
  }

  claim if succeeds { result.record.heading.sensors == old @sensors }

  if @sensors.is_empty() { fail Error { line: 1, problem: :no_heading } }
  heading = Heading {
    time_name: @time_name,
    time_style: @time_style else :seconds,
    sensors: @sensors,
    places: @places,
  }

  record = Record { heading, times: take @times, readings: take @readings }
  Table { record, has_finer_digits: @has_finer_digits, cells: @cells }
}

fn Reader.add_heading(edit self, line: [u8]) fails Problem {
  text = line.utf8() else fail :bad_heading
  rows = csv.rows(text, ',') catch _ { fail :bad_heading }
  [names] = rows else fail :bad_heading
  if names.size < 2 { fail :bad_heading }

  // Without this, a file with no heading would have its first temperatures taken for depths.
  if stamps.parse(names[0].trim()) is not none { fail :no_heading }

  @time_name = names[0]
  for name in names[1..] {
    @sensors.push(Sensor { name, depth: parse_depth(name) else fail :bad_depth(name) })
  }
}

fn parse_depth(name: Str) -> Depth? {
  meters = try name.trim().trim_suffix("m").trim().to_float()
  Depth.of(try (meters * 1000.0).round().to_int())
}

fn Reader.add_row(edit self, line: [u8]) fails Problem {
  claim if succeeds {
    line.parts(',').size == @sensors.size + 1 and @has_added(old self, line.parts(','))
  }

  width = line.count(byte => byte == ',') + 1
  if width != @sensors.size + 1 { fail :wrong_width(width, @sensors.size + 1) }

  var is_first = true
  for cell in line.split(',') {
    spec parts = line.parts(',')
    spec done = parts.size - _rest.remaining().size

    invariant 0 <= done and _rest.remaining() == parts[done..] and is_first == (done == 0)
    invariant @has_added(old self, parts[..done])

    if is_first { @add_time(bare(cell)) } else { @add_reading(bare(cell)) }
    is_first = false
  }
}

// It has gained the time that the first part gives, and each other part in turn as a cell.
spec fn Reader.has_added(self, before: Reader, parts: [[u8]]) -> Bool {
  if parts.size == 0 { return identical(self, before) }
  @missing_codes == before.missing_codes
    and stamps.parse(bare(parts[0])) is some((stamp, _))
    and @times == before.times + [stamp]
    and @cells == before.cells + parts[1..].map(part => noted(bare(part), before.missing_codes))
}

spec fn noted(cell: [u8], codes: [Text]) -> List<u8>? {
  if is_missing(cell, codes) { none } else { cell }
}

// Removes a cell's spaces and quotes. No time or number holds a comma or a quote of its own.
fn bare(cell: [u8]) -> [u8] {
  trimmed = cell.trim()
  is_quoted = trimmed.size >= 2 and trimmed[0] == '"' and trimmed[trimmed.size - 1] == '"'
  if is_quoted { trimmed[1..trimmed.size - 1] } else { trimmed }
}

fn Reader.add_time(edit self, cell: [u8]) fails Problem {
  (stamp, style) = stamps.parse(cell) else fail :bad_time(cell.utf8_lossy())
  first_style = @time_style else style
  if not first_style.is_comparable(style) { fail :mixed_times(cell.utf8_lossy()) }
  @time_style = first_style
  @times.push(stamp)
}

fn Reader.add_reading(edit self, cell: [u8]) fails Problem {
  claim if succeeds { @cells == old @cells + [noted(cell, @missing_codes)] }

  if is_missing(cell, @missing_codes) {
    @readings.push(none)
    @cells = proof_only(@cells + [none])
    return
  }

  parsed = degrees.parse(cell) catch e {
    fail match e {
      :not_a_number => Problem.bad_reading(cell.utf8_lossy())
      :out_of_range => Problem.impossible_reading(cell.utf8_lossy())
    }
  }

  @readings.push(parsed.reading)
  @cells = proof_only(@cells + [some(cell)])
  @places = max(@places, parsed.places)
  if parsed.has_finer_digits { @has_finer_digits = true }
}

fn is_missing(cell: [u8], codes: [Text]) -> Bool {
  cell.is_empty()
    or cell.equals_no_case_ascii("NA")
    or cell.equals_no_case_ascii("NaN")
    or codes.any(code => cell == code.bytes or is_same_number(cell, code))
}

// A logger may pad its code as it does its readings, so the code 85 also matches +085.00.
fn is_same_number(cell: [u8], code: [u8]) -> Bool {
  significant(cell) == significant(code) and is_decimal(cell) and is_decimal(code)
}

// Returns whether it's below zero, and its digits without the padding zeros. Zero has none.
fn significant(number: [u8]) -> (Bool, [u8]) {
  var digits = degrees.unsigned(number)
  while digits.starts_with("0") { digits = digits[1..] }
  if digits.has('.') {
    while digits.ends_with("0") { digits = digits[..digits.size - 1] }
  }

  digits = digits.strip_suffix(".") else digits
  (number.starts_with("-") and not digits.is_empty(), digits)
}

fn is_decimal(text: [u8]) -> Bool {
  (whole, fraction) = degrees.unsigned(text).cut('.')
  digits = concat([whole, fraction else []])
  digits.size > 0 and digits.all(byte => byte.is_digit())
}

pub fn heading_line(time_name: Str, column_names: [Text]) -> Text {
  var writer = csv.Writer.for_programs(',', line_ending: :lf)
  writer.write_cell(time_name)
  for name in column_names { writer.write_cell(name) }
  writer.take_text()
}

// Passes the record to `add` a line at a time. A missing reading is an empty cell.
pub fn write<E>(record: Record, add: fn([u8]) fails E) {
  proved require record.is_well_formed()

  heading = record.heading
  add(heading_line(heading.time_name, heading.sensors.map(sensor => sensor.name)))
  var line = List<u8>()
  for moment, stamp in record.times {
    line.clear()
    line.extend(stamps.text(stamp, heading.time_style))
    for cell in record.row(moment) {
      line.push(',')
      if cell is some(reading) { degrees.write(edit line, reading, heading.places) }
    }

    line.push('\n')
    add(line)
  }
}
