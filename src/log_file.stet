// Parses a logger's file, which arrives in chunks. It has a header, and then a line such as
// `2027-03-01T09:00:00Z,21.5` for each reading.
import ./input { BadInput }
import ./quick_lines { Pattern }
import ./readings { Readings }
import ./units { Minute, Temperature }
import ./vector_lines { Layout }

const header_form = "the first line must be time,temp_c"

pub fn name(logger: Str) -> Text { "logs/{logger}.csv" }

pub type Parser {
  file: Text,
  lines_read: Int = 0,
  vectors_paused_until: Int = 0,  // a line's number
  unfinished_line: List<u8> = [],
  minutes: List<Minute> = [],
  temperatures: List<Temperature> = [],
}

// The size of a line such as `2027-03-01T09:00:00Z,9.5`, which few logs' lines are shorter than.
const short_line_size = 25

// `file_size` only serves to set room aside, and a larger log makes more as it's read.
pub fn Parser.new(logger: Str, file_size: Size = 0) -> Parser {
  var parser = Parser { file: name(logger) }
  room = min(file_size / short_line_size, 1 << 20)
  parser.minutes.reserve(room)
  parser.temperatures.reserve(room)
  parser
}

// A chunk may end anywhere in a line.
pub fn Parser.add(edit self, chunk: [u8]) {
  (first, more) = chunk.cut('\n')
  @unfinished_line.extend(first)
  rest = more else return
  _ = @add_line(replace(edit @unfinished_line, []))

  whole = if rest.find_last('\n') is some(at) { at + 1 } else { 0 }
  @add_lines(rest[..whole])
  @unfinished_line.extend(rest[whole..])
}

pub fn Parser.finish(take self) -> Readings {
  _ = @add_line(replace(edit @unfinished_line, []))
  Readings(take @minutes, take @temperatures)
}

// A try that reads nothing costs as much as several lines do, so a log that doesn't suit the vector
// path, such as one in no order, is only tried once in this many.
const vector_pause = 64

// Each of the lines ends with a line feed.
fn Parser.add_lines(edit self, lines: [u8]) {
  var at = 0
  while at < lines.size {
    rest = lines[at..]
    size = rest.find_or_end('\n')
    at += size + 1
    minute = @add_line(rest[..size]) else continue
    count = @minutes.size
    if @lines_read >= @vectors_paused_until
        and rest.size >= vector_lines.min_size
        and Layout.of(rest[..size], minute) is some(layout) {
      at += layout.read_lines(rest, edit @minutes, edit @temperatures)
      if @minutes.size == count { @vectors_paused_until = @lines_read + vector_pause }
    }

    if @minutes.size == count and Pattern.of(rest, minute) is some(pattern) {
      at += pattern.read_lines(lines[at..], edit @minutes, edit @temperatures)
    }

    @lines_read += @minutes.size - count
  }
}

// The full parser. Returns the minute of the line's reading, if it has one.
fn Parser.add_line(edit self, line: [u8]) -> Minute? {
  @lines_read += 1
  if @lines_read == 1 {
    if not is_header(line.strip_prefix("\u{feff}") else line) { fail @error(header_form) }
    return none
  }

  if line.trim().is_empty() { return none }
  (time, some(degrees)) = line.cut(',') else fail @error("expected a time and a temperature")
  minute = units.parse_minute(cell(time)) else fail @error("time {units.time_form}")
  temperature =
    units.parse_temperature(cell(degrees)) else fail @error("temp_c {units.temperature_form}")
  @minutes.push(minute)
  @temperatures.push(temperature)
  minute
}

fn Parser.error(self, message: Str) -> BadInput {
  BadInput { file: @file, line: @lines_read, message }
}

// The header names the unit, so that a log in Fahrenheit isn't mistaken for one in Celsius.
fn is_header(line: [u8]) -> Bool {
  (first, some(second)) = line.cut(',') else return false
  cell(first).equals_no_case_ascii("time") and cell(second).equals_no_case_ascii("temp_c")
}

fn cell(text: [u8]) -> [u8] {
  trimmed = text.trim()
  trimmed.strip_prefix("\"")?.strip_suffix("\"") else trimmed
}
