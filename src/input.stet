// Reads the rows of the exporter's CSV files, and says where a mistake is.
import csv
import ./units { Minute, Temperature }

pub data BadInput { file: Text, line: Int?, message: Text }

pub BadInput is Shown {
  fn text(self) -> Text {
    if @line is some(line) { "{@file}:{line}: {@message}" } else { "{@file}: {@message}" }
  }
}

pub type Row { file: Str, reader: read csv.Reader }

// Columns are found by name, whatever their case and order, and any others are ignored.
pub fn each_row(file: Str, text: Str, columns: [Str], handle: fn(Row) fails BadInput) {
  {
    var reader = csv.named_reader(text, ',')
    reader.rename_columns(name => name.trim().lower_ascii())
    for column in columns {
      if not reader.names.any(name => name == column) {
        fail BadInput { file, line: 1, message: "there's no column called {column}" }
      }
    }

    while reader.next() {
      // A spreadsheet saves a blank row as commas.
      if reader.row.any(cell => not cell.is_blank()) { handle(Row { file, reader }) }
    }
  } catch csv.ParseError(e) {
    fail BadInput { file, line: e.line, message: "{e.kind.message()}" }
  }
}

pub fn Row.line(self) -> Int { @reader.line }

pub fn Row.error(self, message: Str) -> BadInput {
  BadInput { file: @file, line: @line(), message }
}

pub fn Row.cell(self, column: Str) -> Text {
  (@reader.get(column) else panic("each_row wasn't told of this column")).trim()
}

// A name is printed in reports, so it can't hold what would garble a terminal.
pub fn Row.name(self, column: Str) -> Text {
  name = @cell(column)
  if name.is_empty() { fail @error("{column} is empty") }
  for character in name.chars {
    if character < ' ' or character.is_unsafe_to_print() {
      fail @error("{column} has a control character")
    }
  }

  name
}

pub fn Row.temperature(self, column: Str) -> Temperature {
  units.parse_temperature(@cell(column)) else fail @error("{column} {units.temperature_form}")
}

pub fn Row.minute(self, column: Str) -> Minute {
  units.parse_minute(@cell(column)) else fail @error("{column} {units.time_form}")
}

// `range` says in words what `is_in_range` accepts.
pub fn Row.number(self, column: Str, range: Str, is_in_range: fn(F64) -> Bool) -> F64 {
  if @cell(column).to_float() is some(number) and number.is_finite() and is_in_range(number) {
    return number
  }

  fail @error("{column} must be a number {range}")
}

fn names_in(text: Str) -> Text {
  var names = List<Text>()
  each_row("a.csv", text, ["name"], row => names.push(row.name("name"))) catch e { return "{e}" }
  names.join("|")
}

test names_in {
  "\u{feff}x, Name\r\n1, crème \r\n,\r\n2,\"a,b\"" => "crème|a,b"
  ""                    => "a.csv:1: there's no column called name"
  "x,name\n1,\n"        => "a.csv:2: name is empty"
  "name\na\n\"b\nc\"\n" => "a.csv:3: name has a control character"
  "name\n\"a\n"         => "a.csv:2: a quote isn't closed"
}
