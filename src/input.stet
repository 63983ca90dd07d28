// Reads the rows of the exporter's CSV files, and says where a mistake is.
import csv
import parallel
import unicode
import ./units { Minute, Temperature }

pub data BadInput { file: Text, line: Int?, message: Text }

pub BadInput is Shown {
  fn text(self) -> Text {
    if @line is some(line) { "{@file}:{line}: {@message}" } else { "{@file}: {@message}" }
  }
}

// `names` are the columns' names, in the order of `cells`.
pub data Row { file: Str, line: Int, names: [Text], cells: [Str] }

fn letters_and_digits(name: Str) -> List<u8> {
  name.bytes.filter(byte => byte is 'a'..='z' | '0'..='9')
}

// An optional column that's missed gets no error, so only its letters and digits have to match.
fn column_name(heading: Str, optional: [Str]) -> Text {
  name = heading.trim().lower_ascii()
  for column in optional {
    if letters_and_digits(name) == letters_and_digits(column) { return column }
  }

  name
}

// Returns the columns' names. They're found whatever their case and order, and any but `columns`
// and `optional` are ignored, so those may be repeated.
fn read_header(
  file: Str,
  edit reader: csv.Reader,
  columns: [Str],
  optional: [Str] = [],
) -> List<Text> {
  names: List<Text> = if reader.next() {
    reader.row.map(heading => column_name(heading, optional))
  } else {
    []
  }

  for column in columns + optional {
    message: Text = match names.count(name => name == column) {
      0 if optional.has(column) => continue
      0 => "there's no column called {column}"
      1 => continue
      else => "{csv.ErrorKind.duplicate_column.message()}"
    }

    fail BadInput { file, line: reader.line, message }
  }

  names
}

// Returns the names in a file's first line, unless it's mistaken or lacks one of `columns`.
pub fn column_names(header: Str, columns: [Str]) -> List<Text>? {
  var reader = csv.reader(header, ',')
  read_header("", edit reader, columns) catch _ { none }
}

pub fn each_row(
  file: Str,
  text: Str,
  columns: [Str],
  handle: fn(Row) fails BadInput,
  optional: [Str] = [],
) {
  {
    var reader = csv.reader(text, ',')
    names = read_header(file, edit reader, columns, optional)
    while reader.next() {
      cells = reader.row.map(cell => cell[..])
      if cells.size != names.size {
        fail csv.ParseError { line: reader.line, kind: :wrong_cell_count }
      }

      if not is_blank(cells) { handle(Row { file, line: reader.line, names, cells }) }
    }
  } catch csv.ParseError(e) {
    fail BadInput { file, line: e.line, message: "{e.kind.message()}" }
  }
}

// A spreadsheet saves a blank row as commas.
pub fn is_blank(cells: [Str]) -> Bool { cells.all(cell => cell.is_blank()) }

pub fn Row.error(self, message: Str) -> BadInput { BadInput { file: @file, line: @line, message } }

pub fn Row.has_column(self, column: Str) -> Bool { @names.any(name => name == column) }

pub inline fn Row.cell(self, column: Str) -> Str {
  from self

  @cells[@names.find_where(name => name == column) else panic("the columns were checked")].trim()
}

const printable_ascii = ascii_set_where(byte => byte is ' '..='~')

pub inline fn Row.name(self, column: Str) -> Str {
  from self

  name = @cell(column)
  @check_name(column, name)
  name
}

// Reads each no-break or other Unicode space as an ordinary one, since they all look alike.
pub fn Row.name_with_ordinary_spaces(self, column: Str) -> Text {
  cell = @cell(column)
  if cell.is_ascii() { return @name(column) }
  var respaced = ""
  for character in cell.chars {
    respaced.push_char(
      if unicode.category(character) is :space_separator { ' ' } else { character }
    )
  }

  name = respaced.trim()
  @check_name(column, name)
  name
}

// A name is printed in reports, so it can't hold what would garble a terminal.
inline fn Row.check_name(self, column: Str, name: Str) {
  if name.is_empty() { fail @error("{column} is empty") }
  if not name.bytes.all(byte => printable_ascii.has(byte)) and has_control_character(name) {
    fail @error("{column} has a control character")
  }
}

fn has_control_character(name: Str) -> Bool {
  for character in name.chars {
    if character < ' ' or character.is_unsafe_to_print() { return true }
  }

  false
}

pub fn Row.temperature(self, column: Str) -> Temperature {
  units.parse_temperature(@cell(column)) else fail @error("{column} {units.temperature_form}")
}

pub fn Row.minute(self, column: Str) -> Minute {
  units.parse_minute(@cell(column)) else fail @error("{column} {units.time_form}")
}

// `range` says in words what `is_in_range` accepts.
pub fn Row.number(self, column: Str, range: Str, is_in_range: fn(F64) -> Bool) -> F64 {
  if @cell(column).to_float() is some(number) and number.is_finite() and is_in_range(number) {
    return number
  }

  fail @error("{column} must be a number {range}")
}

// Passes each row to `add`, as `each_row` would, but reads a large file in pieces on all cores.
// Returns the list that was made of each piece.
pub fn read_in_pieces<T: Owned>(
  file: Str,
  text: Str,
  columns: [Str],
  piece_size: Size,
  add: pure fn(edit List<T>, Row) fails BadInput,
) -> List<List<T>> {
  require piece_size > 0

  // Each piece is read as a file of its own. One that was cut inside quotes fails. So does one with
  // a mistake, and either way the file is read again as a whole, for the right line numbers.
  header = text.cut('\n').0
  if text.size > piece_size and not header.has('"') and header.has(',') {
    pieces = split_at_lines(text[min(header.size + 1, text.size)..], piece_size)
    {
      return parallel.map(pieces, piece => list_of(file, "{header}\n{piece}", columns, add))
    } catch _ {}
  }

  [list_of(file, text, columns, add)]
}

fn list_of<T: Owned>(
  file: Str,
  text: Str,
  columns: [Str],
  add: fn(edit List<T>, Row) fails BadInput,
) -> List<T> {
  var found = List<T>()
  each_row(file, text, columns, row => add(edit found, row))
  found
}

// There's always a piece, even for an empty text.
fn split_at_lines(text: Str, piece_size: Size) -> List<Str> {
  var pieces = List<Str>(), rest = text
  while rest.size > piece_size and rest.bytes[piece_size..].find('\n') is some(at) {
    pieces.push(rest[..piece_size + at + 1])
    rest = rest[piece_size + at + 1..]
  }

  pieces.push(rest)
  pieces
}

test "a file's rows and its first mistake are the same, wherever it's cut into pieces" {
  header = each("x,n\n", "\u{feff}X, N\r\n", "\nx,n\n", "\"x\ny\",n\n", "x,m\n")
  middle = each("", ",\n\n", "\"a\n,3\nb\",4\n", "a,b\n", "\"a,5\n", "a\n", "\u{feff},\n")
  text = "{header}a,1\n{middle}b,2\r\nc,3"
  for piece_size in 1..text.size {
    expect numbers_in(text, piece_size) == numbers_in(text, text.size)
  }
}

fn numbers_in(text: Str, piece_size: Size) -> Text {
  pieces = read_in_pieces<Int>("a.csv", text, ["n"], piece_size, (edit found, row) => {
    found.push(row.temperature("n"))
  }) catch e {
    return "{e}"
  }

  "{pieces.flatten()}"
}

fn names_in(text: Str) -> Text {
  var names = List<Text>()
  each_row("a.csv", text, ["name"], row => names.push(row.name("name"))) catch e { return "{e}" }
  names.join("|")
}

test names_in {
  "\u{feff}x, Name\r\n1, crème \r\n,\r\n2,\"a,b\"" => "crème|a,b"
  ""                      => "a.csv:1: there's no column called name"
  "x,name\n1,\n"          => "a.csv:2: name is empty"
  "name\na\n\"b\nc\"\n"   => "a.csv:3: name has a control character"
  "name\n\"a\n"           => "a.csv:2: a quote isn't closed"
  "note,name,Note\n1,a,2" => "a"
  "\n\nx,y\n1,2"          => "a.csv:3: there's no column called name"
}
