import random
import ./files

const known_products = catalog.parse(
  files.products(["cream,25,0,50", "gel,25,0,50"]),
  files.limits(["cream,scent,80", "gel,scent,80"]),
  files.oven([
    "cream,scent,35,60,95", "cream,scent,45,60,88", "gel,scent,35,60,95", "gel,scent,45,60,88",
  ]),
).products

fn parse_rows(rows: [Text]) -> Manifest { parse(files.manifest(rows), known_products) }

// Returns the error for a row that follows a valid one.
fn error_of(row: Str) -> Text {
  _ = parse_rows(["A,cream,7,truck,{at("01:00")},{at("02:00")},t1,10,30", row]) catch e {
    return "{e}".trim_prefix("manifest.csv:3: ")
  }

  ""
}

fn at(clock: Str) -> Text { "1970-01-01T{clock}:00Z" }

test "a lot's rows are gathered and put in order" {
  found = parse_rows([
    "B,cream,7.5,dock,{at("02:00")},{at("03:00")},,,45",
    "A,cream,0,van,{at("00:00")},{at("00:01")},v,1,20",
    "B,cream,7.5,truck,{at("01:00")},1970-01-01T03:00:00+01:00,t1,10,30",
  ])

  expect found.lot_name(0) == "B" and found.lot_name(1) == "A"
  expect found.lots == [Lot { product: 0, age_days: 7.5 }, Lot { product: 0, age_days: 0.0 }]
  expect found.names.legs.keys() == ["dock", "van", "truck"]
  expect found.names.loggers.keys() == ["v", "t1"]
  logger = Logger { name: 1, interval: 10 }
  expect found.consignments[0].journey.legs == [
    Leg { name: 2, period: Period { start: 60, end: 120 }, logger, worst: 30_000 },
    Leg { name: 0, period: Period { start: 120, end: 180 }, logger: none, worst: 45_000 },
  ]
}

test "neighbors that made the same journey share a consignment, up to its limit" {
  rows: List<Text> = List.filled_by(70, lot => {
    "{lot},cream,7,van,{at("01:00")},{at("02:00")},,,{if lot == 2 { 31 } else { 30 }}"
  })

  found = parse_rows(rows)
  expect found.consignments.map(each => (each.first_lot, each.lot_count))
    == [(0, 2), (2, 1), (3, 64), (67, 3)]
}

test "legs that would count a minute twice, or miss one, are refused" {
  expect error_of("A,cream,7,dock,{at("02:00")},{at("03:00")},,,45") == ""
  expect error_of("A,cream,7,dock,{at(each("01:00", "01:59"))},{at(each("02:00", "03:00"))},,,45")
    == "A: dock overlaps truck"
  expect error_of("A,cream,7,dock,{at("02:01")},{at("03:00")},,,45")
    == "A: no leg covers 1970-01-01T02:00:00Z to 1970-01-01T02:01:00Z"
}

test "other mistakes in a manifest" {
  times = "{at("02:00")},{at("03:00")}"
  expect parse_rows([]) fails BadInput { line: none, .. }
  expect error_of("B,balm,7,dock,{times},,,45") == "balm isn't in products.csv"
  expect error_of("B,cream,-1,dock,{times},,,45") == "age_days must be a number from 0 up"
  expect error_of("A,cream,8,dock,{times},,,45")
    == "A has another product or age_days on an earlier line"
  expect error_of("B,cream,7,dock,{at("02:00")},{at(each("01:00", "02:00"))},,,45")
    == "end must be at least a minute after start"
  expect error_of("B,cream,7,dock,2027-03-01,{at("03:00")},,,45") == "start {units.time_form}"
  expect error_of("B,cream,7,dock,{times},../t1,10,45")
    == "logger must be a file's name, with no folder"
  expect error_of("B,cream,7,dock,{times},t1,{each("", "0", "10081", "1.5")},45")
    == "interval_min must be a whole number from 1 to 10080"
  expect error_of("B,cream,7,dock,{times},t1,10,") == "worst_c {units.temperature_form}"
}

fn parse_quickly(text: [u8], piece_size: Size) -> Manifest {
  parse_in_pieces(text.size, piece_size, known_products, (start, end) => copy text[start..end])
}

fn is_same(a: Manifest, b: Manifest) -> Bool {
  a == b
    and a.names.legs.keys() == b.names.legs.keys()
    and a.names.loggers.keys() == b.names.loggers.keys()
}

// Valid rows, with a column of notes, in which lots often have the legs of the one before.
fn random_rows(edit rng: random.Rng) -> List<List<Text>> {
  var rows = List<List<Text>>(), legs = List<List<Text>>()
  for lot in 0..1 + rng.below(8) {
    if lot == 0 or rng.below(3) == 0 {
      legs = List.filled_by(1 + rng.below(3), hour => {
        (name, logger) = (["van", "quai é"][rng.below(2)], ["", "t1", "t2"][rng.below(3)])
        (start, end) = (at("0{hour}:00"), at("0{hour + 1}:00"))
        interval = if logger.is_empty() { "" } else { "5" }
        leg: List<Text> = [name, start, end, logger, interval, "40", "note"]
        leg
      })
    }

    head: List<Text> = ["L{lot}", ["cream", " gel"][rng.below(2)], "{rng.below(2)}"]
    for leg in legs[..if rng.below(4) == 0 { 1 } else { legs.size }] { rows.push(head + leg) }
  }

  rows
}

// Writes the rows as a file, in one of the ways that a program might.
fn random_file(edit rng: random.Rng, take rows: List<List<Text>>) -> Text {
  if rng.below(3) == 0 { rng.shuffle(edit rows) }
  if rng.below(3) == 0 { rows.insert(rng.below(rows.size + 1), List.filled(10, "")) }
  rows.insert(0, columns.map(column => "{column}") + ["notes"])
  var order = List.filled_by(10, i => i)
  if rng.below(3) == 0 { rng.shuffle(edit order) }
  (quote, ending) = (["", "\""][rng.below(2)], ["\n", "\r\n", "\n\n"][rng.below(3)])
  lines = rows.map(row => order.map(i => "{quote}{row[i]}{quote}").join(","))
  lines.join(ending) + [ending, ""][rng.below(2)]
}

fn random_manifest(edit rng: random.Rng) -> Text {
  rows = random_rows(edit rng)
  random_file(edit rng, rows)
}

test "the fast path reads a valid manifest as the full parser does, wherever it's cut" (seed: u64) {
  var rng = random.new(seed)
  text = random_manifest(edit rng)
  expected = parse(text, known_products)
  for piece_size in [1, 1 + rng.below(300), text.size] {
    expect is_same(parse_quickly(text, piece_size), expected)
  }
}

test "the fast path accepts a changed manifest only if the full parser agrees" (seed: u64) {
  var rng = random.new(seed)
  text = random_manifest(edit rng)
  for _ in 0..20 {
    var changed = copy text.bytes
    position = rng.below(changed.size)
    added = ["", ",", "\"", "\"\"", "\r", "\n", " ", "0", "1", "\u{feff}", "\t"][rng.below(11)]
    changed.replace_range(position, position + rng.below(2), copy added.bytes)
    found = parse_quickly(changed, 1 + rng.below(2000)) catch _ { continue }
    expect is_same(found, parse(changed.utf8() else panic("it wasn't text"), known_products))
  }
}

test "a row with no logger is accepted only if it has no interval, by both parsers" (seed: u64) {
  var rng = random.new(seed)
  var rows = random_rows(edit rng)
  blanks: [Str; 4] = ["", " ", " \t ", "\u{a0}"]
  intervals: [Str; 6] = ["5", " 60 ", "0", "-1", "1.5", "n/a"]
  has_interval = rng.below(3) > 0
  edit row = rows[rng.below(rows.size)]
  row[6] = blanks[rng.below(4)]
  row[7] = if has_interval { intervals[rng.below(6)] } else { blanks[rng.below(4)] }
  row[9] = "changed"
  text = random_file(edit rng, rows)
  piece_size = 1 + rng.below(text.size)

  if has_interval {
    index = text.lines().find_where(line => line.contains("changed")) else panic("it's there")
    expect parse(text, known_products) fails BadInput {
      file: manifest_file,
      line: index + 1,
      message: "interval_min has no logger, so name the logger or empty interval_min",
    }

    expect parse_quickly(text, piece_size) fails Unusual {}
  } else {
    expect is_same(parse_quickly(text, piece_size), parse(text, known_products))
  }
}

test "a row that's longer than the overhang is left to the full parser" {
  text = files.manifest(["A,cream,7,{"x".repeat(2 * overhang)},{at("01:00")},{at("02:00")},,,30"])
  expect parse_quickly(text, 10) fails Unusual {}
  expect is_same(parse_quickly(text, text.size), parse(text, known_products))
}

// All of Unicode's space separators.
const spaces = (
  " \u{a0}\u{1680}\u{2000}\u{2001}\u{2002}\u{2003}\u{2004}\u{2005}\u{2006}\u{2007}"
    + "\u{2008}\u{2009}\u{200a}\u{202f}\u{205f}\u{3000}"
).char_list()

// Gives each space in the name any kind, and may add more of them, or tabs, at either end.
fn respaced(edit rng: random.Rng, name: Str) -> Text {
  ends: [Str; 5] = ["", "", " ", "  ", " \t "]
  var written = ""
  for character in "{ends[rng.below(5)]}{name}{ends[rng.below(5)]}".chars {
    written.push_char(if character == ' ' { spaces[rng.below(spaces.size)] } else { character })
  }

  written
}

test "the kind of space in a lot's name changes nothing, for either parser" (seed: u64) {
  var rng = random.new(seed)
  var rows = random_rows(edit rng)
  prefix = each("", "RC ", "crème  de 口红 ")
  for edit row in rows { row[0] = "{prefix}{row[0]}" }
  var changed = copy rows
  for edit row in changed { row[0] = respaced(edit rng, row[0]) }

  // The same numbers give both files the same layout.
  var twin = copy rng
  expected = parse(random_file(edit twin, rows), known_products)
  text = random_file(edit rng, changed)
  expect expected.lot_name(0).starts_with("{prefix}L")
  expect is_same(parse(text, known_products), expected)
  expect is_same(parse_quickly(text, 1 + rng.below(text.size)), expected)
}

test "any other difference makes another lot, unless it's a control character" {
  leg = "cream,7,dock,{at("02:00")},{at("03:00")},,,45"
  other = each("RC1", "rc 1", "RC  1", "RC-1", "RC 1\u{200b}", "RC\u{feff}1", "RC \u{ff11}")
  found = parse_rows(["RC 1,{leg}", "{other},{leg}"])
  expect found.lot_name(0) == "RC 1" and found.lot_name(1) == other
  for name in ["RC\t1", "RC\u{2028}1", "RC\u{a0}1\u{85}"] {
    expect error_of("{name},{leg}") == "lot has a control character"
  }
}
