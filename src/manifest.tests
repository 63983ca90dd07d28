fn parse_rows(rows: [Str]) -> Manifest {
  products = catalog.parse(
    "product,storage_c,freeze_c,melt_c\ncream,25,0,50",
    "product,quality,min_percent\ncream,scent,80",
    "product,quality,oven_c,day,percent_left\ncream,scent,35,60,95\ncream,scent,45,60,88",
  )

  parse("{columns.join(",")}\n{rows.join("\n")}", products)
}

// Returns the error for a row that follows a valid one.
fn error_of(row: Str) -> Text {
  _ = parse_rows(["A,cream,7,truck,{at("01:00")},{at("02:00")},t1,10,30", row]) catch e {
    return "{e}".trim_prefix("manifest.csv:3: ")
  }

  ""
}

fn at(clock: Str) -> Text { "1970-01-01T{clock}:00Z" }

test "a lot's rows are gathered and put in order" {
  found = parse_rows([
    "B,cream,7.5,dock,{at("02:00")},{at("03:00")},,,45",
    "A,cream,0,van,{at("00:00")},{at("00:01")},v,1,20",
    "B,cream,7.5,truck,{at("01:00")},1970-01-01T03:00:00+01:00,t1,10,30",
  ])

  expect found.lot_name(0) == "B" and found.lot_name(1) == "A"
  expect found.lots == [Lot { product: 0, age_days: 7.5 }, Lot { product: 0, age_days: 0.0 }]
  expect found.names.legs.keys() == ["dock", "van", "truck"]
  expect found.names.loggers.keys() == ["v", "t1"]
  logger = Logger { name: 1, interval: 10 }
  expect found.consignments[0].journey.legs == [
    Leg { name: 2, period: Period { start: 60, end: 120 }, logger, worst: 30_000 },
    Leg { name: 0, period: Period { start: 120, end: 180 }, logger: none, worst: 45_000 },
  ]
}

test "neighbors that made the same journey share a consignment, up to its limit" {
  rows: List<Text> = List.filled_by(70, lot => {
    "{lot},cream,7,van,{at("01:00")},{at("02:00")},,,{if lot == 2 { 31 } else { 30 }}"
  })

  found = parse_rows([rows.join("\n")])
  expect found.consignments.map(each => (each.first_lot, each.lot_count))
    == [(0, 2), (2, 1), (3, 64), (67, 3)]
}

test "legs that would count a minute twice, or miss one, are refused" {
  expect error_of("A,cream,7,dock,{at("02:00")},{at("03:00")},,,45") == ""
  expect error_of("A,cream,7,dock,{at(each("01:00", "01:59"))},{at(each("02:00", "03:00"))},,,45")
    == "A: dock overlaps truck"
  expect error_of("A,cream,7,dock,{at("02:01")},{at("03:00")},,,45")
    == "A: no leg covers 1970-01-01T02:00:00Z to 1970-01-01T02:01:00Z"
}

test "other mistakes in a manifest" {
  times = "{at("02:00")},{at("03:00")}"
  expect parse_rows([]) fails BadInput { line: none, .. }
  expect error_of("B,balm,7,dock,{times},,,45") == "balm isn't in products.csv"
  expect error_of("B,cream,-1,dock,{times},,,45") == "age_days must be a number from 0 up"
  expect error_of("A,cream,8,dock,{times},,,45")
    == "A has another product or age_days on an earlier line"
  expect error_of("B,cream,7,dock,{at("02:00")},{at(each("01:00", "02:00"))},,,45")
    == "end must be at least a minute after start"
  expect error_of("B,cream,7,dock,2027-03-01,{at("03:00")},,,45") == "start {units.time_form}"
  expect error_of("B,cream,7,dock,{times},../t1,10,45")
    == "logger must be a file's name, with no folder"
  expect error_of("B,cream,7,dock,{times},t1,{each("", "0", "10081", "1.5")},45")
    == "interval_min must be a whole number from 1 to 10080"
  expect error_of("B,cream,7,dock,{times},t1,10,") == "worst_c {units.temperature_form}"
}
