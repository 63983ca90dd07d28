// Compares both forms of the report with their plain versions.
import csv
import random
import ./catalog
import ./manifest
import ./plain_report { Legs }
import ./readings { Readings }
import ./units { Minute, Temperature, minute_text }

const usual_names: [Str; 6] = ["a", "RC-101", "rose cream", "crème (2%)", "Ωμέγα 3", "No. 5/b"]

const odd_pieces: [Str; 24] = [
  "a",
  "7",
  "ID",
  " ",
  "-",
  "+",
  "=",
  "@",
  ",",
  ";",
  "\"",
  "'",
  "(",
  ")",
  ".",
  "&",
  "#",
  "_",
  "é",
  "口红",
  "👍🏽",
  "\u{301}",
  "\u{a0}",
  "°",
]

fn random_name(edit rng: random.Rng, odds: Int, number: Int) -> Text {
  if rng.below(odds) > 0 { return "{usual_names[rng.below(usual_names.size)]}{number}" }
  var pieces = List.filled_by(rng.below(4), _ => "{odd_pieces[rng.below(odd_pieces.size)]}")
  pieces.insert(rng.below(pieces.size + 1), "{number}")
  pieces.join("").trim()
}

fn file_of(header: Str, rows: [List<Text>]) -> Text {
  var writer = csv.Writer.for_programs(',')
  for row in rows { writer.write_row(row) }
  "{header}\n{writer.take_text()}"
}

fn random_catalog(edit rng: random.Rng, odds: Int) -> Catalog {
  var products = List<List<Text>>(), limits = List<List<Text>>(), oven = List<List<Text>>()
  for number in 1..=2 {
    product = random_name(edit rng, odds, number)
    products.push([product, "25", "-5", "48"])
    for position in 1..=1 + rng.below(3) {
      quality = random_name(edit rng, odds, position)
      days = ["0.01", "30", "200", "5e7"][rng.below(4)]
      limits.push([product, quality, "90"])
      oven.push([product, quality, "35", days, ["97", "99"][rng.below(2)]])
      oven.push([product, quality, "45", days, "90"])
    }
  }

  catalog.parse(
    file_of("product,storage_c,freeze_c,melt_c", products),
    file_of("product,quality,min_percent", limits),
    file_of("product,quality,oven_c,day,percent_left", oven),
  )
}

fn random_shipment(edit rng: random.Rng) -> Shipment {
  odds = [2, 8, 1000][rng.below(3)]
  products = random_catalog(edit rng, odds)
  var rows = List<List<Text>>()
  for consignment in 1..=2 {
    legs = List.filled_by([1, 3, 11][rng.below(3)], index => {
      (start, end) = (minute_text(Minute(index * 2000)), minute_text(Minute(index * 2000 + 2000)))
      worst = ["30", "40.25", "-0.5", "-20", "150"][rng.below(2 + rng.below(4))]
      leg: List<Text> = [
        random_name(edit rng, odds, 0),
        start,
        end,
        ["x", ""][rng.below(2)],
        "900",
        worst,
      ]
      leg
    })

    for number in 1..=3 {
      age = ["0", "-0", "30.25", "0.0625", "150", "2000", "123456.7", "1e300"][rng.below(8)]
      name = random_name(edit rng, odds, 1000 * consignment + number)
      lot: List<Text> = [name, products.key_at(rng.below(2)), age]
      for leg in legs { rows.push(lot + leg) }
    }
  }

  header = "lot,product,age_days,leg,start,end,logger,interval_min,worst_c"
  var measured = Shipment(products, manifest.parse(file_of(header, rows), products), :each_leg)
  unit = [1000, 100, 1][rng.below(3)]
  temperatures = List.filled_by(8, _ => Temperature((rng.below(56_000) - 6000) / unit * unit))
  log = Readings(List.filled_by(8, i => Minute(i * 900)), temperatures)
  for job in measured.jobs() { measured.record(measured.measure(job, log)) }
  measured
}

test "both forms of the report are laid out as their plain versions are" (seed: u64) {
  var rng = random.new(seed)
  measured = random_shipment(edit rng)
  policy = Policy { min_days_left: 180.0, max_percent_used: 10.0 }
  var text = "", rows = ""
  for consignment in 0..measured.manifest.consignments.size {
    voyage = measured.voyage_of(consignment)
    legs = Legs { passages: voyage.passages, names: measured.manifest.names.legs }
    for lot in measured.assess_lots(consignment, voyage, policy) {
      text.add(plain_report.lot_section(lot, legs))
      rows.add(plain_report.lot_rows(lot, legs))
    }
  }

  [batch] = batches(measured) else panic("a few lots make one batch")
  expect Writer(measured, :text, policy).part_of(batch).output.utf8_lossy() == text
  expect Writer(measured, :csv, policy).part_of(batch).output.utf8_lossy() == rows
}
