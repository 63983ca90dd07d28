// Compares both forms of the report with their plain versions.
import csv
import random
import ./assessment { Assessment }
import ./catalog { Catalog }
import ./files
import ./kinetics { Fit }
import ./manifest
import ./plain { Curve, OvenResult }
import ./plain_report { Legs }
import ./readings { Readings }
import ./shelf_life { Estimate }
import ./units { Minute, Temperature, minute_text }

const usual_names: [Str; 6] = ["a", "RC-101", "rose cream", "crème (2%)", "Ωμέγα 3", "No. 5/b"]

const odd_pieces: [Str; 24] = [
  "a",
  "7",
  "ID",
  " ",
  "-",
  "+",
  "=",
  "@",
  ",",
  ";",
  "\"",
  "'",
  "(",
  ")",
  ".",
  "&",
  "#",
  "_",
  "é",
  "口红",
  "👍🏽",
  "\u{301}",
  "\u{a0}",
  "°",
]

fn random_name(edit rng: random.Rng, odds: Int, number: Int) -> Text {
  if rng.below(odds) > 0 { return "{usual_names[rng.below(usual_names.size)]}{number}" }
  var pieces = List.filled_by(rng.below(4), _ => "{odd_pieces[rng.below(odd_pieces.size)]}")
  pieces.insert(rng.below(pieces.size + 1), "{number}")
  pieces.join("").trim()
}

// Joins each row's cells, with quotes where they're needed.
fn lines_of(rows: [List<Text>]) -> List<Text> {
  var writer = csv.Writer.for_programs(',')
  for row in rows { writer.write_row(row) }
  writer.take_text().lines().map(line => copy line)
}

fn random_catalog(
  edit rng: random.Rng,
  odds: Int,
  has_labels: Bool,
  estimate: Estimate,
) -> Catalog {
  var products = List<List<Text>>(), limits = List<List<Text>>(), oven = List<List<Text>>()
  for number in 1..=2 {
    product = random_name(edit rng, odds, number)
    melt = ["48", "42.5"][rng.below(2)]
    products.push([product, "25", "-5", melt, ["", "1", "31", "160", "400", "36500"][rng.below(6)]])
    for position in 1..=1 + rng.below(3) {
      quality = random_name(edit rng, odds, position)
      days = ["0.01", "30", "200", "5e7"][rng.below(4)]
      limits.push([product, quality, "90"])
      oven.push([product, quality, "35", days, ["97", "99"][rng.below(2)]])
      oven.push([product, quality, "45", days, "90"])
      oven.push([product, quality, "45", days, ["90", "89.9", "88"][rng.below(3)]])
    }
  }

  last_column = if has_labels { "label_days" } else { "note" }
  catalog.parse(
    files.products(lines_of(products), headings: "{files.product_headings},{last_column}"),
    files.limits(lines_of(limits)),
    files.oven(lines_of(oven)),
    estimate,
  )
}

fn random_shipment(edit rng: random.Rng, has_labels: Bool, estimate: Estimate = :best) -> Shipment {
  odds = [2, 8, 1000][rng.below(3)]
  listed = random_catalog(edit rng, odds, has_labels, estimate)
  var rows = List<List<Text>>()
  for consignment in 1..=2 {
    legs = List.filled_by([1, 3, 11][rng.below(3)], index => {
      (start, end) = (minute_text(Minute(index * 2000)), minute_text(Minute(index * 2000 + 2000)))
      worst = ["30", "40.25", "-0.5", "-20", "150"][rng.below(2 + rng.below(4))]
      (logger, interval) = [("x", "900"), ("", "")][rng.below(2)]
      leg: List<Text> = [random_name(edit rng, odds, 0), start, end, logger, interval, worst]
      leg
    })

    for number in 1..=3 {
      age = ["0", "-0", "30.25", "0.0625", "150", "2000", "123456.7", "1e300"][rng.below(8)]
      name = random_name(edit rng, odds, 1000 * consignment + number)
      lot: List<Text> = [name, listed.products.key_at(rng.below(2)), age]
      for leg in legs { rows.push(lot + leg) }
    }
  }

  lots = manifest.parse(files.manifest(lines_of(rows)), listed.products)
  var measured = Shipment(listed, lots, :each_leg)
  unit = [1000, 100, 1][rng.below(3)]

  // In a burst of three readings, the middle one may be a spike.
  burst = [1, 3][rng.below(2)]
  minutes = List.filled_by(8 * burst, i => Minute(i / burst * 900 + i % burst))
  temperatures = minutes.map(_ => Temperature((rng.below(56_000) - 6000) / unit * unit))
  var log = Readings(minutes, temperatures)
  if rng.below(4) > 0 { log.smooth_spikes(8) }
  for job in measured.jobs() { measured.record(measured.measure(job, log)) }
  measured
}

test "both forms of the report are laid out as their plain versions are" (seed: u64) {
  var rng = random.new(seed)
  has_labels = each(false, true)
  measured = random_shipment(edit rng, has_labels)
  policy = Policy { min_days_left: 180.0, max_percent_used: 10.0 }
  var text = "", rows = ""
  for consignment in 0..measured.manifest.consignments.size {
    voyage = measured.voyage_of(consignment)
    legs = Legs { passages: voyage.passages, names: measured.manifest.names.legs }
    for lot in measured.assess_lots(consignment, voyage, policy) {
      text.add(plain_report.lot_section(lot, legs))
      rows.add(plain_report.lot_rows(lot, legs, has_labels))
    }
  }

  [batch] = batches(measured) else panic("a few lots make one batch")
  expect Writer(measured, :text, policy).part_of(batch).output.utf8_lossy() == text
  expect Writer(measured, :csv, policy).part_of(batch).output.utf8_lossy() == rows
}

// The same seed gives the same files.
fn assess_drawn_lots(seed: u64, estimate: Estimate, policy: Policy) -> List<Assessment> {
  var rng = random.new(seed), found = List<Assessment>()
  measured = random_shipment(edit rng, true, estimate)
  for consignment in 0..measured.manifest.consignments.size {
    voyage = measured.voyage_of(consignment)
    for lot in measured.assess_lots(consignment, voyage, policy) { found.push(lot.assessment) }
  }

  found
}

test "caution changes no days used, and never gives more days left or a milder verdict" (
  seed: u64,
) {
  policy = Policy { min_days_left: each(0.0, 180.0), max_percent_used: each(10.0, 100.0) }
  best = assess_drawn_lots(seed, :best, policy)
  for index, cautious in assess_drawn_lots(seed, :cautious, policy) {
    expect Int(cautious.verdict()) >= Int(best[index].verdict())
    expect cautious.label_left == best[index].label_left
    for quality, life in cautious.lives {
      expect life.used == best[index].lives[quality].used
      expect life.left <= best[index].lives[quality].left
    }
  }
}

const lab_ovens = [25_000, 30_500, 35_300, 40_000, 40_300, 44_999, 45_000, 50_000, 60_000]

// Results that follow Arrhenius's law, though some are far off it, or at a loss of about 2%.
fn random_study(edit rng: random.Rng) -> List<OvenResult> {
  (energy, daily_loss) = (60.0 + 60.0 * rng.float(), 0.000_02 + 0.000_2 * rng.float())
  ovens = lab_ovens[rng.below(5)..].first_items(3 + rng.below(7))
  List.filled_by(2 + rng.below(5), _ => {
    (oven, day) = (ovens[rng.below(ovens.size)], [0.0, 7.0, 45.0, 90.0, 90.0, 365.0][rng.below(6)])
    storage_days = day * 1440.0 * plain.days_for_minute(oven, 25_000, energy)
    left = 100.0 * (-daily_loss * storage_days).exp()
    percent_left = match rng.below(10) {
      _ if day == 0.0 => 100.0
      0 | 1 => left * (0.85 + 0.2 * rng.float())
      2 => [98.0, 98.01][rng.below(2)]
      else => left
    }

    OvenResult { oven, day, percent_left }
  })
}

// Whether a new lot of the cream is released after one cool minute, which only its fits can stop.
fn releases_new_lot(listed: Catalog, format: Format) -> Bool {
  text = files.manifest(["A,cream,0,van,{minute_text(0)},{minute_text(1)},,,5"])
  measured = Shipment(listed, manifest.parse(text, listed.products), :each_leg)
  [batch] = batches(measured) else panic("one lot makes one batch")
  policy = Policy { min_days_left: 0.0, max_percent_used: 100.0 }
  Writer(measured, format, policy).part_of(batch).summary.is_all_released()
}

test "fits get the plain version's lives and grades, and a lot is released only if all are good" (
  seed: u64,
) {
  var rng = random.new(seed)
  for _ in 0..20 {
    storage = [20, 25][rng.below(2)]
    studies = List.filled_by(1 + rng.below(2), _ => random_study(edit rng))
    limits = studies.map(_ => [50.0, 80.0, 90.0, 95.0][rng.below(4)])
    var limit_rows = List<Text>(), oven_rows = List<Text>()
    for q, study in studies {
      limit_rows.push("cream,q{q},{limits[q]}")
      for each in study {
        oven_rows.push("cream,q{q},{F64(each.oven) / 1000.0},{each.day},{each.percent_left}")
      }
    }

    product = files.products(["cream,{storage},0,70"])
    (limited, results) = (files.limits(limit_rows), files.oven(oven_rows))
    listed = catalog.parse(product, limited, results) catch _ { continue }
    qualities = listed.products.value_at(0).qualities
    curves = List.filled_by(studies.size, q => {
      Fit { energy, life_days, r_squared, .. } = qualities[q].fit
      Curve { min_percent: limits[q], storage: 1000 * storage, energy, life_days, r_squared }
    })

    grades = List.filled_by(studies.size, q => curves[q].grade(studies[q]))
    printed = fits(listed.products)
    for q, line in printed.lines()[1..] {
      uncapped = curves[q].life_days
      days = min(uncapped, curves[q].first_failure(studies[q]) else uncapped)
      expect qualities[q].life.days == days
      note = if days < 0.999_999 * uncapped { ", capped by a result" } else { "" }
      expect line.ends_with("  {grades[q]}{note}")
    }

    by_bound = catalog.parse(product, limited, results, :cautious).products.value_at(0)
    for q, cautious in by_bound.qualities {
      bound = curves[q].cautious_life(studies[q])
      days = min(bound, curves[q].first_failure(studies[q]) else bound)
      expect cautious.life.days.is_near(days, 0.000_001 * curves[q].life_days)
      expect cautious.life.days <= qualities[q].life.days and cautious.fit == qualities[q].fit
    }

    for format in Format.all {
      expect releases_new_lot(listed, format) == grades.all(grade => grade == "good")
    }
  }
}
