// Compares whole shipments, from the text of their files, with the plain version.
import random
import ./files
import ./log_file
import ./plain { Reading }
import ./readings { SpikeThreshold }
import ./report
import ./units { Minute, Temperature, minute_text, parse_temperature }

const listed = catalog.parse(
  files.labeled_products(["cream,25,0,50,365", "balm,20,-10,45,"]),
  files.limits(["cream,scent,80", "cream,retinol,90", "balm,color,90"]),
  files.oven([
    "cream,scent,35,60,95",
    "cream,scent,45,60,90",
    "cream,retinol,35,60,97",
    "cream,retinol,45,60,85",
    "balm,color,30,60,97",
    "balm,color,40,60,92",
  ]),
)

// `logger` indexes the logs.
data PlainLeg { start: Int, end: Int, logger: Int?, interval: Int, worst: Int }
data PlainLot { product: Text, age_days: Int, legs: List<PlainLeg> }

fn random_log(edit rng: random.Rng) -> List<Reading> {
  List.filled_by(rng.below(90), _ => {
    is_extreme = rng.below(40) == 0
    tenths = if is_extreme { (rng.below(15) - 3) * 50 } else { 1 + rng.below(440) }
    Reading { minute: rng.below(150), temperature: tenths * 100 }
  })
}

// There are few choices, so that lots often share a leg, or differ in just one of its columns.
fn random_lot(edit rng: random.Rng) -> PlainLot {
  var legs = List<PlainLeg>(), start = 10
  for _ in 0..=rng.below(3) {
    end = start + [1, 60][rng.below(2)]
    logger: Int? = if rng.below(5) == 0 { none } else { rng.below(2) }
    worst = [40_000, 45_000][rng.below(2)]
    legs.push(PlainLeg { start, end, logger, interval: [2, 9][rng.below(2)], worst })
    start = end
  }

  PlainLot { product: ["cream", "balm"][rng.below(2)], age_days: rng.below(100), legs }
}

fn manifest_text(lots: [PlainLot]) -> Text {
  var rows = List<Text>()
  for index, lot in lots {
    for leg in reverse lot.legs {
      times = "{minute_text(Minute(leg.start))},{minute_text(Minute(leg.end))}"
      logger = leg.logger.map(n => "{n},{leg.interval}") else ","
      rows.push("{index},{lot.product},{lot.age_days},sea,{times},{logger},{leg.worst / 1000}")
    }
  }

  files.manifest(rows)
}

fn parse_log(log: [Reading], threshold: SpikeThreshold?) -> Readings {
  rows = log.map(each => "{minute_text(Minute(each.minute))},{F64(each.temperature) / 1000.0}")
  var parser = log_file.Parser("a")
  parser.add(files.log(rows))
  var parsed = parser.finish()
  parsed.smooth_spikes(threshold)
  parsed
}

// `leg_days` has a list for each quality.
data Found { assessment: Assessment, costliest_legs: List<Int>, leg_days: List<List<F64>> }

fn measure_shipment(
  plain_lots: [PlainLot],
  logs: [List<Reading>],
  threshold: SpikeThreshold?,
) -> Shipment {
  lots = manifest.parse(manifest_text(plain_lots), listed.products)
  var shipment = Shipment(listed, lots, :each_leg)
  for job in shipment.jobs() {
    logger = shipment.manifest.names.loggers.key_at(job.logger).to_int() else panic("it's a number")
    shipment.record(shipment.measure(job, parse_log(logs[logger], threshold)))
  }

  shipment
}

const lenient = Policy { min_days_left: 0.0, max_percent_used: 100.0 }

fn assess_shipment(shipment: Shipment) -> List<Found> {
  var assessments = List<Found>()
  for consignment in 0..shipment.manifest.consignments.size {
    made = shipment.voyage_of(consignment)
    for lot in shipment.assess_lots(consignment, made, lenient) {
      qualities = List.filled_by(lot.product.qualities.size, quality => quality)
      assessments.push(Found {
        assessment: lot.assessment,
        costliest_legs: qualities.map(quality => lot.costliest_leg(quality)),
        leg_days: qualities.map(quality => {
          List.filled_by(made.passages.size, leg => lot.leg_days(leg, quality))
        }),
      })
    }
  }

  assessments
}

fn PlainLeg.log(self, logs: [List<Reading>]) -> List<Reading> {
  if @logger is some(n) { logs[n] } else { [] }
}

fn PlainLeg.each_minute(self, logs: [List<Reading>]) -> List<Int> {
  log = @log(logs)
  List.filled_by(@end - @start, i => plain.temperature_at(log, @start + i, @interval) else @worst)
}

test "a shipment's lots get the plain version's lives, labels and holds" (seed: u64) {
  var rng = random.new(seed)
  threshold: SpikeThreshold? = each(none, 8)
  recorded = List.filled_by(2, _ => random_log(edit rng))
  logs =
    recorded.map(log => if threshold is some(degrees) { plain.smoothed(log, degrees) } else { log })
  var lots = List.filled_by(5, _ => random_lot(edit rng))

  // Some get a neighbor on the same journey, with which they share a consignment.
  for _ in 0..rng.below(4) {
    index = rng.below(lots.size)
    lots.insert(index, PlainLot { ..random_lot(edit rng), legs: lots[index].legs })
  }

  assessments = assess_shipment(measure_shipment(lots, recorded, threshold))
  expect assessments.size == lots.size

  for index, lot in lots {
    (found, product) =
      (assessments[index].assessment, listed.products.get(lot.product) else panic("it's known"))
    by_leg = lot.legs.map(leg => leg.each_minute(logs))
    for position, quality in product.qualities {
      costs = by_leg.map(minutes => {
        minutes.sum(each => plain.days_for_minute(each, product.storage, quality.fit.energy))
      })

      life = found.lives[position]
      expect plain.is_within_tolerance(
        quality.life.days - F64(lot.age_days) - life.left,
        costs.sum(),
      )
      Found { costliest_legs, leg_days, .. } = assessments[index]
      expect costs.all(cost => cost <= costs[costliest_legs[position]] * 1.0001)
      for leg, cost in costs {
        expect leg_days[position][leg].is_near(cost, 0.05 + cost / 50_000.0)
      }

      expect found.lives[found.limiting_quality()].left <= life.left
    }

    label_left = F64(365 - lot.age_days) - F64(by_leg.flatten().size) / 1440.0
    expect found.label_left == if lot.product == "cream" { some(label_left) } else { none }

    seen = lot.legs.flat_map(leg => {
      plain.temperatures_seen(leg.log(recorded) + leg.log(logs), leg.start, leg.end, leg.interval)
    })

    is_spoiled =
      (seen + by_leg.flatten()).any(each => each <= product.freezes_at or each >= product.melts_at)
    expect (found.verdict() == :hold) == is_spoiled
  }
}

// Returns the coldest and hottest that a lot's table has for a leg, which is counted from 1.
fn printed_range(rows: Str, leg: Int) -> (Temperature?, Temperature?) {
  lines = rows.lines()
  row = lines.first_where(line => line.starts_with("  {leg} sea")) else panic("each leg has a row")
  words = row.words().list()
  to = words.find("to") else return (none, none)
  (parse_temperature(words[to - 1]), parse_temperature(words[to + 1]))
}

test "a leg that's named for melting shows why, and any other shows no spike" (seed: u64) {
  var rng = random.new(seed)
  var recorded = List.filled_by(2, _ => random_log(edit rng))
  for edit log in recorded {
    for _ in 0..rng.below(6) {
      temperature = [44_999, 45_000, 47_250, 50_000, 60_000][rng.below(5)]
      log.push(Reading { minute: rng.below(150), temperature })
    }
  }

  // Most share a journey, though they melt at different temperatures.
  shared = random_lot(edit rng)
  lots = List.filled_by(5, _ => {
    lot = random_lot(edit rng)
    if rng.below(4) > 0 { PlainLot { ..lot, legs: shared.legs } } else { lot }
  })

  measured = measure_shipment(lots, recorded, 8)
  [batch] = report.batches(measured) else panic("a few lots make one batch")
  text = report.Writer(measured, :text, lenient).part_of(batch).output.utf8_lossy()
  paragraphs = text.split_text("\n\n").list()
  for index, lot in lots {
    melts_at = listed.products.get(lot.product)?.melts_at else panic("it's known")
    (reasons, rows) = (paragraphs[2 * index].lines(), paragraphs[2 * index + 1])
    for position, leg in lot.legs {
      (coldest, hottest) = printed_range(rows, position + 1)
      is_named = reasons.any(line => {
        line.contains("reached its melting limit") and line.contains("leg {position + 1} (")
      })

      expect is_named == (hottest is some(degrees) and degrees >= melts_at)

      log = leg.log(recorded)
      melting = plain.temperatures_seen(log, leg.start, leg.end, leg.interval)
        .filter(each => each >= melts_at)
      due = melting
        + plain.temperatures_seen(plain.smoothed(log, 8), leg.start, leg.end, leg.interval)
      expect coldest == due.min() and hottest == due.max()
    }
  }
}
