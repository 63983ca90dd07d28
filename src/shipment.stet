// Groups the work by logger, so that each log is read once and can then be dropped. A consignment
// whose legs all have that logger, or none, is then boiled down to its voyage. One with several
// loggers keeps its crossings until it's reported, which is also when each lot is assessed.
import ./aging { Pace }
import ./assessment { Assessment, Policy }
import ./catalog { Catalog, Product }
import ./manifest { Consignment, Leg, Logger, Lot, Manifest }
import ./passage { Passage }
import ./rate_table
import ./readings { Readings }
import ./voyage { Detail, Voyage }

// One leg of one consignment, by their indexes.
data Stop { consignment: u32, leg: u32 }

Stop is Ordered

// All that has to be measured from one log.
pub type Job { pub readonly logger: u32, stops: List<Stop> }

// `logged_days` has what the stop's readings cost each quality of each lot, in that order.
type Crossing { stop: Stop, passage: Passage, logged_days: List<F64> }

// What a log gave: voyages with their consignments' indexes, and crossings. Both are in order.
pub type Findings { logger: u32, voyages: List<(u32, Voyage)> = [], crossings: List<Crossing> = [] }

pub type Shipment {
  pub readonly products: Catalog,
  pub readonly manifest: Manifest,
  paces: List<List<Pace>>,  // for each product, of its qualities
  detail: Detail,
  findings: List<Findings?>,  // for each logger
}

pub fn Shipment.new(take products: Catalog, take lots: Manifest, detail: Detail) -> Shipment {
  paces = products.map((_, product) => {
    product.qualities.map(quality => Pace.of(quality.fit.energy, product.storage))
  })

  findings = List<Findings?>.filled(lots.names.loggers.size, none)
  Shipment { products, manifest: lots, paces, detail, findings }
}

// The jobs are in the order that the lots need them.
pub fn Shipment.jobs(self) -> List<Job> {
  var stops = Map<u32, List<Stop>>()
  for consignment, each in @manifest.consignments {
    for index, leg in each.journey.legs {
      logger = leg.logger else continue
      stop = Stop { consignment: u32(consignment), leg: u32(index) }
      stops.get_or_insert(logger.name, []).push(stop)
    }
  }

  stops.map((logger, its_stops) => Job { logger, stops: its_stops })
}

// Stops at which the log is read in the same way, and the products that went through them.
data Stretch { stops: [Stop], products: List<u32> }

// Stretches can overlap, and each holds a list as long as its readings while it's measured.
const max_stretches_at_once = 8

pub fn Shipment.measure(self, job: Job, log: Readings) -> Findings {
  crossings = @crossings_of(job, log)
  var findings = Findings { logger: job.logger }
  for its_crossings in crossings.chunks_by(crossing => crossing.stop.consignment) {
    index = its_crossings[0].stop.consignment
    legs = @manifest.consignments[index].journey.legs
    if legs.count(leg => leg.logger is not none) == its_crossings.size {
      findings.voyages.push((index, @make_voyage(index, its_crossings)))
    } else {
      findings.crossings.extend(its_crossings)
    }
  }

  findings
}

// They're in order of their stops.
fn Shipment.crossings_of(self, job: Job, log: Readings) -> List<Crossing> {
  by_time = job.stops.sorted_by(stop => timing(@leg_at(stop)))
  var stretches = List<Stretch>()
  for stops in by_time.chunks_by(stop => timing(@leg_at(stop))) {
    products = if stretches.last() is some(last) and have_same_lots(last.stops, stops) {
      copy last.products
    } else {
      @products_at(stops)
    }

    stretches.push(Stretch { stops, products })
  }

  var crossings = List<Crossing>()
  crossings.reserve_exact(job.stops.size)
  for alike in stretches.chunks_by(stretch => stretch.products[..]) {
    for some_alike in alike.chunks(max_stretches_at_once) {
      @measure_alike(some_alike, log, edit crossings)
    }
  }

  crossings.sort_by(crossing => crossing.stop)
  crossings
}

// The stretches have the same products, and so can share a table of rates.
fn Shipment.measure_alike(self, stretches: [Stretch], log: Readings, edit found: List<Crossing>) {
  products = stretches[0].products
  var paces = List<Pace>(), columns: List<Size> = [0]
  paces.reserve_exact(products.sum(product => @paces[product].size))
  for product in products {
    paces.extend(@paces[product])
    columns.push(paces.size)
  }

  measured = stretches.map(stretch => passage.measure(@leg_at(stretch.stops[0]), log))
  days = rate_table.storage_days(measured, paces)
  for index, stretch in stretches {
    row = days.chunk(index, paces.size)
    for stop in stretch.stops {
      var logged_days = List<F64>()
      logged_days.reserve_exact(@quality_count(@manifest.consignments[stop.consignment]))
      for lot in @lots_at(stop) {
        position = products.partition_point(product => product < lot.product)
        logged_days.extend(row[columns[position]..columns[position + 1]])
      }

      its_passage = Passage { ..measured[index].passage, leg: @leg_at(stop) }
      found.push(Crossing { stop, passage: its_passage, logged_days })
    }
  }
}

fn have_same_lots(a: [Stop], b: [Stop]) -> Bool {
  a.map(stop => stop.consignment) == b.map(stop => stop.consignment)
}

// All of a leg that decides what a log says of it.
fn timing(leg: Leg) -> (u32, u32, u32) {
  logger = leg.logger else panic("a job has only legs that were logged")
  (leg.period.start, leg.period.end, logger.interval)
}

fn Shipment.leg_at(self, stop: Stop) -> Leg {
  @manifest.consignments[stop.consignment].journey.legs[stop.leg]
}

fn Shipment.lots_at(self, stop: Stop) -> [Lot] {
  @manifest.lots_of(@manifest.consignments[stop.consignment])
}

// In order, and each once.
fn Shipment.products_at(self, stops: [Stop]) -> List<u32> {
  var products = stops.flat_map(stop => @lots_at(stop).map(lot => lot.product))
  products.sort()
  products.dedup()
  products
}

// Keeps what `measure` returned for a job.
pub fn Shipment.record(edit self, take findings: Findings) {
  logger = findings.logger
  @findings[logger] = findings
}

fn Shipment.findings_of(self, logger: Logger) -> read Findings {
  @findings[logger.name] else panic("every job has been recorded")
}

// Every job has to have been recorded.
pub fn Shipment.voyage_of(self, index: Int) -> Voyage {
  var found = List<Crossing>()
  for position, leg in @manifest.consignments[index].journey.legs {
    findings = @findings_of(leg.logger else continue)
    if findings.voyage_of(index) is some(made) { return made }
    stop = Stop { consignment: u32(index), leg: u32(position) }
    found.push(findings.crossings[findings.crossings.partition_point(each => each.stop < stop)])
  }

  @make_voyage(index, found)
}

fn Findings.voyage_of(self, index: Int) -> read Voyage? {
  entry = try @voyages.get(@voyages.partition_point(each => each.0 < index))
  if entry.0 == index { entry.1 } else { none }
}

// There has to be a crossing for each of the consignment's legs that had a logger, in order. If one
// were missing, this would panic, since a leg that was taken for a gap could hide a frost.
fn Shipment.make_voyage(self, index: Int, crossings: [Crossing]) -> Voyage {
  consignment = @manifest.consignments[index]
  (legs, columns) = (consignment.journey.legs, @quality_count(consignment))
  var passages = List<Passage>(), days = List<F64>(), next: Size = 0
  passages.reserve_exact(legs.size)
  days.reserve_exact(legs.size * columns)
  for position, leg in legs {
    if leg.logger is none {
      passages.push(passage.unlogged(leg))
      days.grow_by(columns, 0.0)
      continue
    }

    crossing = crossings[next]
    if crossing.stop.consignment != index or crossing.stop.leg != position {
      panic("a leg's measurement went astray")
    }

    passages.push(crossing.passage)
    days.extend(crossing.logged_days)
    next += 1
  }

  var products = List<read Product>()
  for lot in @manifest.lots_of(consignment) { products.push(@products.value_at(lot.product)) }
  Voyage(products, passages, days, @detail)
}

fn Shipment.quality_count(self, consignment: Consignment) -> Int {
  @manifest.lots_of(consignment).sum(lot => @paces[lot.product].size)
}

// The lot's qualities have the columns of its `voyage` from `first_column` on.
pub data AssessedLot {
  name: Str,
  product: read Product,
  product_index: u32,
  age_days: F64,
  voyage: read Voyage,
  first_column: Size,
  assessment: Assessment,
}

pub fn AssessedLot.costliest_leg(self, quality: Int) -> Int {
  @voyage.costliest_legs[@first_column + quality]
}

pub inline fn AssessedLot.leg_days(self, leg: Int, quality: Int) -> F64 {
  @voyage.leg_days(leg, @first_column + quality)
}

// `made` is the voyage of the consignment at `index`.
pub fn Shipment.assess_each(
  self,
  index: Int,
  made: Voyage,
  policy: Policy,
  handle: fn(AssessedLot),
) {
  consignment = @manifest.consignments[index]
  var first_column: Size = 0
  for position, lot in @manifest.lots_of(consignment) {
    product = @products.value_at(lot.product)
    days_used = made.days_used[first_column..first_column + product.qualities.size]
    handle(AssessedLot {
      name: @manifest.lot_name(consignment.first_lot + position),
      product,
      product_index: lot.product,
      age_days: lot.age_days,
      voyage: made,
      first_column,
      assessment: assessment.assess(product, lot.age_days, made.passages, days_used, policy),
    })

    first_column += product.qualities.size
  }
}
