// Groups the work by logger, so that each log is read once and can then be dropped. What's kept of
// a log is a few numbers for each leg and quality, and a lot is assessed only when it's reported.
import ./aging { Pace }
import ./assessment { Assessment, Policy }
import ./catalog { Catalog, Product }
import ./manifest { Consignment, Leg, Lot, Manifest }
import ./passage { Passage }
import ./rate_table
import ./readings { Readings }
import ./units { celsius }

// One leg of one consignment, by their indexes.
data Stop { consignment: u32, leg: u32 }

Stop is Ordered

// All that has to be measured from one log.
pub type Job { pub readonly logger: u32, stops: List<Stop> }

// `logged_days` has what the stop's readings cost each quality of each lot, in that order.
pub type Crossing { stop: Stop, passage: Passage, logged_days: List<F64> }

pub type Shipment {
  pub readonly products: Catalog,
  pub readonly manifest: Manifest,
  paces: List<List<Pace>>,          // for each product, of its qualities
  crossings: List<List<Crossing>>,  // for each logger, in order of their stops
}

pub fn Shipment.new(take products: Catalog, take lots: Manifest) -> Shipment {
  paces = products.map((_, product) => {
    product.qualities.map(quality => Pace.of(quality.fit.energy, product.storage))
  })

  Shipment { products, paces, crossings: List.filled(lots.names.loggers.size, []), manifest: lots }
}

// The jobs are in the order that the lots need them, which decides whose error is reported.
pub fn Shipment.jobs(self) -> List<Job> {
  var stops = Map<u32, List<Stop>>()
  for consignment, each in @manifest.consignments {
    for index, leg in each.journey.legs {
      logger = leg.logger else continue
      stop = Stop { consignment: u32(consignment), leg: u32(index) }
      stops.get_or_insert(logger.name, []).push(stop)
    }
  }

  stops.map((logger, its_stops) => Job { logger, stops: its_stops })
}

// Stops at which the log is read in the same way, and the products that went through them.
data Stretch { stops: [Stop], products: List<u32> }

// Stretches can overlap, and each holds a list as long as its readings while it's measured.
const max_stretches_at_once = 8

pub fn Shipment.measure(self, job: Job, log: Readings) -> List<Crossing> {
  by_time = job.stops.sorted_by(stop => timing(@leg_at(stop)))
  var stretches = List<Stretch>()
  for stops in by_time.chunks_by(stop => timing(@leg_at(stop))) {
    products = if stretches.last() is some(last) and have_same_lots(last.stops, stops) {
      copy last.products
    } else {
      @products_at(stops)
    }

    stretches.push(Stretch { stops, products })
  }

  var crossings = List<Crossing>()
  crossings.reserve_exact(job.stops.size)
  for alike in stretches.chunks_by(stretch => stretch.products[..]) {
    for some_alike in alike.chunks(max_stretches_at_once) {
      @measure_alike(some_alike, log, edit crossings)
    }
  }

  crossings.sort_by(crossing => crossing.stop)
  crossings
}

// The stretches have the same products, and so can share a table of rates.
fn Shipment.measure_alike(self, stretches: [Stretch], log: Readings, edit found: List<Crossing>) {
  products = stretches[0].products
  var paces = List<Pace>(), columns: List<Size> = [0]
  paces.reserve_exact(products.sum(product => @paces[product].size))
  for product in products {
    paces.extend(@paces[product])
    columns.push(paces.size)
  }

  measured = stretches.map(stretch => passage.measure(@leg_at(stretch.stops[0]), log))
  days = rate_table.storage_days(measured, paces)
  for index, stretch in stretches {
    row = days.chunk(index, paces.size)
    for stop in stretch.stops {
      var logged_days = List<F64>()
      logged_days.reserve_exact(@quality_count(@manifest.consignments[stop.consignment]))
      for lot in @lots_at(stop) {
        position = products.partition_point(product => product < lot.product)
        logged_days.extend(row[columns[position]..columns[position + 1]])
      }

      its_passage = Passage { ..measured[index].passage, leg: @leg_at(stop) }
      found.push(Crossing { stop, passage: its_passage, logged_days })
    }
  }
}

fn have_same_lots(a: [Stop], b: [Stop]) -> Bool {
  a.map(stop => stop.consignment) == b.map(stop => stop.consignment)
}

// All of a leg that decides what a log says of it.
fn timing(leg: Leg) -> (u32, u32, u32) {
  logger = leg.logger else panic("a job has only legs that were logged")
  (leg.period.start, leg.period.end, logger.interval)
}

fn Shipment.leg_at(self, stop: Stop) -> Leg {
  @manifest.consignments[stop.consignment].journey.legs[stop.leg]
}

fn Shipment.lots_at(self, stop: Stop) -> [Lot] {
  @manifest.lots_of(@manifest.consignments[stop.consignment])
}

// In order, and each once.
fn Shipment.products_at(self, stops: [Stop]) -> List<u32> {
  var products = stops.flat_map(stop => @lots_at(stop).map(lot => lot.product))
  products.sort()
  products.dedup()
  products
}

// Keeps what `measure` returned for the job.
pub fn Shipment.record(edit self, job: Job, take crossings: List<Crossing>) {
  @crossings[job.logger] = crossings
}

// A consignment's journey as it was measured. `days_used` has a row for each leg, with what its
// readings and its gaps cost each quality of each lot.
pub type Voyage {
  consignment: read Consignment,
  pub readonly passages: List<Passage>,
  days_used: List<F64>,
}

// Every job has to have been recorded.
pub fn Shipment.voyage(self, index: Int) -> Voyage {
  consignment = @manifest.consignments[index]
  columns = @quality_count(consignment)
  var energies = List.filled(columns, 0.0), storages_c = List.filled(columns, 0.0), column = 0
  for lot in @manifest.lots_of(consignment) {
    product = @products.value_at(lot.product)
    for quality in product.qualities {
      (energies[column], storages_c[column]) = (quality.fit.energy, celsius(product.storage))
      column += 1
    }
  }

  var passages = List<Passage>(), days_used = List<F64>()
  days_used.reserve_exact(columns * consignment.journey.legs.size)
  for position, leg in consignment.journey.legs {
    if leg.logger is some(logger) {
      stop = Stop { consignment: u32(index), leg: u32(position) }
      crossings = @crossings[logger.name]
      crossing = crossings[crossings.partition_point(each => each.stop < stop)]
      passages.push(crossing.passage)
      days_used.extend(crossing.logged_days)
    } else {
      passages.push(passage.unlogged(leg))
      days_used.grow_by(columns, 0.0)
    }

    if passages[position].gap_temperature() is some(worst) {
      gap_minutes = passages[position].gap_minutes
      aging.add_gap(
        edit days_used.chunk(position, columns),
        energies,
        storages_c,
        gap_minutes,
        worst,
      )
    }
  }

  Voyage { consignment, passages, days_used }
}

fn Shipment.quality_count(self, consignment: Consignment) -> Int {
  @manifest.lots_of(consignment).sum(lot => @paces[lot.product].size)
}

// `days_used` has a row for each quality, with what each leg cost it.
pub data AssessedLot {
  name: Str,
  product: read Product,
  product_index: u32,
  age_days: F64,
  days_used: [F64],
  assessment: Assessment,
}

pub fn Shipment.assess_each(self, voyage: Voyage, policy: Policy, handle: fn(AssessedLot)) {
  legs = voyage.passages.size
  columns = voyage.days_used.size / legs
  var days_used = List<F64>(), first_column = 0
  for index, lot in @manifest.lots_of(voyage.consignment) {
    product = @products.value_at(lot.product)
    days_used.clear()
    for column in first_column..first_column + product.qualities.size {
      for leg in 0..legs { days_used.push(voyage.days_used[leg * columns + column]) }
    }

    first_column += product.qualities.size
    handle(AssessedLot {
      name: @manifest.lot_name(voyage.consignment.first_lot + index),
      product,
      product_index: lot.product,
      age_days: lot.age_days,
      days_used,
      assessment: assessment.assess(product, lot.age_days, voyage.passages, days_used, policy),
    })
  }
}
