// Groups the work by logger, so that each log is read once and can then be dropped. A consignment
// whose legs all have that logger, or none, is then boiled down to its voyage. One with several
// loggers keeps its crossings until it's reported, which is also when each lot is assessed.
part outcomes, proofs/shipment

import ./aging { Pace }
import ./assessment { Assessment, Life, Policy, Verdict }
import ./catalog { Catalog, Product, Products }
import ./manifest { Consignment, Leg, Logger, Lot, Manifest }
import ./passage { Passage }
import ./rate_table
import ./readings { Readings }
import ./voyage { Column, Detail, Trip, Voyage }

// One leg of one consignment, by their indexes.
data Stop { consignment: u32, leg: u32 }

Stop is Ordered

// All that has to be measured from one log.
pub type Job { pub readonly logger: u32, stops: List<Stop> }

// Whether each of the job's stops is a leg that had its logger.
pub spec fn Job.is_in(self, lots: Manifest) -> Bool {
  every stop in @stops { stop.is_logged_by(@logger, lots) }
}

// `logged_days` has what the stop's readings cost each quality of each lot, in that order.
type Crossing { stop: Stop, passage: Passage, logged_days: List<F64> }

// What a log gave: voyages with their consignments' indexes, and crossings. Both are in order.
pub type Findings {
  pub readonly logger: u32,
  pub readonly log: ProofOnly<Readings>,
  voyages: List<(u32, Voyage)> = [],
  crossings: List<Crossing> = [],
}

// Whether each voyage and crossing is just what its own legs and lots are due, by the log.
pub spec fn Findings.are_due(self, products: Products, lots: Manifest) -> Bool {
  (every crossing in @crossings { crossing.is_due(@logger, @log, products, lots) })
    and every (index, made) in @voyages {
      legs = legs_in(lots, index)
      (every leg in legs {
        if leg.logger is some(logger) { logger.name == @logger }
      }) and made.is_due(columns_at(products, lots, index), trips_with(legs, @log))
    }
}

pub type Shipment {
  pub readonly products: Products,
  pub readonly has_label_column: Bool,
  pub readonly manifest: Manifest,
  paces: List<List<Pace>>,  // for each product, of its qualities
  detail: Detail,
  findings: List<Findings?>,  // for each logger
}
  claim @manifest.is_complete()
  claim are_paces_of(@paces, @products)
  claim every logger, recorded in @findings {
    if recorded is some(found) {
      found.logger == logger and found.are_due(@products, @manifest)
    }
  }

// The log that the logger's findings were measured from. Only proofs still have it.
pub spec fn Shipment.log_of(self, logger: Int) -> Readings? {
  if @findings.get(logger) is some(some(found)) { found.log } else { none }
}

// Each of a consignment's legs, with its own logger's log.
pub spec fn Shipment.trips(self, index: Int) -> [Trip] {
  legs_in(@manifest, index).map(leg => {
    log = if leg.logger is some(logger) { @log_of(logger.name) } else { none }
    Trip { leg, log: log else readings.empty() }
  })
}

// Whether every logged leg has a log, and the voyage is just what those logs give.
pub spec fn Shipment.is_voyage_of(self, index: Int, made: Voyage) -> Bool {
  made.is_due(columns_at(@products, @manifest, index), @trips(index))
    and every leg in legs_in(@manifest, index) {
      if leg.logger is some(logger) { @log_of(logger.name) is not none }
    }
}

pub fn Shipment.new(take listed: Catalog, take lots: Manifest, detail: Detail) -> Shipment {
  proved require lots.is_complete()

  Catalog { products, has_label_column } = take listed
  paces = products.map((_, product) => {
    product.qualities.map(quality => Pace.of(quality.fit.energy, product.storage))
  })

  findings = List<Findings?>.filled(lots.names.loggers.size, none)
  Shipment { products, has_label_column, manifest: lots, paces, detail, findings }
}

// The jobs are in the order that the lots need them.
pub fn Shipment.jobs(self) -> List<Job> {
  claim every job in result { job.is_in(@manifest) }

  var stops = Map<u32, List<Stop>>()
  for consignment, each in @manifest.consignments {
    invariant every name, its_stops in stops {
      every stop in its_stops { stop.is_logged_by(name, @manifest) }
    }

    for index, leg in each.journey.legs {
      invariant every name, its_stops in stops {
        every stop in its_stops { stop.is_logged_by(name, @manifest) }
      }

      logger = leg.logger else continue
      stop = Stop { consignment: u32(consignment), leg: u32(index) }
      stops.get_or_insert(logger.name, []).push(stop)
    }
  }

  stops.map((logger, its_stops) => Job { logger, stops: its_stops })
}

// Stops at which the log is read in the same way, and the products that went through them.
data Stretch { stops: [Stop], products: List<u32> }

// Stretches can overlap, and each holds a list as long as its readings while it's measured.
const max_stretches_at_once = 8

pub fn Shipment.measure(self, job: Job, log: Readings) -> Findings {
  proved require job.is_in(@manifest)
  claim result.logger == job.logger and result.log == log and result.are_due(@products, @manifest)

  crossings = @crossings_of(job, log)
  var findings = Findings { logger: job.logger, log: proof_only(log) }
  for its_crossings in crossings.chunks_by(crossing => crossing.stop.consignment) {
    invariant findings.logger == job.logger
      and findings.log == log
      and findings.are_due(@products, @manifest)

    prove every crossing in its_crossings { crossing.is_due(job.logger, log, @products, @manifest) }
    index = its_crossings[0].stop.consignment
    legs = @manifest.consignments[index].journey.legs
    if legs.count(leg => leg.logger is not none) == its_crossings.size {
      made = @make_voyage(index, its_crossings, proof_only(trips_with(legs, log)))
      findings.voyages.push((index, made))
    } else {
      findings.crossings.extend(its_crossings)
    }
  }

  findings
}

// They're in order of their stops.
fn Shipment.crossings_of(self, job: Job, log: Readings) -> List<Crossing> {
  proved require job.is_in(@manifest)
  claim every crossing in result { crossing.is_due(job.logger, log, @products, @manifest) }

  by_time = job.stops.sorted_by(stop => timing(@leg_at(stop)))
  stretches = @stretches_of(by_time, proof_only(job.logger))
  var crossings = List<Crossing>()
  crossings.reserve_exact(job.stops.size)
  for alike in stretches.chunks_by(stretch => stretch.products[..]) {
    for some_alike in alike.chunks(max_stretches_at_once) {
      @measure_alike(some_alike, proof_only(job.logger), log, edit crossings)
    }
  }

  crossings.sort_by(crossing => crossing.stop)
  crossings
}

fn Shipment.stretches_of(self, by_time: [Stop], logger: ProofOnly<u32>) -> List<Stretch> {
  from by_time
  proved require every stop in by_time { stop.is_logged_by(logger, @manifest) }
  claim every stretch in result { stretch.is_true(logger, @manifest) }

  var stretches = List<Stretch>(), start: Size = 0
  while start < by_time.size {
    stops = by_time[start..start + @count_timed_alike(by_time[start..])]
    products = if stretches.last() is some(last) and have_same_lots(last.stops, stops) {
      copy last.products
    } else {
      @products_at(stops)
    }

    stretches.push(Stretch { stops, products })
    start += stops.size
  }

  stretches
}

// Counts the stops in a row that have the first one's timing.
fn Shipment.count_timed_alike(self, stops: [Stop]) -> Int {
  claim 0 < result <= stops.size
  claim every i in 0..result { stops[i].is_timed_like(stops[0], @manifest) }

  first = timing(@leg_at(stops[0]))
  for i in 1..stops.size {
    if timing(@leg_at(stops[i])) != first { return i }
  }

  stops.size
}

// The stretches have the same products, and so can share a table of rates.
fn Shipment.measure_alike(
  self,
  stretches: [Stretch],
  logger: ProofOnly<u32>,
  log: Readings,
  edit found: List<Crossing>,
) {
  proved require every stretch in stretches {
    stretch.is_true(logger, @manifest) and stretch.products == stretches[0].products
  }

  proved require every crossing in found { crossing.is_due(logger, log, @products, @manifest) }
  claim every crossing in found { crossing.is_due(logger, log, @products, @manifest) }

  shared = @share_paces(stretches[0].products)
  measured = stretches.map(stretch => passage.measure(@leg_at(stretch.stops[0]), log))
  days = rate_table.storage_days(measured, shared.paces)
  for index, stretch in stretches {
    invariant every crossing in found { crossing.is_due(logger, log, @products, @manifest) }

    row = days.chunk(index, shared.paces.size)
    spec first_leg = stretch.stops[0].leg_in(@manifest)
    prove is_row_for(row, shared.paces, first_leg, log)
    for stop in stretch.stops {
      leg = @leg_at(stop)
      proof alike_legs_measure_alike(leg, first_leg, log)
      logged_days = @pick_columns(row, shared, stop, proof_only(leg), proof_only(log))
      found.push(Crossing {
        stop,
        passage: Passage { ..measured[index].passage, leg },
        logged_days,
      })
    }
  }
}

// The paces of some products' qualities. Each product's are from its `starts` up to the next one.
data SharedPaces { products: [u32], paces: List<Pace>, starts: List<Size> }

fn Shipment.share_paces(self, products: [u32]) -> SharedPaces {
  from products
  claim result.products == products and result.is_true(@products)

  var paces = List<Pace>(), starts: List<Size> = [0]
  paces.reserve_exact(products.sum(product => @paces[product].size))
  for index, product in products {
    invariant starts.size == index + 1 and starts[index] == paces.size

    paces.extend(@paces[product])
    starts.push(paces.size)
  }

  SharedPaces { products, paces, starts }
}

// `row` has what the leg's readings cost at each shared pace. Returns those of the stop's lots.
fn Shipment.pick_columns(
  self,
  row: [F64],
  shared: SharedPaces,
  stop: Stop,
  leg: ProofOnly<Leg>,
  log: ProofOnly<Readings>,
) -> List<F64> {
  proved require shared.is_true(@products) and is_rising(shared.products)
  proved require stop.has_only(shared.products, @manifest)
  proved require is_row_for(row, shared.paces, leg, log)
  claim are_logged_days(result, columns_at(@products, @manifest, stop.consignment), leg, log)

  var days = List<F64>()
  days.reserve_exact(@quality_count(stop.consignment))
  lots = @lots_at(stop)
  for index, lot in lots {
    invariant are_logged_days(days, columns_of_lots(@products, lots[..index]), leg, log)

    position = shared.products.partition_point(product => product < lot.product)
    days.extend(row[shared.starts[position]..shared.starts[position + 1]])
  }

  days
}

fn have_same_lots(a: [Stop], b: [Stop]) -> Bool {
  claim if result {
    a.size == b.size and every i, stop in b { stop.consignment == a[i].consignment }
  }

  a.map(stop => stop.consignment) == b.map(stop => stop.consignment)
}

// All of a leg that decides what a log says of it.
fn timing(leg: Leg) -> (u32, u32, u32) {
  logger = leg.logger else panic("a job has only legs that were logged")
  (leg.period.start, leg.period.end, logger.interval)
}

fn Shipment.leg_at(self, stop: Stop) -> Leg {
  @manifest.consignments[stop.consignment].journey.legs[stop.leg]
}

fn Shipment.lots_at(self, stop: Stop) -> [Lot] {
  @manifest.lots_of(@manifest.consignments[stop.consignment])
}

// In order, and each once.
fn Shipment.products_at(self, stops: [Stop]) -> List<u32> {
  claim is_rising(result) and every stop in stops { stop.has_only(result, @manifest) }

  var products = stops.flat_map(stop => @lots_at(stop).map(lot => lot.product))
  products.sort()
  products.dedup()
  products
}

// Keeps what `measure` returned for a job.
pub fn Shipment.record(edit self, take findings: Findings) {
  proved require findings.are_due(@products, @manifest)
  claim identical(@products, old @products) and identical(@manifest, old @manifest)
  claim every logger: u32 {
    @log_of(logger)
      == if logger == old findings.logger {
        some(old findings.log)
      } else {
        (old self).log_of(logger)
      }
  }

  logger = findings.logger
  @findings[logger] = findings
}

fn Shipment.findings_of(self, logger: Logger) -> read Findings {
  @findings[logger.name] else panic("every job has been recorded")
}

// Every job has to have been recorded.
pub fn Shipment.voyage_of(self, index: Int) -> Voyage {
  claim @is_voyage_of(index, result)

  var found = List<Crossing>()
  spec legs = legs_in(@manifest, index)
  for position, leg in @manifest.consignments[index].journey.legs {
    invariant every crossing in found {
      crossing.is_due_on(index, @trips(index), @products, @manifest)
    }

    findings = @findings_of(leg.logger else continue)
    if findings.voyage_of(index) is some(made) {
      prove identical(@trips(index), trips_with(legs, findings.log))
      return made
    }

    stop = Stop { consignment: u32(index), leg: u32(position) }
    found.push(findings.crossings[findings.crossings.partition_point(each => each.stop < stop)])
  }

  @make_voyage(index, found, proof_only(@trips(index)))
}

fn Findings.voyage_of(self, index: Int) -> read Voyage? {
  entry = try @voyages.get(@voyages.partition_point(each => each.0 < index))
  if entry.0 == index { entry.1 } else { none }
}

// There has to be a crossing for each of the consignment's legs that had a logger, in order. If one
// were missing, this would panic, since a leg that was taken for a gap could hide a frost.
fn Shipment.make_voyage(
  self,
  index: Int,
  crossings: [Crossing],
  trips: ProofOnly<List<Trip>>,
) -> Voyage {
  proved require trips.map(trip => trip.leg) == legs_in(@manifest, index)
  proved require every crossing in crossings {
    crossing.is_due_on(index, trips, @products, @manifest)
  }

  spec due = columns_at(@products, @manifest, index)
  claim result.is_due(due, trips)
  claim every position, leg in legs_in(@manifest, index) {
    leg.logger is none or any crossing in crossings {
      crossing.stop.consignment == index and crossing.stop.leg == position
    }
  }

  (legs, columns) = (@manifest.consignments[index].journey.legs, @quality_count(index))
  var passages = List<Passage>(), days = List<F64>(), next: Size = 0
  passages.reserve_exact(legs.size)
  days.reserve_exact(legs.size * columns)
  for position, leg in legs {
    invariant passages == voyage.due_passages(trips)[..position]

    // Each leg so far has one row, with what its own readings cost.
    invariant are_rows_of(days, due, trips, position)

    if leg.logger is none {
      passages.push(passage.unlogged(leg))
      days.grow_by(columns, 0.0)
      continue
    }

    crossing = crossings[next]
    if crossing.stop.consignment != index or crossing.stop.leg != position {
      panic("a leg's measurement went astray")
    }

    passages.push(crossing.passage)
    days.extend(crossing.logged_days)
    next += 1
  }

  products = @products_of(index)
  proof rows_give_due_costs(days, due, trips)
  Voyage(products, passages, days, @detail)
}

fn Shipment.products_of(self, index: Int) -> List<read Product> {
  claim identical(
    result.flat_map(product => voyage.columns_of(product)),
    columns_at(@products, @manifest, index),
  )

  var products = List<read Product>()
  lots = @manifest.lots_of(@manifest.consignments[index])
  for position, lot in lots {
    invariant identical(
      products.flat_map(product => voyage.columns_of(product)),
      columns_of_lots(@products, lots[..position]),
    )

    products.push(@products.value_at(lot.product))
  }

  products
}

fn Shipment.quality_count(self, index: Int) -> Int {
  claim result == columns_at(@products, @manifest, index).size

  var count = 0
  lots = @manifest.lots_of(@manifest.consignments[index])
  for position, lot in lots {
    invariant count == columns_of_lots(@products, lots[..position]).size

    count += @paces[lot.product].size
  }

  count
}
