part of shipment

// A position that's out of range has no columns, and no lots.
spec fn columns_of(products: Products, product: Int) -> [Column] {
  if 0 <= product < products.size { voyage.columns_of(products.value_at(product)) } else { [] }
}

spec fn columns_of_lots(products: Products, lots: [Lot]) -> [Column] {
  lots.flat_map(lot => columns_of(products, lot.product))
}

spec fn lots_in(lots: Manifest, index: Int) -> [Lot] {
  consignment = lots.consignments.get(index) else return []
  end = consignment.first_lot + consignment.lot_count
  if end <= lots.lots.size { lots.lots[consignment.first_lot..end] } else { [] }
}

spec fn legs_in(lots: Manifest, index: Int) -> [Leg] {
  consignment = lots.consignments.get(index) else return []
  consignment.journey.legs
}

// The trips of a journey that had just one logger.
spec fn trips_with(legs: [Leg], log: Readings) -> [Trip] {
  legs.map(leg => Trip { leg, log: if leg.logger is none { readings.empty() } else { log } })
}

spec fn columns_at(products: Products, lots: Manifest, index: Int) -> [Column] {
  columns_of_lots(products, lots_in(lots, index))
}

// Whether the columns' paces are those from `start` up to `end`.
spec fn are_at(paces: [Pace], start: Int, end: Int, columns: [Column]) -> Bool {
  0 <= start
    and start + columns.size == end <= paces.size
    and every i, column in columns { identical(paces[start + i], column.pace()) }
}

spec fn are_paces_of(paces: [List<Pace>], products: Products) -> Bool {
  paces.size == products.size and every product, its_paces in paces {
    are_at(its_paces, 0, its_paces.size, columns_of(products, product))
  }
}

spec fn SharedPaces.is_true(self, all: Products) -> Bool {
  @starts.size == @products.size + 1 and every i, product in @products {
    are_at(@paces, @starts[i], @starts[i + 1], columns_of(all, product))
  }
}

spec fn is_rising(products: [u32]) -> Bool {
  every j in 0..products.size {
    every i in 0..j { products[i] < products[j] }
  }
}

spec fn Stop.is_in(self, lots: Manifest) -> Bool {
  @consignment < lots.consignments.size and @leg < lots.consignments[@consignment].journey.legs.size
}

spec fn Stop.leg_in(self, lots: Manifest) -> Leg {
  require @is_in(lots)

  lots.consignments[@consignment].journey.legs[@leg]
}

spec fn Stop.is_logged_by(self, name: u32, lots: Manifest) -> Bool {
  @is_in(lots) and @leg_in(lots).logger is some(logger) and logger.name == name
}

spec fn are_timed_alike(a: Leg, b: Leg) -> Bool {
  a.period == b.period
    and a.logger is some(first)
    and b.logger is some(second)
    and first.interval == second.interval
}

spec fn Stop.is_timed_like(self, other: Stop, lots: Manifest) -> Bool {
  @is_in(lots) and other.is_in(lots) and are_timed_alike(@leg_in(lots), other.leg_in(lots))
}

spec fn Stop.has_only(self, products: [u32], lots: Manifest) -> Bool {
  every lot in lots_in(lots, @consignment) { products.has(lot.product) }
}

spec fn Stretch.is_true(self, logger: u32, lots: Manifest) -> Bool {
  @stops.size > 0 and is_rising(@products) and every stop in @stops {
    stop.is_logged_by(logger, lots)
      and stop.is_timed_like(@stops[0], lots)
      and stop.has_only(@products, lots)
  }
}

// Whether `row` has what a logged leg's readings cost at each pace.
spec fn is_row_for(row: [F64], paces: [Pace], leg: Leg, log: Readings) -> Bool {
  (charged, minutes) = (passage.due_charged(leg, log), passage.due_minutes(leg, log))
  leg.logger is not none
    and row.size == paces.size
    and every i, pace in paces { identical(row[i], aging.due_days(charged, minutes, pace)) }
}

spec fn are_logged_days(days: [F64], columns: [Column], leg: Leg, log: Readings) -> Bool {
  days.size == columns.size
    and every i, column in columns { identical(days[i], column.logged_days(leg, log)) }
}

// Whether the crossing has just what its own leg and its own lots are due, by that logger's `log`.
spec fn Crossing.is_due(
  self,
  logger: u32,
  log: Readings,
  products: Products,
  lots: Manifest,
) -> Bool {
  @stop.is_logged_by(logger, lots)
    and @passage == passage.due_passage(@stop.leg_in(lots), log)
    and are_logged_days(
      @logged_days,
      columns_at(products, lots, @stop.consignment),
      @stop.leg_in(lots),
      log,
    )
}

// This is why legs with the same logger, times and interval may share one measurement.
proof fn alike_legs_measure_alike(a: Leg, b: Leg, log: Readings) {
  require are_timed_alike(a, b)
  claim passage.due_charged(a, log) == passage.due_charged(b, log)
  claim passage.due_minutes(a, log) == passage.due_minutes(b, log)
  claim passage.due_passage(a, log) == Passage { ..passage.due_passage(b, log), leg: a }
}

// Whether the crossing is due by its trip's log, if it's one of the consignment's at `index`.
spec fn Crossing.is_due_on(
  self,
  index: Int,
  trips: [Trip],
  products: Products,
  lots: Manifest,
) -> Bool {
  if @stop.consignment == index and trips.get(@stop.leg) is some(trip) {
    trip.leg.logger is some(logger) and @is_due(logger.name, trip.log, products, lots)
  }
}

// Whether `days` has a row for each of the first `count` trips, with what its readings cost.
spec fn are_rows_of(days: [F64], columns: [Column], trips: [Trip], count: Int) -> Bool {
  0 <= count <= trips.size and days.size == count * columns.size and every row in 0..count {
    every i, column in columns {
      identical(days[row * columns.size + i], column.logged_days(trips[row].leg, trips[row].log))
    }
  }
}

proof fn rows_give_due_costs(days: [F64], columns: [Column], trips: [Trip]) {
  require are_rows_of(days, columns, trips, trips.size)
  claim every i, column in columns {
    identical(
      voyage.leg_costs(voyage.due_passages(trips), days, columns, i),
      column.due_costs(trips),
    )
  }
}

// A lot's columns come straight after those of the lots before it.
proof fn columns_are_own(products: Products, lots: [Lot], position: Int) {
  require 0 <= position < lots.size

  spec before = columns_of_lots(products, lots[..position])
  spec own = columns_of(products, lots[position].product)
  claim identical(columns_of_lots(products, lots[..position + 1]), before + own)
  claim identical(
    columns_of_lots(products, lots),
    before + own + columns_of_lots(products, lots[position + 1..]),
  )
}
