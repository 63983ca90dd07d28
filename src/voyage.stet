// What's kept of a consignment's journey, from when it has been measured until it's reported.
import ./aging { Pace }
import ./catalog { Product }
import ./figures
import ./kinetics { Energy }
import ./manifest { Leg }
import ./passage { Passage }
import ./readings { Readings }
import ./units { Temperature, celsius }

// Only the report's tables show what each leg cost.
pub type Detail = totals | each_leg

// There's a column for each quality of each lot, in that order.
pub type Voyage {
  pub readonly passages: List<Passage>,
  pub readonly days_used: List<F64>,       // for each column, on the whole journey
  pub readonly costliest_legs: List<u32>,  // for each column, the first leg that cost it most
  by_leg: LegDays,
}

// A row for each leg. The days are shown to one decimal, so tenths are enough wherever they fit.
type LegDays = dropped | tenths(List<u16>) | exact(List<F64>)

// All that decides what heat costs one quality of one lot.
pub spec data Column { energy: Energy, storage: Temperature }

pub spec fn columns_of(product: Product) -> [Column] {
  product.qualities.map(quality => Column { energy: quality.fit.energy, storage: product.storage })
}

pub spec fn Column.pace(self) -> Pace { Pace.of(@energy, @storage) }

// What the leg's readings cost. `log` is from its logger, and is ignored if it had none.
pub spec fn Column.logged_days(self, leg: Leg, log: Readings) -> F64 {
  if leg.logger is none { return 0.0 }
  aging.due_days(passage.due_charged(leg, log), passage.due_minutes(leg, log), @pace())
}

// What a leg costs in all, if its readings cost `logged_days`.
pub spec fn Column.with_gaps(self, logged_days: F64, passage: Passage) -> F64 {
  if not (0 < passage.gap_minutes <= Int.max_value()) { return logged_days }
  logged_days + aging.gap_days(@energy, celsius(@storage), passage.gap_minutes, passage.leg.worst)
}

// Adds up the legs' costs, from first to last.
pub spec fn total(costs: [F64]) -> F64 {
  last = costs.last() else return 0.0
  total(costs[..costs.size - 1]) + last
}

// Whether no leg cost more than this one, and none before it cost as much. If none cost anything,
// it's the first.
pub spec fn is_costliest(costs: [F64], leg: Int) -> Bool {
  if not costs.any(cost => cost > 0.0) { return leg == 0 }
  most = costs.get(leg) else return false
  most > 0.0 and every other, cost in costs { not (cost > most or (other < leg and cost == most)) }
}

// A leg, with all that its logger recorded. The log is empty if it had no logger.
pub spec data Trip { leg: Leg, log: Readings }

pub spec fn due_passages(trips: [Trip]) -> [Passage] {
  trips.map(trip => passage.due_passage(trip.leg, trip.log))
}

pub spec fn Column.due_costs(self, trips: [Trip]) -> [F64] {
  trips.map(
    trip => @with_gaps(@logged_days(trip.leg, trip.log), passage.due_passage(trip.leg, trip.log))
  )
}

pub spec fn due_days_used(columns: [Column], trips: [Trip]) -> [F64] {
  columns.map(column => total(column.due_costs(trips)))
}

pub spec fn Voyage.is_due(self, columns: [Column], trips: [Trip]) -> Bool {
  @passages == due_passages(trips)
    and identical(@days_used, due_days_used(columns, trips))
    and @costliest_legs.size == columns.size
    and every i, column in columns { is_costliest(column.due_costs(trips), @costliest_legs[i]) }
}

// What each leg costs the column at `index`.
pub spec fn leg_costs(passages: [Passage], days: [F64], columns: [Column], index: Int) -> [F64] {
  require 0 <= index < columns.size, days.size == passages.size * columns.size
  claim result.size == passages.size
  claim every leg, each in passages {
    identical(result[leg], columns[index].with_gaps(days[leg * columns.size + index], each))
  }

  range_list(0, passages.size)
    .map(leg => columns[index].with_gaps(days[leg * columns.size + index], passages[leg]))
}

// `days` has a row for each passage, with what its readings cost. Its gaps are charged here.
pub fn Voyage.new(
  products: [read Product],
  take passages: List<Passage>,
  take days: List<F64>,
  detail: Detail,
) -> Voyage {
  require days.size == passages.size * products.sum(product => product.qualities.size)

  spec due = products.flat_map(product => columns_of(product))
  claim result.passages == old passages

  // Each column is charged once for each leg's readings, and once for its gaps.
  claim result.days_used.size == due.size
  claim every i in 0..due.size {
    identical(result.days_used[i], total(leg_costs(old passages, old days, due, i)))
  }

  claim result.costliest_legs.size == due.size
  claim every i in 0..due.size {
    is_costliest(leg_costs(old passages, old days, due, i), result.costliest_legs[i])
  }

  GapRates { energies, storages_c } = GapRates.of(products)
  columns = energies.size
  var days_used = List.filled(columns, 0.0), costliest_legs = List<u32>.filled(columns, 0)
  var most = List.filled(columns, 0.0)
  for leg, each in passages {
    invariant days.size == old days.size
      and every at in leg * columns..days.size { identical(days[at], (old days)[at]) }
    invariant every i in 0..columns {
      identical(days_used[i], total(leg_costs(passages, old days, due, i)[..leg]))
    }

    invariant every i in 0..columns {
      is_most(leg_costs(passages, old days, due, i)[..leg], costliest_legs[i], most[i])
    }

    edit row = days.chunk(leg, columns)
    if each.gap_temperature() is some(worst) {
      aging.add_gap(edit row, energies, storages_c, each.gap_minutes, worst)
    }

    prove every i in 0..columns {
      identical(row[i], leg_costs(passages, old days, due, i)[leg])
    }

    add_leg(u32(leg), row, edit days_used, edit most, edit costliest_legs)
  }

  by_leg = if detail is :totals { LegDays.dropped } else { LegDays.of(days) }
  Voyage { passages, days_used, costliest_legs, by_leg }
}

// The columns, laid out for the vector loop that charges gaps.
data GapRates { energies: List<F64>, storages_c: List<F64> }

spec fn GapRates.begins_with(self, columns: [Column]) -> Bool {
  columns.size <= @energies.size == @storages_c.size and every i, column in columns {
    identical(@energies[i], column.energy) and identical(@storages_c[i], celsius(column.storage))
  }
}

fn GapRates.of(products: [read Product]) -> GapRates {
  spec due = products.flat_map(product => columns_of(product))
  claim result.energies.size == due.size and result.begins_with(due)

  count = products.sum(product => product.qualities.size)
  var found = GapRates { energies: List.filled(count, 0.0), storages_c: List.filled(count, 0.0) }
  var column = 0
  for index, product in products {
    spec done = products[..index].flat_map(each => columns_of(each))

    invariant column == done.size and found.begins_with(done) and found.energies.size == count
    invariant column == products[..index].sum(each => each.qualities.size)

    for position, quality in product.qualities {
      invariant column == done.size + position
        and found.begins_with(done + columns_of(product)[..position])
        and found.energies.size == count

      (found.energies[column], found.storages_c[column]) =
        (quality.fit.energy, celsius(product.storage))
      column += 1
    }
  }

  found
}

// Whether `leg` is the costliest, and `most` is what the next leg would have to beat.
spec fn is_most(costs: [F64], leg: Int, most: F64) -> Bool {
  ((leg == 0 and most == 0.0) or (most > 0.0 and 0 <= leg < costs.size and costs[leg] == most))
    and every other, cost in costs { not (cost > most or (other < leg and cost == most)) }
}

simd fn add_leg(
  leg: u32,
  days: [F64],
  edit totals: [F64],
  edit most: [F64],
  edit costliest: [u32],
) {
  require totals.size == days.size, most.size == days.size, costliest.size == days.size
  claim every i, before in old totals { identical(totals[i], before + days[i]) }
  claim every i, cost in days {
    if cost > (old most)[i] {
      costliest[i] == leg and identical(most[i], cost)
    } else {
      costliest[i] == (old costliest)[i] and identical(most[i], (old most)[i])
    }
  }

  for i in 0..days.size {
    totals[i] += days[i]
    costliest[i] = if days[i] > most[i] { leg } else { costliest[i] }
    most[i] = if days[i] > most[i] { days[i] } else { most[i] }
  }
}

simd fn LegDays.of(take days: List<F64>) -> LegDays {
  var tenths = List<u16>.filled(days.size, 0), misfits = 0
  for i, number in days {
    (rounded, fits) = figures.rounded(number * 10.0, 65_535.0)
    tenths[i] = u16.wrap(rounded)
    misfits |= Int(not fits)
  }

  if misfits == 0 { :tenths(tenths) } else { :exact(days) }
}

// Returns what a leg cost a column, exactly enough to show with one decimal.
pub inline fn Voyage.leg_days(self, leg: Int, column: Int) -> F64 {
  at = leg * @days_used.size + column
  match @by_leg {
    :tenths(tenths) => F64(tenths[at]) * 0.1
    :exact(days) => days[at]
    :dropped => panic("only the totals were asked for")
  }
}
