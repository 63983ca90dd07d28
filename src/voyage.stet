// What's kept of a consignment's journey, from when it has been measured until it's reported.
import ./aging
import ./catalog { Product }
import ./figures
import ./passage { Passage }
import ./units { celsius }

// Only the report's tables show what each leg cost.
pub type Detail = totals | each_leg

// There's a column for each quality of each lot, in that order.
pub type Voyage {
  pub readonly passages: List<Passage>,
  pub readonly days_used: List<F64>,       // for each column, on the whole journey
  pub readonly costliest_legs: List<u32>,  // for each column, the first leg that cost it most
  by_leg: LegDays,
}

// A row for each leg. The days are shown to one decimal, so tenths are enough wherever they fit.
type LegDays = dropped | tenths(List<u16>) | exact(List<F64>)

// `days` has a row for each passage, with what its readings cost. Its gaps are charged here.
pub fn Voyage.new(
  products: [read Product],
  take passages: List<Passage>,
  take days: List<F64>,
  detail: Detail,
) -> Voyage {
  columns = products.sum(product => product.qualities.size)
  var energies = List.filled(columns, 0.0), storages_c = List.filled(columns, 0.0), column = 0
  for product in products {
    for quality in product.qualities {
      (energies[column], storages_c[column]) = (quality.fit.energy, celsius(product.storage))
      column += 1
    }
  }

  var days_used = List.filled(columns, 0.0), costliest_legs = List<u32>.filled(columns, 0)
  var most = List.filled(columns, 0.0)
  for leg, each in passages {
    edit row = days.chunk(leg, columns)
    if each.gap_temperature() is some(worst) {
      aging.add_gap(edit row, energies, storages_c, each.gap_minutes, worst)
    }

    add_leg(u32(leg), row, edit days_used, edit most, edit costliest_legs)
  }

  by_leg = if detail is :totals { LegDays.dropped } else { LegDays.of(days) }
  Voyage { passages, days_used, costliest_legs, by_leg }
}

simd fn add_leg(
  leg: u32,
  days: [F64],
  edit totals: [F64],
  edit most: [F64],
  edit costliest: [u32],
) {
  require totals.size == days.size, most.size == days.size, costliest.size == days.size

  for i in 0..days.size {
    totals[i] += days[i]
    costliest[i] = if days[i] > most[i] { leg } else { costliest[i] }
    most[i] = if days[i] > most[i] { days[i] } else { most[i] }
  }
}

simd fn LegDays.of(take days: List<F64>) -> LegDays {
  var tenths = List<u16>.filled(days.size, 0), misfits = 0
  for i, number in days {
    (rounded, fits) = figures.rounded(number * 10.0, 65_535.0)
    tenths[i] = u16.wrap(rounded)
    misfits |= Int(not fits)
  }

  if misfits == 0 { :tenths(tenths) } else { :exact(days) }
}

// Returns what a leg cost a column, exactly enough to show with one decimal.
pub inline fn Voyage.leg_days(self, leg: Int, column: Int) -> F64 {
  at = leg * @days_used.size + column
  match @by_leg {
    :tenths(tenths) => F64(tenths[at]) * 0.1
    :exact(days) => days[at]
    :dropped => panic("only the totals were asked for")
  }
}
