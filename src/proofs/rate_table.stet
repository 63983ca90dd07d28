part of rate_table

// Whether the row that begins at `row` is the one for `temperature`.
spec fn is_row_of(row: Int, temperature: Int, coldest: Int) -> Bool {
  0 <= row < table_size and row % lanes == 0 and coldest + row / lanes * tenth == temperature
}

spec fn Group.is_true_to(
  self,
  temperatures: [Temperature],
  minutes: [u32],
  index: Int,
  usual: u32,
  coldest: Int,
) -> Bool {
  0 <= index
    and (index + 1) * lanes <= temperatures.size
    and temperatures.size == minutes.size
    and every i in 0..lanes {
      is_row_of(@row(i), temperatures[index * lanes + i], coldest)
        and if @is_even { minutes[index * lanes + i] == usual }
    }
}

// Whether every reading has its own temperature's row, and its own minutes.
spec fn Lookups.is_true(self, coldest: Int) -> Bool {
  @temperatures.size == @minutes.size
    and @groups.size == @minutes.size / lanes
    and @rest.size == @minutes.size % lanes
    and (every index, group in @groups {
      group.is_true_to(@temperatures, @minutes, index, @usual, coldest)
    })
    and every i, row in @rest {
      is_row_of(row, @temperatures[@groups.size * lanes + i], coldest)
    }
}

spec fn Lookups.terms(self, steepness: F32) -> Terms {
  Terms { temperatures: @temperatures, minutes: @minutes, steepness }
}

// Whether the table has the rate of each of the leg's readings, in each lane.
spec fn Lookups.is_served_by(self, rates: Table, steepness: [F32; lanes], coldest: Int) -> Bool {
  every temperature in @temperatures {
    row = (temperature - coldest) / tenth * lanes
    0 <= row <= table_size - lanes and every k in 0..lanes {
      identical(rates[row + k], aging.relative_rate(temperature, steepness[k]))
    }
  }
}

// Whether `sums` is `before` with one more reading, which has this row and this count of minutes.
spec fn is_added(
  sums: [F32; lanes],
  before: [F32; lanes],
  rates: Table,
  row: Int,
  count: u32,
) -> Bool {
  0 <= row <= table_size - lanes and every k in 0..lanes {
    identical(sums[k], rates[row + k].mul_add(F32(count), before[k]))
  }
}

// Whether the totals have the first `blocks`, and the first `places` have the next block too.
spec fn Lookups.are_totals(
  self,
  totals: [[F64; lanes]; lanes],
  steepness: [F32; lanes],
  blocks: Int,
  places: Int,
) -> Bool {
  every place in 0..lanes {
    count = if place < places { blocks + 1 } else { blocks }
    every k in 0..lanes {
      identical(totals[place][k], @terms(steepness[k]).sum_blocks(count, place))
    }
  }
}

// Whether `days` has what the leg at `index` costs at each of the first `count` paces.
spec fn Lookups.is_charged(self, days: [F64], index: Int, paces: [Pace], count: Int) -> Bool {
  require 0 <= index, (index + 1) * paces.size <= days.size, count <= paces.size

  every k in 0..count {
    identical(days[index * paces.size + k], aging.due_days(@temperatures, @minutes, paces[k]))
  }
}

proof fn no_misfit(earlier: u32, a: u32, b: u32) {
  claim ((earlier | (a ^ b)) == 0) == (earlier == 0 and a == b) by bits
}

proof fn has_whole_tenths(leg: Lookups, coldest: Int) {
  require leg.is_true(coldest)
  claim every each in leg.temperatures { (each - coldest) % tenth == 0 }

  prove every i in 0..leg.temperatures.size { (leg.temperatures[i] - coldest) % tenth == 0 } by {
    if i < leg.groups.size * lanes {
      prove leg.groups[i / lanes].is_true_to(
        leg.temperatures,
        leg.minutes,
        i / lanes,
        leg.usual,
        coldest,
      )
    }
  }
}
