// Turns readings into days of storage for 16 qualities at once, with one in each vector lane.
//
// Most loggers write tenths of a degree, so a log has only some hundreds of temperatures. The rates
// at each are worked out once, and a reading then costs one load and one multiply-add. The terms
// are grouped just as in aging.stet, so both round alike, and a lot's answer doesn't depend on what
// it was shipped with.
import masks
import cpu/simd512
import ./aging { Pace, block_groups, lanes, power_of_two, warmth }
import ./passage { Measured }
import ./units { Temperature }

const tenth = 100
const max_rows = 1024

// It has a row for each tenth of a degree, and a lane in each row for each quality.
const table_size = max_rows * lanes
type Table = [F32; table_size]

// Where two readings' rows begin, in 16 bits each. The sums are limited by their number of loads,
// so they run faster with one load for both.
type Pair = u32 where it <= ((table_size - lanes) << 16) + 0xffff

// A leg's readings. They're summed in groups of 16, and a group `is_even` if all of its readings
// stand for the `usual` number of minutes. `rest` has the rows of those after the last group.
data Lookups { groups: List<Group>, rest: List<u32>, minutes: [u32], usual: u32 }

data Group { pairs: [Pair; lanes / 2], is_even: Bool }

inline fn Group.row(self, i: Int) -> Int {
  require 0 <= i < lanes

  if i % 2 == 0 { @pairs[i / 2] & (table_size - lanes) } else { @pairs[i / 2] >> 16 }
}

// Returns a row for each leg, with the days of storage that its readings cost at each pace.
pub fn storage_days(legs: [Measured], paces: [Pace]) -> List<F64> {
  if days_by_table(legs, paces) is some(days) { return days }
  legs.flat_map(leg => {
    paces.map(pace => aging.storage_days(leg.covered.temperatures, leg.covered.minutes, pace))
  })
}

// Returns none if the readings don't fit a table, or if it would be slower.
fn days_by_table(legs: [Measured], paces: [Pace]) -> List<F64>? {
  extremes = legs.filter_map(leg => leg.passage.logged)
  coldest = try extremes.map(each => each.coldest).min()
  rows = (try extremes.map(each => each.hottest).max() - coldest) / tenth + 1
  readings = legs.sum(leg => leg.covered.minutes.size)
  if rows > max_rows or (16 * rows + 3 * readings) >= min(paces.size, lanes) * readings {
    return none
  }

  var lookups = List<Lookups>()
  for leg in legs {
    lookups.push(try Lookups.of(leg.covered.temperatures, leg.covered.minutes, coldest))
  }

  sum_all(lookups, paces, coldest, rows)
}

// Divides by 100, for a temperature that's this far above the coldest and has a row. For any other,
// it returns some row that isn't that temperature's, which is how the callers tell.
inline fn likely_row(above: u32) -> u32 { ((above *% 5243) >> 19) % max_rows }

// Returns none unless each temperature has a row.
simd fn Lookups.of(temperatures: [Temperature], minutes: [u32], coldest: Temperature) -> Lookups? {
  require temperatures.size == minutes.size

  simd512.enable()
  usual = minutes.get(minutes.size / 2) else 0
  var groups = List<Group>(), misfits = [u32(0); lanes]
  groups.reserve_exact(minutes.size / lanes)
  for index in 0..minutes.size / lanes {
    (degrees, counts) = (temperatures.chunk(index, lanes), minutes.chunk(index, lanes))
    var rows = [u32(0); lanes], pairs: [Pair; lanes / 2] = [0; lanes / 2]
    for k in 0..lanes {
      above = u32.wrap(degrees[k] - coldest)
      rows[k] = likely_row(above)
      misfits[k] |= (rows[k] * tenth) ^ above
    }

    for k in 0..lanes / 2 { pairs[k] = (rows[2 * k] + (rows[2 * k + 1] << 16)) * lanes }
    groups.push(Group { pairs, is_even: masks.bitmask_x16(k => counts[k] != usual) == 0 })
  }

  if misfits.any(misfit => misfit != 0) { return none }
  var rest = List<u32>()
  for temperature in temperatures[groups.size * lanes..] {
    above = u32.wrap(temperature - coldest)
    if likely_row(above) * tenth != above { return none }
    rest.push(likely_row(above) * lanes)
  }

  Lookups { groups, rest, minutes, usual }
}

simd fn sum_all(legs: [Lookups], paces: [Pace], coldest: Temperature, rows: Int) -> List<F64> {
  require 0 <= rows <= max_rows

  simd512.enable()
  var days = List.filled(legs.size * paces.size, 0.0)
  var rates = [F32(0); table_size]
  var warmths = [F32(0); max_rows]
  for step in 0..rows { warmths[step] = warmth(Temperature(coldest + step * tenth)) }
  for first in 0..paces.size by lanes {
    count = min(lanes, paces.size - first)
    var steepness = [F32(0); lanes]
    for k in 0..count { steepness[k] = paces[first + k].steepness }
    for step in 0..rows {
      for k in 0..lanes {
        rates[step * lanes + k] = power_of_two(steepness[k] * warmths[step])
      }
    }

    for index, leg in legs {
      totals = leg.minutes_at_zero(rates)
      for k in 0..count {
        days[index * paces.size + first + k] = paces[first + k].days(totals[k])
      }
    }
  }

  days
}

// Each place in a group has its own sums. AVX2 has too few registers for all 16 at once.
const places_at_once = 8

inline fn Lookups.minutes_at_zero(self, rates: Table) -> [F64; lanes] {
  var totals = [0.0; lanes]
  for first in 0..@groups.size by block_groups {
    end = min(first + block_groups, @groups.size)
    for half in 0..lanes / places_at_once {
      for sums in @sum_places(first, end, half * places_at_once, rates) {
        for k in 0..lanes { totals[k] += F64(sums[k]) }
      }
    }
  }

  for i, row in @rest {
    count = @minutes[@groups.size * lanes + i]
    for k in 0..lanes { totals[k] += F64(rates[row + k]) * F64(count) }
  }

  totals
}

// Sums the readings at eight places in each of the groups from `first` up to `end`.
inline fn Lookups.sum_places(
  self,
  first: Int,
  end: Int,
  place: Int,
  rates: Table,
) -> [[F32; lanes]; places_at_once] {
  require place == 0 or place == places_at_once

  var sums = [[F32(0); lanes]; places_at_once]
  usual = F32(@usual)
  for index in first..end {
    group = @groups[index]
    if group.is_even {
      for i in 0..places_at_once {
        row = group.row(place + i)
        for k in 0..lanes { sums[i][k] = rates[row + k].mul_add(usual, sums[i][k]) }
      }
    } else {
      counts = @minutes.chunk(index, lanes)
      for i in 0..places_at_once {
        (row, count) = (group.row(place + i), F32(counts[place + i]))
        for k in 0..lanes { sums[i][k] = rates[row + k].mul_add(count, sums[i][k]) }
      }
    }
  }

  sums
}
