// Turns readings into days of storage for 16 qualities at once, with one in each vector lane.
//
// Most loggers write tenths of a degree, so a log has only some hundreds of temperatures. The rates
// at each are worked out once, and a reading then costs one load and one multiply-add. The terms
// are added just as in aging.stet, so both give the same bits, and a lot's answer doesn't depend on
// what it was shipped with.
part proofs/rate_table

import masks
import cpu/simd512
import ./aging { Pace, Terms, block_groups, lanes, power_of_two, warmth }
import ./passage { Measured }
import ./units { Temperature }

const tenth = 100
const max_rows = 1024

// It has a row for each tenth of a degree, and a lane in each row for each quality.
const table_size = max_rows * lanes
type Table = [F32; table_size]

// Where two readings' rows begin, in 16 bits each. The sums are limited by their number of loads,
// so they run faster with one load for both.
type Pair = u32 where it <= ((table_size - lanes) << 16) + 0xffff

// A leg's readings. They're summed in groups of 16, and a group `is_even` if all of its readings
// stand for the `usual` number of minutes. `rest` has the rows of those after the last group.
data Lookups {
  groups: List<Group>,
  rest: List<u32>,
  minutes: [u32],
  usual: u32,
  temperatures: ProofOnly<List<Temperature>>,
}

data Group { pairs: [Pair; lanes / 2], is_even: Bool }

inline fn Group.row(self, i: Int) -> Int {
  require 0 <= i < lanes

  if i % 2 == 0 { @pairs[i / 2] & (table_size - lanes) } else { @pairs[i / 2] >> 16 }
}

// Whether each leg costs each quality just what it would by itself.
pub spec fn are_due(days: [F64], legs: [Measured], paces: [Pace]) -> Bool {
  days.size == legs.size * paces.size and every i, leg in legs {
    every k, pace in paces {
      identical(
        days[i * paces.size + k],
        aging.due_days(leg.covered.charged, leg.covered.minutes, pace),
      )
    }
  }
}

// Returns a row for each leg, with the days of storage that its readings cost at each pace.
pub fn storage_days(legs: [Measured], paces: [Pace]) -> List<F64> {
  proved require every leg in legs { leg.is_within_extremes() }
  claim are_due(result, legs, paces)

  if days_by_table(legs, paces) is some(days) { return days }
  legs.flat_map(leg => {
    paces.map(pace => aging.storage_days(leg.covered.charged, leg.covered.minutes, pace))
  })
}

// Returns none if the readings don't fit a table, or if it would be slower.
fn days_by_table(legs: [Measured], paces: [Pace]) -> List<F64>? {
  proved require every leg in legs { leg.is_within_extremes() }
  claim if result is some(days) { are_due(days, legs, paces) }

  extremes = legs.filter_map(leg => leg.passage.charged)
  coldest = try extremes.map(each => each.coldest).min()
  rows = (try extremes.map(each => each.hottest).max() - coldest) / tenth + 1
  readings = legs.sum(leg => leg.covered.minutes.size)
  if rows > max_rows or (16 * rows + 3 * readings) >= min(paces.size, lanes) * readings {
    return none
  }

  var lookups = List<Lookups>()
  for leg in legs {
    lookups.push(try Lookups.of(leg.covered.charged, leg.covered.minutes, coldest))
  }

  sum_all(lookups, paces, coldest, rows)
}

// Divides by 100, for a temperature that's this far above the coldest and has a row. For any other,
// it returns some row that isn't that temperature's, which is how the callers tell.
inline fn likely_row(above: u32) -> u32 { ((above *% 5243) >> 19) % max_rows }

// Returns none unless each temperature has a row.
simd fn Lookups.of(temperatures: [Temperature], minutes: [u32], coldest: Temperature) -> Lookups? {
  require temperatures.size == minutes.size
  claim if result is some(found) {
    found.is_true(coldest) and found.temperatures == temperatures and found.minutes == minutes
  }

  simd512.enable()
  usual = minutes.get(minutes.size / 2) else 0
  var groups = List<Group>(), misfits = [u32(0); lanes]
  groups.reserve_exact(minutes.size / lanes)
  for index in 0..minutes.size / lanes {
    invariant groups.size == index
    invariant if every k in 0..lanes { misfits[k] == 0 } {
      every i, group in groups { group.is_true_to(temperatures, minutes, i, usual, coldest) }
    }

    (degrees, counts) = (temperatures.chunk(index, lanes), minutes.chunk(index, lanes))
    var rows = [u32(0); lanes], pairs: [Pair; lanes / 2] = [0; lanes / 2]
    spec earlier = misfits
    for k in 0..lanes {
      invariant every j in 0..k {
        rows[j] < max_rows
          and if misfits[j] == 0 { earlier[j] == 0 and coldest + rows[j] * tenth == degrees[j] }
      }

      above = u32.wrap(degrees[k] - coldest)
      rows[k] = likely_row(above)
      proof no_misfit(misfits[k], rows[k] * tenth, above)
      misfits[k] |= (rows[k] * tenth) ^ above
    }

    for k in 0..lanes / 2 { pairs[k] = (rows[2 * k] + (rows[2 * k + 1] << 16)) * lanes }
    group = Group { pairs, is_even: masks.bitmask_x16(k => counts[k] != usual) == 0 }
    prove every k in 0..lanes { group.row(k) == rows[k] * lanes }

    groups.push(group)
  }

  if misfits.any(misfit => misfit != 0) { return none }
  var rest = List<u32>()
  for temperature in temperatures[groups.size * lanes..] {
    above = u32.wrap(temperature - coldest)
    if likely_row(above) * tenth != above { return none }
    rest.push(likely_row(above) * lanes)
  }

  Lookups { groups, rest, minutes, usual, temperatures: proof_only(temperatures) }
}

simd fn sum_all(legs: [Lookups], paces: [Pace], coldest: Temperature, rows: Int) -> List<F64> {
  require 0 <= rows <= max_rows
  proved require every leg in legs {
    leg.is_true(coldest)
      and every each in leg.temperatures { coldest <= each < coldest + rows * tenth }
  }

  claim result.size == legs.size * paces.size
  claim every i, leg in legs { leg.is_charged(result, i, paces, paces.size) }

  simd512.enable()
  var days = List.filled(legs.size * paces.size, 0.0)
  var rates = [F32(0); table_size]
  var warmths = [F32(0); max_rows]
  for step in 0..rows { warmths[step] = warmth(Temperature(coldest + step * tenth)) }
  for first in 0..paces.size by lanes {
    count = min(lanes, paces.size - first)
    var steepness = [F32(0); lanes]
    for k in 0..count { steepness[k] = paces[first + k].steepness }
    for step in 0..rows {
      invariant every row in 0..step {
        every k in 0..lanes {
          identical(rates[row * lanes + k], power_of_two(steepness[k] * warmths[row]))
        }
      }

      for k in 0..lanes {
        rates[step * lanes + k] = power_of_two(steepness[k] * warmths[step])
      }
    }

    for index, leg in legs {
      invariant every i, each in legs {
        each.is_charged(days, i, paces, if i < index { first + count } else { first })
      }

      prove every each in leg.temperatures {
        0 <= (each - coldest) / tenth < rows and coldest + (each - coldest) / tenth * tenth == each
      } by {
        has_whole_tenths(leg, coldest)
      }

      totals = leg.minutes_at_zero(rates, proof_only(steepness), proof_only(coldest))
      for k in 0..count {
        days[index * paces.size + first + k] = paces[first + k].days(totals[k])
      }
    }
  }

  days
}

// Each place in a group has its own sums. AVX2 has too few registers for all 16 at once.
const places_at_once = 8

// `steepness` and `coldest` say what the table was made for.
inline fn Lookups.minutes_at_zero(
  self,
  rates: Table,
  steepness: ProofOnly<[F32; lanes]>,
  coldest: ProofOnly<Int>,
) -> [F64; lanes] {
  proved require @is_true(coldest) and @is_served_by(rates, steepness, coldest)
  claim every k in 0..lanes {
    identical(result[k], @terms(steepness[k]).sum_until(@minutes.size))
  }

  var by_place = [[0.0; lanes]; lanes]
  for block in 0..@groups.size.ceil_div(block_groups) {
    first = block * block_groups
    end = min(first + block_groups, @groups.size)
    for half in 0..lanes / places_at_once {
      for i, sums in @sum_places(first, end, half * places_at_once, rates, steepness, coldest) {
        invariant @are_totals(by_place, steepness, block, half * places_at_once + i)

        add_sums(edit by_place[half * places_at_once + i], sums)
      }
    }
  }

  var totals = [0.0; lanes]
  for place in 0..lanes {
    invariant every k in 0..lanes { identical(totals[k], @terms(steepness[k]).sum_groups(place)) }

    for k in 0..lanes { totals[k] += by_place[place][k] }
  }

  for i, row in @rest {
    invariant every k in 0..lanes {
      identical(totals[k], @terms(steepness[k]).sum_until(@groups.size * lanes + i))
    }

    count = @minutes[@groups.size * lanes + i]
    for k in 0..lanes { totals[k] += F64(rates[row + k]) * F64(count) }
  }

  totals
}

inline fn add_sums(edit totals: [F64; lanes], sums: [F32; lanes]) {
  claim every k in 0..lanes { identical(totals[k], (old totals)[k] + F64(sums[k])) }

  for k in 0..lanes { totals[k] += F64(sums[k]) }
}

// Sums the readings at eight places in each of the groups from `first` up to `end`.
inline fn Lookups.sum_places(
  self,
  first: Int,
  end: Int,
  place: Int,
  rates: Table,
  steepness: ProofOnly<[F32; lanes]>,
  coldest: ProofOnly<Int>,
) -> [[F32; lanes]; places_at_once] {
  require place == 0 or place == places_at_once
  proved require 0 <= first <= end
    and @is_true(coldest)
    and @is_served_by(rates, steepness, coldest)
  claim every i in 0..places_at_once {
    every k in 0..lanes {
      identical(result[i][k], @terms(steepness[k]).sum_place(first, end, place + i))
    }
  }

  var sums = [[F32(0); lanes]; places_at_once]
  for index in first..end {
    group = @groups[index]
    prove group.is_true_to(@temperatures, @minutes, index, @usual, coldest)

    @add_group(edit sums, index, place, rates)
  }

  sums
}

inline fn Lookups.add_group(
  self,
  edit sums: [[F32; lanes]; places_at_once],
  index: Int,
  place: Int,
  rates: Table,
) {
  require place == 0 or place == places_at_once
  proved require 0 <= index < @groups.size and (index + 1) * lanes <= @minutes.size
  proved require if @groups[index].is_even {
    every i in 0..lanes { @minutes[index * lanes + i] == @usual }
  }

  claim every i in 0..places_at_once {
    is_added(
      sums[i],
      (old sums)[i],
      rates,
      @groups[index].row(place + i),
      @minutes[index * lanes + place + i],
    )
  }

  group = @groups[index]
  if group.is_even {
    for i in 0..places_at_once {
      add_reading(edit sums[i], rates, group.row(place + i), @usual)
    }
  } else {
    counts = @minutes.chunk(index, lanes)
    for i in 0..places_at_once {
      add_reading(edit sums[i], rates, group.row(place + i), counts[place + i])
    }
  }
}

inline fn add_reading(edit sums: [F32; lanes], rates: Table, row: Int, count: u32) {
  claim is_added(sums, old sums, rates, row, count)

  for k in 0..lanes { sums[k] = rates[row + k].mul_add(F32(count), sums[k]) }
}
