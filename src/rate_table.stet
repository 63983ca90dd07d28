// Turns readings into days of storage for 16 qualities at once, with one in each vector lane.
//
// Most loggers write tenths of a degree, so a log has only some hundreds of temperatures. The rates
// at each are worked out once, and a reading then costs one load and one multiply-add. The terms
// are grouped just as in aging.stet, so both round alike, and a lot's answer doesn't depend on what
// it was shipped with.
import masks
import cpu/simd512
import ./aging { Pace, block_size, lanes, power_of_two, warmth }
import ./passage { Measured }
import ./units { Temperature }

const tenth = 100
const table_size = 1024

// Tenths of a degree above the table's coldest temperature.
type Step = u16 where it < table_size

// A row for each step, and a lane for each quality.
type Table = [[F32; lanes]; table_size]

// A leg's readings. They're summed in groups of 16, and `is_even` says of each group whether all
// of its readings stand for the `usual` number of minutes.
data Steps { steps: List<Step>, minutes: [u32], usual: u32, is_even: List<Bool> }

// Returns a row for each leg, with the days of storage that its readings cost at each pace.
pub fn storage_days(legs: [Measured], paces: [Pace]) -> List<F64> {
  if days_by_table(legs, paces) is some(days) { return days }
  legs.flat_map(leg => {
    paces.map(pace => aging.storage_days(leg.covered.temperatures, leg.covered.minutes, pace))
  })
}

// Returns none if the readings don't fit a table, or if it would be slower.
fn days_by_table(legs: [Measured], paces: [Pace]) -> List<F64>? {
  extremes = legs.filter_map(leg => leg.passage.logged)
  coldest = try extremes.map(each => each.coldest).min()
  rows = (try extremes.map(each => each.hottest).max() - coldest) / tenth + 1
  readings = legs.sum(leg => leg.covered.minutes.size)
  if rows > table_size or (16 * rows + 3 * readings) >= min(paces.size, lanes) * readings {
    return none
  }

  var stepped = List<Steps>()
  for leg in legs {
    stepped.push(try Steps.of(leg.covered.temperatures, leg.covered.minutes, coldest))
  }

  sum_all(stepped, paces, coldest, rows)
}

// Returns none unless each temperature is a step above `coldest`.
simd fn Steps.of(temperatures: [Temperature], minutes: [u32], coldest: Temperature) -> Steps? {
  require temperatures.size == minutes.size

  simd512.enable()
  var steps = List<Step>(), misfits: u32 = 0
  for temperature in temperatures {
    above = u32.wrap(temperature - coldest)
    step = ((above *% 5243) >> 19) % table_size  // This divides any whole step by 100.
    misfits |= (step * tenth) ^ above
    steps.push(Step(step))
  }

  if misfits != 0 { return none }
  usual = minutes.get(minutes.size / 2) else 0
  var is_even = List.filled(minutes.size / lanes, false)
  for group, edit flag in is_even {
    counts = minutes[group * lanes..group * lanes + lanes]
    flag = masks.bitmask_x16(k => counts[k] != usual) == 0
  }

  Steps { steps, minutes, usual, is_even }
}

simd fn sum_all(legs: [Steps], paces: [Pace], coldest: Temperature, rows: Int) -> List<F64> {
  require 0 <= rows <= table_size

  simd512.enable()
  var days = List.filled(legs.size * paces.size, 0.0)
  var rates = [[F32(0); lanes]; table_size]
  var warmths = [F32(0); table_size]
  for step in 0..rows { warmths[step] = warmth(Temperature(coldest + step * tenth)) }
  for first in 0..paces.size by lanes {
    count = min(lanes, paces.size - first)
    var steepness = [F32(0); lanes]
    for k in 0..count { steepness[k] = paces[first + k].steepness }
    for step in 0..rows {
      for k in 0..lanes { rates[step][k] = power_of_two(steepness[k] * warmths[step]) }
    }

    for index, leg in legs {
      totals = leg.minutes_at_zero(rates)
      for k in 0..count {
        days[index * paces.size + first + k] = paces[first + k].days(totals[k])
      }
    }
  }

  days
}

inline fn Steps.minutes_at_zero(self, rates: Table) -> [F64; lanes] {
  var totals = [0.0; lanes]
  usual = F32(@usual)
  for first in 0..@is_even.size by block_size / lanes {
    // There's a sum for each place in a group.
    var sums = [[F32(0); lanes]; lanes]
    for group in first..min(first + block_size / lanes, @is_even.size) {
      steps = @steps.chunk(group, lanes)
      if @is_even[group] {
        for i in 0..lanes {
          for k in 0..lanes { sums[i][k] = rates[steps[i]][k].mul_add(usual, sums[i][k]) }
        }
      } else {
        counts = @minutes[group * lanes..group * lanes + lanes]
        for i in 0..lanes {
          for k in 0..lanes {
            sums[i][k] = rates[steps[i]][k].mul_add(F32(counts[i]), sums[i][k])
          }
        }
      }
    }

    for i in 0..lanes {
      for k in 0..lanes { totals[k] += F64(sums[i][k]) }
    }
  }

  for i in @is_even.size * lanes..@minutes.size {
    for k in 0..lanes { totals[k] += F64(rates[@steps[i]][k]) * F64(@minutes[i]) }
  }

  totals
}
