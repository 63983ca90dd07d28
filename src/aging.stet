// The vector loop that turns readings into equivalent days of storage.
//
// Arrhenius's law makes the rate at t degrees, as a multiple of the rate at 0, equal to
// 2^(steepness * t / (t + 273.15)). In that form nothing cancels, and the power stays between -111
// and 68 for every Temperature and Energy, so F32 lanes have both the precision and the range.
import cpu/simd512
import ./kinetics { Energy, acceleration, gas_constant, zero_celsius }
import ./units { Temperature, celsius, minutes_per_day }

pub const lanes = 16

// An F32 sum loses a little with each term, so each block's sums are moved to an F64.
pub const block_groups = 32
const block_size = block_groups * lanes

const ln_2 = F64(2.0).ln()

// How one quality's rate depends on heat. `at_zero` is the days of storage in a day at 0 degrees.
pub data Pace { steepness: F32, at_zero: F64 }

pub fn Pace.of(energy: Energy, storage: Temperature) -> Pace {
  Pace {
    steepness: F32(energy / (gas_constant * zero_celsius * ln_2)),
    at_zero: acceleration(energy, celsius(storage), 0.0),
  }
}

// Turns minutes at 0 degrees into days of storage.
pub fn Pace.days(self, minutes: F64) -> F64 { minutes / F64(minutes_per_day) * @at_zero }

// The sum that the vector loops have to match to the last bit, taken one reading at a time.
// Readings come in groups of 16, and groups in blocks. Those at one place in each group of a block
// are added up as an F32. Those sums are added as an F64, and then any readings that are left over.
pub spec data Terms { temperatures: [Temperature], minutes: [u32], steepness: F32 }

pub spec fn Terms.rate(self, reading: Int) -> F32 {
  relative_rate(@temperatures.get(reading) else 0, @steepness)
}

// Adds up the readings at `place`, in the groups from `first` up to `end`.
pub spec fn Terms.sum_place(self, first: Int, end: Int, place: Int) -> F32 {
  decreases max(end - first, 0)

  if end <= first { return 0.0 }
  reading = (end - 1) * lanes + place
  @rate(reading).mul_add(F32(@minutes.get(reading) else 0), @sum_place(first, end - 1, place))
}

// Adds up the readings at `place`, in the first `blocks`.
pub spec fn Terms.sum_blocks(self, blocks: Int, place: Int) -> F64 {
  decreases max(blocks, 0)

  if blocks <= 0 { return 0.0 }
  end = min(blocks * block_groups, @minutes.size / lanes)
  @sum_blocks(blocks - 1, place) + F64(@sum_place((blocks - 1) * block_groups, end, place))
}

// Adds up the readings at the first `places` of every group.
pub spec fn Terms.sum_groups(self, places: Int) -> F64 {
  decreases max(places, 0)

  if places <= 0 { return 0.0 }
  @sum_groups(places - 1) + @sum_blocks((@minutes.size / lanes).ceil_div(block_groups), places - 1)
}

// Adds up all the groups, and any later readings up to `end`.
pub spec fn Terms.sum_until(self, end: Int) -> F64 {
  decreases max(end, 0)

  if end <= @minutes.size / lanes * lanes { return @sum_groups(lanes) }
  @sum_until(end - 1) + F64(@rate(end - 1)) * F64(@minutes.get(end - 1) else 0)
}

pub spec fn due_days(temperatures: [Temperature], minutes: [u32], pace: Pace) -> F64 {
  opaque

  pace.days(Terms { temperatures, minutes, steepness: pace.steepness }.sum_until(minutes.size))
}

// Returns the days of storage that would do as much as `minutes[i]` at each `temperatures[i]`.
pub fn storage_days(temperatures: [Temperature], minutes: [u32], pace: Pace) -> F64 {
  require temperatures.size == minutes.size
  claim identical(result, due_days(temperatures, minutes, pace))

  pace.days(minutes_at_zero(temperatures, minutes, pace.steepness))
}

pub spec fn gap_days(energy: F64, storage_c: F64, minutes: Int, worst: Temperature) -> F64 {
  require 0 <= minutes <= Int.max_value()

  F64(minutes) / 1440.0 * acceleration(energy, storage_c, celsius(worst))
}

// Adds to each of `days` what `minutes` at the `worst` temperature cost a quality with that energy
// and storage temperature.
pub simd fn add_gap(
  edit days: [F64],
  energies: [F64],
  storages_c: [F64],
  minutes: Int,
  worst: Temperature,
) {
  require days.size == energies.size, days.size == storages_c.size, minutes >= 0
  claim every i, before in old days {
    identical(days[i], before + gap_days(energies[i], storages_c[i], minutes, worst))
  }

  simd512.enable()
  (length, worst_c) = (F64(minutes) / F64(minutes_per_day), celsius(worst))
  for i in 0..days.size {
    days[i] += length * acceleration(energies[i], storages_c[i], worst_c)
  }
}

simd fn minutes_at_zero(temperatures: [Temperature], minutes: [u32], steepness: F32) -> F64 {
  require temperatures.size == minutes.size

  spec terms = Terms { temperatures, minutes, steepness }
  claim identical(result, terms.sum_until(minutes.size))

  simd512.enable()
  var totals = [0.0; lanes], at: Size = 0
  spec var block = 0
  while at + lanes <= minutes.size {
    invariant at == min(block * block_groups, minutes.size / lanes) * lanes
    invariant 0 <= block <= (minutes.size / lanes).ceil_div(block_groups)
    invariant every k in 0..lanes { identical(totals[k], terms.sum_blocks(block, k)) }

    block_end = min(at + block_size, minutes.size)
    var sums = [F32(0); lanes]
    while at + lanes <= block_end {
      invariant at % lanes == 0 and block * block_size <= at <= block_end
      invariant every k in 0..lanes {
        identical(sums[k], terms.sum_place(block * block_groups, at / lanes, k))
      }

      for k in 0..lanes {
        rate = relative_rate(temperatures[at + k], steepness)
        sums[k] = rate.mul_add(F32(minutes[at + k]), sums[k])
      }

      at += lanes
    }

    for k in 0..lanes { totals[k] += F64(sums[k]) }
    spec block += 1
  }

  var total = 0.0
  for k in 0..lanes {
    invariant identical(total, terms.sum_groups(k))

    total += totals[k]
  }

  for i in at..minutes.size {
    invariant identical(total, terms.sum_until(i))

    total += F64(relative_rate(temperatures[i], steepness)) * F64(minutes[i])
  }

  total
}

pub inline fn warmth(temperature: Temperature) -> F32 {
  F32(temperature) / F32(temperature + 273_150)
}

pub inline fn relative_rate(temperature: Temperature, steepness: F32) -> F32 {
  power_of_two(steepness * warmth(temperature))
}

// Adding this rounds an F32 to a whole number, and leaves that number plus the exponent's bias in
// the low bits.
const rounder: F32 = 12_582_912.0 + 127.0

// The Taylor series of 2^x, from its last term to its first: ln(2)^n / n!.
const series: [F32; 7] = [
  0.000_154_035_3, 0.001_333_355_8, 0.009_618_129, 0.055_504_11, 0.240_226_5, 0.693_147_2, 1.0,
]

// Right to 3 parts in 10 million, for a power from -126 to 127.
pub inline fn power_of_two(power: F32) -> F32 {
  rounded = power + rounder
  fraction = power - (rounded - rounder)
  var value = series[0]
  for n in 1..series.size { value = value.mul_add(fraction, series[n]) }
  value * F32.from_bits(rounded.bits() <<% 23)
}
