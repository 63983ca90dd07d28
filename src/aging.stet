// The vector loop that turns readings into equivalent days of storage.
//
// Arrhenius's law makes the rate at t degrees, as a multiple of the rate at 0, equal to
// 2^(steepness * t / (t + 273.15)). In that form nothing cancels, and the power stays between -111
// and 68 for every Temperature and Energy, so F32 lanes have both the precision and the range.
import cpu/simd512
import ./kinetics { Energy, acceleration, gas_constant, zero_celsius }
import ./units { Temperature, celsius, minutes_per_day }

pub const lanes = 16

// An F32 sum loses a little with each term, so each block's sums are moved to an F64.
pub const block_size = 32 * lanes

const ln_2 = F64(2.0).ln()

// How one quality's rate depends on heat. `at_zero` is the days of storage in a day at 0 degrees.
pub data Pace { steepness: F32, at_zero: F64 }

pub fn Pace.of(energy: Energy, storage: Temperature) -> Pace {
  Pace {
    steepness: F32(energy / (gas_constant * zero_celsius * ln_2)),
    at_zero: acceleration(energy, celsius(storage), 0.0),
  }
}

// Turns minutes at 0 degrees into days of storage.
pub fn Pace.days(self, minutes: F64) -> F64 { minutes / F64(minutes_per_day) * @at_zero }

// Returns the days of storage that would do as much as `minutes[i]` at each `temperatures[i]`.
pub fn storage_days(temperatures: [Temperature], minutes: [u32], pace: Pace) -> F64 {
  require temperatures.size == minutes.size

  pace.days(minutes_at_zero(temperatures, minutes, pace.steepness))
}

// Adds to each of `days` what `minutes` at the `worst` temperature cost a quality with that energy
// and storage temperature.
pub simd fn add_gap(
  edit days: [F64],
  energies: [F64],
  storages_c: [F64],
  minutes: Int,
  worst: Temperature,
) {
  require days.size == energies.size, days.size == storages_c.size

  simd512.enable()
  (gap_days, worst_c) = (F64(minutes) / F64(minutes_per_day), celsius(worst))
  for i in 0..days.size {
    days[i] += gap_days * acceleration(energies[i], storages_c[i], worst_c)
  }
}

simd fn minutes_at_zero(temperatures: [Temperature], minutes: [u32], steepness: F32) -> F64 {
  require temperatures.size == minutes.size

  simd512.enable()
  var totals = [0.0; lanes], at: Size = 0
  while at + lanes <= minutes.size {
    block_end = min(at + block_size, minutes.size)
    var sums = [F32(0); lanes]
    while at + lanes <= block_end {
      for k in 0..lanes {
        rate = relative_rate(temperatures[at + k], steepness)
        sums[k] = rate.mul_add(F32(minutes[at + k]), sums[k])
      }

      at += lanes
    }

    for k in 0..lanes { totals[k] += F64(sums[k]) }
  }

  var total = totals.sum()
  for i in at..minutes.size {
    total += F64(relative_rate(temperatures[i], steepness)) * F64(minutes[i])
  }

  total
}

pub inline fn warmth(temperature: Temperature) -> F32 {
  F32(temperature) / F32(temperature + 273_150)
}

inline fn relative_rate(temperature: Temperature, steepness: F32) -> F32 {
  power_of_two(steepness * warmth(temperature))
}

// Adding this rounds an F32 to a whole number, and leaves that number plus the exponent's bias in
// the low bits.
const rounder: F32 = 12_582_912.0 + 127.0

// The Taylor series of 2^x, from its last term to its first: ln(2)^n / n!.
const series: [F32; 7] = [
  0.000_154_035_3, 0.001_333_355_8, 0.009_618_129, 0.055_504_11, 0.240_226_5, 0.693_147_2, 1.0,
]

// Right to 3 parts in 10 million, for a power from -126 to 127.
pub inline fn power_of_two(power: F32) -> F32 {
  rounded = power + rounder
  fraction = power - (rounded - rounder)
  var value = series[0]
  for n in 1..series.size { value = value.mul_add(fraction, series[n]) }
  value * F32.from_bits(rounded.bits() <<% 23)
}
