import random
import ./plain

fn matches_plain(
  temperatures: [Temperature],
  minutes: [u32],
  energy: Energy,
  storage: Temperature,
) -> Bool {
  var expected = 0.0
  for i, temperature in temperatures {
    expected += F64(minutes[i]) * plain.days_for_minute(temperature, storage, energy)
  }

  plain.is_within_tolerance(storage_days(temperatures, minutes, Pace.of(energy, storage)), expected)
}

test "a day at the storage temperature is a day" (energy: Energy, storage: Temperature) {
  days =
    storage_days(List.filled(144, storage), List<u32>.filled(144, 10), Pace.of(energy, storage))
  expect plain.is_within_tolerance(days, 1.0)
}

test "powers of two are as exact as their comment says" {
  for step in -12_600..=12_700 {
    power = F32(step) / 100.0
    expect (F64(power_of_two(power)) / F64(power).exp2()).is_near(1.0, 0.000_000_3)
  }
}

test "every temperature is within tolerance, at the energies where the error is largest" {
  energy = each(298.7, 300.0)
  for temperature in -100_000..=150_000 {
    expect matches_plain([Temperature(temperature)], [1], energy, 25_000)
  }
}

test "one reading is counted once, wherever it lies among the lanes and blocks" {
  size = each(1, 15, 16, 17, block_size, block_size + lanes + 3)
  for hot in 0..size {
    var temperatures = List<Temperature>.filled(size, 0), minutes = List<u32>.filled(size, 1)
    (temperatures[hot], minutes[hot]) = (60_000, 7)
    expect matches_plain(temperatures, minutes, 120.0, 25_000)
  }
}

test "a long log doesn't drift or overflow" {
  temperatures = List<Temperature>.filled(300_000, each(-100_000, 31_700, 150_000))
  expect matches_plain(temperatures, List<u32>.filled(300_000, 10_080), 300.0, 25_000)
}

test "any readings match the plain version" (seed: u64, energy: Energy, storage: Temperature) {
  var rng = random.new(seed), temperatures = List<Temperature>(), minutes = List<u32>()
  spread = 1 + rng.below(250_001)
  for _ in 0..rng.below(1200) {
    temperatures.push(Temperature(rng.below(spread) - 100_000))
    minutes.push(u32(rng.below(30)))
  }

  expect matches_plain(temperatures, minutes, energy, storage)
}
