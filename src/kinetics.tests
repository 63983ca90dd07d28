fn samples(rows: [(Temperature, F64, F64)]) -> List<Sample> {
  rows.map(((oven, days, percent_left)) => Sample { oven, days, percent_left })
}

// Textbooks give 52.9 kJ/mol for a rate that doubles from 25 to 35 degrees.
test "a rate that doubles in ten degrees" {
  found = fit(samples([(25_000, 200.0, 50.0), (35_000, 100.0, 50.0)]), 25_000, 25.0)
  expect found.energy.is_near(52.95, 0.01)
  expect found.life_days.is_near(400.0, 0.001)
  expect acceleration(found.energy, 25.0, 35.0).is_near(2.0, 0.00001)
  expect found.hottest_oven == 35_000 and not found.is_weak
}

type RealEnergy = Int where 20 <= it <= 160
type RealLife = Int where 100 <= it <= 2000

test "the fit recovers the constants that made the samples" (whole: RealEnergy, life: RealLife) {
  energy = F64(whole) + 0.37
  var rows = List<(Temperature, F64, F64)>()
  for oven in [30, 40, 45] {
    speed = (energy * 1000.0 / 8.314462618 * (1.0 / 298.15 - 1.0 / (F64(oven) + 273.15))).exp()
    for days in [0.0, 30.0, 90.0] {
      rows.push((i32(oven * 1000), days, 100.0 * 0.9.pow(days * speed / F64(life))))
    }
  }

  found = fit(samples(rows), 25_000, 90.0)
  expect found.energy.is_near(energy, 0.0001)
  expect found.life_days.is_near(F64(life), 0.01)
  expect found.r_squared > 0.999_999
}

test "noise in a cool oven hardly moves the fit" {
  rows: List<(Temperature, F64, F64)> = [(40_000, 60.0, 94.0), (50_000, 60.0, 83.0)]
  without = fit(samples(rows), 25_000, 90.0)
  noisy = fit(samples(rows + [(25_000, 7.0, 100.2)]), 25_000, 90.0)
  expect noisy.life_days.is_near(without.life_days, without.life_days / 50.0)
}

test "scattered results, or a clear loss in only one oven, make a weak fit" {
  scattered = samples([(40_000, 30.0, 80.0), (40_000, 60.0, 97.0), (50_000, 60.0, 75.0)])
  expect fit(scattered, 25_000, 90.0).is_weak
  expect fit(samples([(40_000, 60.0, 99.0), (50_000, 60.0, 90.0)]), 25_000, 90.0).is_weak
}

fn fit_two_ovens(cool_percent: F64, hot_percent: F64) -> Fit {
  fit(samples([(40_000, 30.0, cool_percent), (50_000, 30.0, hot_percent)]), 25_000, 90.0)
}

test "results that can't be fitted are refused" {
  expect fit([], 25_000, 90.0) fails :too_few_ovens
  expect fit(
    samples([(40_000, 0.0, 100.0), (50_000, 9.0, 90.0)]),
    25_000,
    90.0,
  ) fails :too_few_ovens
  expect fit_two_ovens(100.0, 100.0) fails :no_fading
  expect fit_two_ovens(101.0, 103.0) fails :no_fading
  expect fit_two_ovens(90.0, 90.0) fails :not_faster_in_heat
  expect fit_two_ovens(80.0, 90.0) fails :not_faster_in_heat
  expect fit_two_ovens(100.0, 90.0) fails :too_steep
}
