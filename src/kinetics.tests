import random

fn samples(rows: [(Temperature, F64, F64)]) -> List<Sample> {
  rows.map(((oven, days, percent_left)) => Sample { oven, days, percent_left })
}

fn fit_at_25(given: [Sample], limit_percent: F64) -> Fit {
  fit(Study { samples: given, storage: 25_000, limit_percent })
}

// Textbooks give 52.9 kJ/mol for a rate that doubles from 25 to 35 degrees.
test "a rate that doubles in ten degrees" {
  given = samples([(25_000, 200.0, 50.0), (35_000, 100.0, 50.0), (35_000, 200.0, 25.0)])
  found = fit_at_25(given, 25.0)
  expect found.energy.is_near(52.95, 0.01)
  expect found.life_days.is_near(400.0, 0.001)
  expect acceleration(found.energy, 25.0, 35.0).is_near(2.0, 0.00001)
  expect found.hottest_oven == 35_000 and not found.is_weak()
}

type RealEnergy = Int where 20 <= it <= 160
type RealLife = Int where 100 <= it <= 2000

test "the fit recovers the constants that made the samples" (whole: RealEnergy, life: RealLife) {
  energy = F64(whole) + 0.37
  var rows = List<(Temperature, F64, F64)>()
  for oven in [30, 40, 45] {
    speed = (energy * 1000.0 / 8.314462618 * (1.0 / 298.15 - 1.0 / (F64(oven) + 273.15))).exp()
    for days in [0.0, 30.0, 90.0] {
      rows.push((i32(oven * 1000), days, 100.0 * 0.9.pow(days * speed / F64(life))))
    }
  }

  found = fit_at_25(samples(rows), 90.0)
  expect found.energy.is_near(energy, 0.0001)
  expect found.life_days.is_near(F64(life), 0.01)
  expect found.r_squared > 0.999_999
}

test "noise in a cool oven hardly moves the fit" {
  rows: List<(Temperature, F64, F64)> = [(40_000, 60.0, 94.0), (50_000, 60.0, 83.0)]
  without = fit_at_25(samples(rows), 90.0)
  noisy = fit_at_25(samples(rows + [(25_000, 7.0, 100.2)]), 90.0)
  expect noisy.life_days.is_near(without.life_days, without.life_days / 50.0)
}

test "scattered results, or a clear loss in only one oven, make a weak fit" {
  scattered = samples([(40_000, 30.0, 80.0), (40_000, 60.0, 97.0), (50_000, 60.0, 75.0)])
  expect fit_at_25(scattered, 90.0).is_weak()
  expect fit_at_25(scattered, 10.0).grade == :contradicted(40_000)

  // With so much loss allowed, none of these contradicts the fit, and only its R² is against it.
  uneven = samples([(40_000, 60.0, 92.0), (50_000, 60.0, 75.0), (50_000, 60.0, 87.0)])
  expect fit_at_25(uneven, 10.0).grade == :weak

  faint = samples([(40_000, 60.0, 99.0), (50_000, 30.0, 95.0), (50_000, 60.0, 90.0)])
  expect fit_at_25(faint, 90.0).grade == :weak
}

fn fit_two_ovens(cool_percent: F64, hot_percent: F64) -> Fit {
  fit_at_25(samples([(40_000, 30.0, cool_percent), (50_000, 30.0, hot_percent)]), 90.0)
}

test "results that can't be fitted are refused" {
  expect fit_at_25([], 90.0) fails :too_few_ovens
  expect fit_at_25(samples([(40_000, 0.0, 100.0), (50_000, 9.0, 90.0)]), 90.0) fails :too_few_ovens
  expect fit_two_ovens(100.0, 100.0) fails :no_fading
  expect fit_two_ovens(101.0, 103.0) fails :no_fading
  expect fit_two_ovens(90.0, 90.0) fails :not_faster_in_heat
  expect fit_two_ovens(80.0, 90.0) fails :not_faster_in_heat
  expect fit_two_ovens(100.0, 90.0) fails :too_steep
}

// In each of these, a higher energy always fits better, though soon by less than is rounded off.
test "a frozen control's noise doesn't make up an energy" {
  hot: List<(Temperature, F64, F64)> = [
    (45_000, 30.0, 96.5),
    (45_000, 60.0, 93.6),
    (45_000, 90.0, 90.4),
  ]
  for other in [(Temperature(-80_000), 90.0, 100.3), (Temperature(-20_000), 90.0, 100.0)] {
    expect fit_at_25(samples(hot + [(-80_000, 90.0, 99.9), other]), 80.0) fails :too_steep
  }

  // A real loss still gives one.
  expect fit_at_25(samples(hot + [(-20_000, 90.0, 99.9)]), 80.0).energy.is_near(47.5, 0.05)
}

// The plain version of the search, which tries one energy at a time.
data PlainLine { daily_loss: F64, squared_error: F64 }

fn plain_line(samples: [Sample], storage: Temperature, energy: F64) -> PlainLine {
  points = samples.map(sample => {
    speed = acceleration(energy, celsius(storage), celsius(sample.oven))
    (sample.days * speed, loss(sample.percent_left))
  })

  daily_loss = points.sum(((x, y)) => x * y) / points.sum(((x, _)) => x * x)
  PlainLine { daily_loss, squared_error: points.sum(((x, y)) => (y - daily_loss * x).powi(2)) }
}

// The error can have several dips, so this tries every whole number before it narrows in on one.
fn plain_energy(samples: [Sample], storage: Temperature) -> F64 {
  errors = List.filled_by(max_energy + 1, n => plain_line(samples, storage, F64(n)).squared_error)
  nearest = errors.find_min_by(error => error) else panic("there's an error for each energy")
  var low = F64(nearest) - 1.0, high = F64(nearest) + 1.0
  for _ in 0..60 {
    third = (high - low) / 3.0
    left = plain_line(samples, storage, low + third)
    right = plain_line(samples, storage, high - third)
    if left.squared_error < right.squared_error { high -= third } else { low += third }
  }

  (low + high) / 2.0
}

test "a fit has exactly the plain version's numbers" (seed: u64) {
  var rng = random.new(seed)
  (storage, noise) = (Temperature(rng.below(30_000)), [0.0, 0.3, 20.0][rng.below(3)])
  ovens = List.filled_by(2 + rng.below(5), n => Temperature(30_000 + 5000 * n + rng.below(5000)))
  given = List.filled_by(2 + rng.below(30), n => {
    (oven, days) = (ovens[n % ovens.size], 1.0 + 90.0 * rng.float())
    left = 100.0 * 0.9.pow(days * acceleration(80.0, 25.0, celsius(oven)) / 900.0)
    Sample { oven, days, percent_left: left + noise * rng.float() }
  })

  energy = plain_energy(given, storage)
  expect Regression.of(given, storage).best_energy() == energy

  found = fit(Study { samples: given, storage, limit_percent: 90.0 }) catch _ { return }
  line = plain_line(given, storage, energy)
  expect found.life_days == loss(90.0) / line.daily_loss
  expect found.r_squared
    == 1.0 - line.squared_error / given.sum(sample => loss(sample.percent_left).powi(2))
}

type Limit = Int where 50 <= it <= 99

// The harm, which doesn't mention how a contradiction is found.
test "a good fit's life is never half as long again as one that the lab saw end" (
  seed: u64,
  limit: Limit,
) {
  var rng = random.new(seed)
  for _ in 0..20 {
    (days, left) = (30.0 + 2000.0 * rng.float(), F64(limit) - rng.float())
    rows: List<(Temperature, F64, F64)> = [
      (25_000, days, left),
      (50_000, 90.0, 50.0 + 40.0 * rng.float()),
      (60_000, 90.0, 5.0 + 40.0 * rng.float()),
    ]

    found = fit_at_25(samples(rows), F64(limit)) catch _ { continue }
    expect found.is_weak() or found.life_days < 1.5 * days
  }
}

// The harm again, for samples that are still far from their limit. Above some temperature, this
// product also fades in a second and quicker way, which the fit is drawn to.
test "a good fit never gives much over twice the life that a clear loss points to" (
  seed: u64,
  limit: Limit,
) {
  var rng = random.new(seed)
  (daily_loss, energy) = (0.000_1 + 0.000_3 * rng.float(), 40.0 + 30.0 * rng.float())
  (onset, steepness) = (45.0 + 15.0 * rng.float(), 0.15 * rng.float())
  given = [25, 30, 40, 50, 60, 70][rng.below(3)..].map(oven => {
    speed = acceleration(energy, 25.0, F64(oven)) * (steepness * max(F64(oven) - onset, 0.0)).exp()
    percent_left = 100.0 * (-daily_loss * 90.0 * speed).exp()
    Sample { oven: Temperature(1000 * oven), days: 90.0, percent_left }
  })

  found = fit_at_25(given, F64(limit))
  for sample in given.filter(each => 70.0 <= each.percent_left <= 96.0) {
    life_in_oven = found.life_days / acceleration(found.energy, 25.0, celsius(sample.oven))
    life_at_its_pace = sample.days * loss(F64(limit)) / loss(sample.percent_left)
    expect found.is_weak() or life_in_oven < 2.1 * life_at_its_pace
  }
}

// Results from one oven that lost clearly, and from cooler ones that each had one of `percents`.
fn one_oven_and_controls(edit rng: random.Rng, percents: [F64]) -> List<Sample> {
  hottest = 30_000 + rng.below(40_000)
  hot = List.filled_by(1 + rng.below(6), _ => {
    days = F64(30 + rng.below(90))
    Sample { oven: Temperature(hottest), days, percent_left: 100.0 - days / 10.0 - rng.float() }
  })

  cooler = List.filled_by(2, _ => Temperature(rng.below(hottest + 100_000) - 100_000))
  hot + List.filled_by(1 + rng.below(3), _ => {
    percent_left = percents[rng.below(percents.size)]
    Sample { oven: cooler[rng.below(2)], days: F64(30 * (1 + rng.below(3))), percent_left }
  })
}

test "a loss in only the hottest oven is refused, however cold the others were" (seed: u64) {
  var rng = random.new(seed)
  var given = one_oven_and_controls(edit rng, [100.0, 100.0, 100.1, 100.4])
  rng.shuffle(edit given)
  expect fit_at_25(given, 80.0) fails :too_steep
}

// The harm: a life that comes from rounding, and not from the results.
test "the order of the results decides neither a refusal nor a life" (seed: u64) {
  var rng = random.new(seed)
  var given = one_oven_and_controls(edit rng, [99.5, 99.9, 100.0, 100.1, 100.3])
  before: F64? = fit_at_25(given, 80.0).life_days catch _ { none }
  rng.shuffle(edit given)
  after: F64? = fit_at_25(given, 80.0).life_days catch _ { none }
  expect (before is none) == (after is none)
  if (before, after) is (some(first), some(second)) { expect first.is_near(second, first / 1000.0) }
}
