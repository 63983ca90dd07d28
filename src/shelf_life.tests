import math { pi }
import random
import ./kinetics { Sample }
import ./units { Temperature }

fn samples(rows: [(Temperature, F64, F64)]) -> List<Sample> {
  rows.map(((oven, days, percent_left)) => Sample.of(oven, days, percent_left) else panic("valid"))
}

fn study_of(given: [Sample]) -> Study {
  Study { samples: given, storage: 25_000, limit_percent: 90.0 }
}

// The life of a quality that's fitted at 1,000 days.
fn after_cap(rows: [(Temperature, F64, F64)]) -> ShelfLife {
  capped(1000.0, study_of(samples(rows)))
}

test "the earliest sample to fail, in no more heat than storage, caps a life" {
  expect after_cap([(25_000, 900.0, 80.0), (5000, 700.0, 90.0), (25_000, 800.0, 89.0)])
    == ShelfLife { days: 700.0, is_capped: true }

  // A later sample that passed doesn't undo it.
  expect after_cap([(25_000, 999.99, 90.0), (25_000, 1200.0, 95.0)])
    == ShelfLife { days: 999.99, is_capped: true }
}

test "a sample that was warmer, that passed or that failed no sooner doesn't" {
  row: (Temperature, F64, F64) =
    each((25_001, 500.0, 50.0), (25_000, 500.0, 90.001), (25_000, 1000.0, 90.0))
  expect after_cap([(25_000, 0.0, 100.0), row]) == ShelfLife { days: 1000.0 }
}

type Day = Int where 300 <= it <= 3000

// With one result at each of two temperatures, or repeats at the hot one, the fit meets the first.
test "a fit that passes through a failed sample isn't called capped" (day: Day, repeats: Bool) {
  given = samples([(25_000, F64(day), 90.0), (45_000, 90.0, 85.0), (45_000, 90.0, 80.0)])
  study = study_of(given.first_items(if repeats { 3 } else { 2 }))
  found = ShelfLife.of(kinetics.fit(study), study, :best)
  expect found.days <= F64(day) and found.days.is_near(F64(day), 0.001) and not found.is_capped
}

// The share of Student's distribution that's below `t`, by the midpoint rule.
fn share_below(t: F64, freedom: F64) -> F64 {
  (steps, power) = (2000, (freedom + 1.0) / 2.0)
  heights = List.filled_by(steps, step => {
    at = t * (F64(step) + 0.5) / F64(steps)
    (1.0 + at * at / freedom).pow(-power)
  })

  scale = power.gamma() / (freedom / 2.0).gamma() / (freedom * pi).sqrt()
  0.5 + scale * heights.sum() * t / F64(steps)
}

test "each of Student's values is right to three decimals" {
  expect student_t.size == 30
  for index, t in student_t {
    expect share_below(t - 0.0005, F64(index + 1)) < 0.95 < share_below(t + 0.0005, F64(index + 1))
  }
}

// Twelve weeks in three ovens, for a cream that lasts 900 days, with a scatter of half a percent.
fn noisy_samples(edit rng: random.Rng) -> List<Sample> {
  var rows = List<(Temperature, F64, F64)>()
  for oven in [25, 40, 45] {
    for days in [28.0, 56.0, 84.0] {
      left = 100.0 * 0.9.pow(days * acceleration(85.0, 25.0, F64(oven)) / 900.0)
      noise = List.filled_by(12, _ => rng.float()).sum() - 6.0
      rows.push((Temperature(oven * 1000), days, left + 0.5 * noise))
    }
  }

  samples(rows)
}

// This doesn't depend on how the bound is worked out, and fails if it's too bold or too timid.
test "about one cautious life in twenty is longer than the true one" {
  var rng = random.new(1), too_long = 0
  for _ in 0..1000 {
    given = noisy_samples(edit rng)
    study = study_of(given)
    found = ShelfLife.of(kinetics.fit(study), study, :cautious)
    if found.days > 900.0 { too_long += 1 }
  }

  expect 30 <= too_long <= 70
}

test "results that give no number for the bound give no life" {
  fit = Fit { energy: 80.0, life_days: 900.0, r_squared: 1.0, hottest_oven: 45_000, grade: :weak }
  given = samples([(25_000, 300.0, 96.0), (25_000, 600.0, 94.0), (45_000, 1e-200, 100.0)])
  expect lower_bound(fit, study_of(given)) == 0.0
}
