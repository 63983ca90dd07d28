fn samples(rows: [(Temperature, F64, F64)]) -> List<Sample> {
  rows.map(((oven, days, percent_left)) => Sample.of(oven, days, percent_left) else panic("valid"))
}

// The life of a quality that's fitted at 1,000 days, with a limit of 90% at 25 degrees.
fn after_cap(rows: [(Temperature, F64, F64)]) -> ShelfLife {
  capped(1000.0, samples(rows), 25_000, 90.0)
}

test "the earliest sample to fail, in no more heat than storage, caps a life" {
  expect after_cap([(25_000, 900.0, 80.0), (5000, 700.0, 90.0), (25_000, 800.0, 89.0)])
    == ShelfLife { days: 700.0, is_capped: true }

  // A later sample that passed doesn't undo it.
  expect after_cap([(25_000, 999.99, 90.0), (25_000, 1200.0, 95.0)])
    == ShelfLife { days: 999.99, is_capped: true }
}

test "a sample that was warmer, that passed or that failed no sooner doesn't" {
  row: (Temperature, F64, F64) =
    each((25_001, 500.0, 50.0), (25_000, 500.0, 90.001), (25_000, 1000.0, 90.0))
  expect after_cap([(25_000, 0.0, 100.0), row]) == ShelfLife { days: 1000.0 }
}

type Day = Int where 300 <= it <= 3000

// With one result at each of two temperatures, or repeats at the hot one, the fit meets the first.
test "a fit that passes through a failed sample isn't called capped" (day: Day, repeats: Bool) {
  given = samples([(25_000, F64(day), 90.0), (45_000, 90.0, 85.0), (45_000, 90.0, 80.0)])
  study = given.first_items(if repeats { 3 } else { 2 })
  found = ShelfLife.of(kinetics.fit(study, 25_000, 90.0), study, 25_000, 90.0)
  expect found.days <= F64(day) and found.days.is_near(F64(day), 0.001) and not found.is_capped
}
