import ./aging { Pace }
import ./catalog { LabelDays }
import ./kinetics { Fit, Grade }
import ./manifest { Leg, Logger, Period }
import ./rate_table
import ./readings { Readings }
import ./shelf_life { ShelfLife }
import ./voyage { Voyage }

const policy = Policy { min_days_left: 180.0, max_percent_used: 10.0 }

// The scent fades twice as fast at 35 degrees as in storage, and the color four times.
fn cream(grade: Grade = :good) -> Product {
  fit = Fit { energy: 52.9488, life_days: 400.0, r_squared: 1.0, hottest_oven: 45_000, grade }
  Product {
    name: "cream",
    storage: 25_000,
    freezes_at: 0,
    melts_at: 50_000,
    label_days: none,
    qualities: [
      Quality { name: "scent", fit, life: ShelfLife { days: 400.0 } },
      Quality {
        name: "color",
        fit: Fit { ..fit, energy: 105.8976, life_days: 600.0 },
        life: ShelfLife { days: 600.0 },
      },
    ],
  }
}

data Trip { leg: Leg, log: Readings }

// A leg with a reading a day, for as many days as there are temperatures.
fn daily(days: u32, temperatures: [Temperature], worst: Temperature = 35_000) -> Trip {
  logger = Logger { name: 0, interval: 1440 }
  Trip {
    leg: Leg { name: 0, period: Period { start: 0, end: days * 1440 }, logger, worst },
    log: Readings(List.filled_by(temperatures.size, day => u32(day * 1440)), temperatures),
  }
}

fn voyage_of(product: Product, trips: [Trip]) -> Voyage {
  measured = trips.map(trip => measure(trip.leg, trip.log))
  paces = product.qualities.map(quality => Pace.of(quality.fit.energy, product.storage))
  days = rate_table.storage_days(measured, paces)
  Voyage([product], measured.map(each => each.passage), days, :totals)
}

fn assess_trips(product: Product, age_days: F64, trips: [Trip]) -> Assessment {
  made = voyage_of(product, trips)
  assess(product, age_days, made.passages, made.days_used, policy)
}

fn findings(trips: [Trip], age_days: F64 = 0.0, label_days: LabelDays? = none) -> Text {
  found = assess_trips(Product { ..cream(), label_days }, age_days, trips)
  listed = found.findings.map(finding => {
    Finding { concern, subject } = finding
    match concern.scope {
      :leg => "{concern.name} leg {subject + 1}"
      :quality => "{concern.name} {cream().qualities[subject].name}"
      :lot => "{concern.name}"
    }
  })

  "{found.verdict().name}: {listed.join(", ")}"
}

test "each quality is charged for readings and gaps at its own rate" {
  trips = [daily(5, [25_000; 5]), daily(3, [25_000])]
  found = assess_trips(cream(), 30.0, trips)
  [scent, color] = found.lives else panic("there are two qualities")
  expect scent.used.is_near(10.0, 0.001) and scent.left.is_near(360.0, 0.001)
  expect color.used.is_near(14.0, 0.001) and color.left.is_near(556.0, 0.001)
  expect voyage_of(cream(), trips).costliest_legs[1] == 1
  expect found.limiting_quality() == 0 and found.verdict() == :release
}

test "of two legs that cost the same, the first is named" {
  expect voyage_of(cream(), [daily(1, [5000]), daily(2, []), daily(2, [])]).costliest_legs == [1, 1]
}

test "a lot is held from the moment that it touches a limit" {
  expect findings([daily(2, [1, 25_000])]) == "release: "
  expect findings([daily(1, [9000]), daily(2, [0, 25_000])]) == "hold: froze leg 2"
  expect findings([daily(1, [25_000, 49_999])]) == "retest: beyond_ovens scent, beyond_ovens color"
  expect findings([daily(1, [25_000, 50_000])])
    == "hold: melted leg 1, beyond_ovens scent, beyond_ovens color"
}

test "the stated worst temperature only matters if there's a gap" {
  expect findings([daily(1, [25_000], worst: each(0, 20_000, 50_000))]) == "release: "
  expect findings([daily(1, [], worst: 0)]) == "hold: may_have_frozen leg 1"
  expect findings([daily(1, [], worst: 50_000)])
    == "hold: may_have_melted leg 1, beyond_ovens scent, beyond_ovens color"
  expect findings([daily(2, [35_000])]) == "release: "
  expect findings([daily(2, [35_001])]) == "retest: worst_understated leg 1"
}

test "a lot that's running out of life is retested, and then held" {
  expect findings([daily(1, [25_000])], 218.9) == "release: "
  expect findings([daily(1, [25_000])], each(219.1, 397.9)) == "retest: little_left scent"
  expect findings([daily(1, [25_000])], 398.1) == "hold: expired scent"
}

test "a hard journey or a weak fit calls for a retest" {
  expect findings([daily(14, [])]) == "release: "
  expect findings([daily(16, [])]) == "retest: much_used color"
  grade = each(Grade.weak, Grade.contradicted(25_000))
  expect assess_trips(cream(grade), 0.0, [daily(1, [])]).verdict() == :retest
}

test "a lot that's running out of label is retested, and then held" {
  (day, label) = ([daily(1, [])], LabelDays(200))
  expect findings(day, 19.0, label) == "release: "
  expect findings(day, each(19.001, 198.0), label) == "retest: little_on_label"
  expect findings(day, 198.001, label) == "hold: label_expired"
}

// A day's gap at the storage temperature costs the label and each quality exactly a day.
test "a label may promise just the life that's left, and no more" {
  day = [daily(1, [], worst: 25_000)]
  expect findings(day, 0.0, 400) == "release: "
  expect findings(day, 0.0, 401) == "retest: label_overpromises scent"
  expect findings(day, 0.0, 601) == "retest: label_overpromises scent, label_overpromises color"
  expect findings(day, 448.0, 450)
    == "hold: little_on_label, expired scent, label_overpromises scent, little_left color"
  expect findings(day, 448.5, 450) == "hold: label_expired, expired scent, little_left color"
}

// A leg from minute 10 to 15, whose one reading is a spike. Its neighbors don't bear on the leg.
fn spike(temperature: Temperature, neighbors: Temperature) -> Trip {
  var log = Readings([0, 10, 20], [neighbors, temperature, neighbors])
  log.smooth_spikes(8)
  logger = Logger { name: 0, interval: 1 }
  Trip { leg: Leg { name: 0, period: Period { start: 10, end: 15 }, logger, worst: 35_000 }, log }
}

test "a spike is compared with the ovens and the stated worst once it's smoothed" {
  expect findings([spike(49_999, 35_000)]) == "release: "
  expect findings([spike(49_999, 35_001)]) == "retest: worst_understated leg 1"
}

test "a spike holds a lot if it's at a limit before or after it's smoothed" {
  expect findings([spike(50_000, 25_000)]) == "hold: melted leg 1"
  expect findings([spike(0, -10_000)]) == "hold: froze leg 1"
  expect findings([spike(10_000, 0)]) == "hold: froze leg 1"
  expect findings([spike(50_000, 0)]) == "hold: froze leg 1, melted leg 1"
}
