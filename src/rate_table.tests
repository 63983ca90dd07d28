import random
import ./coverage { Coverage }
import ./manifest { Leg, Period }
import ./passage { Passage }
import ./plain

fn measured(temperatures: [Temperature], take minutes: List<u32>) -> Measured {
  leg = Leg { name: 0, period: Period { start: 0, end: 1 }, logger: none, worst: 0 }
  Measured {
    passage: Passage {
      leg,
      gap_minutes: 0,
      charged: coverage.extremes(temperatures),
      recorded_peak: temperatures.max(),
    },
    covered: Coverage { charged: temperatures, recorded: temperatures, minutes, gap_minutes: 0 },
  }
}

fn is_same_as_one_by_one(legs: [Measured], paces: [Pace], found: [F64]) -> Bool {
  expected = legs.flat_map(leg => {
    paces.map(pace => aging.storage_days(leg.covered.charged, leg.covered.minutes, pace))
  })

  found == expected
}

test "a table gives each quality the days that it gets by itself" (seed: u64) {
  var rng = random.new(seed)
  (coldest, spread) = (rng.below(200_000) - 100_000, 1 + rng.below(60))
  energies = List.filled_by(6 + rng.below(30), _ => 300.0 * rng.float())
  paces = energies.map(energy => Pace.of(energy, 25_000))
  logs = [600 + rng.below(600), rng.below(40), 0].map(size => {
    List.filled_by(size, _ => Temperature(coldest + tenth * rng.below(spread)))
  })

  odds = [1, 40, 5000][rng.below(3)]
  legs = logs.map(log => {
    measured(log, log.map(_ => u32(if rng.below(odds) == 0 { rng.below(10_081) } else { 5 })))
  })

  days = days_by_table(legs, paces) else panic("these readings suit a table")
  expect is_same_as_one_by_one(legs, paces, days)

  var expected = 0.0
  for i, temperature in logs[0] {
    rate = plain.days_for_minute(temperature, 25_000, energies[0])
    expected += F64(legs[0].covered.minutes[i]) * rate
  }

  expect plain.is_within_tolerance(days[0], expected)
}

test "exactly the whole tenths within the table have rows" {
  for above in 0..=250_000 {
    found = Lookups.of([Temperature(above - 100_000)], [1], -100_000).map(each => Int(each.rest[0]))
    expect found == if above % 100 == 0 and above < 102_400 { above / 100 * lanes } else { none }
  }
}

test "one reading that doesn't fit the table is counted all the same" {
  var log = List<Temperature>.filled(3000, 20_000)
  log[each(0, 1500, 2999)] = each(20_001, 122_300, 122_400, -100_000)
  legs = [measured(log, List<u32>.filled(log.size, 1))]
  paces = List.filled_by(17, n => Pace.of(F64(10 * n), 25_000))
  expect is_same_as_one_by_one(legs, paces, storage_days(legs, paces))
}
