import ./plain

fn log_of(pairs: [(Minute, Temperature)]) -> Readings {
  Readings(pairs.map(pair => pair.0), pairs.map(pair => pair.1))
}

test "readings are cut to the leg, and the rest of it is a gap" {
  log = log_of([(80, 1), (95, 2), (104, 3), (104, 4), (130, 5), (135, 6), (136, 7)])
  covered = cover(log, Period { start: 100, end: 135 }, 10)
  expect covered.charged == [2, 3, 4, 5, 6]
  expect covered.minutes == [4, 0, 10, 5, 0]
  expect covered.gap_minutes == 16
}

test "a leg that a log doesn't reach is all gap" {
  covered = cover(log_of([(90, 1), (201, 2)]), Period { start: 100, end: 200 }, 10)
  expect covered.gap_minutes == 100 and extremes(covered.charged) is none
}

test "the longest leg, with readings at its ends" {
  last: Minute = 4_223_371_679
  log = log_of([(0, 1), (last - 1, 2), (last, 3)])
  covered = cover(log, Period { start: 0, end: last }, 10_080)
  expect covered.minutes == [10_080, 1, 0] and covered.gap_minutes == last - 10_081
}

// These are small so that readings often share a minute, or fall on the ends of the leg.
type Early = u32 where it <= 40
type Short = u32 where 1 <= it <= 20
type Brief = u32 where 1 <= it <= 6

test "each minute gets the temperature that the plain version gives it" (
  pairs: List<(Early, Temperature)>,
  start: Early,
  length: Short,
  interval: Brief,
) {
  log = log_of(pairs.map(pair => (Minute(pair.0), pair.1)))
  covered = cover(log, Period { start, end: start + length }, interval)
  var charged = List<Int>()
  for i, count in covered.minutes { charged.grow_by(count, covered.charged[i]) }

  plain_log = pairs.map(pair => plain.Reading { minute: pair.0, temperature: pair.1 })
  by_minute = List.filled_by(length, i => plain.temperature_at(plain_log, start + i, interval))
  expect charged == by_minute.filter_map(temperature => temperature)
  expect covered.gap_minutes == by_minute.count(temperature => temperature is none)

  seen = plain.temperatures_seen(plain_log, start, start + length, interval)
  expect extremes(covered.charged).map(found => Int(found.coldest)) == seen.min()
  expect extremes(covered.charged).map(found => Int(found.hottest)) == seen.max()
}
