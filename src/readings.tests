import random
import ./plain { Reading }

// Each pair is a minute and whole degrees. Returns the degrees that are charged, in order of time.
fn smoothed_over_8(pairs: [(Minute, Int)]) -> List<Int> {
  var log = Readings(pairs.map(pair => pair.0), pairs.map(pair => Temperature(pair.1 * 1000)))
  log.smooth_spikes(8)
  log.charged().map(temperature => temperature / 1000)
}

test "a spike takes the temperature of its hotter neighbor" {
  expect smoothed_over_8([(0, 25), (30, 47), (60, 26)]) == [25, 26, 26]
  expect smoothed_over_8([(2, -100), (0, -99), (1, 150)]) == [-99, -99, -100]
  expect smoothed_over_8([(0, 20), (1, 40), (2, 21), (3, 40), (4, 22)]) == [20, 21, 21, 22, 22]
  expect smoothed_over_8([(0, 20), (1, 35), (2, 50), (3, 20)]) == [20, 35, 35, 20]
}

test "a neighbor is the hottest of its minute" {
  expect smoothed_over_8([(0, 30), (0, 20), (1, 45), (2, 20)]) == [20, 30, 30, 20]
  expect smoothed_over_8([(0, 20), (1, 45), (2, 20), (2, 30), (2, 21)]) == [20, 30, 20, 21, 30]
  expect smoothed_over_8([(0, 20), (1, 45), (2, 20), (2, 37)]) == [20, 45, 20, 37]
}

test "a reading that isn't a spike keeps its own temperature" {
  logs: List<List<(Minute, Int)>> = [
    [],
    [(0, 45)],
    [(0, 45), (1, 20), (2, 45)],
    [(0, 20), (1, 28), (2, 19)],
    [(0, 19), (1, 28), (2, 20)],
    [(0, 20), (31, 45), (32, 20)],
    [(0, 20), (1, 45), (32, 20)],
    [(0, 20), (1, 20), (1, 45), (2, 20)],
    [(0, 20), (1, 45), (2, 45), (3, 20)],
  ]

  for log in logs { expect smoothed_over_8(log) == log.map(pair => pair.1) }
}

test "a spike may be in the last minutes that a time can have" {
  last: Minute = 4_223_371_679
  expect smoothed_over_8([(last - 2, 20), (last - 1, 45), (last, 21)]) == [20, 21, 21]
}

// The steps in time and in temperature are often just at a spike's limits, or just past them.
test "a log in any order is smoothed as the plain version smooths it" (
  seed: u64,
  threshold: SpikeThreshold,
) {
  var rng = random.new(seed), minute = 0
  var given = List.filled_by(rng.below(40), _ => {
    minute += [0, 1, 1, 29, 30, 31][rng.below(6)]
    Reading { minute, temperature: -60_000 + rng.below(3) * threshold * 1000 + rng.below(2) }
  })

  rng.shuffle(edit given)
  var log = Readings(
    given.map(each => Minute(each.minute)),
    given.map(each => Temperature(each.temperature)),
  )

  log.smooth_spikes(threshold)
  found = List.filled_by(given.size, i => (Int(log.minutes[i]), Int(log.charged()[i])))
  expect found.sorted()
    == plain.smoothed(given, threshold).map(each => (each.minute, each.temperature)).sorted()
}
