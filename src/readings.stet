// One logger's readings, in columns so that vector loops can run over them.
part spikes

import cpu/simd512
import ./units { Minute, Temperature }

// In order of time. Of several readings in one minute, the hottest comes last.
pub type Readings {
  pub readonly minutes: List<Minute>,
  pub readonly temperatures: List<Temperature>,  // as they were recorded
  smoothed: List<Temperature>? = none,           // none unless spikes are being smoothed
}
  claim @minutes.size == @temperatures.size
  claim @minutes.is_sorted()
  claim is_hottest_last(@minutes, @temperatures, @minutes.size)
  claim if @smoothed is some(smoothed) {
    only_cools_lone_readings(@minutes, @temperatures, smoothed)
  }

pub fn Readings.is_smoothed(self) -> Bool { @smoothed is not none }

// The temperature that each reading is charged at.
pub fn Readings.charged(self) -> [Temperature] {
  if @smoothed is some(smoothed) { smoothed } else { @temperatures }
}

// Among the first `count` readings, the last of each minute is as hot as any other in that minute.
spec fn is_hottest_last(minutes: [Minute], temperatures: [Temperature], count: Int) -> Bool {
  require count <= minutes.size, minutes.size == temperatures.size

  every last in 0..count {
    every i in 0..last {
      if minutes[i] == minutes[last] and (last + 1 == count or minutes[last + 1] != minutes[last]) {
        temperatures[i] <= temperatures[last]
      }
    }
  }
}

spec fn paired(minutes: [Minute], temperatures: [Temperature]) -> [(Minute, Temperature)] {
  require minutes.size == temperatures.size

  range_list(0, minutes.size).map(i => (minutes[i], temperatures[i]))
}

pub spec fn empty() -> Readings { Readings { minutes: [], temperatures: [] } }

// Takes the readings in any order.
pub fn Readings.new(take minutes: List<Minute>, take temperatures: List<Temperature>) -> Readings {
  require minutes.size == temperatures.size

  // Each reading keeps its time, and none is lost, repeated or made up.
  claim is_permutation(
    paired(result.minutes, result.temperatures),
    paired(old minutes, old temperatures),
  )

  claim not result.is_smoothed()

  // Nearly every log is in order, or newest first, and has one reading a minute at most.
  if minutes.size > 1 and minutes[0] > minutes[minutes.size - 1] and is_falling(minutes) {
    minutes.reverse()
    temperatures.reverse()
    prove paired(minutes, temperatures) == paired(old minutes, old temperatures).reversed()
  }

  if is_rising(minutes) { return Readings { minutes, temperatures } }
  if not minutes.is_sorted() { sort_by_time(edit minutes, edit temperatures) }
  put_hottest_last(minutes, edit temperatures)
  Readings { minutes, temperatures }
}

fn sort_by_time(edit minutes: List<Minute>, edit temperatures: List<Temperature>) {
  require minutes.size == temperatures.size
  claim minutes.size == temperatures.size and minutes.is_sorted()
  claim is_permutation(paired(minutes, temperatures), paired(old minutes, old temperatures))

  var order = List.filled_by(minutes.size, i => i)
  prove order == range_list(0, minutes.size)
  order.sort_by_int(i => Int(minutes[i]))
  spec given = paired(minutes, temperatures)
  proof permutation_map(order, range_list(0, minutes.size), i => given.get(i) else (0, 0))
  temperatures = order.map(i => temperatures[i])
  minutes = order.map(i => minutes[i])
  prove order.map(i => given.get(i) else (0, 0)) == paired(minutes, temperatures)
}

fn put_hottest_last(minutes: [Minute], edit temperatures: [Temperature]) {
  require minutes.size == temperatures.size
  proved require minutes.is_sorted()
  claim is_hottest_last(minutes, temperatures, minutes.size)
  claim is_permutation(paired(minutes, temperatures), paired(minutes, old temperatures))

  for i in 1..minutes.size {
    // The hottest of a minute is carried along, until that minute's readings end.
    invariant is_hottest_last(minutes, temperatures, min(i, minutes.size))

    if minutes[i - 1] == minutes[i] and temperatures[i - 1] > temperatures[i] {
      spec was = paired(minutes, temperatures)
      temperatures.swap(i - 1, i)
      prove paired(minutes, temperatures)
        == was.with_item_at(i - 1, was[i]).with_item_at(i, was[i - 1])
    }
  }
}

simd fn is_rising(minutes: [Minute]) -> Bool {
  claim if result {
    every j in 0..minutes.size {
      every i in 0..j { minutes[i] < minutes[j] }
    }
  }

  simd512.enable()
  var misses: u32 = 0
  for next in 1..minutes.size { misses |= u32(minutes[next - 1] >= minutes[next]) }

  misses == 0
}

simd fn is_falling(minutes: [Minute]) -> Bool {
  simd512.enable()
  var misses: u32 = 0
  for i in 1..minutes.size { misses |= u32(minutes[i - 1] <= minutes[i]) }
  misses == 0
}

type FewMinutes = u32 where it < 4

test "readings are put in order, and none is lost" (given: List<(FewMinutes, Temperature)>) {
  readings = Readings(given.map(pair => Minute(pair.0)), given.map(pair => pair.1))
  pairs = List.filled_by(given.size, i => (readings.minutes[i], readings.temperatures[i]))
  expect readings.minutes.is_sorted()
  expect pairs.sorted() == given.map(pair => (Minute(pair.0), pair.1)).sorted()
  for (minute, _) in pairs {
    same_minute = pairs.filter(pair => pair.0 == minute)
    expect same_minute.last() == same_minute.max()
  }
}
