// One logger's readings, in columns so that vector loops can run over them.
//
// A reading has two temperatures, which go by the same words in every module. The *recorded* one is
// in the log. The *charged* one is what its minutes cost, and is lower only for a smoothed spike.
part spikes

import cpu/simd512
import ./units { Minute, Temperature }

// In order of time. Of several readings in one minute, the hottest comes last.
pub type Readings {
  pub readonly minutes: List<Minute>,
  pub readonly recorded: List<Temperature>,
  smoothed: List<Temperature>? = none,  // none unless spikes are being smoothed
}
  claim @minutes.size == @recorded.size
  claim @minutes.is_sorted()
  claim is_hottest_last(@minutes, @recorded, @minutes.size)
  claim if @smoothed is some(smoothed) { only_cools_lone_readings(@minutes, @recorded, smoothed) }

pub fn Readings.is_smoothed(self) -> Bool { @smoothed is not none }

pub fn Readings.charged(self) -> [Temperature] {
  if @smoothed is some(smoothed) { smoothed } else { @recorded }
}

// Among the first `count` readings, the last of each minute is as hot as any other in that minute.
spec fn is_hottest_last(minutes: [Minute], recorded: [Temperature], count: Int) -> Bool {
  require count <= minutes.size, minutes.size == recorded.size

  every last in 0..count {
    every i in 0..last {
      if minutes[i] == minutes[last] and (last + 1 == count or minutes[last + 1] != minutes[last]) {
        recorded[i] <= recorded[last]
      }
    }
  }
}

spec fn paired(minutes: [Minute], recorded: [Temperature]) -> [(Minute, Temperature)] {
  require minutes.size == recorded.size

  range_list(0, minutes.size).map(i => (minutes[i], recorded[i]))
}

pub spec fn empty() -> Readings { Readings { minutes: [], recorded: [] } }

// Takes the readings in any order.
pub fn Readings.new(take minutes: List<Minute>, take recorded: List<Temperature>) -> Readings {
  require minutes.size == recorded.size

  // Each reading keeps its time, and none is lost, repeated or made up.
  claim is_permutation(paired(result.minutes, result.recorded), paired(old minutes, old recorded))

  claim not result.is_smoothed()

  // Nearly every log is in order, or newest first, and has one reading a minute at most.
  if minutes.size > 1 and minutes[0] > minutes[minutes.size - 1] and is_falling(minutes) {
    minutes.reverse()
    recorded.reverse()
    prove paired(minutes, recorded) == paired(old minutes, old recorded).reversed()
  }

  if is_rising(minutes) { return Readings { minutes, recorded } }
  if not minutes.is_sorted() { sort_by_time(edit minutes, edit recorded) }
  put_hottest_last(minutes, edit recorded)
  Readings { minutes, recorded }
}

fn sort_by_time(edit minutes: List<Minute>, edit recorded: List<Temperature>) {
  require minutes.size == recorded.size
  claim minutes.size == recorded.size and minutes.is_sorted()
  claim is_permutation(paired(minutes, recorded), paired(old minutes, old recorded))

  var order = List.filled_by(minutes.size, i => i)
  prove order == range_list(0, minutes.size)
  order.sort_by_int(i => Int(minutes[i]))
  spec given = paired(minutes, recorded)
  proof permutation_map(order, range_list(0, minutes.size), i => given.get(i) else (0, 0))
  recorded = order.map(i => recorded[i])
  minutes = order.map(i => minutes[i])
  prove order.map(i => given.get(i) else (0, 0)) == paired(minutes, recorded)
}

fn put_hottest_last(minutes: [Minute], edit recorded: [Temperature]) {
  require minutes.size == recorded.size
  proved require minutes.is_sorted()
  claim is_hottest_last(minutes, recorded, minutes.size)
  claim is_permutation(paired(minutes, recorded), paired(minutes, old recorded))

  for i in 1..minutes.size {
    // The hottest of a minute is carried along, until that minute's readings end.
    invariant is_hottest_last(minutes, recorded, min(i, minutes.size))

    if minutes[i - 1] == minutes[i] and recorded[i - 1] > recorded[i] {
      spec was = paired(minutes, recorded)
      recorded.swap(i - 1, i)
      prove paired(minutes, recorded) == was.with_item_at(i - 1, was[i]).with_item_at(i, was[i - 1])
    }
  }
}

simd fn is_rising(minutes: [Minute]) -> Bool {
  claim if result {
    every j in 0..minutes.size {
      every i in 0..j { minutes[i] < minutes[j] }
    }
  }

  simd512.enable()
  var misses: u32 = 0
  for next in 1..minutes.size { misses |= u32(minutes[next - 1] >= minutes[next]) }

  misses == 0
}

simd fn is_falling(minutes: [Minute]) -> Bool {
  simd512.enable()
  var misses: u32 = 0
  for i in 1..minutes.size { misses |= u32(minutes[i - 1] <= minutes[i]) }
  misses == 0
}

type FewMinutes = u32 where it < 4

test "readings are put in order, and none is lost" (given: List<(FewMinutes, Temperature)>) {
  readings = Readings(given.map(pair => Minute(pair.0)), given.map(pair => pair.1))
  pairs = List.filled_by(given.size, i => (readings.minutes[i], readings.recorded[i]))
  expect readings.minutes.is_sorted()
  expect pairs.sorted() == given.map(pair => (Minute(pair.0), pair.1)).sorted()
  for (minute, _) in pairs {
    same_minute = pairs.filter(pair => pair.0 == minute)
    expect same_minute.last() == same_minute.max()
  }
}
