// One logger's readings, in columns so that vector loops can run over them.
import cpu/simd512
import ./units { Minute, Temperature }

// In order of time. Of several readings in one minute, the hottest comes last.
pub type Readings {
  pub readonly minutes: List<Minute>,
  pub readonly temperatures: List<Temperature>,
}
  claim @minutes.size == @temperatures.size
  claim @minutes.is_sorted()

// Takes the readings in any order.
pub fn Readings.new(take minutes: List<Minute>, take temperatures: List<Temperature>) -> Readings {
  require minutes.size == temperatures.size

  // Nearly every log is in order, or newest first, and has one reading a minute at most.
  if minutes.size > 1 and minutes[0] > minutes[minutes.size - 1] and is_falling(minutes) {
    minutes.reverse()
    temperatures.reverse()
  }

  if is_rising(minutes) { return Readings { minutes, temperatures } }
  if not minutes.is_sorted() {
    var order = List.filled_by(minutes.size, i => i)
    order.sort_by_int(i => Int(minutes[i]))
    temperatures = order.map(i => temperatures[i])
    minutes.sort()
  }

  for i in 1..minutes.size {
    if minutes[i - 1] == minutes[i] and temperatures[i - 1] > temperatures[i] {
      temperatures.swap(i - 1, i)
    }
  }

  Readings { minutes, temperatures }
}

simd fn is_rising(minutes: [Minute]) -> Bool {
  claim if result { minutes.is_sorted() }

  simd512.enable()
  var misses: u32 = 0
  for i in 1..minutes.size {
    invariant if misses == 0 { minutes.first_items(i).is_sorted() }

    misses |= u32(minutes[i - 1] >= minutes[i])
  }

  misses == 0
}

simd fn is_falling(minutes: [Minute]) -> Bool {
  simd512.enable()
  var misses: u32 = 0
  for i in 1..minutes.size { misses |= u32(minutes[i - 1] <= minutes[i]) }
  misses == 0
}

type FewMinutes = u32 where it < 4

test "readings are put in order, and none is lost" (given: List<(FewMinutes, Temperature)>) {
  readings = Readings(given.map(pair => Minute(pair.0)), given.map(pair => pair.1))
  pairs = List.filled_by(given.size, i => (readings.minutes[i], readings.temperatures[i]))
  expect readings.minutes.is_sorted()
  expect pairs.sorted() == given.map(pair => (Minute(pair.0), pair.1)).sorted()
  for (minute, _) in pairs {
    same_minute = pairs.filter(pair => pair.0 == minute)
    expect same_minute.last() == same_minute.max()
  }
}
