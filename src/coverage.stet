// Shares out a leg's minutes among a logger's readings.
//
// A reading stands for its own minute and those after it, until the next reading is taken or the
// logger's interval is up. A minute that no reading stands for is part of a gap.
part proofs/coverage

import cpu/simd512
import ./manifest { Interval, Period }
import ./readings { Readings }
import ./units { Minute, Temperature }

// The readings that bear on a leg, and how many of its minutes each stands for. That may be none,
// for one that shares its minute with a hotter one or was taken in the minute that the leg ended.
pub data Coverage {
  charged: [Temperature],
  recorded: [Temperature],
  minutes: List<u32>,
  gap_minutes: Int,
}

pub data Extremes { coldest: Temperature, hottest: Temperature }

spec fn is_logged(times: [Minute], interval: Int, minute: Int) -> Bool {
  any taken in times { taken <= minute < taken + interval }
}

// Counts the logged minutes from `start` up to `end`, one at a time.
pub spec fn count_logged(times: [Minute], interval: Int, start: Int, end: Int) -> Int {
  claim 0 <= result <= max(end - start, 0)
  decreases max(end - start, 0)

  if end <= start { return 0 }
  count_logged(times, interval, start, end - 1)
    + if is_logged(times, interval, end - 1) { 1 } else { 0 }
}

// Whether the minute is within the reading's interval, and no later reading had been taken by then.
pub spec fn stands_for(times: [Minute], reading: Int, interval: Int, minute: Int) -> Bool {
  0 <= reading < times.size
    and times[reading] <= minute < times[reading] + interval
    and every later in reading + 1..times.size { minute < times[later] }
}

// Whether the reading was taken during the leg, or is from the latest minute by the leg's start and
// its interval still lasts. That includes the colder readings of that minute, which aren't charged.
pub spec fn bears_on(times: [Minute], reading: Int, period: Period, interval: Int) -> Bool {
  0 <= reading < times.size
    and period.start - interval < times[reading] <= period.end
    and not any later in times { times[reading] < later <= period.start }
}

// Counts the minutes that the reading stands for, from `start` up to `end`, one at a time.
spec fn count_stood_for(times: [Minute], reading: Int, interval: Int, start: Int, end: Int) -> Int {
  claim 0 <= result <= max(end - start, 0)
  decreases max(end - start, 0)

  if end <= start { return 0 }
  count_stood_for(times, reading, interval, start, end - 1)
    + if stands_for(times, reading, interval, end - 1) { 1 } else { 0 }
}

// The positions of the readings that bear on a leg.
spec fn bearing(times: [Minute], period: Period, interval: Int) -> [Int] {
  claim every reading in result { 0 <= reading < times.size }

  range_list(0, times.size).filter(reading => bears_on(times, reading, period, interval))
}

// Picks a leg's readings out of `temperatures`, which has one for each of the `times`.
spec fn on_leg(
  times: [Minute],
  temperatures: [Temperature],
  period: Period,
  interval: Int,
) -> [Temperature] {
  require temperatures.size == times.size

  // No reading that bears on the leg is left out, and no other is let in.
  claim every i, temperature in temperatures {
    if bears_on(times, i, period, interval) { result.has(temperature) }
  }

  claim every temperature in result {
    any i, its_temperature in temperatures {
      bears_on(times, i, period, interval) and its_temperature == temperature
    }
  }

  bearing(times, period, interval).map(reading => temperatures.get(reading) else 0)
}

// What a leg is to be charged: each of these temperatures, for as long as `due_minutes` says.
pub spec fn due_charged(log: Readings, period: Period, interval: Int) -> [Temperature] {
  on_leg(log.minutes, log.charged(), period, interval)
}

pub spec fn due_recorded(log: Readings, period: Period, interval: Int) -> [Temperature] {
  on_leg(log.minutes, log.recorded, period, interval)
}

pub spec fn due_minutes(log: Readings, period: Period, interval: Int) -> [u32] {
  bearing(log.minutes, period, interval)
    .map(reading => u32(count_stood_for(log.minutes, reading, interval, period.start, period.end)))
}

// A logged minute has just one reading. It's the latest by then, and the hottest of its own minute.
pub proof fn each_minute_has_one_reading(log: Readings, interval: Int, minute: Int) {
  claim is_logged(log.minutes, interval, minute)
    == any reading in 0..log.minutes.size { stands_for(log.minutes, reading, interval, minute) }

  claim every reading, taken in log.minutes {
    every other, other_taken in log.minutes {
      if stands_for(log.minutes, reading, interval, minute) and other != reading {
        not stands_for(log.minutes, other, interval, minute)
          and not (taken < other_taken <= minute)
          and (other_taken != taken or log.recorded[other] <= log.charged()[reading])
      }
    }
  }

  // The one that stands for a logged minute is the last that was taken by then.
  latest = log.minutes.partition_point(taken => taken <= minute) - 1
  prove if is_logged(log.minutes, interval, minute) {
    stands_for(log.minutes, latest, interval, minute)
  }
}

pub fn cover(log: Readings, period: Period, interval: Interval) -> Coverage {
  // The readings get as many minutes as were logged, and the gaps get the rest of the leg.
  claim result.minutes.sum() == count_logged(log.minutes, interval, period.start, period.end)
  claim result.minutes.sum() + result.gap_minutes == period.end - period.start
  claim result.minutes.size == result.charged.size

  // Each reading is charged at its own temperature, once any spikes are smoothed, for just the
  // minutes that it stands for.
  claim result.charged == due_charged(log, period, interval)
  claim result.minutes == due_minutes(log, period, interval)
  claim result.recorded == due_recorded(log, period, interval)

  first = first_reading(log.minutes, period.start, interval)
  end = log.minutes.partition_point(minute => minute <= period.end)
  proof same_count(log.minutes, log.minutes[first..end], interval, period.start, period.end)
  minutes = share_out(log.minutes[first..end], period, interval)
  prove every i in 0..log.minutes.size {
    bears_on(log.minutes, i, period, interval) == (first <= i < end)
  }

  proof bearing_is_range(log.minutes, period, interval, first, end, log.minutes.size)
  prove every i in 0..end - first {
    minutes[i] == count_stood_for(log.minutes, first + i, interval, period.start, period.end)
  } by {
    stood_for_until(log.minutes, first + i, interval, period.start, period.end)
  }

  Coverage {
    charged: log.charged()[first..end],
    recorded: log.recorded[first..end],
    gap_minutes: period.minutes() - total(minutes),
    minutes,
  }
}

// The readings of the last minute before the leg count, if they still stand for its first minute.
fn first_reading(times: [Minute], start: Minute, interval: Interval) -> Int {
  first = times.partition_point(minute => minute < start)
  is_carried_over = first > 0 and times[first - 1] + interval > start and times.get(first) != start
  if is_carried_over { times.partition_point(minute => minute < times[first - 1]) } else { first }
}

simd fn share_out(times: [Minute], period: Period, interval: Interval) -> List<u32> {
  proved require times.is_sorted() and every minute in times { minute <= period.end }
  claim result.size == times.size
  claim result.sum() == count_logged(times, interval, period.start, period.end)

  // Each reading's minutes run until its interval is up, the leg ends or the next one is taken.
  claim every i, count in result {
    next = if i + 1 < times.size { times[i + 1] } else { period.end }
    count == max(min(next, times[i] + interval) - max(times[i], period.start), 0)
  }

  simd512.enable()
  var minutes = List<u32>.filled(times.size, 0)
  last = times.last() else return minutes
  for i in 0..times.size - 1 {
    invariant minutes[..i].sum()
      == count_logged(times, interval, period.start, max(times[i], period.start))

    proof logged_after_reading(times, interval, period.start, i, max(times[i + 1], period.start))
    minutes[i] = minutes_stood_for(times[i], times[i + 1], period.start, interval)
  }

  proof logged_after_reading(times, interval, period.start, times.size - 1, period.end)
  minutes[times.size - 1] = minutes_stood_for(last, period.end, period.start, interval)
  minutes
}

inline fn minutes_stood_for(taken: Minute, next: Minute, start: Minute, interval: Interval) -> u32 {
  from = max(taken, start)
  max(min(next, taken + interval), from) - from
}

simd fn total(minutes: [u32]) -> Int {
  claim result == minutes.sum()

  simd512.enable()
  var sum = 0
  for count in minutes { sum += Int(count) }
  sum
}

pub simd fn extremes(temperatures: [Temperature]) -> Extremes? {
  claim (result is none) == temperatures.is_empty()
  claim if result is some(found) {
    every temperature in temperatures { found.coldest <= temperature <= found.hottest }
  }

  claim if result is some(found) {
    temperatures.has(found.coldest) and temperatures.has(found.hottest)
  }

  simd512.enable()
  var coldest = try temperatures.first(), hottest = coldest
  for temperature in temperatures {
    coldest = min(coldest, temperature)
    hottest = max(hottest, temperature)
  }

  Extremes { coldest, hottest }
}
