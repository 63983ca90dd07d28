// Shares out a leg's minutes among a logger's readings.
//
// A reading stands for its own minute and those after it, until the next reading is taken or the
// logger's interval is up. A minute that no reading stands for is part of a gap.
import cpu/simd512
import ./manifest { Interval, Period }
import ./readings { Readings }
import ./units { Minute, Temperature }

// The readings that bear on a leg, and how many of its minutes each stands for. That may be none,
// for one that shares its minute with a hotter one or was taken in the minute that the leg ended.
pub data Coverage { temperatures: [Temperature], minutes: List<u32>, gap_minutes: Int }

pub data Extremes { coldest: Temperature, hottest: Temperature }

spec fn is_logged(times: [Minute], interval: Int, minute: Int) -> Bool {
  any taken in times { taken <= minute < taken + interval }
}

// Counts the logged minutes from `start` up to `end`, one at a time.
pub spec fn count_logged(times: [Minute], interval: Int, start: Int, end: Int) -> Int {
  claim 0 <= result <= max(end - start, 0)
  decreases max(end - start, 0)

  if end <= start { return 0 }
  count_logged(times, interval, start, end - 1)
    + if is_logged(times, interval, end - 1) { 1 } else { 0 }
}

pub fn cover(log: Readings, period: Period, interval: Interval) -> Coverage {
  // The readings get as many minutes as were logged, and the gaps get the rest of the leg.
  claim result.minutes.sum() == count_logged(log.minutes, interval, period.start, period.end)
  claim result.minutes.sum() + result.gap_minutes == period.end - period.start
  claim result.minutes.size == result.temperatures.size

  // No reading that was taken during the leg is left out.
  claim every i, minute in log.minutes {
    if period.start <= minute <= period.end { result.temperatures.has(log.temperatures[i]) }
  }

  first = first_reading(log.minutes, period.start, interval)
  end = log.minutes.partition_point(minute => minute <= period.end)
  proof same_count(log.minutes, log.minutes[first..end], interval, period.start, period.end)
  minutes = share_out(log.minutes[first..end], period, interval)
  Coverage {
    temperatures: log.temperatures[first..end],
    gap_minutes: period.minutes() - total(minutes),
    minutes,
  }
}

// A reading from before the leg counts if it still stands for the leg's first minute.
fn first_reading(times: [Minute], start: Minute, interval: Interval) -> Int {
  first = times.partition_point(minute => minute < start)
  is_carried_over = first > 0 and times[first - 1] + interval > start and times.get(first) != start
  if is_carried_over { first - 1 } else { first }
}

simd fn share_out(times: [Minute], period: Period, interval: Interval) -> List<u32> {
  proved require times.is_sorted() and every minute in times { minute <= period.end }
  claim result.size == times.size
  claim result.sum() == count_logged(times, interval, period.start, period.end)

  // No reading's minutes run past its interval, the leg's end or the next reading.
  claim every i, count in result {
    end = max(times[i], period.start) + count
    count == 0
      or (end <= times[i] + interval
        and end <= period.end
        and (i + 1 == times.size or end <= times[i + 1]))
  }

  simd512.enable()
  var minutes = List<u32>.filled(times.size, 0)
  last = times.last() else return minutes
  for i in 0..times.size - 1 {
    invariant minutes[..i].sum()
      == count_logged(times, interval, period.start, max(times[i], period.start))

    proof logged_after_reading(times, interval, period.start, i, max(times[i + 1], period.start))
    minutes[i] = minutes_stood_for(times[i], times[i + 1], period.start, interval)
  }

  proof logged_after_reading(times, interval, period.start, times.size - 1, period.end)
  minutes[times.size - 1] = minutes_stood_for(last, period.end, period.start, interval)
  minutes
}

inline fn minutes_stood_for(taken: Minute, next: Minute, start: Minute, interval: Interval) -> u32 {
  from = max(taken, start)
  max(min(next, taken + interval), from) - from
}

simd fn total(minutes: [u32]) -> Int {
  claim result == minutes.sum()

  simd512.enable()
  var sum = 0
  for count in minutes { sum += Int(count) }
  sum
}

pub simd fn extremes(temperatures: [Temperature]) -> Extremes? {
  claim (result is none) == temperatures.is_empty()
  claim if result is some(found) {
    every temperature in temperatures { found.coldest <= temperature <= found.hottest }
  }

  simd512.enable()
  var coldest = try temperatures.first(), hottest = coldest
  for temperature in temperatures {
    coldest = min(coldest, temperature)
    hottest = max(hottest, temperature)
  }

  Extremes { coldest, hottest }
}

// From reading `i` until the next one, a minute is logged only while its interval lasts.
proof fn logged_after_reading(times: [Minute], interval: Int, start: Int, i: Int, end: Int) {
  require times.is_sorted(), 0 <= i < times.size, max(times[i], start) <= end
  require i + 1 == times.size or end <= max(times[i + 1], start)

  spec from = max(times[i], start)
  claim count_logged(times, interval, start, end)
    == count_logged(times, interval, start, from) + max(min(end, times[i] + interval) - from, 0)

  if end > from { logged_after_reading(times, interval, start, i, end - 1) }
}

proof fn same_count(a: [Minute], b: [Minute], interval: Int, start: Int, end: Int) {
  require every minute in start..end {
    is_logged(a, interval, minute) == is_logged(b, interval, minute)
  }

  claim count_logged(a, interval, start, end) == count_logged(b, interval, start, end)
  decreases max(end - start, 0)

  if end > start { same_count(a, b, interval, start, end - 1) }
}
