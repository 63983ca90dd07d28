// Shares out a leg's minutes among a logger's readings.
//
// A reading stands for its own minute and those after it, until the next reading is taken or the
// logger's interval is up. A minute that no reading stands for is part of a gap.
import ./manifest { Interval, Period }
import ./readings { Readings }
import ./units { Minute, Temperature }

// The readings that bear on a leg, and how many of its minutes each stands for. That may be none,
// for one that shares its minute with a hotter one or was taken in the minute that the leg ended.
pub data Coverage { temperatures: [Temperature], minutes: List<u32>, gap_minutes: Int }

pub data Extremes { coldest: Temperature, hottest: Temperature }

pub fn cover(log: Readings, period: Period, interval: Interval) -> Coverage {
  first = first_reading(log.minutes, period.start, interval)
  end = log.minutes.partition_point(minute => minute <= period.end)
  minutes = share_out(log.minutes[first..end], period, interval)
  Coverage {
    temperatures: log.temperatures[first..end],
    gap_minutes: period.minutes() - total(minutes),
    minutes,
  }
}

// A reading from before the leg counts if it still stands for the leg's first minute.
fn first_reading(times: [Minute], start: Minute, interval: Interval) -> Int {
  first = times.partition_point(minute => minute < start)
  is_carried_over = first > 0 and times[first - 1] + interval > start and times.get(first) != start
  if is_carried_over { first - 1 } else { first }
}

simd fn share_out(times: [Minute], period: Period, interval: Interval) -> List<u32> {
  var minutes = List<u32>.filled(times.size, 0)
  last = times.last() else return minutes
  for i in 0..times.size - 1 {
    minutes[i] = minutes_stood_for(times[i], times[i + 1], period.start, interval)
  }

  minutes[times.size - 1] = minutes_stood_for(last, period.end, period.start, interval)
  minutes
}

inline fn minutes_stood_for(taken: Minute, next: Minute, start: Minute, interval: Interval) -> u32 {
  from = max(taken, start)
  max(min(next, taken + interval), from) - from
}

simd fn total(minutes: [u32]) -> Int {
  var sum = 0
  for count in minutes { sum += Int(count) }
  sum
}

pub simd fn extremes(temperatures: [Temperature]) -> Extremes? {
  var coldest = try temperatures.first(), hottest = coldest
  for temperature in temperatures {
    coldest = min(coldest, temperature)
    hottest = max(hottest, temperature)
  }

  Extremes { coldest, hottest }
}
