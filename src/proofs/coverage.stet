part of coverage

// From reading `i` until the next one, a minute is logged only while its interval lasts.
proof fn logged_after_reading(times: [Minute], interval: Int, start: Int, i: Int, end: Int) {
  require times.is_sorted(), 0 <= i < times.size, max(times[i], start) <= end
  require i + 1 == times.size or end <= max(times[i + 1], start)

  spec from = max(times[i], start)
  claim count_logged(times, interval, start, end)
    == count_logged(times, interval, start, from) + max(min(end, times[i] + interval) - from, 0)

  if end > from { logged_after_reading(times, interval, start, i, end - 1) }
}

proof fn same_count(a: [Minute], b: [Minute], interval: Int, start: Int, end: Int) {
  require every minute in start..end {
    is_logged(a, interval, minute) == is_logged(b, interval, minute)
  }

  claim count_logged(a, interval, start, end) == count_logged(b, interval, start, end)
  decreases max(end - start, 0)

  if end > start { same_count(a, b, interval, start, end - 1) }
}

proof fn stood_for_until(times: [Minute], i: Int, interval: Int, start: Int, end: Int) {
  require times.is_sorted(), 0 <= i < times.size

  spec until = if i + 1 < times.size { min(Int(times[i + 1]), end) } else { end }
  claim count_stood_for(times, i, interval, start, end)
    == max(min(until, times[i] + interval) - max(times[i], start), 0)

  decreases max(end - start, 0)

  if end > start { stood_for_until(times, i, interval, start, end - 1) }
}

proof fn bearing_is_range(
  times: [Minute],
  period: Period,
  interval: Int,
  first: Int,
  end: Int,
  count: Int,
) {
  require 0 <= first <= end, 0 <= count
  require every i in 0..count { bears_on(times, i, period, interval) == (first <= i < end) }
  claim range_list(0, count).filter(reading => bears_on(times, reading, period, interval))
    == range_list(first, min(end, count))

  if count > 0 {
    bearing_is_range(times, period, interval, first, end, count - 1)
  }
}
