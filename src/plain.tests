// The plain version, which walks through a leg a minute at a time. It's written from README.md's
// words, and calls none of the program's code.

// Temperatures are in thousandths of a degree. A log is a list of these, in any order.
pub data Reading { minute: Int, temperature: Int }

// Returns what the logger says of one minute, or none if the minute is in a gap.
pub fn temperature_at(log: [Reading], minute: Int, interval: Int) -> Int? {
  recent = log.filter(reading => minute - interval < reading.minute <= minute)
  recent.map(reading => (reading.minute, reading.temperature)).max().map(latest => latest.1)
}

// Returns every temperature that was taken during a leg, or that stands for one of its minutes.
pub fn temperatures_seen(log: [Reading], start: Int, end: Int, interval: Int) -> List<Int> {
  var seen = log.filter(reading => start <= reading.minute <= end).map(each => each.temperature)
  for minute in start..end {
    if temperature_at(log, minute, interval) is some(temperature) { seen.push(temperature) }
  }

  seen
}
