// The plain version, which walks through a leg a minute at a time. It's written from README.md's
// words, and calls none of the program's code.

// Temperatures are in thousandths of a degree. A log is a list of these, in any order.
pub data Reading { minute: Int, temperature: Int }

// Returns what the logger says of one minute, or none if the minute is in a gap.
pub fn temperature_at(log: [Reading], minute: Int, interval: Int) -> Int? {
  recent = log.filter(reading => minute - interval < reading.minute <= minute)
  recent.map(reading => (reading.minute, reading.temperature)).max().map(latest => latest.1)
}

// Returns every temperature that was taken during a leg, or that stands for one of its minutes.
// Readings that share a minute all stand for the same ones, though only the hottest is charged.
pub fn temperatures_seen(log: [Reading], start: Int, end: Int, interval: Int) -> List<Int> {
  var seen = log.filter(reading => start <= reading.minute <= end).map(each => each.temperature)
  for minute in start..end {
    recent = log.filter(reading => minute - interval < reading.minute <= minute)
    latest = recent.map(reading => reading.minute).max()
    seen.extend(recent.filter(reading => reading.minute == latest).map(each => each.temperature))
  }

  seen
}

// Returns the log with each spike at the temperature of its hotter neighbor.
pub fn smoothed(log: [Reading], degrees: Int) -> List<Reading> {
  log.map(reading => {
    last_minute = log.filter(each => each.minute < reading.minute).map(each => each.minute).max()
    next_minute = log.filter(each => each.minute > reading.minute).map(each => each.minute).min()
    neighbors = [last_minute, next_minute].filter_map(minute => {
      log.filter(each => each.minute == minute).max_by(each => each.temperature).map(each => each)
    })

    is_spike = log.count(each => each.minute == reading.minute) == 1
      and neighbors.size == 2
      and neighbors.all(each => (each.minute - reading.minute).abs() <= 30)
      and neighbors.all(each => reading.temperature - each.temperature > degrees * 1000)
    if not is_spike { return reading }
    Reading { ..reading, temperature: max(neighbors[0].temperature, neighbors[1].temperature) }
  })
}

// Returns the days of storage that one minute at `temperature` is worth. `energy` is in kJ/mol.
pub fn days_for_minute(temperature: Int, storage: Int, energy: F64) -> F64 {
  rate(temperature, energy) / rate(storage, energy) / (24.0 * 60.0)
}

fn rate(temperature: Int, energy: F64) -> F64 {
  (-energy * 1000.0 / (8.314462618 * (F64(temperature) / 1000.0 + 273.15))).exp()
}

pub fn is_within_tolerance(days: F64, plain_days: F64) -> Bool {
  (days - plain_days).abs() <= plain_days / 50_000.0
}

// An oven result. A study is a list of these, in any order.
pub data OvenResult { oven: Int, day: F64, percent_left: F64 }

// A quality's limit and storage temperature, and the numbers that were fitted to its results.
pub data Curve { min_percent: F64, storage: Int, energy: F64, life_days: F64, r_squared: F64 }

fn Curve.percent_predicted(self, found: OvenResult) -> F64 {
  storage_days = found.day * rate(found.oven, @energy) / rate(@storage, @energy)
  100.0 * (@min_percent / 100.0).pow(storage_days / @life_days)
}

fn Curve.is_contradicted_by(self, found: OvenResult) -> Bool {
  predicted = 100.0 - @percent_predicted(found)
  excess = 100.0 - found.percent_left - predicted
  (4.0 * excess > predicted and 4.0 * excess > 100.0 - @min_percent)
    or (excess > 2.0 and 2.0 * excess > predicted)
}

// Student's one-sided 95% values, for 1 to 4 degrees of freedom.
const few_t = [6.314, 2.920, 2.353, 2.132]

// Returns the life that --cautious starts from, for a study of up to six results.
pub fn Curve.cautious_life(self, study: [OvenResult]) -> F64 {
  later = study.filter(each => each.day > 0.0)
  if later.size == 2 { return @life_days }
  var a = 0.0, b = 0.0, c = 0.0, s = 0.0
  for each in later {
    m = (100.0 / @percent_predicted(each)).ln()
    r = (100.0 / each.percent_left).ln() - m
    x = 1.0 / (F64(@storage) / 1000.0 + 273.15) - 1.0 / (F64(each.oven) / 1000.0 + 273.15)
    (a, b, c, s) = (a + m * m, b + m * m * x, c + m * m * x * x, s + r * r)
  }

  @life_days
    * (-few_t[later.size - 3] * (s / F64(later.size - 2) * c / (a * c - b * b)).sqrt()).exp()
}

// Returns the first day on which a sample that was kept no warmer than storage was at its limit.
pub fn Curve.first_failure(self, study: [OvenResult]) -> F64? {
  failed = study.filter(each => each.oven <= @storage and each.percent_left <= @min_percent)
  failed.map(each => each.day).min()
}

// Returns the last column of `fit`, up to any note of a cap.
pub fn Curve.grade(self, study: [OvenResult]) -> Text {
  later = study.filter(each => each.day > 0.0).sorted_by(each => each.oven)
  if later.first_where(each => @is_contradicted_by(each)) is some(coolest) {
    return "weak: contradicted at {F64(coolest.oven) / 1000.0} °C"
  }

  ovens = later.filter(each => 100.0 - each.percent_left >= 2.0).map(each => each.oven)
  has_evidence = later.size >= 3 and ovens.any(oven => oven - ovens[0] >= 5000)
  if has_evidence and @r_squared >= 0.95 { "good" } else { "weak" }
}
