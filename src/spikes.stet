// Finds a log's spikes, which are lone hot readings that the cargo is taken not to have felt.
part of readings

// A spike is more than this many degrees hotter than each of its neighbors.
pub type SpikeThreshold = Int where 1 <= it <= 100, "must be a whole number from 1 to 100"

const max_minutes_to_neighbor = 30

spec fn is_alone(times: [Minute], reading: Int) -> Bool {
  require 0 <= reading < times.size

  every other, taken in times { other == reading or taken != times[reading] }
}

// Whether `other` is the hottest of its minute, and no minute between the two readings was logged.
spec fn is_neighbor(
  times: [Minute],
  temperatures: [Temperature],
  reading: Int,
  other: Int,
) -> Bool {
  require temperatures.size == times.size, 0 <= reading < times.size, 0 <= other < times.size

  every i, taken in times {
    not (times[other] < taken < times[reading] or times[reading] < taken < times[other])
      and (taken != times[other] or temperatures[i] <= temperatures[other])
  }
}

// Whether the reading is a spike, with these two for its neighbors.
spec fn is_spike(
  times: [Minute],
  temperatures: [Temperature],
  degrees: Int,
  before: Int,
  reading: Int,
  after: Int,
) -> Bool {
  require temperatures.size == times.size, 0 <= reading < times.size
  require 0 <= before < times.size, 0 <= after < times.size

  is_alone(times, reading)
    and is_neighbor(times, temperatures, reading, before)
    and is_neighbor(times, temperatures, reading, after)
    and 0 < Int(times[reading]) - Int(times[before]) <= 30
    and 0 < Int(times[after]) - Int(times[reading]) <= 30
    and temperatures[reading] - temperatures[before] > degrees * 1000
    and temperatures[reading] - temperatures[after] > degrees * 1000
}

// A spike is charged at its hotter neighbor's temperature, and any other reading at its own.
spec fn is_due_charge(
  times: [Minute],
  temperatures: [Temperature],
  degrees: Int,
  reading: Int,
  charge: Int,
) -> Bool {
  require temperatures.size == times.size, 0 <= reading < times.size

  (every before in 0..times.size {
    every after in 0..times.size {
      if is_spike(times, temperatures, degrees, before, reading, after) {
        charge == max(temperatures[before], temperatures[after])
      }
    }
  })
    and (charge == temperatures[reading] or any before in 0..times.size {
      any after in 0..times.size {
        is_spike(times, temperatures, degrees, before, reading, after)
      }
    })
}

// With no threshold, each reading is charged as it was recorded.
pub spec fn Readings.is_smoothed_by(self, threshold: SpikeThreshold?) -> Bool {
  degrees = threshold else return @charged() == @temperatures
  every i, charge in @charged() { is_due_charge(@minutes, @temperatures, degrees, i, charge) }
}

// The harm: smoothing never warms a reading, which could hide a frost.
spec fn only_cools_lone_readings(
  times: [Minute],
  temperatures: [Temperature],
  smoothed: [Temperature],
) -> Bool {
  smoothed.size == temperatures.size == times.size and every i, charge in smoothed {
    charge == temperatures[i] or (charge < temperatures[i] and is_alone(times, i))
  }
}

pub fn Readings.smooth_spikes(edit self, threshold: SpikeThreshold?) {
  claim @minutes == old @minutes and @temperatures == old @temperatures
  claim @is_smoothed_by(threshold)

  @smoothed = threshold.map(degrees => without_spikes(self, degrees))
}

fn without_spikes(log: Readings, threshold: SpikeThreshold) -> List<Temperature> {
  claim only_cools_lone_readings(log.minutes, log.temperatures, result)
  claim every i, charge in result {
    is_due_charge(log.minutes, log.temperatures, threshold, i, charge)
  }

  var smoothed = copy log.temperatures
  for i in 1..smoothed.size - 1 {
    invariant only_cools_lone_readings(log.minutes, log.temperatures, smoothed)
    invariant every k, charge in smoothed {
      if 0 < k < i {
        is_due_charge(log.minutes, log.temperatures, threshold, k, charge)
      } else {
        charge == log.temperatures[k]
      }
    }

    if spike_level(log, i, threshold) is some(level) { smoothed[i] = level }
  }

  smoothed
}

// Returns the temperature of the reading's hotter neighbor, if it's a spike.
inline fn spike_level(log: Readings, reading: Int, threshold: SpikeThreshold) -> Temperature? {
  require 0 < reading < log.minutes.size - 1
  claim is_due_charge(
    log.minutes,
    log.temperatures,
    threshold,
    reading,
    result else log.temperatures[reading],
  )
  claim if result is some(level) {
    level < log.temperatures[reading] and is_alone(log.minutes, reading)
  }

  // The last reading of a minute is its hottest.
  (times, temperatures) = (log.minutes, log.temperatures)
  (before, bar) = (reading - 1, temperatures[reading] - 1000 * threshold)
  if temperatures[before] >= bar
      or not are_neighbors(times[before], times[reading])
      or not are_neighbors(times[reading], times[reading + 1]) {
    return none
  }

  var after = reading + 1
  while after + 1 < times.size and times[after + 1] == times[after] { after += 1 }
  prove is_neighbor(times, temperatures, reading, before)
  prove is_neighbor(times, temperatures, reading, after)
  if temperatures[after] >= bar { return none }
  prove is_spike(times, temperatures, threshold, before, reading, after)
  max(temperatures[before], temperatures[after])
}

fn are_neighbors(earlier: Minute, later: Minute) -> Bool {
  earlier < later <= earlier + max_minutes_to_neighbor
}
