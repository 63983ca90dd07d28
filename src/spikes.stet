// Finds a log's spikes, which are lone hot readings that the cargo is taken not to have felt.
part of readings

// A spike is more than this many degrees hotter than each of its neighbors.
pub type SpikeThreshold = Int where 1 <= it <= 100, "must be a whole number from 1 to 100"

const max_minutes_to_neighbor = 30

spec fn is_alone(times: [Minute], reading: Int) -> Bool {
  require 0 <= reading < times.size

  every other, taken in times { other == reading or taken != times[reading] }
}

// Whether `other` is the hottest of its minute, and no minute between the two readings was logged.
spec fn is_neighbor(times: [Minute], recorded: [Temperature], reading: Int, other: Int) -> Bool {
  require recorded.size == times.size, 0 <= reading < times.size, 0 <= other < times.size

  every i, taken in times {
    not (times[other] < taken < times[reading] or times[reading] < taken < times[other])
      and (taken != times[other] or recorded[i] <= recorded[other])
  }
}

// Whether the reading is a spike, with these two for its neighbors.
spec fn is_spike(
  times: [Minute],
  recorded: [Temperature],
  degrees: Int,
  before: Int,
  reading: Int,
  after: Int,
) -> Bool {
  require recorded.size == times.size, 0 <= reading < times.size
  require 0 <= before < times.size, 0 <= after < times.size

  is_alone(times, reading)
    and is_neighbor(times, recorded, reading, before)
    and is_neighbor(times, recorded, reading, after)
    and 0 < Int(times[reading]) - Int(times[before]) <= 30
    and 0 < Int(times[after]) - Int(times[reading]) <= 30
    and recorded[reading] - recorded[before] > degrees * 1000
    and recorded[reading] - recorded[after] > degrees * 1000
}

// A spike is charged at its hotter neighbor's temperature, and any other reading at its own.
spec fn is_due_charge(
  times: [Minute],
  recorded: [Temperature],
  degrees: Int,
  reading: Int,
  charge: Int,
) -> Bool {
  require recorded.size == times.size, 0 <= reading < times.size

  (every before in 0..times.size {
    every after in 0..times.size {
      if is_spike(times, recorded, degrees, before, reading, after) {
        charge == max(recorded[before], recorded[after])
      }
    }
  })
    and (charge == recorded[reading] or any before in 0..times.size {
      any after in 0..times.size { is_spike(times, recorded, degrees, before, reading, after) }
    })
}

// With no threshold, each reading is charged as it was recorded.
pub spec fn Readings.is_smoothed_by(self, threshold: SpikeThreshold?) -> Bool {
  degrees = threshold else return @charged() == @recorded
  every i, charge in @charged() { is_due_charge(@minutes, @recorded, degrees, i, charge) }
}

// The harm: smoothing never warms a reading, which could hide a frost.
spec fn only_cools_lone_readings(
  times: [Minute],
  recorded: [Temperature],
  smoothed: [Temperature],
) -> Bool {
  smoothed.size == recorded.size == times.size and every i, charge in smoothed {
    charge == recorded[i] or (charge < recorded[i] and is_alone(times, i))
  }
}

pub fn Readings.smooth_spikes(edit self, threshold: SpikeThreshold?) {
  claim @minutes == old @minutes and @recorded == old @recorded
  claim @is_smoothed_by(threshold)

  @smoothed = threshold.map(degrees => without_spikes(self, degrees))
}

fn without_spikes(log: Readings, threshold: SpikeThreshold) -> List<Temperature> {
  claim only_cools_lone_readings(log.minutes, log.recorded, result)
  claim every i, charge in result {
    is_due_charge(log.minutes, log.recorded, threshold, i, charge)
  }

  var smoothed = copy log.recorded
  for i in 1..smoothed.size - 1 {
    invariant only_cools_lone_readings(log.minutes, log.recorded, smoothed)
    invariant every k, charge in smoothed {
      if 0 < k < i {
        is_due_charge(log.minutes, log.recorded, threshold, k, charge)
      } else {
        charge == log.recorded[k]
      }
    }

    if spike_level(log, i, threshold) is some(level) { smoothed[i] = level }
  }

  smoothed
}

// Returns the temperature of the reading's hotter neighbor, if it's a spike.
inline fn spike_level(log: Readings, reading: Int, threshold: SpikeThreshold) -> Temperature? {
  require 0 < reading < log.minutes.size - 1
  claim is_due_charge(
    log.minutes,
    log.recorded,
    threshold,
    reading,
    result else log.recorded[reading],
  )
  claim if result is some(level) {
    level < log.recorded[reading] and is_alone(log.minutes, reading)
  }

  // The last reading of a minute is its hottest.
  (times, recorded) = (log.minutes, log.recorded)
  (before, bar) = (reading - 1, recorded[reading] - 1000 * threshold)
  if recorded[before] >= bar
      or not are_neighbors(times[before], times[reading])
      or not are_neighbors(times[reading], times[reading + 1]) {
    return none
  }

  var after = reading + 1
  while after + 1 < times.size and times[after + 1] == times[after] { after += 1 }
  prove is_neighbor(times, recorded, reading, before)
  prove is_neighbor(times, recorded, reading, after)
  if recorded[after] >= bar { return none }
  prove is_spike(times, recorded, threshold, before, reading, after)
  max(recorded[before], recorded[after])
}

fn are_neighbors(earlier: Minute, later: Minute) -> Bool {
  earlier < later <= earlier + max_minutes_to_neighbor
}
