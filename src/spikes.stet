// Finds a log's spikes, which are lone hot readings that the cargo is taken not to have felt.
part of readings

// A spike is more than this many degrees hotter than each of its neighbors.
pub type SpikeThreshold = Int where 1 <= it <= 100, "must be a whole number from 1 to 100"

const max_minutes_to_neighbor = 30

// With no threshold, each reading is charged as it was recorded.
pub fn Readings.smooth_spikes(edit self, threshold: SpikeThreshold?) {
  @smoothed = threshold.map(degrees => without_spikes(self, degrees))
}

fn without_spikes(log: Readings, threshold: SpikeThreshold) -> List<Temperature> {
  var smoothed = copy log.temperatures
  for i in 1..smoothed.size - 1 {
    if spike_level(log, i, threshold) is some(level) { smoothed[i] = level }
  }

  smoothed
}

// Returns the temperature of the reading's hotter neighbor, if it's a spike.
inline fn spike_level(log: Readings, reading: Int, threshold: SpikeThreshold) -> Temperature? {
  require 0 < reading < log.minutes.size - 1

  // The last reading of a minute is its hottest.
  (times, temperatures) = (log.minutes, log.temperatures)
  (before, bar) = (reading - 1, temperatures[reading] - 1000 * threshold)
  if temperatures[before] >= bar
      or not are_neighbors(times[before], times[reading])
      or not are_neighbors(times[reading], times[reading + 1]) {
    return none
  }

  var after = reading + 1
  while after + 1 < times.size and times[after + 1] == times[after] { after += 1 }
  if temperatures[after] >= bar { return none }
  max(temperatures[before], temperatures[after])
}

fn are_neighbors(earlier: Minute, later: Minute) -> Bool {
  earlier < later <= earlier + max_minutes_to_neighbor
}
