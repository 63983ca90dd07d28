// What a logger says of one leg, whatever was being shipped.
import ./coverage { Coverage, Extremes }
import ./manifest { Leg }
import ./readings { Readings }
import ./units { Temperature }

pub data Passage {
  leg: Leg,
  gap_minutes: Int,
  charged: Extremes?,           // none if no reading bears on the leg
  recorded_peak: Temperature?,  // above `charged` if the hottest reading was a smoothed spike
}

pub data Measured { passage: Passage, covered: Coverage }

pub spec fn Measured.is_within_extremes(self) -> Bool {
  every temperature in @covered.charged {
    @passage.charged is some(charged) and charged.coldest <= temperature <= charged.hottest
  }
}

// In each of these, `log` is from the leg's logger, and is ignored if it had none.
pub spec fn bears_on(leg: Leg, log: Readings, reading: Int) -> Bool {
  leg.logger is some(logger)
    and coverage.bears_on(log.minutes, reading, leg.period, logger.interval)
}

pub spec fn due_charged(leg: Leg, log: Readings) -> [Temperature] {
  logger = leg.logger else return []
  coverage.due_charged(log, leg.period, logger.interval)
}

spec fn due_recorded(leg: Leg, log: Readings) -> [Temperature] {
  logger = leg.logger else return []
  coverage.due_recorded(log, leg.period, logger.interval)
}

pub spec fn due_minutes(leg: Leg, log: Readings) -> [u32] {
  claim result.size == due_charged(leg, log).size

  logger = leg.logger else return []
  coverage.due_minutes(log, leg.period, logger.interval)
}

pub spec fn due_gap(leg: Leg, log: Readings) -> Int {
  claim 0 <= result <= leg.period.end - leg.period.start

  (start, end) = (leg.period.start, leg.period.end)
  logger = leg.logger else return end - start
  end - start - coverage.count_logged(log.minutes, logger.interval, start, end)
}

spec fn extremes_of(temperatures: [Temperature]) -> Extremes? {
  claim (result is none) == temperatures.is_empty()
  claim if result is some(found) {
    temperatures.has(found.coldest)
      and temperatures.has(found.hottest)
      and every temperature in temperatures { found.coldest <= temperature <= found.hottest }
  }

  last = temperatures.last() else return none
  others = extremes_of(temperatures[..temperatures.size - 1])
    else Extremes { coldest: last, hottest: last }
  Extremes { coldest: min(others.coldest, last), hottest: max(others.hottest, last) }
}

pub spec fn due_passage(leg: Leg, log: Readings) -> Passage {
  // Every reading that bears on the leg is within its extremes.
  claim every i, temperature in log.charged() {
    if bears_on(leg, log, i) {
      result.charged is some(charged) and charged.coldest <= temperature <= charged.hottest
    }
  }

  // As it was recorded, it's no colder than those, and no hotter than the peak.
  claim every i, temperature in log.recorded {
    if bears_on(leg, log, i) {
      result.charged is some(charged)
        and result.recorded_peak is some(peak)
        and charged.coldest <= temperature <= peak
    }
  }

  Passage {
    leg,
    gap_minutes: due_gap(leg, log),
    charged: extremes_of(due_charged(leg, log)),
    recorded_peak: extremes_of(due_recorded(leg, log))?.hottest,
  }
}

// A leg with no logger is all gap.
pub fn unlogged(leg: Leg) -> Passage {
  proved require leg.logger is none
  claim result.leg == leg and result.gap_minutes == leg.period.end - leg.period.start
  claim result.charged is none and result.recorded_peak is none

  Passage { leg, gap_minutes: leg.period.minutes(), charged: none, recorded_peak: none }
}

// `log` is from the leg's logger, and is ignored if it had none.
pub fn measure(leg: Leg, log: Readings) -> Measured {
  claim result.passage == due_passage(leg, log)
  claim result.covered.charged == due_charged(leg, log)
  claim result.covered.minutes == due_minutes(leg, log)
  claim result.is_within_extremes()

  // The readings that are handed on, and the gaps, come to just the leg's minutes.
  claim result.covered.minutes.sum() + result.passage.gap_minutes
    == leg.period.end - leg.period.start

  covered = if leg.logger is some(logger) {
    coverage.cover(log, leg.period, logger.interval)
  } else {
    Coverage { charged: [], recorded: [], minutes: [], gap_minutes: leg.period.minutes() }
  }

  charged = coverage.extremes(covered.charged)
  recorded = if log.is_smoothed() { coverage.extremes(covered.recorded) } else { charged }
  recorded_peak = recorded?.hottest
  passage = Passage { leg, gap_minutes: covered.gap_minutes, charged, recorded_peak }
  Measured { passage, covered }
}

// The harm: smoothing leaves a log's times alone, so each reading has the same minutes as before,
// and so do the leg and its gaps.
pub proof fn smoothing_moves_no_minute(leg: Leg, log: Readings, smoothed: Readings) {
  require smoothed.minutes == log.minutes

  claim measure(leg, smoothed).covered.minutes == measure(leg, log).covered.minutes
  claim measure(leg, smoothed).passage.gap_minutes == measure(leg, log).passage.gap_minutes
  claim measure(leg, smoothed).passage.leg == leg
}

// The range that's printed for a lot. A spike that reached the lot's melting limit is the evidence
// for its hold, so that's shown as it was recorded.
pub fn Passage.shown(self, melts_at: Temperature) -> Extremes? {
  charged = try @charged
  if @recorded_peak is some(peak) and peak >= melts_at {
    Extremes { ..charged, hottest: peak }
  } else {
    charged
  }
}

// The recorded peak, if smoothing took it out of the charged range.
pub fn Passage.hidden_peak(self) -> Temperature? {
  if @recorded_peak == @charged?.hottest { none } else { @recorded_peak }
}

// The temperature that the leg's gaps were charged at, if it had any.
pub fn Passage.gap_temperature(self) -> Temperature? {
  if @gap_minutes > 0 { @leg.worst } else { none }
}
