// What a logger says of one leg, whatever was being shipped.
import ./coverage { Coverage, Extremes }
import ./manifest { Leg }
import ./readings { Readings }
import ./units { Temperature }

pub data Passage {
  leg: Leg,
  gap_minutes: Int,
  logged: Extremes?,  // none if no reading bears on the leg
}

pub data Measured { passage: Passage, covered: Coverage }

// A leg with no logger is all gap.
pub fn unlogged(leg: Leg) -> Passage {
  claim result.leg == leg and result.gap_minutes == leg.period.end - leg.period.start

  Passage { leg, gap_minutes: leg.period.minutes(), logged: none }
}

// `log` is from the leg's logger, and is ignored if it had none.
pub fn measure(leg: Leg, log: Readings) -> Measured {
  claim result.passage.leg == leg
  claim result.passage.gap_minutes
    == leg.period.end
      - leg.period.start
      - if leg.logger is some(logger) {
        coverage.count_logged(log.minutes, logger.interval, leg.period.start, leg.period.end)
      } else {
        0
      }

  // Every reading that was taken during the leg is within its extremes.
  claim every i, minute in log.minutes {
    if leg.logger is not none and leg.period.start <= minute <= leg.period.end {
      result.passage.logged is some(logged)
        and logged.coldest <= log.temperatures[i] <= logged.hottest
    }
  }

  covered = if leg.logger is some(logger) {
    coverage.cover(log, leg.period, logger.interval)
  } else {
    Coverage { temperatures: [], minutes: [], gap_minutes: leg.period.minutes() }
  }

  logged = coverage.extremes(covered.temperatures)
  Measured { passage: Passage { leg, gap_minutes: covered.gap_minutes, logged }, covered }
}

// The temperature that the leg's gaps were charged at, if it had any.
pub fn Passage.gap_temperature(self) -> Temperature? {
  if @gap_minutes > 0 { @leg.worst } else { none }
}
