// What one leg did to one product.
import ./aging
import ./catalog { Product }
import ./coverage { Extremes }
import ./kinetics { acceleration }
import ./manifest { Leg }
import ./readings { Readings }
import ./units { Temperature, celsius, minutes_per_day }

pub data Passage {
  leg: Leg,
  gap_minutes: Int,
  logged: Extremes?,     // none if no reading bears on the leg
  days_used: List<F64>,  // for each of the product's qualities, in days of storage
}

// `log` is from the leg's logger, and is ignored if it had none.
pub fn measure(product: Product, leg: Leg, log: Readings) -> Passage {
  claim result.leg == leg and result.days_used.size == product.qualities.size
  claim result.gap_minutes
    == leg.period.end
      - leg.period.start
      - if leg.logger is some(logger) {
        coverage.count_logged(log.minutes, logger.interval, leg.period.start, leg.period.end)
      } else {
        0
      }

  // Every reading that was taken during the leg is within its extremes.
  claim every i, minute in log.minutes {
    if leg.logger is not none and leg.period.start <= minute <= leg.period.end {
      result.logged is some(logged) and logged.coldest <= log.temperatures[i] <= logged.hottest
    }
  }

  covered = if leg.logger is some(logger) {
    coverage.cover(log, leg.period, logger.interval)
  } else {
    coverage.Coverage { temperatures: [], minutes: [], gap_minutes: leg.period.minutes() }
  }

  gap_days = F64(covered.gap_minutes) / F64(minutes_per_day)
  days_used = product.qualities.map(quality => {
    energy = quality.fit.energy
    aging.storage_days(covered.temperatures, covered.minutes, energy, product.storage)
      + gap_days * acceleration(energy, celsius(product.storage), celsius(leg.worst))
  })

  logged = coverage.extremes(covered.temperatures)
  Passage { leg, gap_minutes: covered.gap_minutes, logged, days_used }
}

// The temperature that the leg's gaps were charged at, if it had any.
pub fn Passage.gap_temperature(self) -> Temperature? {
  if @gap_minutes > 0 { @leg.worst } else { none }
}
