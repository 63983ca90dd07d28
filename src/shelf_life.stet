// Decides the shelf life that's printed, and that lots are judged by.
import ./kinetics { Fit, Study, acceleration, loss, warming }
import ./units { celsius }

// Whether a life starts from the fit's best guess, or from its one-sided 95% lower bound.
pub type Estimate = best | cautious

// `is_capped` says that a failed sample cut it short.
pub data ShelfLife { days: F64, is_capped: Bool = false }

// A fit that passes through a failed sample misses its day by less than this share, either way.
const fit_rounding = 0.000_001

// The harm: the lab saw a sample fail, in no more heat than storage, before `days` were up.
pub spec fn outlasts_a_failure(days: F64, study: Study) -> Bool {
  any sample in study.samples {
    sample.oven <= study.storage
      and sample.percent_left <= study.limit_percent
      and sample.days < days
  }
}

pub fn ShelfLife.of(fit: Fit, study: Study, estimate: Estimate) -> ShelfLife {
  claim not outlasts_a_failure(result.days, study)

  life_days = match estimate {
    :best => fit.life_days
    :cautious => lower_bound(fit, study)
  }

  capped(life_days, study)
}

// Student's one-sided 95% values, from 1 degree of freedom up. The last serves for any more.
const student_t = [
  6.314, 2.920, 2.353, 2.132, 2.015, 1.943, 1.895, 1.860, 1.833, 1.812,
  1.796, 1.782, 1.771, 1.761, 1.753, 1.746, 1.740, 1.734, 1.729, 1.725,
  1.721, 1.717, 1.714, 1.711, 1.708, 1.706, 1.703, 1.701, 1.699, 1.697,
]

// A result's m², x and r in README.md's formula.
data Term { weight: F64, warmth: F64, residual: F64 }

fn lower_bound(fit: Fit, study: Study) -> F64 {
  claim if fit.life_days > 0.0 { result <= fit.life_days }

  daily_loss = loss(study.limit_percent) / fit.life_days
  terms = study.samples.filter(sample => sample.days > 0.0).map(sample => {
    (storage_c, oven_c) = (celsius(study.storage), celsius(sample.oven))
    predicted = daily_loss * (sample.days * acceleration(fit.energy, storage_c, oven_c))
    Term {
      weight: predicted * predicted,
      warmth: warming(storage_c, oven_c),
      residual: loss(sample.percent_left) - predicted,
    }
  })

  freedom = terms.size - 2
  if freedom < 1 { return fit.life_days }

  // This is C/(AC − B²), in a form that doesn't cancel when one oven outweighs the others.
  weight = terms.sum(term => term.weight)
  center = terms.sum(term => term.weight * term.warmth) / weight
  spread = terms.sum(term => term.weight * (term.warmth - center).powi(2))
  leverage = 1.0 / weight + center * center / spread

  scatter = terms.sum(term => term.residual.powi(2)) / F64(freedom)
  t = student_t[min(freedom, student_t.size) - 1]
  bound = fit.life_days * (-t * (scatter * leverage).sqrt()).exp()

  // If all but one oven have no weight, the bound may not be a number, and no life is vouched for.
  if bound <= fit.life_days { bound } else { 0.0 }
}

fn capped(life_days: F64, study: Study) -> ShelfLife {
  claim not outlasts_a_failure(result.days, study)

  // Nothing else shortens a life.
  claim identical(result.days, life_days) or any sample in study.samples {
    sample.oven <= study.storage
      and sample.percent_left <= study.limit_percent
      and sample.days == result.days < life_days
  }

  var days = life_days
  for sample in study.samples {
    has_failed = sample.oven <= study.storage and sample.percent_left <= study.limit_percent
    if has_failed and sample.days < days { days = sample.days }
  }

  ShelfLife { days, is_capped: life_days - days > life_days * fit_rounding }
}

// The harm: with or without a cap, caution never makes a life longer.
pub proof fn a_cautious_life_is_no_longer(fit: Fit, study: Study) {
  require fit.life_days > 0.0

  claim ShelfLife.of(fit, study, :cautious).days <= ShelfLife.of(fit, study, :best).days
}
