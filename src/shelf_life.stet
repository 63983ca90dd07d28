// Decides the shelf life that's printed, and that lots are judged by.
import ./kinetics { Fit, Sample }
import ./units { Temperature }

// `is_capped` says that a failed sample cut it short.
pub data ShelfLife { days: F64, is_capped: Bool = false }

// A fit that passes through a failed sample misses its day by less than this share, either way.
const fit_rounding = 0.000_001

// The harm: the lab saw a sample fail, in no more heat than storage, before `days` were up.
pub spec fn outlasts_a_failure(
  days: F64,
  samples: [Sample],
  storage: Temperature,
  limit_percent: F64,
) -> Bool {
  any sample in samples {
    sample.oven <= storage and sample.percent_left <= limit_percent and sample.days < days
  }
}

pub fn ShelfLife.of(
  fit: Fit,
  samples: [Sample],
  storage: Temperature,
  limit_percent: F64,
) -> ShelfLife {
  claim not outlasts_a_failure(result.days, samples, storage, limit_percent)

  capped(fit.life_days, samples, storage, limit_percent)
}

fn capped(
  life_days: F64,
  samples: [Sample],
  storage: Temperature,
  limit_percent: F64,
) -> ShelfLife {
  claim not outlasts_a_failure(result.days, samples, storage, limit_percent)

  // Nothing else shortens a life.
  claim identical(result.days, life_days) or any sample in samples {
    sample.oven <= storage
      and sample.percent_left <= limit_percent
      and sample.days == result.days < life_days
  }

  var days = life_days
  for sample in samples {
    has_failed = sample.oven <= storage and sample.percent_left <= limit_percent
    if has_failed and sample.days < days { days = sample.days }
  }

  ShelfLife { days, is_capped: life_days - days > life_days * fit_rounding }
}
