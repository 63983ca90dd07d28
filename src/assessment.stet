// Works out a lot's remaining life, and whether it may be released.
import ./catalog { Product, Quality }
import ./coverage
import ./manifest { Leg }
import ./passage { Passage, measure }
import ./readings { Readings }
import ./units { Temperature }

pub type Verdict = release | retest | hold

// A concern's message is followed by the legs or the qualities that raised it.
pub table Concern   | verdict: Verdict | of_leg: Bool | message: Str {
  froze             | :hold            | true         | "froze on"
  melted            | :hold            | true         | "reached its melting limit on"
  may_have_frozen   | :hold            | true         | "may have frozen in a gap on"
  may_have_melted   | :hold            | true         | "may have melted in a gap on"
  expired           | :hold            | false        | "no life is left for"
  little_left       | :retest          | false        | "little life is left for"
  much_used         | :retest          | false        | "the journey used too much of the life of"
  beyond_ovens      | :retest          | false        | "got hotter than the oven tests of"
  weak_fit          | :retest          | false        | "the oven results give a weak fit for"
  worst_understated | :retest          | true         | "gaps may be undercharged, as readings passed worst_c on"
}

// The exporter's thresholds for a retest.
pub data Policy { min_days_left: F64, max_percent_used: F64 }

// One quality's shelf life, in days of storage.
pub data Life { total: F64, used: F64, left: F64 }

// `subject` is the index of the leg, if the concern is `of_leg`, and otherwise of the quality.
pub data Finding { concern: Concern, subject: Int }

// There's a life for each of the product's qualities.
pub data Assessment { lives: List<Life>, findings: List<Finding> }

spec fn is_spoiling(product: Product, temperature: Int) -> Bool {
  not (product.freezes_at < temperature < product.melts_at)
}

spec fn reached_limit(product: Product, passage: Passage) -> Bool {
  (passage.logged is some(logged)
      and (logged.coldest <= product.freezes_at or logged.hottest >= product.melts_at))
    or (passage.gap_minutes > 0 and is_spoiling(product, passage.leg.worst))
}

// `days_used` has what the whole journey cost each quality, in days of storage.
pub fn assess(
  product: Product,
  age_days: F64,
  passages: [Passage],
  days_used: [F64],
  policy: Policy,
) -> Assessment {
  require days_used.size == product.qualities.size
  claim result.lives.size == product.qualities.size

  // A lot is held exactly if it reached a limit on some leg, or has less than a day of life left.
  claim (result.verdict() == :hold)
    == (passages.any(passage => reached_limit(product, passage))
      or result.lives.any(life => life.left < 1.0))

  var findings = List<Finding>(), lives = List<Life>()
  lives.reserve_exact(product.qualities.size)
  for index, passage in passages {
    for concern in leg_concerns(product, passage) {
      findings.push(Finding { concern, subject: index })
    }
  }

  for index, quality in product.qualities {
    life = life_of(quality, age_days, days_used[index])
    for concern in quality_concerns(quality, life, passages, policy) {
      findings.push(Finding { concern, subject: index })
    }

    lives.push(life)
  }

  Assessment { lives, findings }
}

pub fn Assessment.verdict(self) -> Verdict {
  if @findings.any(finding => finding.concern.verdict is :hold) { return :hold }
  if @findings.is_empty() { :release } else { :retest }
}

// The index of the quality that will run out first, whose life is the lot's.
pub fn Assessment.limiting_quality(self) -> Int {
  @lives.find_min_by(life => life.left) else panic("a product has a quality")
}

fn life_of(quality: Quality, age_days: F64, used: F64) -> Life {
  Life { total: quality.fit.life_days, used, left: quality.fit.life_days - age_days - used }
}

fn leg_concerns(product: Product, passage: Passage) -> List<Concern> {
  claim result.any(concern => concern.verdict is :hold) == reached_limit(product, passage)

  var concerns = List<Concern>()
  if passage.logged is some(logged) {
    if logged.coldest <= product.freezes_at { concerns.push(:froze) }
    if logged.hottest >= product.melts_at { concerns.push(:melted) }
  }

  if passage.gap_temperature() is some(worst) {
    if worst <= product.freezes_at { concerns.push(:may_have_frozen) }
    if worst >= product.melts_at { concerns.push(:may_have_melted) }
    if is_hotter_than(passage, worst) { concerns.push(:worst_understated) }
  }

  concerns
}

fn quality_concerns(
  quality: Quality,
  life: Life,
  passages: [Passage],
  policy: Policy,
) -> List<Concern> {
  claim result.any(concern => concern.verdict is :hold) == (life.left < 1.0)

  var concerns = List<Concern>()
  if life.left < 1.0 {
    concerns.push(:expired)
  } else if life.left < policy.min_days_left {
    concerns.push(:little_left)
  }

  if life.used > life.total * policy.max_percent_used / 100.0 { concerns.push(:much_used) }
  if passages.any(passage => is_hotter_than(passage, quality.fit.hottest_oven)) {
    concerns.push(:beyond_ovens)
  }

  if quality.fit.is_weak { concerns.push(:weak_fit) }
  concerns
}

fn is_hotter_than(passage: Passage, limit: Temperature) -> Bool {
  (passage.logged is some(logged) and logged.hottest > limit)
    or (passage.gap_temperature() is some(worst) and worst > limit)
}

// The harm: one reading at a limit, on any leg, holds the lot whatever else is true of it. That
// includes one from before the leg, which still stands for its first minute.
pub proof fn one_spoiling_reading_holds_a_lot(
  product: Product,
  leg: Leg,
  log: Readings,
  reading: Int,
  passages: [Passage],
  index: Int,
  days_used: [F64],
  age_days: F64,
  policy: Policy,
) {
  require 0 <= reading < log.minutes.size
  require leg.logger is some(logger)
    and (leg.period.start <= log.minutes[reading] <= leg.period.end
      or coverage.stands_for(log.minutes, reading, logger.interval, leg.period.start))
  require is_spoiling(product, log.temperatures[reading])
  require 0 <= index < passages.size, passages[index].logged == measure(leg, log).passage.logged
  require days_used.size == product.qualities.size
  claim assess(product, age_days, passages, days_used, policy).verdict() == :hold
}
