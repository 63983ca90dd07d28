// Works out a lot's remaining life, and whether it may be released.
part proofs/assessment

import ./catalog { Product, Quality }
import ./manifest { Leg }
import ./passage { Passage, measure }
import ./readings { Readings }
import ./units { Temperature, minutes_per_day }

pub type Verdict = release | retest | hold

pub type Scope = leg | quality | lot

// A concern's message is followed by the legs or the qualities that raised it, unless it's about
// the whole lot. A report gives its reasons in the order of these rows, so the gravest come first.
pub table Concern    | verdict: Verdict | scope: Scope | message: Str {
  froze              | :hold            | :leg         | "froze on"
  melted             | :hold            | :leg         | "reached its melting limit on"
  may_have_frozen    | :hold            | :leg         | "may have frozen in a gap on"
  may_have_melted    | :hold            | :leg         | "may have melted in a gap on"
  expired            | :hold            | :quality     | "no life is left for"
  label_expired      | :hold            | :lot         | "the label has expired"
  little_left        | :retest          | :quality     | "little life is left for"
  much_used          | :retest          | :quality     | "the journey used too much of the life of"
  beyond_ovens       | :retest          | :quality     | "got hotter than the oven tests of"
  weak_fit           | :retest          | :quality     | "the oven results give a weak fit for"
  worst_understated  | :retest          | :leg         | "gaps may be undercharged, as readings passed worst_c on"
  little_on_label    | :retest          | :lot         | "little time is left on the label"
  label_overpromises | :retest          | :quality     | "the label promises more life than is left for"
}

// The exporter's thresholds for a retest.
pub data Policy { min_days_left: F64, max_percent_used: F64 }

// One quality's shelf life, in days of storage.
pub data Life { total: F64, used: F64, left: F64 }

// `subject` is the index of the leg or the quality, by the concern's scope. It's 0 for the lot.
pub data Finding { concern: Concern, subject: Int }

// There's a life for each of the product's qualities. `label_left` is the days until the printed
// expiry, if it has a label.
pub data Assessment { lives: List<Life>, label_left: F64?, findings: List<Finding> }

spec fn is_spoiling(product: Product, temperature: Int) -> Bool {
  not (product.freezes_at < temperature < product.melts_at)
}

spec fn reached_limit(product: Product, passage: Passage) -> Bool {
  (passage.charged is some(charged) and charged.coldest <= product.freezes_at)
    or (passage.recorded_peak is some(peak) and peak >= product.melts_at)
    or (passage.gap_minutes > 0 and is_spoiling(product, passage.leg.worst))
}

// Whether a reading was hotter than `limit`, or a gap was charged at more than it.
spec fn got_hotter(passage: Passage, limit: Int) -> Bool {
  (passage.charged is some(charged) and charged.hottest > limit)
    or (passage.gap_minutes > 0 and passage.leg.worst > limit)
}

spec fn is_expired(life: Life) -> Bool { not (life.left >= 1.0) }

spec fn is_expired_label(label_left: F64?) -> Bool {
  label_left is some(days) and not (days >= 1.0)
}

// A lot is released only if its label and all of its qualities and legs are sound. These have
// README.md's list.
spec fn is_sound_label(label_left: F64?, policy: Policy) -> Bool {
  not (is_expired_label(label_left) or (label_left is some(days) and days < policy.min_days_left))
}

spec fn is_sound_quality(
  quality: Quality,
  life: Life,
  label_left: F64?,
  passages: [Passage],
  policy: Policy,
) -> Bool {
  not (is_expired(life)
    or life.left < policy.min_days_left
    or life.used > life.total * policy.max_percent_used / 100.0
    or passages.any(passage => got_hotter(passage, quality.fit.hottest_oven))
    or quality.fit.grade is not :good
    or (label_left is some(days) and days >= 1.0 and days > life.left))
}

spec fn is_sound_leg(product: Product, passage: Passage) -> Bool {
  not (reached_limit(product, passage)
    or (passage.gap_minutes > 0
      and passage.charged is some(charged)
      and charged.hottest > passage.leg.worst))
}

// What's left of each quality, once the lot's age and the journey are taken off its shelf life.
pub spec fn due_lives(product: Product, age_days: F64, days_used: [F64]) -> [Life] {
  claim result.size == product.qualities.size

  range_list(0, product.qualities.size).map(i => {
    total = product.qualities.get(i)?.life.days else 0.0
    used = days_used.get(i) else 0.0
    Life { total, used, left: total - age_days - used }
  })
}

// What's left on the label, once the lot's age and the journey's length are taken off it.
pub spec fn due_label_left(product: Product, age_days: F64, passages: [Passage]) -> F64? {
  label_days = product.label_days else return none
  start = passages.first()?.leg.period.start else 0
  end = passages.last()?.leg.period.end else 0
  F64(label_days) - age_days - F64(Int(end) - Int(start)) / 1440.0
}

pub spec fn due_verdict(
  product: Product,
  passages: [Passage],
  lives: [Life],
  label_left: F64?,
  policy: Policy,
) -> Verdict {
  require lives.size == product.qualities.size

  if passages.any(passage => reached_limit(product, passage))
      or lives.any(life => is_expired(life))
      or is_expired_label(label_left) {
    return :hold
  }

  is_sound = passages.all(passage => is_sound_leg(product, passage))
    and is_sound_label(label_left, policy)
    and every i, quality in product.qualities {
      is_sound_quality(quality, lives[i], label_left, passages, policy)
    }

  if is_sound { :release } else { :retest }
}

// `days_used` has what the whole journey cost each quality, in days of storage.
pub fn assess(
  product: Product,
  age_days: F64,
  passages: [Passage],
  days_used: [F64],
  policy: Policy,
) -> Assessment {
  require days_used.size == product.qualities.size, passages.size > 0
  claim identical(result.lives, due_lives(product, age_days, days_used))
  claim identical(result.label_left, due_label_left(product, age_days, passages))
  claim result.verdict() == due_verdict(product, passages, result.lives, result.label_left, policy)

  // The harm: no lot is released with a quality that has run out, or is about to.
  claim if result.verdict() == :release {
    every life in result.lives { life.left >= 1.0 and not (life.left < policy.min_days_left) }
  }

  // Nor is one released on any fit that isn't good.
  claim if result.verdict() == :release {
    every quality in product.qualities { quality.fit.grade is :good }
  }

  // Nor past its printed expiry, or with a quality that would run out before then.
  claim if result.verdict() == :release and product.label_days is not none {
    result.label_left is some(days)
      and days >= 1.0
      and every life in result.lives { life.left >= days }
  }

  var findings = List<Finding>(), lives = List<Life>()
  lives.reserve_exact(product.qualities.size)
  for index, passage in passages {
    invariant has_hold(findings) == any i in 0..index { reached_limit(product, passages[i]) }
    invariant findings.is_empty() == every i in 0..index { is_sound_leg(product, passages[i]) }

    add_findings(edit findings, leg_concerns(product, passage), index)
  }

  label_left = label_left_of(product, age_days, passages)
  add_findings(edit findings, label_concerns(label_left, policy), 0)

  spec earlier = findings
  spec due = due_lives(product, age_days, days_used)
  for index, quality in product.qualities {
    invariant has_hold(findings) == (has_hold(earlier) or any i in 0..index { is_expired(due[i]) })
    invariant findings.is_empty()
      == (earlier.is_empty() and every i in 0..index {
        is_sound_quality(product.qualities[i], due[i], label_left, passages, policy)
      })

    life = life_of(quality, age_days, days_used[index])
    prove identical(life, due[index])
    add_findings(
      edit findings,
      quality_concerns(quality, life, label_left, passages, policy),
      index,
    )
    lives.push(life)
  }

  Assessment { lives, label_left, findings }
}

spec fn has_hold(findings: [Finding]) -> Bool {
  findings.any(finding => finding.concern.verdict is :hold)
}

inline fn add_findings(edit findings: List<Finding>, concerns: [Concern], subject: Int) {
  claim findings.size == old findings.size + concerns.size
  claim has_hold(findings)
    == (has_hold(old findings) or concerns.any(concern => concern.verdict is :hold))

  for concern in concerns { findings.push(Finding { concern, subject }) }
}

pub fn Assessment.verdict(self) -> Verdict {
  if @findings.any(finding => finding.concern.verdict is :hold) { return :hold }
  if @findings.is_empty() { :release } else { :retest }
}

// The index of the quality that will run out first, whose life is the lot's.
pub fn Assessment.limiting_quality(self) -> Int {
  claim 0 <= result < @lives.size
  claim every life in @lives { not (life.left < @lives[result].left) }

  @lives.find_min_by(life => life.left) else panic("a product has a quality")
}

fn life_of(quality: Quality, age_days: F64, used: F64) -> Life {
  Life { total: quality.life.days, used, left: quality.life.days - age_days - used }
}

// A label's days pass at the same pace whatever the temperature.
fn label_left_of(product: Product, age_days: F64, passages: [Passage]) -> F64? {
  label_days = product.label_days else return none
  minutes = Int(passages[passages.size - 1].leg.period.end) - Int(passages[0].leg.period.start)
  F64(label_days) - age_days - F64(minutes) / F64(minutes_per_day)
}

fn label_concerns(label_left: F64?, policy: Policy) -> List<Concern> {
  claim result.any(concern => concern.verdict is :hold) == is_expired_label(label_left)
  claim result.is_empty() == is_sound_label(label_left, policy)

  days = label_left else return []
  if not (days >= 1.0) { return [:label_expired] }
  if days < policy.min_days_left { [:little_on_label] } else { [] }
}

fn leg_concerns(product: Product, passage: Passage) -> List<Concern> {
  claim result.any(concern => concern.verdict is :hold) == reached_limit(product, passage)
  claim result.is_empty() == is_sound_leg(product, passage)

  var concerns = List<Concern>()
  if passage.charged is some(charged) and charged.coldest <= product.freezes_at {
    concerns.push(:froze)
  }

  // Smoothing a spike doesn't excuse it from the melting limit.
  if passage.recorded_peak is some(peak) and peak >= product.melts_at { concerns.push(:melted) }

  if passage.gap_temperature() is some(worst) {
    if worst <= product.freezes_at { concerns.push(:may_have_frozen) }
    if worst >= product.melts_at { concerns.push(:may_have_melted) }
    if is_hotter_than(passage, worst) { concerns.push(:worst_understated) }
  }

  concerns
}

fn quality_concerns(
  quality: Quality,
  life: Life,
  label_left: F64?,
  passages: [Passage],
  policy: Policy,
) -> List<Concern> {
  claim result.any(concern => concern.verdict is :hold) == is_expired(life)
  claim result.is_empty() == is_sound_quality(quality, life, label_left, passages, policy)

  // Written this way round, a life that isn't a number would hold the lot too.
  var concerns = List<Concern>()
  if not (life.left >= 1.0) {
    concerns.push(:expired)
  } else if life.left < policy.min_days_left {
    concerns.push(:little_left)
  }

  if life.used > life.total * policy.max_percent_used / 100.0 { concerns.push(:much_used) }
  if passages.any(passage => is_hotter_than(passage, quality.fit.hottest_oven)) {
    concerns.push(:beyond_ovens)
  }

  if quality.fit.is_weak() { concerns.push(:weak_fit) }

  // A label that has expired promises nothing.
  if label_left is some(days) and days >= 1.0 and days > life.left {
    concerns.push(:label_overpromises)
  }

  concerns
}

fn is_hotter_than(passage: Passage, limit: Temperature) -> Bool {
  (passage.charged is some(charged) and charged.hottest > limit)
    or (passage.gap_temperature() is some(worst) and worst > limit)
}

// The harm: one reading at a limit, on any leg, holds the lot whatever else is true of it. That
// includes one from before the leg, unless its interval was up or the log has a later minute by the
// time that the leg began. No other reading's temperature matters, and nor does smoothing.
pub proof fn one_spoiling_reading_holds_a_lot(
  product: Product,
  leg: Leg,
  log: Readings,
  reading: Int,
  passages: [Passage],
  index: Int,
  days_used: [F64],
  age_days: F64,
  policy: Policy,
) {
  require 0 <= reading < log.minutes.size

  spec taken = log.minutes[reading]

  require leg.logger is some(logger)
    and leg.period.start - Int(logger.interval) < taken <= leg.period.end
  require not any later in log.minutes { taken < later <= leg.period.start }
  require is_spoiling(product, log.recorded[reading])
  require 0 <= index < passages.size, passages[index].charged == measure(leg, log).passage.charged
  require passages[index].recorded_peak == measure(leg, log).passage.recorded_peak
  require days_used.size == product.qualities.size

  claim assess(product, age_days, passages, days_used, policy).verdict() == :hold
}

// The harm: a hold that shows no evidence could be overruled as a mistake.
pub proof fn a_melt_is_shown(product: Product, leg: Leg, log: Readings) {
  spec measured = measure(leg, log).passage
  claim if leg_concerns(product, measured).has(:melted) {
    measured.shown(product.melts_at) is some(shown) and shown.hottest >= product.melts_at
  }
}

// Whether two products differ only in their shelf lives, and none of the first one's is longer.
spec fn has_no_longer_lives(cautious: Product, best: Product) -> Bool {
  identical(cautious, Product { ..best, qualities: cautious.qualities })
    and cautious.qualities.size == best.qualities.size
    and every i, quality in best.qualities {
      identical(cautious.qualities[i].fit, quality.fit)
        and cautious.qualities[i].life.days <= quality.life.days
        and quality.life.days.is_finite()
    }
}

// The harm: shorter shelf lives, which are all that --cautious brings, never give a lot more days
// left or a milder verdict.
pub proof fn shorter_lives_are_never_milder(
  cautious: Product,
  best: Product,
  age_days: F64,
  passages: [Passage],
  days_used: [F64],
  policy: Policy,
) {
  require has_no_longer_lives(cautious, best), 0.0 <= policy.max_percent_used <= 100.0
  require days_used.size == best.qualities.size

  spec shorter = due_lives(cautious, age_days, days_used)
  spec longer = due_lives(best, age_days, days_used)
  claim every i, life in shorter { not (life.left > longer[i].left) }

  spec verdict =
    due_verdict(cautious, passages, shorter, due_label_left(cautious, age_days, passages), policy)
  claim match due_verdict(
    best,
    passages,
    longer,
    due_label_left(best, age_days, passages),
    policy,
  ) {
    :hold => verdict == :hold
    :retest => verdict != :release
    :release => true
  }

  prove every i, life in shorter { is_no_better(life, longer[i], policy) } by {
    rounding_keeps_order(life.total, longer[i].total, age_days, life.used, policy.max_percent_used)
  }
}
