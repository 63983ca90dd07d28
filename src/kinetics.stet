// Fits how quickly a quality fades with heat.
//
// A quality loses the same share of what's left each day (first-order decay), at a rate that
// follows Arrhenius's law. Both constants are fitted to all the samples at once. Fitting each oven
// first would let a cool oven, whose small loss is mostly noise, tilt the whole curve.
import ./units { Temperature, celsius }

pub const gas_constant = 0.008_314_462_618  // kJ per mole and kelvin
pub const zero_celsius = 273.15             // kelvin

// An activation energy in kJ/mol. Those of real products lie between about 40 and 150.
const max_energy = 300
pub type Energy = F64 where 0.0 <= it <= 300.0

// A best energy outside these is at an end of the search, and so isn't a real one.
const min_fitted_energy = 1.0
const max_fitted_energy = F64(max_energy - 1)

// A fit that explains less of the loss than this, or rests on less evidence, isn't trusted.
const min_r_squared = 0.95
const min_results = 3
const clear_loss_percent = 2.0
const min_oven_spread: Temperature = 5000  // between two ovens that each saw a clear loss

// A result contradicts a fit if its loss passes the prediction by either of two margins. The wide
// one is a share of the predicted or the allowed loss, whichever is larger. The narrow one is for a
// small loss in a cool oven, which the hot ones outweigh in the fit. It's a share of the predicted
// loss, but is no less than some points of percent.
const wide_margin_share = 0.25
const narrow_margin_share = 0.5
const min_narrow_margin = 2.0

// What was left of a quality after some days in an oven, if it had 100 percent at the start.
pub type Sample {
  pub readonly oven: Temperature,
  pub readonly days: F64,
  pub readonly percent_left: F64,
}
  claim @days > 0.0 or @percent_left == 100.0

// Returns none for a result that contradicts the starting level.
pub fn Sample.of(oven: Temperature, days: F64, percent_left: F64) -> Sample? {
  if days > 0.0 or percent_left == 100.0 { Sample { oven, days, percent_left } } else { none }
}

// One quality's oven results. Its life ends when it's down to `limit_percent`, in `storage`.
pub data Study { samples: [Sample], storage: Temperature, limit_percent: F64 }

// A fit that's contradicted is weak too, and names the coolest oven whose results it doesn't match.
pub type Grade = good | weak | contradicted(Temperature)

pub data Fit {
  energy: Energy,
  life_days: F64,  // the best guess at how long it lasts in storage. Lots go by a ShelfLife
  r_squared: F64,
  hottest_oven: Temperature,
  grade: Grade,
}

pub fn Fit.is_weak(self) -> Bool { @grade is not :good }

pub table FitProblem | message: Str {
  too_few_ovens      | "needs results after day 0 from at least two oven temperatures"
  no_fading          | "doesn't fade in the oven tests"
  not_faster_in_heat | "doesn't fade faster in the hotter ovens"
  too_steep          | "fades too little in the cooler ovens to tell how heat affects it"
}

// Returns the distance between two temperatures, in reciprocal kelvins.
pub fn warming(from_c: F64, to_c: F64) -> F64 {
  1.0 / (from_c + zero_celsius) - 1.0 / (to_c + zero_celsius)
}

// Returns how many days at `from_c` degrees one day at `to_c` is worth.
pub inline fn acceleration(energy: F64, from_c: F64, to_c: F64) -> F64 {
  (energy / gas_constant * warming(from_c, to_c)).exp()
}

pub fn loss(percent_left: F64) -> F64 { (100.0 / percent_left).ln() }

// The samples, with all that doesn't depend on the energy worked out once. `ovens` has each oven's
// distance from the storage temperature, in reciprocal kelvins, and a point's `oven` indexes it.
data Regression { ovens: List<F64>, points: List<Point> }
data Point { oven: Size, days: F64, loss: F64 }

fn Regression.of(samples: [Sample], storage: Temperature) -> Regression {
  var ovens = Map<Temperature, Size>()
  points = samples.map(sample => {
    oven = ovens.get_or_insert(sample.oven, ovens.size)
    Point { oven, days: sample.days, loss: loss(sample.percent_left) }
  })

  Regression { ovens: ovens.map((oven, _) => warming(celsius(storage), celsius(oven))), points }
}

// For each of `n` energies, the least-squares line through the origin, of a sample's loss against
// its days of storage.
data Lines<n> { daily_loss: [F64; n], squared_error: [F64; n] }

// Each energy has a lane. `speeds` is scratch space, with a row for each oven.
inline fn Regression.lines<n>(self, energies: [F64; n], edit speeds: [[F64; n]]) -> Lines<n> {
  require speeds.size == @ovens.size

  for index, oven in @ovens {
    for k in 0..n { speeds[index][k] = (energies[k] / gas_constant * oven).exp() }
  }

  var products = [0.0; n], squares = [0.0; n]
  for point in @points {
    for k in 0..n {
      days = point.days * speeds[point.oven][k]
      products[k] += days * point.loss
      squares[k] += days * days
    }
  }

  var daily_loss = [0.0; n], squared_error = [0.0; n]
  for k in 0..n { daily_loss[k] = products[k] / squares[k] }
  for point in @points {
    for k in 0..n {
      error = point.loss - daily_loss[k] * (point.days * speeds[point.oven][k])
      squared_error[k] += error * error
    }
  }

  Lines { daily_loss, squared_error }
}

const lanes = 16

// The error can have several dips, so this tries every whole number before it narrows in on one.
simd fn Regression.best_energy(self) -> F64 {
  var errors = List<F64>(), wide = List.filled(@ovens.size, [0.0; lanes])
  for first in 0..=max_energy by lanes {
    var energies = [0.0; lanes]
    for k in 0..lanes { energies[k] = F64(first + k) }
    errors.extend(@lines(energies, edit wide).squared_error)
  }

  errors.truncate(max_energy + 1)
  nearest = errors.find_min_by(error => error) else panic("there's an error for each energy")
  var low = F64(nearest) - 1.0, high = F64(nearest) + 1.0
  var narrow = List.filled(@ovens.size, [0.0; 2])
  for _ in 0..60 {
    third = (high - low) / 3.0
    sides = @lines([low + third, high - third], edit narrow).squared_error
    if sides[0] < sides[1] { high -= third } else { low += third }
  }

  (low + high) / 2.0
}

// Whether the highest energy misses the losses by more than `squared_error`, rounding aside. If the
// cooler ovens are very cold, the error can go on falling by less than is rounded off, and then
// `best_energy` stops anywhere.
fn Regression.rules_out_max_energy(self, squared_error: F64) -> Bool {
  var speeds = List.filled(@ovens.size, [0.0])
  steepest = @lines([F64(max_energy)], edit speeds)
  rounding = 4.0 * F64(@points.size) * F64.epsilon() * @squared_losses().sqrt()
  steepest.squared_error[0].sqrt() - squared_error.sqrt() > rounding
}

fn Regression.squared_losses(self) -> F64 { @points.sum(point => point.loss.powi(2)) }

fn has_two_ovens(samples: [Sample]) -> Bool { samples.any(each => each.oven != samples[0].oven) }

// Unless a cooler oven lost something, a higher energy always fits better.
fn has_loss_below(samples: [Sample], oven: Temperature) -> Bool {
  samples.any(sample => sample.oven < oven and sample.percent_left < 100.0)
}

spec fn ovens_5_apart_lost_2_percent(samples: [Sample]) -> Bool {
  any a in samples {
    any b in samples {
      b.oven - a.oven >= 5000 and a.percent_left <= 98.0 and b.percent_left <= 98.0
    }
  }
}

fn has_clear_losses(samples: [Sample]) -> Bool {
  claim result == ovens_5_apart_lost_2_percent(samples)

  ovens = samples
    .filter(sample => sample.percent_left <= 100.0 - clear_loss_percent)
    .map(sample => sample.oven)
  ovens.min() is some(coolest)
    and ovens.max() is some(hottest)
    and hottest - coolest >= min_oven_spread
}

// What a fit predicts: the study's quality is down to its limit after `life_days` in storage.
data Curve { study: Study, energy: F64, life_days: F64 }

// Whether the sample lost clearly more than was predicted. These losses are in percent, unlike
// those that are fitted.
fn Curve.is_contradicted_by(self, sample: Sample) -> Bool {
  Study { storage, limit_percent, .. } = @study
  storage_days = sample.days * acceleration(@energy, celsius(storage), celsius(sample.oven))
  predicted = 100.0 - 100.0 * (-loss(limit_percent) * (storage_days / @life_days)).exp()
  allowed = 100.0 - limit_percent
  excess = 100.0 - sample.percent_left - predicted
  wide_margin = wide_margin_share * max(predicted, allowed)
  narrow_margin = max(narrow_margin_share * predicted, min_narrow_margin)
  excess > wide_margin or excess > narrow_margin
}

fn grade_of(curve: Curve, r_squared: F64, samples: [Sample]) -> Grade {
  claim if result is :contradicted(oven) {
    any sample in samples { sample.oven == oven and curve.is_contradicted_by(sample) }
  }

  claim every sample in samples {
    if curve.is_contradicted_by(sample) { result is :contradicted(oven) and oven <= sample.oven }
  }

  against = samples.filter(sample => curve.is_contradicted_by(sample))
  if against.map(sample => sample.oven).min() is some(coolest) { return :contradicted(coolest) }
  has_evidence = samples.size >= min_results and has_clear_losses(samples)
  if has_evidence and r_squared >= min_r_squared { :good } else { :weak }
}

fn samples_to_fit(samples: [Sample]) -> List<Sample> {
  // A result is left out only if it repeats the starting level.
  claim result.count(sample => sample.percent_left != 100.0)
    == samples.count(sample => sample.percent_left != 100.0)
  claim ovens_5_apart_lost_2_percent(result) == ovens_5_apart_lost_2_percent(samples)

  samples.filter(sample => sample.days > 0.0)
}

pub fn fit(study: Study) -> Fit {
  claim if succeeds { result.life_days > 0.0 and result.life_days.is_finite() }

  // If any result after day 0 contradicts the fit, its grade names the coolest oven that has one.
  claim if succeeds {
    curve = Curve { study, energy: result.energy, life_days: result.life_days }
    every sample in study.samples {
      if sample.days > 0.0 and curve.is_contradicted_by(sample) {
        result.grade is :contradicted(oven) and oven <= sample.oven
      }
    }
  }

  // No oven is named without such a result.
  claim if succeeds and result.grade is :contradicted(oven) {
    curve = Curve { study, energy: result.energy, life_days: result.life_days }
    any sample in study.samples {
      sample.days > 0.0 and sample.oven == oven and curve.is_contradicted_by(sample)
    }
  }

  // Any other fit is good exactly if its R² is 0.95 or more, it has three results after day 0, and
  // two ovens that are 5 degrees apart each saw a loss of 2%.
  claim if succeeds and result.grade is not :contradicted(_) {
    (result.grade is :good)
      == (result.r_squared >= 0.95
        and study.samples.count(sample => sample.days > 0.0) >= 3
        and ovens_5_apart_lost_2_percent(study.samples))
  }

  // A result from day 0 doesn't count as an oven test.
  claim if succeeds {
    (any sample in study.samples { sample.days > 0.0 and sample.oven == result.hottest_oven })
      and every sample in study.samples {
        if sample.days > 0.0 { sample.oven <= result.hottest_oven }
      }
  }

  // The harm: with no loss in a cooler oven, nothing says how long it would last in the cool.
  claim if succeeds {
    any sample in study.samples {
      sample.oven < result.hottest_oven and sample.percent_left < 100.0
    }
  }

  samples = samples_to_fit(study.samples)
  if not has_two_ovens(samples) { fail FitProblem.too_few_ovens }

  regression = Regression.of(samples, study.storage)
  energy = regression.best_energy()
  var speeds = List.filled(regression.ovens.size, [0.0])
  line = regression.lines([energy], edit speeds)
  life_days = loss(study.limit_percent) / line.daily_loss[0]
  if not (life_days > 0.0 and life_days.is_finite()) { fail FitProblem.no_fading }
  if energy < min_fitted_energy { fail FitProblem.not_faster_in_heat }

  hottest_oven = samples.map(sample => sample.oven).max() else panic("there are two ovens")
  if not has_loss_below(samples, hottest_oven) { fail FitProblem.too_steep }
  if energy > max_fitted_energy { fail FitProblem.too_steep }
  if not regression.rules_out_max_energy(line.squared_error[0]) { fail FitProblem.too_steep }

  r_squared = 1.0 - line.squared_error[0] / regression.squared_losses()
  Fit {
    energy,
    life_days,
    r_squared,
    hottest_oven,
    grade: grade_of(Curve { study, energy, life_days }, r_squared, samples),
  }
}
