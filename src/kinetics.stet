// Fits how quickly a quality fades with heat.
//
// A quality loses the same share of what's left each day (first-order decay), at a rate that
// follows Arrhenius's law. Both constants are fitted to all the samples at once. Fitting each oven
// first would let a cool oven, whose small loss is mostly noise, tilt the whole curve.
import ./units { Temperature, celsius }

pub const gas_constant = 0.008_314_462_618  // kJ per mole and kelvin
pub const zero_celsius = 273.15             // kelvin

// An activation energy in kJ/mol. Those of real products lie between about 40 and 150.
const max_energy = 300
pub type Energy = F64 where 0.0 <= it <= 300.0

// A fit that explains less of the loss than this, or rests on smaller losses, isn't trusted.
const min_r_squared = 0.95
const clear_loss_percent = 2.0

// What was left of a quality after some days in an oven, if it had 100 percent at the start.
pub type Sample { oven: Temperature, days: F64, percent_left: F64 }
  claim @days > 0.0 or @percent_left == 100.0

// Returns none for a result that contradicts the starting level.
pub fn Sample.of(oven: Temperature, days: F64, percent_left: F64) -> Sample? {
  if days > 0.0 or percent_left == 100.0 { Sample { oven, days, percent_left } } else { none }
}

pub data Fit {
  energy: Energy,
  life_days: F64,  // in storage, until the quality is down to its limit
  r_squared: F64,
  hottest_oven: Temperature,
  is_weak: Bool,
}

pub table FitProblem | message: Str {
  too_few_ovens      | "needs results after day 0 from at least two oven temperatures"
  no_fading          | "doesn't fade in the oven tests"
  not_faster_in_heat | "doesn't fade faster in the hotter ovens"
  too_steep          | "fades too little in the cooler ovens to tell how heat affects it"
}

// Returns how many days at `from_c` degrees one day at `to_c` is worth.
pub fn acceleration(energy: F64, from_c: F64, to_c: F64) -> F64 {
  (energy / gas_constant * (1.0 / (from_c + zero_celsius) - 1.0 / (to_c + zero_celsius))).exp()
}

// The least-squares line through the origin, of a sample's loss against its days of storage.
data Line { daily_loss: F64, squared_error: F64 }

fn loss(percent_left: F64) -> F64 { (100.0 / percent_left).ln() }

fn best_line(samples: [Sample], storage: Temperature, energy: F64) -> Line {
  points = samples.map(sample => {
    speed = acceleration(energy, celsius(storage), celsius(sample.oven))
    (sample.days * speed, loss(sample.percent_left))
  })

  daily_loss = points.sum(((x, y)) => x * y) / points.sum(((x, _)) => x * x)
  Line { daily_loss, squared_error: points.sum(((x, y)) => (y - daily_loss * x).powi(2)) }
}

// The error can have several dips, so this tries every whole number before it narrows in on one.
fn best_energy(samples: [Sample], storage: Temperature) -> F64 {
  errors = List.filled_by(max_energy + 1, n => best_line(samples, storage, F64(n)).squared_error)
  nearest = errors.find_min_by(error => error) else panic("there's an error for each energy")
  var low = F64(nearest) - 1.0, high = F64(nearest) + 1.0
  for _ in 0..60 {
    third = (high - low) / 3.0
    left = best_line(samples, storage, low + third)
    right = best_line(samples, storage, high - third)
    if left.squared_error < right.squared_error { high -= third } else { low += third }
  }

  (low + high) / 2.0
}

fn count_ovens(samples: [Sample]) -> Int { Set.of(samples.map(sample => sample.oven)).size }

fn samples_to_fit(samples: [Sample]) -> List<Sample> {
  // A result is left out only if it repeats the starting level.
  claim result.count(sample => sample.percent_left != 100.0)
    == samples.count(sample => sample.percent_left != 100.0)

  samples.filter(sample => sample.days > 0.0)
}

pub fn fit(all_samples: [Sample], storage: Temperature, limit_percent: F64) -> Fit {
  samples = samples_to_fit(all_samples)
  if count_ovens(samples) < 2 { fail FitProblem.too_few_ovens }

  energy = best_energy(samples, storage)
  line = best_line(samples, storage, energy)
  life_days = loss(limit_percent) / line.daily_loss
  if not (life_days > 0.0 and life_days.is_finite()) { fail FitProblem.no_fading }
  if energy < 1.0 { fail FitProblem.not_faster_in_heat }
  if energy > F64(max_energy - 1) { fail FitProblem.too_steep }

  r_squared = 1.0 - line.squared_error / samples.sum(sample => loss(sample.percent_left).powi(2))
  clear_losses = samples.filter(sample => sample.percent_left <= 100.0 - clear_loss_percent)
  Fit {
    energy,
    life_days,
    r_squared,
    hottest_oven: samples.map(sample => sample.oven).max() else panic("there are two ovens"),
    is_weak: not (r_squared >= min_r_squared and count_ovens(clear_losses) >= 2),
  }
}
