// Estimates how much a result would vary if its run were simply done again.
import ./fit { Fit }
import ./student

// With fewer spare runs than this, their scatter is too unsure a guide to use by itself.
const enough_spare_runs = 3

// Lenth's method needs about this many effects, so that the middle one is likely to be noise.
const enough_for_lenth = 7

pub type Source = spare_runs(Int) | small_effects

// `deviation` is one run's standard deviation, and `reach` is how many standard errors noise stays
// within, 19 times out of 20.
pub data Noise { deviation: F64, reach: F64, source: Source }

// Results that fit exactly say nothing of noise, since rounding may have hidden it.
pub type NoiseEstimate = known(Noise) | too_few_runs | exact_fit

pub fn estimate(fit: Fit) -> NoiseEstimate {
  contrasts = contrasts_of(fit)
  if fit.spare_runs < enough_spare_runs and contrasts.size >= enough_for_lenth {
    deviation = pseudo_standard_error(contrasts, fit.tolerance)
    if deviation > 0.0 {
      return known(deviation, F64(contrasts.size) / 3.0, :small_effects)
    }

    if fit.scatter == 0.0 { return :exact_fit }
  }

  if fit.spare_runs == 0 { return :too_few_runs }
  if fit.scatter == 0.0 { return :exact_fit }
  known(fit.scatter, F64(fit.spare_runs), :spare_runs(fit.spare_runs))
}

fn known(deviation: F64, freedom: F64, source: Source) -> NoiseEstimate {
  :known(Noise { deviation, reach: student.critical_value(freedom), source })
}

// The size of each effect, scaled to have a single run's noise, and one more for each spare run.
// A shift says nothing of noise.
fn contrasts_of(fit: Fit) -> List<F64> {
  var contrasts = List.filled(fit.spare_runs, fit.scatter)
  for at in 1..fit.coefficients.size {
    if fit.blends[at].lead is :shift(_) { continue }
    contrasts.push(fit.coefficients[at].abs() / fit.unit_error(at))
  }

  contrasts
}

// From R. V. Lenth, "Quick and easy analysis of unreplicated factorials" (1989). Only sizes
// strictly below the cutoff are kept, and one that's within `tolerance` of it is really at it.
fn pseudo_standard_error(sizes: [F64], tolerance: F64) -> F64 {
  first_guess = 1.5 * median(sizes)
  if first_guess <= tolerance { return 0.0 }
  1.5 * median(sizes.filter(size => size < 2.5 * first_guess - tolerance))
}

fn median(values: [F64]) -> F64 {
  sorted = values.sorted()
  (sorted[(sorted.size - 1) / 2] + sorted[sorted.size / 2]) / 2.0
}

// How far noise could move something whose standard error is `unit_error` for a noise of 1.
pub fn NoiseEstimate.margin(self, unit_error: F64) -> F64? {
  :known(noise) = self else return none
  noise.reach * noise.deviation * unit_error
}
