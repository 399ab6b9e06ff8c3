// Turns the completed runs into effects, and says which of them stand out from noise.
import ./fit { Fit }
import ./mixing { Blend }
import ./noise { NoiseEstimate }
import ./numbers { Precision }
import ./rounding
import ./sheet { Observation, Results, trials }
import ./term { Term, terms_for }

// `size` is the change in the result as the blend goes from low to high, and `margin` is the most
// that noise alone would be likely to make it. A shift's row has the same figures, for the change
// from the first batch to its own.
pub data Effect { blend: Blend, size: F64, margin: F64? }

// The figure is the one that was fitted for this row.
pub spec fn Effect.is_from(self, fitted: Fit) -> Bool {
  any at, coefficient in fitted.coefficients {
    identical(fitted.blends.get(at), some(@blend)) and identical(@size, 2.0 * coefficient)
  }
}

pub type Verdict = stands_out | within_noise | unjudged

pub fn Effect.verdict(self) -> Verdict {
  margin = @margin else return :unjudged
  if @size.abs() > margin { :stands_out } else { :within_noise }
}

// The effects are in order of size, with the largest first. The shifts are in run order.
// `lowest` and `highest` are of the results less their shifts. `has_several_batches` is the
// sheet's, so it's true even while only one batch has results.
pub data Analysis {
  observations: List<Observation>,
  has_several_batches: Bool,
  fit: Fit,
  noise: NoiseEstimate,
  shifts: List<Effect>,
  effects: List<Effect>,
  lowest: F64,
  highest: F64,
}

// The rows that the page shows: the average's, each shift's and each effect's.
pub spec fn Analysis.rows(self) -> [Blend] {
  @fit.blends.first_items(1)
    + @shifts.map(shift => shift.blend)
    + @effects.map(effect => effect.blend)
}

pub fn analyze(results: Results) -> Analysis? {
  spec factor_count = results.factor_count
  spec observations = results.observations
  spec runs = trials(observations)
  claim (result is none) == observations.is_empty()
  claim if result is some(found) {
    mixing.report_truly(found.rows(), terms_for(factor_count, runs), runs)
      and is_permutation(found.rows(), mixing.blends(factor_count, runs))
      and found.rows()[0].lead == Term.average
      and identical(found.observations, observations)
      and fit.are_leveled(found.fit.leveled, observations)
      and (every shift in found.shifts { shift.is_from(found.fit) })
      and every effect in found.effects { effect.is_from(found.fit) }
  }

  // The fit has the same rows, in the order that they were found.
  claim if result is some(found) {
    identical(found.fit.blends, mixing.blends(factor_count, runs))
      and mixing.report_truly(found.fit.blends, terms_for(factor_count, runs), runs)
  }

  // A shift is never counted among the effects, or hidden in one's row.
  claim if result is some(found) {
    every effect in found.effects {
      every part in effect.blend.parts { part.term is not :shift(_) }
    }
  }

  fitted = try fit.fit(results.factor_count, results.observations)
  estimate = noise.estimate(fitted)
  (shifts, effects) = shifts_and_effects(rows_of(fitted, estimate))
  spec rows =
    fitted.blends.first_items(1) + shifts.map(it => it.blend) + effects.map(it => it.blend)
  prove is_permutation(rows, fitted.blends)
  proof mixing.any_order_reports_truly(fitted.blends, rows, terms_for(factor_count, runs), runs)

  values = fitted.leveled.map(seen => seen.value)
  Analysis {
    observations: results.observations,
    has_several_batches: results.has_several_batches,
    fit: fitted,
    noise: estimate,
    shifts,
    effects,
    lowest: try values.min(),
    highest: try values.max(),
  }
}

// Low is -1 and high is 1, so an effect is twice its coefficient.
fn rows_of(fitted: Fit, estimate: NoiseEstimate) -> List<Effect> {
  proved require not fitted.blends.is_empty()
  claim identical(result.map(effect => effect.blend), fitted.blends[1..].list())
  claim every effect in result { effect.is_from(fitted) }

  var effects = List<Effect>()
  for at in 1..fitted.blends.size {
    effects.push(Effect {
      blend: fitted.blends[at],
      size: 2.0 * fitted.coefficients[at],
      margin: estimate.margin(2.0 * fitted.unit_error(at)),
    })
  }

  effects
}

fn shifts_and_effects(rows: [Effect]) -> (List<Effect>, List<Effect>) {
  claim is_permutation(result.0 + result.1, rows)
  claim every effect in result.1 { effect.blend.lead.is_effect() }

  shifts = rows.filter(row => not row.blend.lead.is_effect())
  effects = rows.filter(row => row.blend.lead.is_effect())
  (shifts, effects.sorted_by(effect => -effect.size.abs()))
}

// Whether any shift was fitted. That takes results in two batches, so it can be false while
// `has_several_batches` is true.
pub fn Analysis.has_shifts(self) -> Bool { not @shifts.is_empty() }

// The shifts are measured from this batch.
pub fn Analysis.first_batch(self) -> Int { @observations[0].batch }

pub fn Analysis.standing_out(self) -> List<Effect> {
  @effects.filter(effect => effect.verdict() is :stands_out)
}

// If noise is judged from the smaller effects, none stands out when none is large, and also when
// most are.
pub fn Analysis.is_inconclusive(self) -> Bool {
  :known(found) = @noise else return false
  found.source is :small_effects and @standing_out().is_empty()
}

pub fn Analysis.headline(self) -> Text {
  if @effects.is_empty() {
    place = if @has_several_batches { " in one batch" } else { "" }
    return "It takes two different runs{place} to see an effect"
  }

  if @noise is not :known(_) { return "These effects can't be compared with noise yet" }
  if @is_inconclusive() { return "These runs can't tell effects from noise" }
  standouts = @standing_out()
  mixed = standouts.count(effect => effect.blend.is_mixed())
  match (standouts.size, mixed) {
    (0, _) => "Nothing stands out from the noise"
    (1, 0) => "1 effect stands out from the noise"
    (1, _) => "1 effect stands out, but it's mixed"
    (count, 0) => "{count} effects stand out from the noise"
    (count, 1) => "{count} effects stand out, and 1 of them is mixed"
    (count, _) if mixed == count => "{count} effects stand out, but each is mixed"
    (count, _) => "{count} effects stand out, and {mixed} of them are mixed"
  }
}

// Every figure is written to suit the spread of the results, with more places if that's what it
// takes to show two digits of the noise.
pub fn Analysis.precision(self) -> Precision {
  spread = if @highest > @lowest { rounding.difference(@highest, @lowest) } else { @highest }
  size = if @noise is :known(found) { min(spread, 10.0 * found.deviation) } else { spread }
  numbers.precision_for(rounding.nudged_up(size))
}
