// Fits the completed runs by least squares, with one coefficient for each blend that they measure.
import ./combination { FactorCount }
import ./least_squares
import ./matrix { Matrix }
import ./mixing { Blend }
import ./rounding
import ./sheet { Observation, trials }

// The first blend is the average's. `covariance` is that of the coefficients, if a run's noise has
// a variance of 1. `spare_runs` are those beyond the one that each coefficient uses up, and
// `scatter` is the standard deviation of the results around the fit, if there are any. `leveled`
// has each result less its batch's shift. Figures that differ by less than `tolerance` are equal.
pub data Fit {
  blends: List<Blend>,
  coefficients: List<F64>,
  covariance: Matrix,
  spare_runs: Int,
  scatter: F64,
  leveled: List<Observation>,
  tolerance: F64,
}

// Each stands for the result in the same place, and those of the first batch are as they were
// typed.
pub spec fn are_leveled(leveled: [Observation], observations: [Observation]) -> Bool {
  leveled.size == observations.size and every at, seen in observations {
    identical(leveled[at], Observation { ..seen, value: leveled[at].value })
      and if seen.batch == observations[0].batch { identical(leveled[at], seen) }
  }
}

pub fn fit(factor_count: FactorCount, observations: [Observation]) -> Fit? {
  claim (result is none) == observations.is_empty()
  claim if result is some(fitted) {
    identical(fitted.blends, mixing.blends(factor_count, trials(observations)))
      and are_leveled(fitted.leveled, observations)
  }

  if observations.is_empty() { return none }
  runs = trials(observations)
  blends = mixing.blends(factor_count, runs)
  columns = blends.map(blend => runs.map(run => F64(blend.lead.weight_in(run))))

  differences = from_origins(observations)
  solution = least_squares.solve(columns, differences)
  tolerance = rounding.tolerance(observations, differences)
  coefficients = with_origins(solution.amounts, blends, observations)
  Fit {
    blends,
    coefficients: coefficients.map(size => rounding.zero_if_within(size, tolerance)),
    covariance: solution.covariance,
    spare_runs: solution.spare_values,
    scatter: rounding.zero_if_within(solution.scatter, tolerance),
    leveled: less_shifts(observations, differences, blends, solution.amounts),
    tolerance,
  }
}

// A batch's origin is its first result.
fn origin_of(batch: Int, observations: [Observation]) -> F64 {
  observations.first_where(seen => seen.batch == batch)?.value else panic("the batch has no result")
}

// What's solved for is each result's difference from its batch's origin. That keeps the digits of
// small changes in a large number, and beside a large shift.
fn from_origins(observations: [Observation]) -> List<F64> {
  observations.map(seen => rounding.difference(seen.value, origin_of(seen.batch, observations)))
}

// Turns the `amounts` that fit the differences into the coefficients that fit the results. The
// origins only bear on the average and the shifts, and a shift is twice its coefficient.
fn with_origins(amounts: [F64], blends: [Blend], observations: [Observation]) -> List<F64> {
  first = observations[0].value
  List.filled_by(blends.size, at => match blends[at].lead {
    :average => amounts[at] + first
    :shift(batch) => amounts[at] + rounding.difference(origin_of(batch, observations), first) / 2.0
    :single(_) | :pair(_, _) => amounts[at]
  })
}

// Each result less its batch's shift. This goes by the `differences` and the `amounts` that fit
// them, since taking a large shift off the result itself would lose its last digits.
fn less_shifts(
  observations: [Observation],
  differences: [F64],
  blends: [Blend],
  amounts: [F64],
) -> List<Observation> {
  first = observations[0]
  List.filled_by(observations.size, at => {
    seen = observations[at]
    if seen.batch == first.batch { return seen }
    row = blends.find_where(blend => blend.lead == :shift(seen.batch)) else panic("it has no shift")
    Observation { ..seen, value: first.value + (differences[at] - 2.0 * amounts[row]) }
  })
}

// A coefficient's standard error, if a run's noise has a standard deviation of 1.
pub fn Fit.unit_error(self, at: Size) -> F64 { @covariance[at][at].sqrt() }
