// Fits the completed runs by least squares, with one coefficient for each blend that they measure.
import ./combination { FactorCount }
import ./matrix { Matrix, dot }
import ./mixing { Blend }
import ./rounding
import ./sheet { Observation, trials }

// The first blend is the average's. `covariance` is that of the coefficients, if a run's noise has
// a variance of 1. `spare_runs` are those beyond the one that each coefficient uses up, and
// `scatter` is the standard deviation of the results around the fit, if there are any. `leveled`
// has each result less its batch's shift. Figures that differ by less than `tolerance` are equal.
pub data Fit {
  blends: List<Blend>,
  coefficients: List<F64>,
  covariance: Matrix,
  spare_runs: Int,
  scatter: F64,
  leveled: List<Observation>,
  tolerance: F64,
}

// Each stands for the result in the same place, and those of the first batch are as they were
// typed.
pub spec fn are_leveled(leveled: [Observation], observations: [Observation]) -> Bool {
  leveled.size == observations.size and every at, seen in observations {
    identical(leveled[at], Observation { ..seen, value: leveled[at].value })
      and if seen.batch == observations[0].batch { identical(leveled[at], seen) }
  }
}

pub fn fit(factor_count: FactorCount, observations: [Observation]) -> Fit? {
  claim (result is none) == observations.is_empty()
  claim if result is some(fitted) {
    identical(fitted.blends, mixing.blends(factor_count, trials(observations)))
      and are_leveled(fitted.leveled, observations)
  }

  // Measuring from each batch's first result keeps the digits of small changes in a large number,
  // and beside a large shift.
  origin = (try observations.first()).value
  values =
    observations.map(seen => rounding.difference(seen.value, first_in(observations, seen.batch)))
  tolerance = rounding.tolerance(observations, values)

  runs = trials(observations)
  blends = mixing.blends(factor_count, runs)
  columns = blends.map(blend => runs.map(run => F64(blend.lead.weight_in(run))))
  covariance = matrix.inverse(columns.map(column => matrix.times(columns, column)))
  var coefficients = matrix.times(covariance, matrix.times(columns, values))

  spare_runs = observations.size - blends.size
  scatter = scatter_around(columns, coefficients, values, spare_runs)
  leveled = List.filled_by(observations.size, at => {
    seen = observations[at]
    if seen.batch == observations[0].batch { return seen }
    row = blends.find_where(blend => blend.lead == :shift(seen.batch)) else panic("it has no shift")
    Observation { ..seen, value: origin + (values[at] - 2.0 * coefficients[row]) }
  })

  // The average and the shifts now get back what the results were measured from.
  coefficients[0] += origin
  for at, blend in blends {
    if blend.lead is :shift(batch) {
      coefficients[at] += rounding.difference(first_in(observations, batch), origin) / 2.0
    }
  }

  Fit {
    blends,
    coefficients: coefficients.map(size => rounding.zero_if_within(size, tolerance)),
    covariance,
    spare_runs,
    scatter: rounding.zero_if_within(scatter, tolerance),
    leveled,
    tolerance,
  }
}

fn first_in(observations: [Observation], batch: Int) -> F64 {
  observations.first_where(seen => seen.batch == batch)?.value else panic("the batch has no result")
}

fn scatter_around(
  columns: [List<F64>],
  coefficients: [F64],
  values: [F64],
  spare_runs: Int,
) -> F64 {
  if spare_runs == 0 { return 0.0 }
  var residuals = values.list()
  for at, column in columns { matrix.subtract(edit residuals, coefficients[at], column) }

  (dot(residuals, residuals) / F64(spare_runs)).sqrt()
}

// A coefficient's standard error, if a run's noise has a standard deviation of 1.
pub fn Fit.unit_error(self, at: Size) -> F64 { @covariance[at][at].sqrt() }
