// Predicts the result at any point between the lows and the highs, and says what that leans on.
// It's always for the first batch that has a result.
import ./analysis { Analysis }
import ./combination { Combination, FactorCount, Trial, all_combinations }
import ./matrix { dot }
import ./mixing { Blend, Part, are_twins }
import ./sheet { trials }
import ./term { Term, all_terms }

const negligible = 1e-9

// What the prediction would be if the whole of a mixed effect belonged to `term`.
pub data Reading { term: Term, value: F64 }

// A mixed effect whose twins fit the completed runs equally well, but disagree about this point.
pub data Doubt { readings: List<Reading> }

// `margin` allows for noise, both in the estimates and in a new run. `least` and `most` are as far
// as the doubts could take `value`. It also takes the effects in `assumed_absent` to be zero, which
// the completed runs can't confirm.
pub data Prediction {
  value: F64,
  margin: F64?,
  least: F64,
  most: F64,
  doubts: List<Doubt>,
  assumed_absent: List<Term>,
}

// Whether the completed runs decide it, however their mixed effects are shared out.
pub fn Prediction.is_settled(self) -> Bool { @doubts.is_empty() and @assumed_absent.is_empty() }

// `twins` has each blend's lead and the parts that are its twins. `strays` has every other effect,
// with its weight in each blend.
pub type Predictor { analysis: Analysis, twins: List<List<Part>>, strays: List<(Term, List<F64>)> }

pub fn Predictor.new(factor_count: FactorCount, analysis: Analysis) -> Predictor {
  runs = trials(analysis.observations)
  blends = analysis.fit.blends
  twins = blends.map(blend => twins_in(blend, runs))
  strays = all_terms(factor_count)
    .filter(term => not twins.any(parts => parts.any(part => part.term == term)))
    .map(term => (term, blends.map(blend => blend.weight_of(term))))

  Predictor { analysis, twins, strays }
}

// It makes no sense to credit the whole average to a factor, so the average has no twins here. Nor
// has a shift, which gets the credit for its whole row.
fn twins_in(blend: Blend, runs: [Trial]) -> List<Part> {
  if not blend.lead.is_effect() { return blend.parts[..1].list() }
  blend.parts.filter(part => are_twins(blend.lead, part.term, runs))
}

// `point` has a number for each factor, from -1 for its low to 1 for its high.
pub fn Predictor.at(self, point: [F64]) -> Prediction {
  fit = @analysis.fit
  shares = @twins.map(twins => share_at(twins, point))
  value = dot(shares, fit.coefficients)
  doubts = @doubts_at(point, shares, value)
  Prediction {
    value,
    margin: @analysis.noise.margin(
      (1.0 + dot(shares, matrix.times(fit.covariance, shares))).sqrt()
    ),
    least: value + doubts.sum(doubt => (doubt.values().min() else value) - value),
    most: value + doubts.sum(doubt => (doubt.values().max() else value) - value),
    doubts,
    assumed_absent: @strays
      .filter(((term, weights)) => (term.value_at(point) - dot(weights, shares)).abs() > negligible)
      .map(((term, _)) => term),
  }
}

fn Doubt.values(self) -> List<F64> { @readings.map(reading => reading.value) }

// How much of a blend's coefficient applies at a point. A single factor is a likelier cause than a
// pair, so the credit goes to the simplest twins, in equal shares.
fn share_at(twins: [Part], point: [F64]) -> F64 {
  simplest = twins.filter(part => part.term.factors().size == twins[0].term.factors().size)
  simplest.sum(part => share_if_all(part, point)) / F64(simplest.size)
}

fn share_if_all(part: Part, point: [F64]) -> F64 { part.weight * part.term.value_at(point) }

fn Predictor.doubts_at(self, point: [F64], shares: [F64], value: F64) -> List<Doubt> {
  var doubts = List<Doubt>()
  for at, twins in @twins {
    if twins.all(part => share_if_all(part, point).is_near(shares[at], negligible)) { continue }
    coefficient = @analysis.fit.coefficients[at]
    readings = twins.map(part => {
      Reading {
        term: part.term,
        value: value + coefficient * (share_if_all(part, point) - shares[at]),
      }
    })

    doubts.push(Doubt { readings })
  }

  doubts.sorted_by(doubt => (doubt.values().min() else value) - (doubt.values().max() else value))
}

pub fn corner(factor_count: FactorCount, combination: Combination) -> List<F64> {
  List.filled_by(factor_count, factor => if combination.is_high(factor) { 1.0 } else { -1.0 })
}

pub data Candidate { combination: Combination, prediction: Prediction, is_tried: Bool }

// Every combination of lows and highs, from the lowest prediction to the highest.
pub fn Predictor.ranking(self, factor_count: FactorCount) -> List<Candidate> {
  candidates = all_combinations(factor_count).map(combination => {
    Candidate {
      combination,
      prediction: @at(corner(factor_count, combination)),
      is_tried: @analysis.observations.any(seen => seen.combination == combination),
    }
  })

  candidates.sorted_by(candidate => candidate.prediction.value)
}
