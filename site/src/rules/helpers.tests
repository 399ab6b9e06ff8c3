import ./analysis { Analysis }
import ./combination { Combination, FactorCount }
import ./matrix
import ./sheet { Observation, Results }
import ./term { all_terms }

// Pairs results with the runs of a full design in the textbooks' order: (1), a, b, ab, c and so on.
pub fn in_standard_order(values: [F64]) -> List<Observation> {
  List.filled_by(values.size, at => {
    Observation { combination: Combination { highs: u8(at) }, batch: 1, value: values[at] }
  })
}

// The filtration rates in example 6.2 of Montgomery's Design and Analysis of Experiments.
pub fn filtration() -> List<Observation> {
  rates = [45, 71, 48, 65, 68, 60, 80, 65, 43, 100, 45, 104, 75, 86, 70, 96]
  in_standard_order(rates.map(rate => F64(rate)))
}

// The half of those runs with D = ABC, which is the book's example 8.1.
pub fn half_of_filtration() -> List<Observation> {
  filtration().filter(seen => seen.combination.highs.count_ones() % 2 == 0)
}

pub fn analyzed(factor_count: FactorCount, observations: [Observation]) -> Analysis {
  has_several_batches = observations.any(seen => seen.batch > 1)
  analysis.analyze(Results { factor_count, observations, has_several_batches })
    else panic("there are no results")
}

// Results without noise, for effects of these sizes in the order of `all_terms`.
pub fn made_up(factor_count: FactorCount, runs: [Combination], sizes: [F64]) -> List<Observation> {
  runs.map(run => {
    signs = all_terms(factor_count).map(term => F64(term.sign_in(run)))
    Observation { combination: run, batch: 1, value: matrix.dot(signs, sizes) / 2.0 }
  })
}

// The same results in batches, with a new one at each of `starts`, and each batch's amount added.
pub fn shifted(observations: [Observation], starts: [u8], amounts: [i8]) -> List<Observation> {
  List.filled_by(observations.size, at => {
    before = starts.count(start => Int(start) % observations.size <= at)
    seen = observations[at]
    Observation { ..seen, batch: before + 1, value: seen.value + F64(amounts[before]) }
  })
}
