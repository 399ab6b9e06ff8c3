// The effects that the worksheet looks for. Those of three or more factors at once are taken to be
// too small to matter, as is usual in a screening experiment.
import ./combination { Combination, Factor, FactorCount, letter }

pub type Term = average | single(Factor) | pair(Factor, Factor)

// A pair is always written with its earlier factor first.
pub spec fn Term.is_among(self, factor_count: FactorCount) -> Bool {
  match self {
    :average => true
    :single(factor) => factor < factor_count
    :pair(first, second) => first < second < factor_count
  }
}

// The simplest come first.
pub fn all_terms(factor_count: FactorCount) -> List<Term> {
  claim every term: Term { result.has(term) == term.is_among(factor_count) }
  claim result.all_distinct(term => term) and result.first() == Term.average

  var terms: List<Term> = [:average]
  for factor in 0..factor_count { terms.push(:single(factor)) }
  for first in 0..factor_count {
    for second in first + 1..factor_count { terms.push(:pair(first, second)) }
  }

  terms
}

pub fn Term.factors(self) -> List<Factor> {
  match self {
    :average => []
    :single(factor) => [factor]
    :pair(first, second) => [first, second]
  }
}

// A factor's level in a run, as the textbooks write it.
pub spec fn coded(run: Combination, factor: Factor) -> Int {
  if run.is_high(factor) { 1 } else { -1 }
}

// Whether the term adds to a run's result or takes from it. A pair adds if its factors are alike.
pub fn Term.sign_in(self, run: Combination) -> Int {
  claim result == 1 or result == -1
  claim result == match self {
    :average => 1
    :single(factor) => coded(run, factor)
    :pair(first, second) => coded(run, first) * coded(run, second)
  }

  adds = match self {
    :average => true
    :single(factor) => run.is_high(factor)
    :pair(first, second) => run.is_high(first) == run.is_high(second)
  }

  if adds { 1 } else { -1 }
}

// The same for a point between the corners, where each factor is from -1 to 1.
pub fn Term.value_at(self, point: [F64]) -> F64 {
  match self {
    :average => 1.0
    :single(factor) => point[factor]
    :pair(first, second) => point[first] * point[second]
  }
}

pub fn Term.letters(self) -> Text {
  if self is :average { "average" } else { @factors().map(factor => "{letter(factor)}").join("") }
}

expect all_terms(3).map(term => term.letters()).join(" ") == "average A B C AB AC BC"
