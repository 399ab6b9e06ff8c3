// What a result is made of: the average, its batch's shift, and the effects that the worksheet
// looks for. Those of three or more factors at once are taken to be too small to matter, as is
// usual in a screening experiment.
import ./combination { Combination, Factor, FactorCount, Trial }

pub type Term = average | shift(batch: Int) | single(Factor) | pair(Factor, Factor)

pub fn Term.is_effect(self) -> Bool { self is :single(_) | :pair(_, _) }

// A pair is always written with its earlier factor first.
pub spec fn Term.is_among(self, factor_count: FactorCount) -> Bool {
  match self {
    :average => true
    :shift(_) => false
    :single(factor) => factor < factor_count
    :pair(first, second) => first < second < factor_count
  }
}

// The average and every effect. The simplest come first.
pub fn all_terms(factor_count: FactorCount) -> List<Term> {
  claim every term: Term { result.has(term) == term.is_among(factor_count) }
  claim result.all_distinct(term => term) and result.first() == Term.average

  var terms: List<Term> = [:average]
  for factor in 0..factor_count { terms.push(:single(factor)) }
  for first in 0..factor_count {
    for second in first + 1..factor_count { terms.push(:pair(first, second)) }
  }

  terms
}

// Those, and a shift for each batch of the runs but the first. The shifts come before the effects,
// so that a shift leads any row that it's in.
pub fn terms_for(factor_count: FactorCount, runs: [Trial]) -> List<Term> {
  claim every term: Term {
    result.has(term) == (term.is_among(factor_count) or term.is_shift_in(runs))
  }

  claim result.all_distinct(term => term) and result.first() == Term.average
  claim every at, term in result {
    if term.is_effect() {
      every later in result[at..] { later.is_effect() }
    }
  }

  var terms: List<Term> = [:average]
  for run in runs {
    shift = Term.shift(run.batch)
    if run.batch != runs[0].batch and not terms.has(shift) { terms.push(shift) }
  }

  terms + all_terms(factor_count)[1..]
}

pub spec fn Term.is_shift_in(self, runs: [Trial]) -> Bool {
  any run in runs { self == Term.shift(run.batch) and run.batch != runs[0].batch }
}

pub fn Term.factors(self) -> List<Factor> {
  match self {
    :average | :shift(_) => []
    :single(factor) => [factor]
    :pair(first, second) => [first, second]
  }
}

// A factor's level in a run, as the textbooks write it.
pub spec fn coded(run: Combination, factor: Factor) -> Int {
  if run.is_high(factor) { 1 } else { -1 }
}

// Whether the term adds to a run's result or takes from it. A pair adds if its factors are alike.
// A combination says nothing of its batch, so a shift does neither.
pub fn Term.sign_in(self, run: Combination) -> Int {
  claim self is :shift(_) or result == 1 or result == -1
  claim result == match self {
    :average => 1
    :shift(_) => 0
    :single(factor) => coded(run, factor)
    :pair(first, second) => coded(run, first) * coded(run, second)
  }

  adds = match self {
    :average => true
    :shift(_) => return 0
    :single(factor) => run.is_high(factor)
    :pair(first, second) => run.is_high(first) == run.is_high(second)
  }

  if adds { 1 } else { -1 }
}

// How many times a run's result has the term's coefficient in it. An effect takes a step of 2 from
// low to high, so a shift does too, and their weights can then be compared.
pub fn Term.weight_in(self, run: Trial) -> Int {
  claim if self is :shift(batch) {
    result == 2 * Int(run.batch == batch)
  } else {
    result == @sign_in(run.combination)
  }

  match self {
    :shift(batch) => if run.batch == batch { 2 } else { 0 }
    else => @sign_in(run.combination)
  }
}

// The same for a point in the first batch, where each factor is from -1 to 1.
pub fn Term.value_at(self, point: [F64]) -> F64 {
  match self {
    :average => 1.0
    :shift(_) => 0.0
    :single(factor) => point[factor]
    :pair(first, second) => point[first] * point[second]
  }
}
