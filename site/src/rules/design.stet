// Lays out the runs of a two-level experiment, so that every factor is high in half of them.
//
// A design grows from a single run by folding: each fold adds a copy of the runs so far, with some
// factors flipped. That balances the factors that it flips, and keeps the balance of the rest.
import json { Json }
import random
import ./combination { Combination, Factor, FactorCount, all_high, has_factor }

pub table Budget | runs: Int {
  four           | 4
  eight          | 8
  sixteen        | 16
  thirty_two     | 32
  sixty_four     | 64
}

pub Budget is Json

// The average takes one run to find, and each factor takes another.
pub fn Budget.is_enough_for(self, factor_count: FactorCount) -> Bool { @runs > factor_count }

pub fn is_even_on(runs: [Combination], factor: Factor) -> Bool {
  2 * runs.count(run => run.is_high(factor)) == runs.size
}

pub fn is_balanced(runs: [Combination], factor_count: FactorCount) -> Bool {
  claim result == every factor in 0..factor_count { is_even_on(runs, factor) }

  for factor in 0..factor_count {
    if not is_even_on(runs, factor) { return false }
  }

  true
}

// Returns the runs in the order that they should be done in. Each seed gives its own order.
pub fn lay_out(factor_count: FactorCount, budget: Budget, seed: Int) -> List<Combination> {
  require budget.is_enough_for(factor_count)
  claim result.size == budget.runs
  claim every factor in 0..factor_count {
    result.count(run => run.is_high(factor)) == result.count(run => not run.is_high(factor))
  }

  claim is_balanced(result, factor_count)

  var runs = shuffled(standard_order(factor_count, budget), seed)

  // These designs split into halves that are good designs themselves. With one half first, there's
  // a fair estimate of every factor by halfway.
  if factor_count >= 4 and budget.runs == 1 << factor_count {
    runs.sort_by(run => run.highs.count_ones() % 2)
  }

  runs
}

pub fn shuffled(take runs: List<Combination>, seed: Int) -> List<Combination> {
  claim is_permutation(result, old runs)

  var rng = random.new(seed)
  rng.shuffle(edit runs)
  runs
}

pub fn standard_order(factor_count: FactorCount, budget: Budget) -> List<Combination> {
  require budget.is_enough_for(factor_count)
  claim result.size == budget.runs
  claim every factor in 0..factor_count { is_even_on(result, factor) }

  var runs: List<Combination> = [all_high(factor_count)]
  for factors in folds(factor_count, budget) { fold(edit runs, factors) }

  runs
}

fn fold(edit runs: List<Combination>, factors: u8) {
  claim runs.size == 2 * old runs.size
  claim every factor in 0..8 {
    if has_factor(factors, factor) or is_even_on(old runs, factor) { is_even_on(runs, factor) }
  }

  runs.append(runs.map(run => run.flipped(factors)))
}

const a: u8 = 1
const b: u8 = 2
const c: u8 = 4
const d: u8 = 8
const e: u8 = 16
const f: u8 = 32
const g: u8 = 64
const h: u8 = 128

// A fold that flips nothing repeats every run.
const again: u8 = 0

// The fractions are the textbook ones with the least aberration. In `[a | d, b | d, c | d]`, D
// flips along with each of A, B and C, which the books write as D = ABC.
fn folds(factor_count: FactorCount, budget: Budget) -> List<u8> {
  require budget.is_enough_for(factor_count)
  claim result.size <= 6 and 1 << result.size == budget.runs
  claim every factor in 0..factor_count {
    any factors in result { has_factor(factors, factor) }
  }

  match (factor_count, budget) {
    (2, :four) => [a, b]
    (2, :eight) => [a, b, again]
    (2, :sixteen) => [a, b, again, again]
    (2, :thirty_two) => [a, b, again, again, again]
    (2, :sixty_four) => [a, b, again, again, again, again]
    (3, :four) => [a | c, b | c]
    (3, :eight) => [a, b, c]
    (3, :sixteen) => [a, b, c, again]
    (3, :thirty_two) => [a, b, c, again, again]
    (3, :sixty_four) => [a, b, c, again, again, again]
    (4, :eight) => [a | d, b | d, c | d]
    (4, :sixteen) => [a, b, c, d]
    (4, :thirty_two) => [a, b, c, d, again]
    (4, :sixty_four) => [a, b, c, d, again, again]
    (5, :eight) => [a | d | e, b | d, c | e]
    (5, :sixteen) => [a | e, b | e, c | e, d | e]
    (5, :thirty_two) => [a, b, c, d, e]
    (5, :sixty_four) => [a, b, c, d, e, again]
    (6, :eight) => [a | d | e, b | d | f, c | e | f]
    (6, :sixteen) => [a | e, b | e | f, c | e | f, d | f]
    (6, :thirty_two) => [a | f, b | f, c | f, d | f, e | f]
    (6, :sixty_four) => [a, b, c, d, e, f]
    (7, :eight) => [a | d | e | g, b | d | f | g, c | e | f | g]
    (7, :sixteen) => [a | e | g, b | e | f, c | e | f | g, d | f | g]
    (7, :thirty_two) => [a | f | g, b | f | g, c | f, d | f | g, e | g]
    (7, :sixty_four) => [a | g, b | g, c | g, d | g, e | g, f | g]
    (8, :sixteen) => [a | f | g | h, b | e | g | h, c | e | f | g, d | e | f | h]
    (8, :thirty_two) => [a | f | g, b | f | g | h, c | f | h, d | g | h, e | h]
    (8, :sixty_four) => [a | g | h, b | g | h, c | g, d | g, e | h, f | h]
    else => panic("the budget is too small")
  }
}
