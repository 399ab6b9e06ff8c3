// Splits a design's runs into equal batches, in which every factor is still high half of the time.
//
// The textbooks split on a contrast: the runs where a product of factors is 1 go in one batch, and
// those where it's -1 in the other. Two contrasts make four batches. Here a contrast is a set of
// the design's folds, with a bit for each, so a fold that repeats the runs can be in one too.
import json { Json }
import random
import ./combination { Combination, FactorCount, Trial, in_batch }
import ./design { Budget, is_balanced }

pub table Split | batches: Int {
  one           | 1
  two           | 2
  four          | 4
}

pub Split is Json

const fewest_runs = 4

pub spec fn are_fair(
  batches: [List<Combination>],
  factor_count: FactorCount,
  budget: Budget,
  split: Split,
) -> Bool {
  batches.size == split.batches and every batch in batches {
    batch.size >= fewest_runs
      and batch.size * split.batches == budget.runs
      and is_balanced(batch, factor_count)
  }
}

// Returns none if the runs can't be split that way.
fn batches_of(factor_count: FactorCount, budget: Budget, split: Split) -> List<List<Combination>>? {
  claim if result is some(batches) { are_fair(batches, factor_count, budget, split) }

  if not budget.is_enough_for(factor_count) or budget.runs < fewest_runs * split.batches {
    return none
  }

  runs = design.standard_order(factor_count, budget)
  (first, second) = try best_contrasts(factor_count, runs, split)
  var batches = List.filled(split.batches, List<Combination>())
  for at, run in runs {
    batches[parity(at & first) + 2 * parity(at & second)].push(run)
  }

  is_fair = batches.all(
    batch => batch.size * split.batches == budget.runs and is_balanced(batch, factor_count)
  )
  if is_fair { batches } else { none }
}

fn parity(bits: Int) -> Int { bits.count_ones() % 2 }

// A contrast of 0 splits nothing. Two contrasts also mix the shifts with their product.
fn best_contrasts(factor_count: FactorCount, runs: [Combination], split: Split) -> (Int, Int)? {
  if split is :one { return (0, 0) }
  costs = contrast_costs(factor_count, runs)
  var choices = List<(Int, Int)>()
  for first in 1..runs.size {
    if split is :two {
      choices.push((first, 0))
    } else {
      for second in 1..first { choices.push((first, second)) }
    }
  }

  choices.min_by(((first, second)) => costs[first] + costs[second] + costs[first ^ second])
}

// What each contrast would mix with a shift. A setting outweighs any number of pairs, a pair any
// number of effects of three settings, and so on. `runs` have to be in their standard order, where
// the run at each power of two is the first run after just one fold.
fn contrast_costs(factor_count: FactorCount, runs: [Combination]) -> List<Int> {
  var costs = List.filled(runs.size, 0)
  for factors in 1..1 << factor_count {
    var contrast = 0, fold = 1
    while fold < runs.size {
      contrast += fold * parity(factors & Int(runs[0].highs ^ runs[fold].highs))
      fold *= 2
    }

    if contrast != 0 {
      costs[contrast] += 64.pow(factor_count - factors.count_ones())
    }
  }

  costs
}

pub fn Split.suits(self, factor_count: FactorCount, budget: Budget) -> Bool {
  batches_of(factor_count, budget, self) is not none
}

// The runs in their batches before they're shuffled, for showing what they would mix.
pub fn preview(factor_count: FactorCount, budget: Budget, split: Split) -> List<Trial>? {
  var runs = List<Trial>()
  for at, batch in try batches_of(factor_count, budget, split) {
    runs.append(in_batch(batch, at + 1))
  }

  runs
}

// Returns each batch's runs in the order that they should be done in. Each seed gives its own
// order.
pub fn lay_out(
  factor_count: FactorCount,
  budget: Budget,
  split: Split,
  seed: Int,
) -> List<List<Combination>> {
  require budget.is_enough_for(factor_count)
  claim are_fair(result, factor_count, budget, split)

  if split is :one { return [design.lay_out(factor_count, budget, seed)] }
  var batches =
    batches_of(factor_count, budget, split) else panic("the runs can't be split that way")
  var rng = random.new(seed)
  for edit batch in batches { rng.shuffle(edit batch) }

  batches
}
