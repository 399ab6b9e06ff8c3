// Looks for a small, balanced set of extra runs that will separate some effects. The search is
// greedy and works in floats, so it only suggests, and exact elimination has the last word.
import ./combination { Combination, Factor, FactorCount, in_batch }
import ./design { is_balanced }
import ./matrix { dot }
import ./mixing
import ./term { Term, all_terms }

// This leaves room to separate all 37 terms of eight factors from next to nothing.
const most_runs = 48

// The variance that an effect is given before any run has measured it.
const ignorance = 1e6

// `reach` is how this run's result would vary with each effect, given the runs so far.
data Choice { combination: Combination, signs: List<F64>, reach: List<F64> }

// `wanted` and `variances` have the place and the variance of each effect that's to be separated.
data Search { choices: List<Choice>, wanted: List<Int>, variances: List<F64> }

spec fn Search.offers(self, run: Combination) -> Bool {
  any choice in @choices { choice.combination == run }
}

// Returns runs from `allowed` that, along with `planned`, give each of `wanted` on its own.
pub fn separating_runs(
  factor_count: FactorCount,
  planned: [Combination],
  allowed: [Combination],
  wanted: [Term],
) -> List<Combination>? {
  claim if result is some(runs) {
    is_balanced(runs, factor_count) and every run in runs { allowed.has(run) }
  }

  start = begin(all_terms(factor_count), planned, allowed, wanted)
  for size in 2..=most_runs by 2 {
    runs = choose(copy start, factor_count, size) else continue
    separate = mixing.separate_terms(factor_count, in_batch(planned + runs, 1))
    if wanted.all(term => separate.has(term)) { return runs }
  }

  none
}

fn begin(terms: [Term], planned: [Combination], allowed: [Combination], wanted: [Term]) -> Search {
  var information = matrix.identity(terms.size, scale: 1.0 / ignorance)
  for run in planned {
    signs = signs_in(terms, run)
    for at, sign in signs { matrix.subtract(edit information[at], -sign, signs) }
  }

  covariance = matrix.inverse(information)
  places = wanted.filter_map(term => terms.find(term))
  choices = allowed.map(combination => {
    signs = signs_in(terms, combination)
    Choice { combination, signs, reach: matrix.times(covariance, signs) }
  })

  Search { choices, wanted: places, variances: places.map(at => covariance[at][at]) }
}

fn signs_in(terms: [Term], run: Combination) -> List<F64> {
  terms.map(term => F64(term.sign_in(run)))
}

// Takes the most telling run each time, among those that can still end in balance.
fn choose(take search: Search, factor_count: FactorCount, size: Int) -> List<Combination>? {
  proved require size > 0 and size % 2 == 0
  claim if result is some(runs) { is_balanced(runs, factor_count) }
  claim if result is some(runs) {
    every run in runs { (old search).offers(run) }
  }

  var runs = List<Combination>()
  for done in 0..size {
    invariant runs.size == done and search.keeps_to_half(runs, factor_count, size)
    invariant every run in runs { (old search).offers(run) }
    invariant every choice in search.choices { (old search).offers(choice.combination) }

    best = copy try search.choices.max_by(choice => search.worth_of(choice))
    search.learn_from(best)
    search.take_run(edit runs, best.combination, factor_count, size)
  }

  if search.variances.all(variance => variance < ignorance / 1000.0) { runs } else { none }
}

fn count_at(runs: [Combination], factor: Factor, is_high: Bool) -> Int {
  runs.count(run => run.is_high(factor) == is_high)
}

// No level has more than half of the `size` runs, and one that has its half is no longer offered.
spec fn Search.keeps_to_half(
  self,
  runs: [Combination],
  factor_count: FactorCount,
  size: Int,
) -> Bool {
  every factor in 0..factor_count {
    2 * count_at(runs, factor, true) <= size
      and 2 * count_at(runs, factor, false) <= size
      and every choice in @choices {
        2 * count_at(runs, factor, choice.combination.is_high(factor)) < size
      }
  }
}

// Adds the run, and stops offering each level that then has its half.
fn Search.take_run(
  edit self,
  edit runs: List<Combination>,
  run: Combination,
  factor_count: FactorCount,
  size: Int,
) {
  proved require size % 2 == 0 and @offers(run) and @keeps_to_half(runs, factor_count, size)
  claim runs == old runs + [run] and @keeps_to_half(runs, factor_count, size)
  claim every choice in @choices { (old self).offers(choice.combination) }

  runs.push(run)
  for factor in 0..factor_count {
    invariant every choice in @choices {
      (old self).offers(choice.combination) and every done in 0..factor {
        2 * count_at(runs, done, choice.combination.is_high(done)) < size
      }
    }

    is_high = run.is_high(factor)
    if 2 * count_at(runs, factor, is_high) == size {
      @choices.retain(choice => choice.combination.is_high(factor) != is_high)
    }
  }
}

// How much the run would take off the variances of the wanted effects.
fn Search.worth_of(self, choice: Choice) -> F64 {
  @wanted.sum(at => choice.reach[at] * choice.reach[at]) / choice.variance()
}

fn Choice.variance(self) -> F64 { 1.0 + dot(@signs, @reach) }

// This is the Sherman-Morrison update for one more run.
fn Search.learn_from(edit self, run: Choice) {
  claim @choices.map(choice => choice.combination)
    == (old @choices).map(choice => choice.combination)

  variance = run.variance()
  for index, at in @wanted {
    @variances[index] -= run.reach[at] * run.reach[at] / variance
  }

  for edit choice in @choices {
    matrix.subtract(edit choice.reach, dot(choice.signs, run.reach) / variance, run.reach)
  }
}
