// Looks for a small, balanced set of extra runs that will separate some effects. The search is
// greedy and works in floats, so it only suggests, and exact elimination has the last word.
import ./combination { Combination, Factor, FactorCount, Trial, in_batch }
import ./design { is_balanced }
import ./matrix { dot }
import ./mixing
import ./term { Term, terms_for }

// This leaves room to separate all 37 terms of eight factors from next to nothing.
const most_runs = 48

// The variance that an effect is given before any run has measured it.
const ignorance = 1e6

// `reach` is how this run's result would vary with each effect, given the runs so far.
data Choice { combination: Combination, signs: List<F64>, reach: List<F64> }

// `wanted` and `variances` have the place and the variance of each effect that's to be separated.
data Search { choices: List<Choice>, wanted: List<Int>, variances: List<F64> }

spec fn Search.offers(self, run: Combination) -> Bool {
  any choice in @choices { choice.combination == run }
}

// Returns runs from `allowed` that, along with `planned`, give each of `wanted` on its own, when
// they're done as a new `batch`.
pub fn separating_runs(
  factor_count: FactorCount,
  planned: [Trial],
  batch: Int,
  allowed: [Combination],
  wanted: [Term],
) -> List<Combination>? {
  claim if result is some(runs) {
    is_balanced(runs, factor_count) and every run in runs { allowed.has(run) }
  }

  offered = in_batch(allowed, batch)
  start = begin(terms_for(factor_count, planned + offered), planned, offered, wanted)
  for size in 2..=most_runs by 2 {
    for is_anchored in [false, true] {
      runs = choose(copy start, factor_count, size, is_anchored) else continue
      separate = mixing.separate_terms(factor_count, planned + in_batch(runs, batch))
      if wanted.all(term => separate.has(term)) { return runs }
    }
  }

  none
}

fn begin(terms: [Term], planned: [Trial], offered: [Trial], wanted: [Term]) -> Search {
  var information = matrix.identity(terms.size, scale: 1.0 / ignorance)
  for run in planned {
    signs = signs_in(terms, run)
    for at, sign in signs { matrix.subtract(edit information[at], -sign, signs) }
  }

  covariance = matrix.inverse(information)
  places = wanted.filter_map(term => terms.find(term))
  choices = offered.map(run => {
    signs = signs_in(terms, run)
    Choice { combination: run.combination, signs, reach: matrix.times(covariance, signs) }
  })

  Search { choices, wanted: places, variances: places.map(at => covariance[at][at]) }
}

fn signs_in(terms: [Term], run: Trial) -> List<F64> { terms.map(term => F64(term.weight_in(run))) }

// Takes the most telling run each time, among those that can still end in balance. An anchor is a
// first run whose result is the best known already. It tells nothing by itself, but it gives the
// batch's shift, which can save runs.
fn choose(
  take search: Search,
  factor_count: FactorCount,
  size: Int,
  is_anchored: Bool,
) -> List<Combination>? {
  proved require size > 0 and size % 2 == 0
  claim if result is some(runs) { is_balanced(runs, factor_count) }
  claim if result is some(runs) {
    every run in runs { (old search).offers(run) }
  }

  var runs = List<Combination>()
  for done in 0..size {
    invariant runs.size == done and search.keeps_to_half(runs, factor_count, size)
    invariant every run in runs { (old search).offers(run) }
    invariant every choice in search.choices { (old search).offers(choice.combination) }

    leads = List.filled_by(factor_count, factor => 2 * count_at(runs, factor, true) - done)
    best = copy try search.choices.max_by(choice => {
      if is_anchored and done == 0 { return -choice.variance() }
      search.worth_of(choice) * choice.evenness(leads)
    })

    search.learn_from(best)
    search.take_run(edit runs, best.combination, factor_count, size)
  }

  if search.variances.all(variance => variance < ignorance / 1000.0) { runs } else { none }
}

fn count_at(runs: [Combination], factor: Factor, is_high: Bool) -> Int {
  runs.count(run => run.is_high(factor) == is_high)
}

// No level has more than half of the `size` runs, and one that has its half is no longer offered.
spec fn Search.keeps_to_half(
  self,
  runs: [Combination],
  factor_count: FactorCount,
  size: Int,
) -> Bool {
  every factor in 0..factor_count {
    2 * count_at(runs, factor, true) <= size
      and 2 * count_at(runs, factor, false) <= size
      and every choice in @choices {
        2 * count_at(runs, factor, choice.combination.is_high(factor)) < size
      }
  }
}

// Adds the run, and stops offering each level that then has its half.
fn Search.take_run(
  edit self,
  edit runs: List<Combination>,
  run: Combination,
  factor_count: FactorCount,
  size: Int,
) {
  proved require size % 2 == 0 and @offers(run) and @keeps_to_half(runs, factor_count, size)
  claim runs == old runs + [run] and @keeps_to_half(runs, factor_count, size)
  claim every choice in @choices { (old self).offers(choice.combination) }

  runs.push(run)
  for factor in 0..factor_count {
    invariant every choice in @choices {
      (old self).offers(choice.combination) and every done in 0..factor {
        2 * count_at(runs, done, choice.combination.is_high(done)) < size
      }
    }

    is_high = run.is_high(factor)
    if 2 * count_at(runs, factor, is_high) == size {
      @choices.retain(choice => choice.combination.is_high(factor) != is_high)
    }
  }
}

// How much the run would take off the variances of the wanted effects.
fn Search.worth_of(self, choice: Choice) -> F64 {
  @wanted.sum(at => choice.reach[at] * choice.reach[at]) / choice.variance()
}

// Favors a run that evens out the levels, since one that's used up early leaves too few choices for
// the last runs. `leads` has how far each factor's highs are ahead of its lows.
fn Choice.evenness(self, leads: [Int]) -> F64 {
  var widening = 0
  for factor, lead in leads {
    widening += if @combination.is_high(factor) { lead } else { -lead }
  }

  (-0.1 * F64(widening)).exp()
}

fn Choice.variance(self) -> F64 { 1.0 + dot(@signs, @reach) }

// This is the Sherman-Morrison update for one more run.
fn Search.learn_from(edit self, run: Choice) {
  claim @choices.map(choice => choice.combination)
    == (old @choices).map(choice => choice.combination)

  variance = run.variance()
  for index, at in @wanted {
    @variances[index] -= run.reach[at] * run.reach[at] / variance
  }

  for edit choice in @choices {
    matrix.subtract(edit choice.reach, dot(choice.signs, run.reach) / variance, run.reach)
  }
}
