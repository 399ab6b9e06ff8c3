// Looks for a small, balanced set of extra runs that will separate some effects. The search is
// greedy and works in floats, so it only suggests, and exact elimination has the last word.
import ./combination { Combination, FactorCount }
import ./matrix { dot }
import ./mixing
import ./term { Term, all_terms }

// This leaves room to separate all 37 terms of eight factors from next to nothing.
const most_runs = 48

// The variance that an effect is given before any run has measured it.
const ignorance = 1e6

// `reach` is how this run's result would vary with each effect, given the runs so far.
data Choice { combination: Combination, signs: List<F64>, reach: List<F64> }

// `wanted` and `variances` have the place and the variance of each effect that's to be separated.
data Search { choices: List<Choice>, wanted: List<Int>, variances: List<F64> }

// Returns runs from `allowed` that, along with `planned`, give each of `wanted` on its own.
pub fn separating_runs(
  factor_count: FactorCount,
  planned: [Combination],
  allowed: [Combination],
  wanted: [Term],
) -> List<Combination>? {
  start = begin(all_terms(factor_count), planned, allowed, wanted)
  for size in 2..=most_runs by 2 {
    runs = choose(copy start, factor_count, size) else continue
    separate = mixing.separate_terms(factor_count, planned + runs)
    if wanted.all(term => separate.has(term)) { return runs }
  }

  none
}

fn begin(terms: [Term], planned: [Combination], allowed: [Combination], wanted: [Term]) -> Search {
  var information = matrix.identity(terms.size, scale: 1.0 / ignorance)
  for run in planned {
    signs = signs_in(terms, run)
    for at, sign in signs { matrix.subtract(edit information[at], -sign, signs) }
  }

  covariance = matrix.inverse(information)
  places = wanted.filter_map(term => terms.find(term))
  choices = allowed.map(combination => {
    signs = signs_in(terms, combination)
    Choice { combination, signs, reach: matrix.times(covariance, signs) }
  })

  Search { choices, wanted: places, variances: places.map(at => covariance[at][at]) }
}

fn signs_in(terms: [Term], run: Combination) -> List<F64> {
  terms.map(term => F64(term.sign_in(run)))
}

// Takes the most telling run each time, among those that can still end in balance.
fn choose(take search: Search, factor_count: FactorCount, size: Int) -> List<Combination>? {
  var runs = List<Combination>()
  for _ in 0..size {
    best = copy try search.choices.max_by(choice => search.worth_of(choice))
    runs.push(best.combination)
    search.learn_from(best)
    for factor in 0..factor_count {
      is_high = best.combination.is_high(factor)
      if 2 * runs.count(run => run.is_high(factor) == is_high) == size {
        search.choices.retain(choice => choice.combination.is_high(factor) != is_high)
      }
    }
  }

  if search.variances.all(variance => variance < ignorance / 1000.0) { runs } else { none }
}

// How much the run would take off the variances of the wanted effects.
fn Search.worth_of(self, choice: Choice) -> F64 {
  @wanted.sum(at => choice.reach[at] * choice.reach[at]) / choice.variance()
}

fn Choice.variance(self) -> F64 { 1.0 + dot(@signs, @reach) }

// This is the Sherman-Morrison update for one more run.
fn Search.learn_from(edit self, run: Choice) {
  variance = run.variance()
  for index, at in @wanted {
    @variances[index] -= run.reach[at] * run.reach[at] / variance
  }

  for edit choice in @choices {
    matrix.subtract(edit choice.reach, dot(choice.signs, run.reach) / variance, run.reach)
  }
}
