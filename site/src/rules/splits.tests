import ./sheet { Sheet }
import ./term { all_terms }

// The pairs that keep one sign throughout each batch, which is to be mixed with the shifts.
fn pairs_mixed(factor_count: FactorCount, runs: [Trial]) -> Int {
  all_terms(factor_count).count(term => {
    term is :pair(_, _) and runs.all(run => {
      runs.all(other => run.batch != other.batch or term.weight_in(run) == term.weight_in(other))
    })
  })
}

fn mixed_by(factor_count: FactorCount, budget: Budget) -> List<Int?> {
  [Split.two, :four].map(split => {
    preview(factor_count, budget, split).map(runs => pairs_mixed(factor_count, runs))
  })
}

// The pairs that are mixed by two batches and by four, or none where that split isn't offered.
test mixed_by {
  3, :sixteen    => [0, 0]
  4, :sixteen    => [0, 1]
  5, :sixteen    => [1, 3]
  8, :sixteen    => [4, 12]
  6, :thirty_two => [0, 1]
  8, :sixty_four => [0, 0]
  4, :eight      => [2, none]
  7, :eight      => [none, none]
  2, :four       => [none, none]
  3, :four       => [none, none]
}

test "any plan of 16 runs or more can be split, and one of eight in two unless it has seven settings" {
  (factor_count, budget, split) = (each(2..=8), each(Budget.all), each(Split.all))
  can_be_split = budget.runs >= 16 or (budget is :eight and split is :two and factor_count < 7)
  expect split.suits(factor_count, budget)
    == (budget.is_enough_for(factor_count) and (split is :one or can_be_split))
}

fn sorted_highs(runs: [Combination]) -> List<u8> { runs.map(run => run.highs).sorted() }

test "a sheet has the same combinations in any split, and its batches are those of the preview" (
  seed: Int,
) {
  (factor_count, budget, split) = (each(2..=8), each(Budget.all), each(Split.all))
  shown = preview(factor_count, budget, split) else return
  runs = Sheet(factor_count, budget, seed, split: split).runs
  expect sorted_highs(runs.map(run => run.combination))
    == sorted_highs(design.standard_order(factor_count, budget))
  expect runs.map(run => run.batch) == shown.map(run => run.batch)
  for at, batch in runs.chunks(budget.runs / split.batches).list() {
    combinations = batch.map(run => run.combination)
    expect batch.all(run => run.batch == at + 1 and run.round == 1)
    expect is_balanced(combinations, factor_count)
    expect sorted_highs(combinations)
      == sorted_highs(shown.filter(run => run.batch == at + 1).map(run => run.combination))
  }
}

test "repeated runs are split into whole repeats, and a full design on all of its settings" {
  expect lay_out(3, :sixteen, :two, 1).all(batch => sorted_highs(batch) == [0, 1, 2, 3, 4, 5, 6, 7])
  expect lay_out(5, :thirty_two, :two, 1)[0].all(run => run.highs.count_ones() % 2 == 1)
}

test "each batch is shuffled, in an order of its own that differs from seed to seed" {
  batches = lay_out(4, :sixty_four, :four, 1)
  expect Set.of(batches.map(batch => batch.map(run => run.highs))).size == 4
  for at, batch in lay_out(4, :sixty_four, :four, 2) { expect batch != batches[at] }
}
