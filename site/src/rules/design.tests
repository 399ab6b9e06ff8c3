// Counts the sets of factors, by size, whose signs multiply to the same thing in every run. The
// textbooks list this for each design, as its word length pattern.
fn word_lengths(factor_count: FactorCount, budget: Budget) -> List<Int> {
  runs = standard_order(factor_count, budget)
  var lengths = List<Int>()
  for word in 1..1 << factor_count {
    if runs.all(run => (u8(word) & ~run.highs).count_ones() % 2 == 0) {
      lengths.push(word.count_ones())
    }
  }

  lengths.sorted()
}

expect word_lengths(3, :four) == [3]
expect word_lengths(4, :eight) == [4]
expect word_lengths(5, :eight) == [3, 3, 4]
expect word_lengths(6, :eight) == [3, 3, 3, 3, 4, 4, 4]
expect word_lengths(7, :eight) == List.filled(7, 3) + List.filled(7, 4) + [7]
expect word_lengths(5, :sixteen) == [5]
expect word_lengths(6, :sixteen) == [4, 4, 4]
expect word_lengths(7, :sixteen) == List.filled(7, 4)
expect word_lengths(8, :sixteen) == List.filled(14, 4) + [8]
expect word_lengths(6, :thirty_two) == [6]
expect word_lengths(7, :thirty_two) == [4, 5, 5]
expect word_lengths(8, :thirty_two) == [4, 4, 4, 5, 5, 5, 5]
expect word_lengths(7, :sixty_four) == [7]
expect word_lengths(8, :sixty_four) == [5, 5, 6]

test "no run is repeated until every combination has been tried" (
  factor_count: FactorCount,
  budget: Budget,
  seed: Int,
) {
  if not budget.is_enough_for(factor_count) { return }
  runs = lay_out(factor_count, budget, seed)
  repeats = max(1, budget.runs >> factor_count)
  expect runs.size == budget.runs and is_balanced(runs, factor_count)
  expect runs.all(run => runs.count(other => other == run) == repeats)
}

test "the order is shuffled, and differs from seed to seed" {
  expect lay_out(6, :sixteen, 1) != standard_order(6, :sixteen)
  expect lay_out(6, :sixteen, 1) != lay_out(6, :sixteen, 2)
  expect lay_out(4, :sixteen, 1)[..8] != lay_out(4, :sixteen, 2)[..8]
}

test "the first half of a full design of four factors is the design for eight runs" (seed: Int) {
  first_half = lay_out(4, :sixteen, seed)[..8].map(run => run.highs)
  expect first_half.sorted() == standard_order(4, :eight).map(run => run.highs).sorted()
}
