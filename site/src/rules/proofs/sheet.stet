part of sheet

proof fn none_is_past_the_last(runs: [Run]) {
  require every index in 1..runs.size { runs[index - 1].batch <= runs[index].batch }
  claim every run in runs { run.batch <= runs[runs.size - 1].batch }
  decreases runs.size

  if runs.size > 0 { none_is_past_the_last(runs[..runs.size - 1]) }
}

proof fn empty_batch_is_even(runs: [Run], batch: Int, factor: Factor) {
  require every run in runs { run.batch != batch }
  claim is_even_in(runs, batch, factor)
}

// Balanced runs that are all in the batch `own` are even in that one, and in any other.
proof fn one_batch_is_even(runs: [Run], own: Int, batch: Int, factor: Factor) {
  require 2 * highs(runs, factor) == runs.size, every run in runs { run.batch == own }
  claim is_even_in(runs, batch, factor)

  if batch == own {
    count_same(
      runs,
      run => run.batch == batch and not run.combination.is_high(factor),
      run => not run.combination.is_high(factor),
    )
  }
}
