// The run sheet. A result is stored inside its run, and the runs never change places, so sorting
// is only ever a way of looking at the sheet.
import json { Json }
import ./combination { Combination, Factor, FactorCount, Trial }
import ./design { Budget, is_balanced, is_even_on }
import ./numbers
import ./splits { Split }

part proofs/sheet

// `entry` is the result as it was typed. The first round is the design, and each later one is a
// set of follow-up runs. A batch is a stretch of runs that are done under the same conditions.
pub data Run {
  number: Int,
  round: Int,
  combination: Combination,
  entry: Text = "",
  is_left_out: Bool = false,
  batch: Int = 1,
}

pub spec fn Run.is_untouched(self) -> Bool { @entry.is_empty() and not @is_left_out }

pub type Status = waiting | unreadable | left_out | measured(F64)

pub fn Run.status(self) -> Status {
  if @is_left_out { return :left_out }
  if @entry.is_blank() { return :waiting }
  :measured(numbers.read(@entry) else return :unreadable)
}

// A completed run. The analysis is given only these, so it has no missing result to misread.
pub data Observation { combination: Combination, batch: Int, value: F64 }

pub fn trials(observations: [Observation]) -> List<Trial> {
  observations.map(seen => Trial { combination: seen.combination, batch: seen.batch })
}

pub fn Run.observation(self) -> Observation? {
  claim (result is none) == (@is_left_out or numbers.read(@entry) is none)
  claim if @entry.is_blank() { result is none }
  claim if result is some(seen) {
    seen.combination == @combination
      and seen.batch == @batch
      and identical(numbers.read(@entry), some(seen.value))
  }

  :measured(value) = @status() else return none
  Observation { combination: @combination, batch: @batch, value }
}

pub type Sheet { pub readonly factor_count: FactorCount, pub readonly runs: List<Run> }
  // Every factor is high as often as it's low, however many follow-up runs have been added.
  claim every factor in 0..@factor_count { 2 * highs(@runs, factor) == @runs.size }
  claim every index, run in @runs { run.number == index + 1 }
  // The batches are numbered from 1 in run order, and each is one unbroken stretch.
  claim every index, run in @runs {
    if index == 0 { run.batch == 1 } else { 0 <= run.batch - @runs[index - 1].batch <= 1 }
  }

pub Sheet is Json

fn highs(runs: [Run], factor: Factor) -> Int { runs.count(run => run.combination.is_high(factor)) }

// In this batch, the factor is high as often as it's low.
spec fn is_even_in(runs: [Run], batch: Int, factor: Factor) -> Bool {
  runs.count(run => run.batch == batch and run.combination.is_high(factor))
    == runs.count(run => run.batch == batch and not run.combination.is_high(factor))
}

pub spec fn Sheet.has_balance_in(self, batch: Int) -> Bool {
  every factor in 0..@factor_count { is_even_in(@runs, batch, factor) }
}

pub fn Sheet.new(
  factor_count: FactorCount,
  budget: Budget,
  seed: Int,
  split: Split = :one,
) -> Sheet {
  require budget.is_enough_for(factor_count)
  claim result.factor_count == factor_count and result.runs.size == budget.runs
  claim every run in result.runs { run.is_untouched() }
  claim result.batch_count() == split.batches and every batch: Int { result.has_balance_in(batch) }

  var sheet = Sheet { factor_count, runs: [] }
  for done, batch in splits.lay_out(factor_count, budget, split, seed) {
    invariant sheet.factor_count == factor_count and sheet.batch_count() == done
    invariant sheet.runs.size * split.batches == done * budget.runs

    // A batch that's added is balanced, and leaves the others as they were.
    invariant every number: Int { sheet.has_balance_in(number) }

    sheet.add_batch(batch, 1)
  }

  sheet
}

fn Sheet.add_batch(edit self, combinations: [Combination], round: Int) {
  spec added = (old self).batch_count() + 1
  proved require is_balanced(combinations, @factor_count)
  claim @factor_count == old @factor_count
  claim @runs == old @runs + blank_runs(combinations, old @runs.size, round, added)
  claim every batch: Int {
    if batch == added or (old self).has_balance_in(batch) { @has_balance_in(batch) }
  }

  runs = blank_runs(combinations, @runs.size, round, @batch_count() + 1)
  prove every batch: Int {
    every factor in 0..@factor_count { is_even_in(runs, batch, factor) }
  } by {
    one_batch_is_even(runs, added, batch, factor)
  }

  prove every factor in 0..@factor_count { is_even_in(@runs, added, factor) } by {
    none_is_past_the_last(@runs)
    empty_batch_is_even(@runs, added, factor)
  }

  @runs.append(runs)
}

fn blank_runs(combinations: [Combination], runs_before: Size, round: Int, batch: Int) -> List<Run> {
  claim result.map(run => run.combination) == combinations
  claim every index, run in result {
    run.number == runs_before + index + 1 and run.batch == batch and run.is_untouched()
  }

  List.filled_by(combinations.size, index => {
    Run { number: runs_before + index + 1, round, combination: combinations[index], batch }
  })
}

pub fn Sheet.observations(self) -> List<Observation> {
  claim identical(result, @runs.filter_map(run => run.observation()))

  // No number reaches the analysis unless somebody typed it for that combination.
  claim every seen in result {
    any run in @runs {
      not run.entry.is_blank()
        and run.combination == seen.combination
        and run.batch == seen.batch
        and identical(numbers.read(run.entry), some(seen.value))
    }
  }

  @runs.filter_map(run => run.observation())
}

// All that the analysis is told of a sheet.
pub data Results {
  factor_count: FactorCount,
  observations: List<Observation>,
  has_several_batches: Bool,
}

pub fn Sheet.results(self) -> Results {
  claim identical(result.observations, @observations()) and result.factor_count == @factor_count

  Results {
    factor_count: @factor_count,
    observations: @observations(),
    has_several_batches: @has_several_batches(),
  }
}

pub fn Sheet.has_run(self, number: Int) -> Bool { 1 <= number <= @runs.size }

pub fn Sheet.enter(edit self, number: Int, entry: Str) {
  require @has_run(number)
  claim @factor_count == old @factor_count and @runs.size == old @runs.size
  claim every index, run in old @runs {
    @runs[index] == if run.number == number { Run { ..run, entry } } else { run }
  }

  @runs[number - 1].entry = entry
}

pub fn Sheet.set_left_out(edit self, number: Int, is_left_out: Bool) {
  require @has_run(number)
  claim @factor_count == old @factor_count and @runs.size == old @runs.size
  claim every index, run in old @runs {
    @runs[index] == if run.number == number { Run { ..run, is_left_out } } else { run }
  }

  @runs[number - 1].is_left_out = is_left_out
}

pub fn Sheet.batch_count(self) -> Int { @runs.last()?.batch else 0 }

pub fn Sheet.has_several_batches(self) -> Bool { @batch_count() > 1 }

// Whether the run is in another batch than the run before it.
pub fn Sheet.starts_batch(self, number: Int) -> Bool {
  2 <= number <= @runs.size and @runs[number - 1].batch != @runs[number - 2].batch
}

// Starts a new batch at this run, or joins the batch that starts there to the one before.
pub fn Sheet.set_starts_batch(edit self, number: Int, starts_batch: Bool) {
  require 2 <= number <= @runs.size
  claim @factor_count == old @factor_count and @runs.size == old @runs.size
  claim every index, run in old @runs { @runs[index] == Run { ..run, batch: @runs[index].batch } }
  claim every other in 2..=@runs.size {
    @starts_batch(other)
      == if other == number { starts_batch } else { (old self).starts_batch(other) }
  }

  if @starts_batch(number) == starts_batch { return }
  step = if starts_batch { 1 } else { -1 }
  @runs =
    @runs.map(run => if run.number < number { run } else { Run { ..run, batch: run.batch + step } })
}

pub fn Sheet.last_round(self) -> Int { @runs.last()?.round else 0 }

// The runs are a new batch. Returns false, and adds nothing, if they would spoil the balance.
pub fn Sheet.add_round(edit self, combinations: [Combination]) -> Bool {
  claim result == is_balanced(combinations, old @factor_count)
  claim @runs.size == old @runs.size + if result { combinations.size } else { 0 }
  claim every index, run in old @runs { @runs[index] == run }
  claim if result {
    @runs[old @runs.size..].map(run => run.combination) == combinations
  }

  claim every run in @runs[old @runs.size..] {
    run.is_untouched() and run.batch == (old self).batch_count() + 1
  }

  claim if result { @has_balance_in((old self).batch_count() + 1) }

  if not is_balanced(combinations, @factor_count) { return false }
  @add_batch(combinations, @last_round() + 1)
  true
}

// Follow-up runs can be taken back until something is typed in one of them.
pub fn Sheet.can_remove_round(self) -> Bool {
  @last_round() > 1 and @runs[@last_round_start()..].all(run => run.entry.is_blank())
}

fn Sheet.last_round_start(self) -> Size {
  @runs.find_where(run => run.round == @last_round()) else @runs.size
}

pub fn Sheet.remove_round(edit self) {
  claim every index, run in old @runs { run.entry.is_blank() or @runs.get(index) == run }
  claim @runs.size <= old @runs.size and @runs == (old @runs)[..@runs.size]

  if not @can_remove_round() { return }
  kept = @runs[..@last_round_start()].list()
  if is_balanced(kept.map(run => run.combination), @factor_count) { @runs = kept }
}
