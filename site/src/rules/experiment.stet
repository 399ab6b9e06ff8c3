// An experiment is a plan and the run sheet that was laid out for it.
import json { Json }
import ./combination { Combination, FactorCount }
import ./design
import ./examples { Example }
import ./plan { Change, Plan, tells_all }
import ./sheet { Run, Sheet }

// Each takes a click, so only a damaged file has more.
const most_setting_ids = 1 << 32

// `example` is the simulated process that the experiment came with, if any.
pub type Experiment {
  pub readonly plan: Plan,
  pub readonly sheet: Sheet,
  pub readonly example: Example? = none,
}
  claim @plan.settings.size == @sheet.factor_count
  // No change gives a run another combination, or a column of the sheet another setting.
  claim every method {
    every index, run in old @sheet.runs {
      if @sheet.runs.get(index) is some(now) { now.combination == run.combination }
    }
  }
  claim every method { @plan.setting_ids() == (old @plan).setting_ids() }
  claim every method except [reword] { @plan.wording() == (old @plan).wording() }
  // An example stays one, and keeps its wording, so what it made up can't pass for real work.
  claim every method { @example == old @example }
  claim every method { @example is none or @plan.wording() == (old @plan).wording() }
  // Only typing can alter a result that has been typed, or take it off the sheet.
  claim every method except [enter] {
    every index, run in old @sheet.runs {
      run.entry.is_blank() or @sheet.runs.get(index)?.entry == run.entry
    }
  }
  // A run only moves to another batch when someone starts or joins one.
  claim every method except [set_starts_batch] {
    every index, run in old @sheet.runs {
      if @sheet.runs.get(index) is some(now) { now.batch == run.batch }
    }
  }

pub Experiment is Json

// Returns none if the plan has problems.
pub fn lay_out(draft: Plan, seed: Int, example: Example? = none) -> Experiment? {
  claim if result is some(made) {
    made.sheet.runs.size == draft.budget.runs
      and made.example == example
      and every run in made.sheet.runs { run.is_untouched() }
  }

  claim if result is some(made) {
    made.sheet.batch_count() == draft.split.batches
      and every batch: Int { made.sheet.has_balance_in(batch) }
  }

  plan = draft.tidied()
  factor_count = try FactorCount.of(plan.settings.size)
  if not plan.budget.is_enough_for(factor_count) or not plan.problems().is_empty() { return none }
  Experiment { plan, sheet: Sheet(factor_count, plan.budget, seed, split: plan.split), example }
}

pub fn from_example(example: Example) -> Experiment {
  var experiment = lay_out(example.plan(), example.seed, example: example)
    else panic("the example's plan has a problem")
  for _ in 0..example.runs_done { experiment.simulate_next() }

  experiment
}

pub fn Experiment.title(self) -> Str {
  if @plan.title.is_empty() { @plan.response } else { @plan.title }
}

// Whether one from a file is like those that the page makes, beyond what its type's claims say.
pub fn Experiment.is_usable(self) -> Bool {
  ids = Set.of(@plan.setting_ids())
  has_fresh_ids = ids.size == @plan.settings.size
    and @plan.settings.all(setting => setting.id < @plan.next_setting_id)
    and @plan.next_setting_id <= most_setting_ids
  unused_factors = ~combination.all_high(@sheet.factor_count).highs
  @plan.problems().is_empty()
    and has_fresh_ids
    and @has_orderly_rounds()
    and @sheet.runs.all(run => (run.combination.highs & unused_factors) == 0)
    and (@example is none or @example?.plan().settings.size == ids.size)
}

// The first round is the whole design, and the later ones count up from it.
fn Experiment.has_orderly_rounds(self) -> Bool {
  var round = 1
  for index, run in @sheet.runs {
    if index >= @plan.budget.runs and run.round == round + 1 { round += 1 }
    if run.round != round or (round == 1) != (index < @plan.budget.runs) { return false }
  }

  @sheet.runs.size >= @plan.budget.runs
}

pub fn Experiment.retitle(edit self, title: Str) { @plan.title = title }

fn Experiment.has_settings_of(self, draft: Plan) -> Bool {
  draft.tidied().setting_ids() == @plan.setting_ids()
}

// The runs still mean something under a plan with the same settings, in the same order. An
// example's results are made up, so they only do under its own wording.
pub fn Experiment.fits(self, draft: Plan) -> Bool {
  draft.budget == @plan.budget
    and draft.split == @plan.split
    and @has_settings_of(draft)
    and @example_for(draft) == @example
}

// An example's process can go on being simulated under another budget or split, but not other
// wording.
pub fn Experiment.example_for(self, draft: Plan) -> Example? {
  claim result is none or (result == @example and draft.tidied().wording() == @plan.wording())

  has_same_wording = draft.tidied().wording() == @plan.wording()
  if @has_settings_of(draft) and has_same_wording { @example } else { none }
}

// The changes that someone has to agree to, because saving `draft` would relabel what's been typed.
pub fn Experiment.relabeling(self, draft: Plan) -> List<Change> {
  if not @fits(draft) or @sheet.runs.all(run => run.entry.is_blank()) { return [] }
  @plan.changes_to(draft.tidied())
}

// Changes the plan's words and values. Returns false if it can't keep the runs, if the plan is no
// longer the `original` that the draft began from, or if it would relabel a result in a way that
// isn't among those `agreed` to.
pub fn Experiment.reword(edit self, draft: Plan, original: Plan?, agreed: [Change] = []) -> Bool {
  claim identical(@sheet, old @sheet)
  claim @plan == if result { draft.tidied() } else { old @plan }

  // No plan is replaced by someone who hasn't seen it.
  claim if result { original == old @plan }

  // Nothing that was typed is listed under other words, unless each change of them was agreed to.
  claim every run in @sheet.runs { run.entry.is_blank() or tells_all(agreed, old @plan, @plan) }

  plan = draft.tidied()
  if original != @plan or plan.settings.size != @sheet.factor_count { return false }
  if not @fits(draft) or not plan.problems().is_empty() { return false }
  if not @relabeling(draft).all(change => agreed.has(change)) { return false }
  @plan = plan
  true
}

// Another tab may have removed the run, so these three pass over one that isn't there.
pub fn Experiment.enter(edit self, number: Int, entry: Str) {
  claim @sheet.runs.size == old @sheet.runs.size
  claim every index, run in old @sheet.runs {
    @sheet.runs[index] == if run.number == number { Run { ..run, entry } } else { run }
  }

  if @sheet.has_run(number) { @sheet.enter(number, entry) }
}

pub fn Experiment.set_left_out(edit self, number: Int, is_left_out: Bool) {
  claim @sheet.runs.size == old @sheet.runs.size
  claim every index, run in old @sheet.runs {
    @sheet.runs[index] == if run.number == number { Run { ..run, is_left_out } } else { run }
  }

  if @sheet.has_run(number) { @sheet.set_left_out(number, is_left_out) }
}

pub fn Experiment.set_starts_batch(edit self, number: Int, starts_batch: Bool) {
  claim @sheet.runs.size == old @sheet.runs.size
  claim every index, run in old @sheet.runs {
    @sheet.runs[index] == Run { ..run, batch: @sheet.runs[index].batch }
  }

  claim every other in 2..=@sheet.runs.size {
    @sheet.starts_batch(other)
      == if other == number { starts_batch } else { (old @sheet).starts_batch(other) }
  }

  if number > 1 and @sheet.has_run(number) { @sheet.set_starts_batch(number, starts_batch) }
}

pub fn Experiment.add_round(edit self, runs: [Combination], seed: Int) {
  spec before = old @sheet.runs
  claim @sheet.runs.size == before.size + runs.size and @sheet.runs[..before.size] == before
  claim is_permutation(@sheet.runs[before.size..].map(run => run.combination), runs)
  claim every run in @sheet.runs[before.size..] {
    run.is_untouched() and run.batch == (old @sheet).batch_count() + 1
  }

  claim @sheet.has_balance_in((old @sheet).batch_count() + 1)

  if not @sheet.add_round(design.shuffled(runs, seed)) {
    panic("the follow-up runs aren't balanced")
  }
}

pub fn Experiment.remove_round(edit self) {
  spec before = old @sheet.runs
  claim @sheet.runs.size <= before.size and @sheet.runs == before[..@sheet.runs.size]
  claim every run in before[@sheet.runs.size..] { run.entry.is_blank() }

  @sheet.remove_round()
}

// Types a made-up measurement into the first run that's waiting for one.
pub fn Experiment.simulate_next(edit self) {
  claim if @example is none { identical(self, old self) }

  example = @example else return
  run = @sheet.runs.first_where(run => run.status() is :waiting) else return
  @enter(run.number, example.measure(run.combination, run.number))
}
