// Proposes more runs for the effects that will still be mixed once the whole sheet has been done.
import ./combination { Combination, Factor, Trial, all_combinations, all_high, in_batch }
import ./design { is_balanced }
import ./mixing { is_pinned_down }
import ./search
import ./sheet { Sheet }
import ./term { Term, all_terms, terms_for }

// A fold-over repeats the first round with one factor flipped, or with all of them.
pub type Approach = standouts | everything | fold_one(Factor) | fold_all | repeat

// `freed` are the effects that the runs would separate.
pub data Proposal { approach: Approach, runs: List<Combination>, freed: List<Term> }

// The runs that have a result, or are still expected to get one, and then `extra` as a new batch.
pub fn planned_runs(sheet: Sheet, extra: [Combination]) -> List<Trial> {
  kept = sheet.runs.filter(run => not run.is_left_out)
  kept.map(run => Trial { combination: run.combination, batch: run.batch })
    + in_batch(extra, sheet.batch_count() + 1)
}

spec fn are_effects(terms: [Term], sheet: Sheet) -> Bool {
  every term in terms { term != :average and term.is_among(sheet.factor_count) }
}

// Whether those runs would notice any change to this effect, whatever the other effects and every
// batch's shift did.
spec fn is_separate_after(term: Term, sheet: Sheet, extra: [Combination]) -> Bool {
  runs = planned_runs(sheet, extra)
  is_pinned_down(term, terms_for(sheet.factor_count, runs), runs)
}

// The effects that would be mixed after the sheet's runs and `extra`.
pub fn mixed_after(sheet: Sheet, extra: [Combination]) -> List<Term> {
  claim are_effects(result, sheet)
  claim every term in all_terms(sheet.factor_count) {
    result.has(term) == (term != :average and not is_separate_after(term, sheet, extra))
  }

  separate = mixing.separate_terms(sheet.factor_count, planned_runs(sheet, extra))
  all_terms(sheet.factor_count)[1..].filter(term => not separate.has(term))
}

// What's offered keeps the balance, avoids what was left out, and separates all that it says.
pub spec fn Proposal.is_sound_for(self, sheet: Sheet) -> Bool {
  is_balanced(@runs, sheet.factor_count)
    and (every run in sheet.runs { not (run.is_left_out and @runs.has(run.combination)) })
    and every term in @freed { is_separate_after(term, sheet, @runs) }
}

// Why a sheet that mixes nothing still needs more runs, to measure noise directly.
pub type NoiseNeed = no_spare_run | inconclusive

// Returns none if it needs no more. `ended_inconclusive` is true if the sheet is finished and can't
// tell effects from noise.
pub fn noise_need(sheet: Sheet, ended_inconclusive: Bool) -> NoiseNeed? {
  // With nothing mixed, the average, each shift and each effect use up a run apiece.
  runs = planned_runs(sheet, [])
  if runs.size <= terms_for(sheet.factor_count, runs).size { return :no_spare_run }
  if ended_inconclusive { :inconclusive } else { none }
}

// `standouts` are the effects that seem to matter. `need` only counts once nothing is mixed. The
// proposals with the fewest runs come first.
pub fn proposals(sheet: Sheet, standouts: [Term], need: NoiseNeed?) -> List<Proposal> {
  claim every offer in result { offer.is_sound_for(sheet) }

  mixed = mixed_after(sheet, [])
  if mixed.is_empty() {
    return if need is none { [] } else { repeat_for_noise(sheet) }
  }

  var found = List<Proposal>()
  if separating(sheet, mixed, mixed, :everything) is some(all) { found.push(all) }

  // A narrower aim is only worth offering if it saves runs.
  urgent = mixed.filter(term => standouts.has(term))
  if 0 < urgent.size < mixed.size and separating(sheet, mixed, urgent, :standouts) is some(few) {
    if found.all(all => few.runs.size < all.runs.size) { found.push(few) }
  }

  if best_fold_over(sheet, mixed, urgent) is some(fold) { found.push(fold) }
  found.sorted_by(proposal => proposal.runs.size)
}

// Repeating some runs is the way to see noise directly.
fn repeat_for_noise(sheet: Sheet) -> List<Proposal> {
  runs = first_round(sheet)
  if can_be_added(sheet, runs) { [Proposal { approach: :repeat, runs, freed: [] }] } else { [] }
}

fn first_round(sheet: Sheet) -> List<Combination> {
  sheet.runs.filter(run => run.round == 1).map(run => run.combination)
}

fn separating(sheet: Sheet, mixed: [Term], wanted: [Term], approach: Approach) -> Proposal? {
  proved require are_effects(mixed, sheet)
  claim if result is some(offer) { offer.is_sound_for(sheet) }

  allowed = all_combinations(sheet.factor_count).filter(run => is_allowed(sheet, run))
  (planned, batch) = (planned_runs(sheet, []), sheet.batch_count() + 1)
  runs = try search.separating_runs(sheet.factor_count, planned, batch, allowed, wanted)
  assess(sheet, mixed, approach, runs)
}

// A run that was left out may be one that can't be done, so it isn't proposed again.
fn is_allowed(sheet: Sheet, combination: Combination) -> Bool {
  not sheet.runs.any(run => run.is_left_out and run.combination == combination)
}

// A first round is only out of balance by itself in a file that was edited by hand.
fn can_be_added(sheet: Sheet, runs: [Combination]) -> Bool {
  is_balanced(runs, sheet.factor_count) and runs.all(run => is_allowed(sheet, run))
}

fn assess(sheet: Sheet, mixed: [Term], approach: Approach, runs: [Combination]) -> Proposal {
  proved require are_effects(mixed, sheet)
  claim result.runs == runs
  claim every term in result.freed { is_separate_after(term, sheet, runs) }

  still_mixed = mixed_after(sheet, runs)
  Proposal { approach, runs, freed: mixed.filter(term => not still_mixed.has(term)) }
}

// The best frees the most effects that seem to matter, and then the most single factors.
fn best_fold_over(sheet: Sheet, mixed: [Term], urgent: [Term]) -> Proposal? {
  proved require are_effects(mixed, sheet)
  claim if result is some(offer) { offer.is_sound_for(sheet) }

  var flips: List<(Approach, u8)> = [(:fold_all, all_high(sheet.factor_count).highs)]
  for factor in 0..sheet.factor_count { flips.push((:fold_one(factor), u8(1) << factor)) }

  folds = flips
    .map(((approach, factors)) => {
      assess(sheet, mixed, approach, first_round(sheet).map(run => run.flipped(factors)))
    })
    .filter(fold => not fold.freed.is_empty() and can_be_added(sheet, fold.runs))

  folds.max_by(fold => {
    singles = fold.freed.count(term => term is :single(_))
    (fold.freed.count(term => urgent.has(term)), singles, fold.freed.size)
  })
}
