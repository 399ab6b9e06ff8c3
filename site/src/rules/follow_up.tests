import ./combination { FactorCount }
import ./design { Budget }
import ./naming
import ./splits { Split }

fn written(terms: [Term]) -> Text { terms.map(naming.short).join(" ") }

// What's proposed while the results themselves don't call for more runs.
fn offers_for(sheet: Sheet, standouts: [Term]) -> List<Proposal> {
  proposals(sheet, standouts, noise_need(sheet, false))
}

fn summary(sheet: Sheet, standouts: [Term]) -> List<Text> {
  offers_for(sheet, standouts).map(offer => "{offer.runs.size}: {written(offer.freed)}")
}

expect offers_for(Sheet(4, :sixteen, 1), []).is_empty()

test "noise needs more runs if none is spare, and otherwise only if the sheet couldn't tell" {
  (saturated, one_spare) = (Sheet(2, :four, 1), Sheet(3, :eight, 1))
  expect noise_need(saturated, each(false, true)) == NoiseNeed.no_spare_run
  expect noise_need(one_spare, true) == NoiseNeed.inconclusive
  expect noise_need(one_spare, false) is none
}

test "a pair that stands out can be separated in fewer runs than a fold-over takes" {
  expect summary(Sheet(4, :eight, 1), [:pair(0, 1), :pair(2, 3)])
    == ["4: AB CD", "6: AB AC AD BC BD CD", "8: AB AC AD BC BD CD"]
}

test "folding all seven factors of eight runs frees each from the pairs" {
  fold = offers_for(Sheet(7, :eight, 1), []).first_where(offer => offer.approach is :fold_all)
  expect fold.map(offer => written(offer.freed)) == "A B C D E F G"
}

test "every proposal can be added, avoids what was left out, and frees what it promises" (
  factor_count: FactorCount,
  budget: Budget,
  left_out: List<u8>,
  standout: u8,
  starts: List<u8>,
) {
  if not budget.is_enough_for(factor_count) { return }
  var sheet = Sheet(factor_count, budget, 1)
  for at in left_out.first_items(6) { sheet.set_left_out(Int(at) % budget.runs + 1, true) }
  for at in starts.first_items(each(0, 4)) {
    sheet.set_starts_batch(Int(at) % (budget.runs - 1) + 2, true)
  }

  terms = all_terms(factor_count)
  for offer in offers_for(sheet, [terms[Int(standout) % terms.size]]) {
    var longer = copy sheet
    expect longer.add_round(offer.runs)
    expect sheet.runs.all(run => not (run.is_left_out and offer.runs.has(run.combination)))
    expect offer.freed.is_empty() == (offer.approach is :repeat)
    still_mixed = mixed_after(longer, [])
    expect still_mixed == mixed_after(sheet, offer.runs)
    expect offer.freed == mixed_after(sheet, []).filter(term => not still_mixed.has(term))
    if offer.approach is :everything { expect still_mixed.is_empty() }
  }
}

test "every design that mixes effects has a way to separate them all" {
  (factor_count, budget, split) = (each(2..=8), each(Budget.all), each(Split.all))
  if not split.suits(factor_count, budget) { return }
  sheet = Sheet(factor_count, budget, 1, split: split)
  expect offers_for(sheet, []).any(offer => offer.approach is :everything)
    == not mixed_after(sheet, []).is_empty()
}

test "a follow-up run that's left out no longer counts toward separating anything" {
  var sheet = Sheet(4, :eight, 1)
  expect sheet.add_round(sheet.runs.map(run => run.combination.flipped(1)))
  expect mixed_after(sheet, []).is_empty()
  for run in 9..=16 { sheet.set_left_out(run, true) }

  expect written(mixed_after(sheet, [])) == "AB AC AD BC BD CD"
}

test "however a sheet is cut into batches, there's a way to separate every effect" {
  set_time_limit(2m)
  (factor_count, budget, length) = (each(2..=8), each(Budget.all), each(1, 2, 3, 5))
  if not budget.is_enough_for(factor_count) { return }
  var sheet = Sheet(factor_count, budget, 1)
  for number in 1 + length..=budget.runs by length { sheet.set_starts_batch(number, true) }

  expect offers_for(sheet, []).any(offer => offer.approach is :everything)
    == not mixed_after(sheet, []).is_empty()
}

test "runs that would separate two pairs in the same batch may not as a new one" {
  // AB is the opposite of CD in all four, which a shift could also explain.
  var sheet = Sheet(4, :eight, 1)
  extra = [0b0100, 0b1011, 0b1000, 0b0111].map(highs => Combination { highs: u8(highs) })
  expect written(mixed_after(sheet, extra)) == "AB AC AD BC BD CD"
  expect sheet.add_round(extra)
  sheet.set_starts_batch(9, false)
  expect written(mixed_after(sheet, [])) == "AC AD BC BD"
}
