import random
import ./combination { Combination, FactorCount }
import ./helpers { analyzed, filtration, half_of_filtration, in_standard_order, made_up, shifted }
import ./naming
import ./term { all_terms }

fn Effect.letters(self) -> Text { @blend.parts.map(part => naming.short(part.term)).join("+") }

fn Analysis.written(self) -> List<Text> {
  @effects.map(effect => "{effect.letters()} {effect.size.round_to(3)}")
}

fn Analysis.margin(self) -> Text { (@effects[0].margin else -1.0).to_fixed(2) }

expect analyze(Results { factor_count: 3, observations: [], has_several_batches: false }) is none

test "a full design gives the textbook's effects, and takes its noise from the spare runs" {
  found = analyzed(4, filtration())
  expect found.written()[..5] == ["A 21.625", "AC -18.125", "AD 16.625", "D 14.625", "C 9.875"]
  expect found.written()[5..] == ["B 3.125", "BC 2.375", "CD -1.125", "BD -0.375", "AB 0.125"]

  // The five higher effects have a sum of squares of 127.81, so this is 2.571 * sqrt(127.81 / 20).
  expect found.margin() == "6.50"
  expect found.standing_out().map(effect => effect.letters()) == ["A", "AC", "AD", "D", "C"]
}

test "half a design gives the textbook's mixed effects" {
  expect analyzed(4, half_of_filtration()).written().sorted()
    == ["A 19", "AB+CD -1", "AC+BD -18.5", "AD+BC 19", "B 1.5", "C 14", "D 16.5"]
}

test "with no spare runs, noise comes from the small effects" {
  // The effects are 20, 10, 1, 2, 3, 4 and 5. The median is 4, which trims off the 20, and the
  // median of the rest is 3.5. So the margin is 3.764 * 1.5 * 3.5.
  sizes = [0.0, 20.0, 10.0, 1.0, 2.0, 3.0, 4.0, 5.0, 0.0, 0.0, 0.0]
  found = analyzed(4, made_up(4, half_of_filtration().map(seen => seen.combination), sizes))
  expect found.noise is :known(noise.Noise { source: :small_effects, .. })
  expect found.margin() == "19.76"
  expect found.standing_out().map(effect => effect.letters()) == ["A"]
}

test "a single spare run counts as one more small effect" {
  // The effects are -10.25, 3.25, -0.75 and 0.25 four times over, counting ABC.
  found = analyzed(3, in_standard_order([13.0, 3.0, 17.0, 6.0, 13.0, 3.0, 16.0, 6.0]))
  expect found.margin() == "1.41"
}

test "nothing is judged while noise is unknown" {
  few = analyzed(2, in_standard_order([1.0, 5.0, 2.0, 9.0]))
  expect few.noise is :too_few_runs and few.effects.all(effect => effect.verdict() is :unjudged)
  exact = analyzed(3, in_standard_order([0.1, 0.2, 0.3, 0.4, 0.5, 0.6, 0.7, 0.8]))
  expect exact.noise is :exact_fit and exact.standing_out().is_empty()
}

test "a missing run leaves a wider margin, and doesn't drag the effects toward a zero" {
  raised = filtration().map(seen => Observation { ..seen, value: seen.value + 1e9 })
  expect analyzed(4, raised[1..]).written() == analyzed(4, filtration()[1..]).written()

  // These come from solving the normal equations of the other 15 runs in exact fractions.
  found = analyzed(4, filtration()[1..])
  expect found.written()[..3] == ["A 21.55", "AC -18.05", "AD 16.7"]
  expect found.margin() == "8.59"
}

test "whichever runs are done, each figure is the true sum of the effects that it names" (
  factor_count: FactorCount,
  highs: List<u8>,
  truth: [i8; 37],
) {
  if highs.is_empty() { return }
  terms = all_terms(factor_count)
  sizes = truth.map(size => F64(size))
  runs = highs.map(bits => Combination { highs: bits })
  for effect in analyzed(factor_count, made_up(factor_count, runs, sizes)).effects {
    named = effect.blend.parts.sum(part => part.weight * sizes[terms.find(part.term) else 0])
    expect effect.size.is_near(named, 1e-4)
  }
}

test "noise alone stands out about one time in twenty" {
  var rng = random.new(1), alarms = 0
  for _ in 0..200 {
    results = in_standard_order(List.filled_by(16, _ => rng.normal()))
    alarms += analyzed(4, results[2..]).standing_out().size
  }

  expect 70 <= alarms <= 130
}

test "noise that's tiny beside the effects isn't written as zero" {
  sizes = [100.0, 300.1, 100.2, 300.0, 100.1, 300.3, 100.0, 300.2]
  found = analyzed(3, in_standard_order(sizes))
  expect found.precision().plain(200.0) == "200.00"
}

test "in any batches, each figure is the true sum of the shift and the effects that it names" (
  factor_count: FactorCount,
  highs: List<u8>,
  truth: [i8; 37],
  starts: [u8; 4],
  amounts: [i8; 5],
) {
  if highs.is_empty() { return }
  terms = all_terms(factor_count)
  sizes = truth.map(size => F64(size))
  runs = highs.map(bits => Combination { highs: bits })
  results = shifted(made_up(factor_count, runs, sizes), starts, amounts)
  found = analyzed(factor_count, results)
  for at, seen in results {
    shift = found.shifts.first_where(row => row.blend.lead == :shift(seen.batch))?.size else 0.0
    expect found.fit.leveled[at].value.is_near(seen.value - shift, 1e-4)
  }

  expect found.shifts.size == Set.of(results.map(seen => seen.batch)).size - 1
  for row in found.shifts + found.effects {
    named = row.blend.parts.sum(part => {
      part.weight * match part.term {
        :shift(batch) => F64(amounts[batch - 1]) - F64(amounts[results[0].batch - 1])
        else => sizes[terms.find(part.term) else panic("it isn't an effect")]
      }
    })

    expect row.size.is_near(named, 1e-4)
  }
}

fn Analysis.figures(self) -> List<(Blend, F64, F64?)> {
  @effects.map(effect => (effect.blend, effect.size, effect.margin))
}

test "adding to every result of a batch changes no effect, no margin and not the noise" (
  factor_count: FactorCount,
  typed: List<(u8, i16)>,
  starts: [u8; 3],
  chosen: u8,
) {
  if typed.is_empty() { return }
  pooled = typed.map(((highs, value)) => {
    Observation { combination: Combination { highs }, batch: 1, value: F64(value) }
  })

  results = shifted(pooled, starts, [0, 0, 0, 0])
  (batch, amount) = (results[Int(chosen) % results.size].batch, each(20.0, -0.5, 1e9))
  raised = results.map(seen => {
    if seen.batch == batch { Observation { ..seen, value: seen.value + amount } } else { seen }
  })

  // These sums are exact, so not even rounding may differ.
  (before, after) = (analyzed(factor_count, results), analyzed(factor_count, raised))
  expect after.figures() == before.figures() and after.noise == before.noise
  expect after.shifts.map(shift => shift.margin) == before.shifts.map(shift => shift.margin)
}

test "a lone result in a new batch changes nothing but its shift, however large it is" {
  lone = Observation { combination: Combination { highs: 1 }, batch: 2, value: each(91.0, 1e99) }
  (before, after) = (analyzed(4, half_of_filtration()), analyzed(4, half_of_filtration() + [lone]))
  expect after.written().sorted() == before.written().sorted() and after.margin() == "93.16"
  expect after.shifts.map(shift => shift.letters()) == ["Batch 2+BC+BD+CD"]
}

test "results that are all alike once their shifts are taken off don't call for endless digits" {
  alone = shifted(in_standard_order([7.2, 6.04, 9.29, 0.1]), [1, 2, 3], [0, 0, 0, 0])
  found = analyzed(2, alone)
  expect found.shifts.map(shift => found.precision().signed(shift.size))
    == ["−1.16", "+2.09", "−7.10"]
}

// A result as it's typed, given in units of its last decimal place.
fn typed_result(units: Int, places: Int) -> F64 {
  numbers.read("{units}e-{places}") else panic("it's a number")
}

// In the same units. The largest leave a result with 15 digits.
const amounts_added = [0, 10, -730, 100_000, 1_000_000_007, 7_300_000_000_000, -999_999_999_000_000]

fn twice_median(sizes: [Int]) -> Int {
  sorted = sizes.sorted()
  sorted[(sorted.size - 1) / 2] + sorted[sorted.size / 2]
}

// Whether an odd number of the settings in `term` are high in the run.
fn is_odd(term: Int, run: Int) -> Bool { u8(term & run).count_ones() % 2 == 1 }

test "noise is what Lenth's method gives in whole numbers, whatever is added to a batch" {
  // The settings in `split` decide the batch. A setting beyond those that the runs vary
  // in full follows their product.
  (factor_count, runs, split) = each((3, 8, 0), (4, 8, 0), (5, 16, 0), (5, 16, 3))
  added = each(amounts_added)
  var rng = random.new(factor_count + split), ties = 0
  for _ in 0..60 {
    // Each term's coefficient. With a median of 4 or 8, the cutoff is just 15 or 30.
    truth = List.filled_by(runs, _ => [1, -2, 4, -4, 4, 8, -8, 14, 15, -15, 30, 99][rng.below(12)])
    terms = List.filled_by(runs, term => term).filter(term => term != 0 and term != split)
    sizes = terms.map(term => truth[term].abs())
    kept = sizes.filter(size => 8 * size < 15 * twice_median(sizes))
    ties += sizes.count(size => 8 * size == 15 * twice_median(sizes))

    places = rng.below(4)
    results = List.filled_by(runs, run => {
      batch = 1 + Int(is_odd(split, run))
      units = terms.sum(term => if is_odd(term, run) { truth[term] } else { -truth[term] })
      Observation {
        combination: Combination { highs: u8(run + runs * Int(is_odd(runs - 1, run))) },
        batch,
        value: typed_result(units + if split == 0 or batch == 2 { added } else { 0 }, places),
      }
    })

    :known(found) =
      analyzed(factor_count, results.sorted_by(seen => seen.batch)).noise else panic("it has noise")
    expected = 0.75 * typed_result(twice_median(kept), places) * F64(runs).sqrt()
    expect (found.deviation / expected).is_near(1.0, 1e-9)
  }

  expect ties >= 5
}

test "with any runs missing, adding to a batch of decimals changes no noise, margin or verdict" (
  factor_count: FactorCount,
  typed: List<(u8, u8)>,
  starts: [u8; 2],
  chosen: u8,
) {
  if typed.is_empty() { return }
  pooled = typed.map(((highs, units)) => {
    Observation { combination: Combination { highs }, batch: 1, value: F64(units) }
  })

  in_units = shifted(pooled, starts, [0, 0, 0])
  batch = in_units[Int(chosen) % in_units.size].batch
  (before, after) = (
    with_added(factor_count, in_units, batch, 0),
    with_added(factor_count, in_units, batch, each(amounts_added[1..])),
  )
  expect after.headline() == before.headline()
  expect (after.noise is :exact_fit) == (before.noise is :exact_fit)
  for effect in before.effects {
    now = after.effects.first_where(row => row.blend == effect.blend) else panic("a row is lost")
    expect now.verdict() == effect.verdict() and now.size.is_near(effect.size, 1e-7)
    expect (now.margin else -1.0).is_near(effect.margin else -1.0, 1e-7)
  }
}

// `in_units` has each result in hundredths.
fn with_added(
  factor_count: FactorCount,
  in_units: [Observation],
  batch: Int,
  added: Int,
) -> Analysis {
  analyzed(factor_count, in_units.map(seen => {
    units = seen.value.to_int() else panic("it's a whole number")
    Observation { ..seen, value: typed_result(units + added * Int(seen.batch == batch), 2) }
  }))
}

test "a program's rounding in the 17th digit of its results doesn't pass for noise" {
  results = in_standard_order(List.filled_by(8, at => 1e9 + F64(at) / 3.0))
  expect analyzed(3, results).noise is :exact_fit
}

test "figures keep their digits when the results span just a power of ten, whatever is added" {
  (added, places) = (each(amounts_added), each(0..4))
  results = [51, 151, 97, 60].map(units => typed_result(units + added, places))
  expect analyzed(2, in_standard_order(results)).precision().places == places
}
