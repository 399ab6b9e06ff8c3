import ./design
import ./helpers { analyzed, filtration, half_of_filtration, in_standard_order, made_up, shifted }
import ./naming
import ./sheet { Observation }

fn predicted(observations: [Observation], point: [F64]) -> Prediction {
  Predictor(point.size, analyzed(point.size, observations)).at(point)
}

fn Doubt.written(self) -> Text {
  @readings.map(reading => "{naming.short(reading.term)} {reading.value.round_to(3)}").join(", ")
}

test "between the lows and highs, it follows straight lines" {
  // Halfway along A the results are 3 and 5.5, and this is three quarters of the way between them.
  found = predicted(in_standard_order([1.0, 5.0, 2.0, 9.0]), [0.0, 0.5])
  expect found.value.is_near(4.875, 1e-9) and found.is_settled() and found.margin is none
}

test "the margin allows for the noise of a new run" {
  // That's 2.571 * sqrt(127.81 / 5) * sqrt(1 + 11 / 16).
  found = predicted(filtration(), [1.0, -1.0, -1.0, 1.0])
  expect (found.margin else 0.0).to_fixed(1) == "16.9"
}

test "an untried combination gets each reading of the mixed pairs" {
  // The single factors give 70.75 + (19 - 1.5 - 14 - 16.5) / 2 with only A high.
  found = predicted(half_of_filtration(), [1.0, -1.0, -1.0, -1.0])
  expect found.value.is_near(64.25, 1e-9) and not found.is_settled()
  expect found.doubts.map(doubt => doubt.written())
    == ["AD 54.75, BC 73.75", "AC 73.5, BD 55", "AB 64.75, CD 63.75"]
  expect found.least.is_near(45.0, 1e-9) and found.most.is_near(83.5, 1e-9)
}

test "a single factor gets the credit before a pair does" {
  // C is mixed with AB, and has an effect of 10.
  runs = design.standard_order(3, :four)
  found = predicted(made_up(3, runs, [0.0, 0.0, 0.0, 10.0, 0.0, 0.0, 0.0]), [1.0, 1.0, -1.0])
  expect found.value == -5.0 and found.doubts[0].written() == "C -5, AB 5"
}

test "a factor that hasn't been varied is named as an assumption" {
  found = predicted(in_standard_order([1.0, 5.0]), [0.0, 1.0])
  expect found.value == 3.0 and found.assumed_absent == [:single(1)]
}

test "a settled prediction is right whatever the true effects are, and a tried one is settled" (
  factor_count: FactorCount,
  highs: List<u8>,
  truth: [i8; 37],
) {
  if highs.is_empty() { return }
  sizes = truth.map(size => F64(size))
  runs = highs.map(bits => Combination { highs: bits & combination.all_high(factor_count).highs })
  predictor = Predictor(factor_count, analyzed(factor_count, made_up(factor_count, runs, sizes)))
  ranking = predictor.ranking(factor_count)
  expect ranking.is_sorted_by(candidate => candidate.prediction.value)
  for candidate in ranking {
    actual = made_up(factor_count, [candidate.combination], sizes)[0].value
    found = candidate.prediction
    expect candidate.is_tried == runs.has(candidate.combination)
    if candidate.is_tried { expect found.is_settled() }
    if found.is_settled() { expect found.value.is_near(actual, 1e-4) }
  }
}

test "if each mixed effect of a design has one cause, the truth is within the range" (
  factor_count: FactorCount,
  causes: [(u8, i8); 16],
) {
  runs = design.standard_order(factor_count, if factor_count < 6 { :eight } else { :sixteen })
  terms = all_terms(factor_count)
  var sizes = List.filled(terms.size, 0.0)
  for at, blend in mixing.blends(factor_count, combination.in_batch(runs, 1)) {
    (choice, size) = causes[at]
    cause = blend.parts[Int(choice) % blend.parts.size].term
    sizes[terms.find(cause) else panic("it isn't an effect")] = F64(size)
  }

  predictor = Predictor(factor_count, analyzed(factor_count, made_up(factor_count, runs, sizes)))
  for candidate in predictor.ranking(factor_count) {
    actual = made_up(factor_count, [candidate.combination], sizes)[0].value
    expect candidate.prediction.least - 1e-4 <= actual <= candidate.prediction.most + 1e-4
  }
}

test "in any batches, a prediction is right for the first if the effects that it names are absent" (
  factor_count: FactorCount,
  highs: List<u8>,
  truth: [i8; 37],
  starts: [u8; 3],
  amounts: [i8; 4],
  point: u8,
) {
  if highs.is_empty() { return }
  runs = highs.map(bits => Combination { highs: bits & combination.all_high(factor_count).highs })
  asked = each(Combination { highs: point }, runs[Int(point) % runs.size])
  var sizes = truth.map(size => F64(size)).list()
  results = shifted(made_up(factor_count, runs, sizes), starts, amounts)
  leaning = predicted(results, corner(factor_count, asked))
  first = results[0].batch
  if results.any(seen => seen.batch == first and seen.combination == asked) {
    expect leaning.is_settled()
  }

  if not leaning.doubts.is_empty() { return }
  for at, term in all_terms(factor_count) {
    if leaning.assumed_absent.has(term) { sizes[at] = 0.0 }
  }

  found = predicted(
    shifted(made_up(factor_count, runs, sizes), starts, amounts),
    corner(factor_count, asked),
  )
  actual = made_up(factor_count, [asked], sizes)[0].value + F64(amounts[first - 1])
  expect found.value.is_near(actual, 1e-4)
}
