import ./combination { Combination, in_batch }
import ./design { standard_order }
import ./naming

fn written(found: [Blend]) -> List<Text> {
  found.map(blend => blend.parts.map(part => "{part.weight} {naming.short(part.term)}").join(", "))
}

fn runs_of(highs: [u8]) -> List<Trial> {
  in_batch(highs.map(bits => Combination { highs: bits }), 1)
}

// The same runs, with a new batch at each of `starts`.
fn batched(take runs: List<Trial>, starts: [u8]) -> List<Trial> {
  for at, edit run in runs { run.batch = 1 + starts.count(start => Int(start) % 64 <= at) }

  runs
}

expect blends(4, []).is_empty()

test "half a design of four factors mixes the pairs two by two" {
  expect written(blends(4, in_batch(standard_order(4, :eight), 1)))
    == ["1 average", "1 A", "1 B", "1 C", "1 D", "1 AB, 1 CD", "1 AC, 1 BD", "1 AD, 1 BC"]
}

test "the other half mixes the same pairs with the opposite sign" {
  other_half = standard_order(4, :eight).map(run => run.flipped(1))
  expect written(blends(4, in_batch(other_half, 1)))[5..]
    == ["1 AB, -1 CD", "1 AC, -1 BD", "1 AD, -1 BC"]
}

test "a missing run mixes effects that aren't twins" {
  // Without the run in which both are high, AB is -1 - A - B in each of the others.
  runs = runs_of([0b00, 0b01, 0b10])
  found = blends(2, runs)
  expect written(found) == ["1 average, -1 AB", "1 A, -1 AB", "1 B, -1 AB"]
  expect tangles(found, all_terms(2)) == [[:average, :single(0), :single(1), :pair(0, 1)]]
  expect separate_terms(2, runs).is_empty()
}

test "a factor that hasn't been varied is mixed with the average" {
  expect written(blends(2, runs_of([0b00, 0b01]))) == ["1 average, -1 B", "1 A, -1 AB"]
}

test "a factor that changes only between batches is in the shift's row, and has none of its own" {
  runs = batched(runs_of([0b00, 0b01, 0b10, 0b11]), [2])
  expect written(blends(2, runs)) == ["1 average, -1 B", "1 Batch 2, 1 B", "1 A", "1 AB"]
  expect separate_terms(2, runs) == [:single(0), :pair(0, 1)]
  expect mixed_with_shifts(2, blends(2, runs)) == [:single(1)]
}

// The rank of the runs' signs, by plain elimination modulo a large prime.
fn rank(terms: [Term], runs: [Trial]) -> Int {
  prime = 1_000_000_007
  var rows = runs.map(run => terms.map(term => term.weight_in(run))), found = 0
  for column in 0..terms.size {
    pivot = rows.remove(rows.find_where(row => row[column] != 0) else continue)
    found += 1
    rows = rows.map(row => {
      List.filled_by(row.size, at => (row[at] * pivot[column] - pivot[at] * row[column]) % prime)
    })
  }

  found
}

test "an effect stands alone just when no other effects or shifts can imitate it" (
  factor_count: FactorCount,
  highs: List<u8>,
  starts: List<u8>,
) {
  runs = batched(runs_of(highs.first_items(40)), starts.first_items(each(0, 5)))
  terms = terms_for(factor_count, runs)
  found = blends(factor_count, runs)
  full_rank = rank(terms, runs)
  expect found.size == full_rank
  expect separate_terms(factor_count, runs)
    == terms.filter(term => rank(terms.filter(other => other != term), runs) < full_rank)
}

test "each blend is led by its simplest part, and the leads account for every run" (
  factor_count: FactorCount,
  highs: List<u8>,
  starts: List<u8>,
) {
  runs = batched(runs_of(highs), starts.first_items(each(0, 64)))
  found = blends(factor_count, runs)

  // Every batch but the first has a shift, which leads a row.
  batches = Set.of(runs.map(run => run.batch)).keys()
  expect found.map(blend => blend.lead).filter(lead => lead is :shift(_))
    == batches[min(1, batches.size)..].map(batch => Term.shift(batch))
  for blend in found {
    expect blend.parts[0] == Part { term: blend.lead, weight: 1.0 }
    expect found.count(other => other.has(blend.lead)) == 1
  }

  for run in runs {
    for term in terms_for(factor_count, runs) {
      imitation = found.sum(blend => {
        weight = blend.parts.first_where(part => part.term == term)?.weight else 0.0
        weight * F64(blend.lead.weight_in(run))
      })

      expect imitation.is_near(F64(term.weight_in(run)), 1e-6)
    }
  }
}

test "the most irregular runs don't overflow" {
  seed = each(0..8)
  runs = design.shuffled(combination.all_combinations(8), seed)[..60]
  expect separate_terms(8, in_batch(runs, 1)).size == 37
}

test "the most irregular runs don't overflow in batches of any length" {
  (seed, length) = (each(0..4), each(1, 2, 3, 7, 20))
  order = design.shuffled(combination.all_combinations(8), seed)
  runs = List.filled_by(112, at => Trial { combination: order[at], batch: 1 + at / length })
  expect blends(8, runs).size == if length == 1 { 112 } else { 36 + 112.ceil_div(length) }
}

test "two effects are in one tangle just when a chain of mixed rows joins them" (
  highs: List<u8>,
  starts: List<u8>,
) {
  runs = batched(runs_of(highs.first_items(36)), starts.first_items(each(0, 3)))
  (terms, found) = (terms_for(8, runs), blends(8, runs))
  for group in tangles(found, terms) {
    var reached = [group[0]].list()
    for _ in found {
      reached = terms.filter(term => {
        found.any(blend => blend.has(term) and reached.any(other => blend.has(other)))
      })
    }

    expect group == reached
  }
}
