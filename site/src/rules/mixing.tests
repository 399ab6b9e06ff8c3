import ./combination
import ./design { standard_order }

fn written(found: [Blend]) -> List<Text> {
  found.map(blend => blend.parts.map(part => "{part.weight} {part.term.letters()}").join(", "))
}

fn runs_of(highs: [u8]) -> List<Combination> { highs.map(bits => Combination { highs: bits }) }

expect blends(4, []).is_empty()

test "half a design of four factors mixes the pairs two by two" {
  expect written(blends(4, standard_order(4, :eight)))
    == ["1 average", "1 A", "1 B", "1 C", "1 D", "1 AB, 1 CD", "1 AC, 1 BD", "1 AD, 1 BC"]
}

test "the other half mixes the same pairs with the opposite sign" {
  other_half = standard_order(4, :eight).map(run => run.flipped(1))
  expect written(blends(4, other_half))[5..] == ["1 AB, -1 CD", "1 AC, -1 BD", "1 AD, -1 BC"]
}

test "a missing run mixes effects that aren't twins" {
  // Without the run in which both are high, AB is -1 - A - B in each of the others.
  runs = runs_of([0b00, 0b01, 0b10])
  found = blends(2, runs)
  expect written(found) == ["1 average, -1 AB", "1 A, -1 AB", "1 B, -1 AB"]
  expect tangles(found) == [[:average, :single(0), :single(1), :pair(0, 1)]]
  expect separate_terms(2, runs).is_empty()
}

test "a factor that hasn't been varied is mixed with the average" {
  expect written(blends(2, runs_of([0b00, 0b01]))) == ["1 average, -1 B", "1 A, -1 AB"]
}

// The rank of the runs' signs, by plain elimination modulo a large prime.
fn rank(terms: [Term], runs: [Combination]) -> Int {
  prime = 1_000_000_007
  var rows = runs.map(run => terms.map(term => term.sign_in(run))), found = 0
  for column in 0..terms.size {
    pivot = rows.remove(rows.find_where(row => row[column] != 0) else continue)
    found += 1
    rows = rows.map(row => {
      List.filled_by(row.size, at => (row[at] * pivot[column] - pivot[at] * row[column]) % prime)
    })
  }

  found
}

test "an effect stands alone just when no other effects can imitate it" (
  factor_count: FactorCount,
  highs: List<u8>,
) {
  (terms, runs) = (all_terms(factor_count), runs_of(highs.first_items(40)))
  found = blends(factor_count, runs)
  full_rank = rank(terms, runs)
  expect found.size == full_rank
  expect separate_terms(factor_count, runs)
    == terms.filter(term => rank(terms.filter(other => other != term), runs) < full_rank)
}

test "each blend is led by its simplest part, and the leads account for every run" (
  factor_count: FactorCount,
  highs: List<u8>,
) {
  runs = runs_of(highs)
  found = blends(factor_count, runs)
  for blend in found {
    expect blend.parts[0] == Part { term: blend.lead, weight: 1.0 }
    expect found.count(other => other.has(blend.lead)) == 1
  }

  for run in runs {
    for term in all_terms(factor_count) {
      imitation = found.sum(blend => {
        weight = blend.parts.first_where(part => part.term == term)?.weight else 0.0
        weight * F64(blend.lead.sign_in(run))
      })

      expect imitation.is_near(F64(term.sign_in(run)), 1e-6)
    }
  }
}

test "the most irregular runs don't overflow" {
  seed = each(0..8)
  runs = design.shuffled(combination.all_combinations(8), seed)[..60]
  expect separate_terms(8, runs).size == 37
}

test "two effects are in one tangle just when a chain of mixed rows joins them" (highs: List<u8>) {
  found = blends(8, runs_of(highs.first_items(36)))
  for group in tangles(found) {
    var reached = [group[0]].list()
    for _ in found {
      reached = all_terms(8).filter(term => {
        found.any(blend => blend.has(term) and reached.any(other => blend.has(other)))
      })
    }

    expect group == reached
  }
}
