// Plain averages of the results at each level, for plotting an effect from the raw numbers.
import ./combination { Factor }
import ./sheet { Observation }

// A cell with no results has no average, so a plot leaves a gap there.
pub data Cell { values: List<F64>, average: F64? }

// The results in which each of these factors is at the given level, with true for high.
pub fn cell(observations: [Observation], levels: [(Factor, Bool)]) -> Cell {
  claim (result.average is none) == result.values.is_empty()
  claim every value in result.values {
    any seen in observations {
      identical(seen.value, value)
        and every (factor, is_high) in levels { seen.combination.is_high(factor) == is_high }
    }
  }

  values = observations
    .filter(seen => levels.all(((factor, is_high)) => seen.combination.is_high(factor) == is_high))
    .map(seen => seen.value)

  average = if values.is_empty() { none } else { some(values.sum() / F64(values.size)) }
  Cell { values, average }
}
