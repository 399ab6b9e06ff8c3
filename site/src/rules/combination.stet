// A factor is one of the settings under test, and a combination says which of them are high.
import json { Json }

pub const max_factors = 8

// A factor is known by its place in the plan.
pub type Factor = Int where 0 <= it < max_factors
pub type FactorCount = Int where 2 <= it <= max_factors

// There's a bit for each factor, and the lowest is the first factor's.
pub data Combination { highs: u8 }
pub Combination is Json

pub inline fn has_factor(factors: u8, factor: Factor) -> Bool { ((factors >> factor) & 1) == 1 }

pub fn Combination.is_high(self, factor: Factor) -> Bool { has_factor(@highs, factor) }

// Swaps high and low for each of `factors`.
pub fn Combination.flipped(self, factors: u8) -> Combination {
  claim every factor in 0..max_factors {
    result.is_high(factor) == (@is_high(factor) != has_factor(factors, factor))
  }

  Combination { highs: @highs ^ factors }
}

pub fn all_high(factor_count: FactorCount) -> Combination {
  Combination { highs: u8((1 << factor_count) - 1) }
}

pub fn all_combinations(factor_count: FactorCount) -> List<Combination> {
  List.filled_by(1 << factor_count, highs => Combination { highs: u8(highs) })
}

// All that decides a run's result, apart from noise.
pub data Trial { combination: Combination, batch: Int }

pub fn in_batch(combinations: [Combination], batch: Int) -> List<Trial> {
  combinations.map(combination => Trial { combination, batch })
}

pub fn letter(factor: Factor) -> Str { "ABCDEFGH"[factor..factor + 1] }
