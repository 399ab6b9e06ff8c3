import random

test "a small difference between large numbers is the one between their decimals" {
  expect difference(9192631770.003, 9192631770.001) == 0.002
  expect difference(-1e15, -999999999999999.0) == -1.0
  expect difference(1e100, 9.9999999999999e99) == 1e86
  expect difference(1e-100, 1.00000000000001e-100) == -1e-114
  expect difference(7.3, 7.3) == 0.0 and difference(0.0, 0.0) == 0.0
}

test "any two results have a difference, which is near that of their floats" (a: F64, step: i16) {
  if not (1e-100 <= a.abs() <= 1e100) { return }
  b = a * (1.0 + F64(step) * each(1e-16, 1e-8, 1.0))
  expect difference(a, b).is_near(a - b, 1e-15 * a.abs())
}

test "a difference is within 3e-12 of the typed one, on either side of being close" {
  var rng = random.new(1)
  for _ in 0..2000 {
    // The first result has 15 digits, and the second is from 1 to 1e13 units away.
    (units, places) = (10.pow(14) + rng.below(8 * 10.pow(14)), rng.below(20))
    apart = 1 + rng.below(10.pow(rng.below(14)))
    (a, b) = (F64.from_decimal(units, -places), F64.from_decimal(units - apart, -places))
    expect (difference(a, b) / F64.from_decimal(apart, -places)).is_near(1.0, 3e-12)
  }
}
