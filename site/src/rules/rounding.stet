// Keeps the rounding of floats from passing for an effect, for noise or for another digit.
//
// A float is within about 1e-16 of the decimal that was typed, as a share of its size. That error
// grows on its way to the page, and each number here leaves room for what the step before let by:
//
//   A result is off by                      1e-16 of itself.
//   A `difference` of two is then off by    2e-12 of itself, given `close`.
//   The fit's `tolerance` is                1e-10 of the largest difference, or `fit_error`.
//   A size whose digits are counted gets    1e-6 of itself added, or `nudge`.
//
// None has to be exact, but changing one means looking at the next.
import ./sheet { Observation }

// Two results are close if they differ by less than this share of the first. Subtracting floats
// that are just so far apart loses four digits, which is how 1e-16 in each becomes 2e-12. Any that
// are closer are subtracted as decimals. Being close, their digits line up within an Int.
const close = 1e-4

// This is some 50 times a difference's error, which leaves room for the fit's own sums. A real
// effect is only lost in it if it's ten digits smaller than the largest difference.
const fit_error = 1e-10

// A result of over 15 digits was rounded by the program that wrote it, or as it was read, so only
// 15 are trusted. Half a unit in the last of those is up to 5e-15 of it, and a difference has two.
const long_result_error = 1e-14

// This makes up for `fit_error` even in a noise that's 10,000 times smaller than the largest
// difference. Any real size that it carries past 1 would have been written as 1.000 anyway.
const nudge = 1.000001

// A float is only near the decimal that was typed. That shows once the leading digits of two
// cancel, so those are subtracted as decimals.
pub fn difference(a: F64, b: F64) -> F64 {
  if (a - b).abs() >= close * a.abs() { return a - b }
  ((a_digits, a_power), (b_digits, b_power)) = (decimal(a), decimal(b))
  power = min(a_power, b_power)
  F64.from_decimal(a_digits * 10.pow(a_power - power) - b_digits * 10.pow(b_power - power), power)
}

// Its digits, and the power of ten that they're multiplied by.
fn decimal(number: F64) -> (Int, Int) { number.decimal_digits() else panic("a result is finite") }

// A float can give back any decimal of up to 15 digits. A longer one may have been rounded.
fn is_as_typed(number: F64) -> Bool { decimal(number).0.abs() < 1_000_000_000_000_000 }

// Any figure that's smaller than this comes from the arithmetic. `differences` has each result's
// from its batch's first. It goes by those alone, so that adding to a batch can't change it, unless
// some result has more digits than can be trusted. One that equals its batch's first brings no
// error.
pub fn tolerance(observations: [Observation], differences: [F64]) -> F64 {
  doubt = if observations.all(seen => is_as_typed(seen.value)) { 0.0 } else { long_result_error }
  var error = 0.0
  for at, apart in differences {
    if apart != 0.0 {
      error = max(error, doubt * observations[at].value.abs() + fit_error * apart.abs())
    }
  }

  error
}

pub fn zero_if_within(figure: F64, limit: F64) -> F64 {
  if figure.abs() <= limit { 0.0 } else { figure }
}

// Rounding may have left a size of just 1 at 0.9999999, which would get another decimal place.
pub fn nudged_up(size: F64) -> F64 { nudge * size }
