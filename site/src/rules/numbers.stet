// Reads numbers as people type them, and writes them as people read them.
import unicode

// Within these sizes, a sum of squares can neither overflow nor round down to nothing.
const largest = 1e100
const smallest = 1e-100

// Takes a point or a comma as the decimal mark. A blank isn't a number, and so is never zero.
pub fn read(typed: Str) -> F64? {
  claim if typed.is_blank() { result is none }
  claim never panics

  if typed.is_blank() { return none }
  text = unicode.trim(typed).replace("−", "-")
  if may_have_thousands(text) { return none }
  number = try text.replace(",", ".").to_float()
  if is_zero(text) or smallest <= number.abs() <= largest { number } else { none }
}

// This goes by the digits, since a float also rounds 1e-400 to zero.
fn is_zero(number: Str) -> Bool {
  not number.lower_ascii().cut('e').0.bytes.any(digit => digit is '1'..='9')
}

// "1,250" is 1250 to some people and 1.25 to others, and a wrong guess would go unnoticed.
fn may_have_thousands(text: Str) -> Bool {
  (before, some(after)) = text.cut(',') else return false
  whole = before.to_int() else return false
  -999 <= whole <= 999 and whole != 0 and after.size == 3 and after.parse_digits(10) is not none
}

// Says what's wrong with text that `read` turned down.
pub fn problem_with(typed: Str) -> Text {
  claim never panics

  text = unicode.trim(typed).replace("−", "-")
  if may_have_thousands(text) {
    "Write {text.replace(",", "")} or {text.replace(",", ".")}"
  } else if text.replace(",", ".").to_float() is not none {
    "Out of range"
  } else {
    "Not a number"
  }
}

// Writes a set of related numbers to the same decimal place.
pub data Precision { places: Int }

// Keeps three significant digits of a number that's as large as `size`.
pub fn precision_for(size: F64) -> Precision {
  if size == 0.0 { return Precision { places: 2 } }
  Precision { places: 2 - size.abs().log10().floor().to_int_clamped(-200, 200) }
}

pub fn Precision.plain(self, number: F64) -> Text {
  digits = @digits(number.abs())
  if number < 0.0 and not is_zero(digits) { "−{digits}" } else { digits }
}

pub fn Precision.signed(self, number: F64) -> Text {
  text = @plain(number)
  if number > 0.0 and not is_zero(text) { "+{text}" } else { text }
}

fn Precision.digits(self, size: F64) -> Text {
  if -9 <= @places <= 9 { return size.to_fixed(max(@places, 0)) }
  "{(size * 10.0.powi(@places - 2)).to_fixed(2)}e{2 - @places}"
}

// Leaves off the zeros that end a fraction.
pub fn Precision.short(self, number: F64) -> Text {
  var text = @plain(number)
  if text.has('e') { return text }
  while text.has('.') and (text.ends_with("0") or text.ends_with(".")) {
    text.truncate(text.size - 1)
  }

  text
}

// What goes before one part of a sum. A weight of 1 is left as just its sign.
pub fn weight_text(weight: F64) -> Text {
  sign = if weight < 0.0 { "−" } else { "+" }
  if weight.abs() == 1.0 { return sign }
  "{sign}{precision_for(10.0 * weight).short(weight.abs())}"
}
