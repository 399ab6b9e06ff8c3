expect read(" 7.25 ") == 7.25
expect read("7,25") == 7.25
expect read("0,125") == 0.125
expect read("−3") == -3.0
expect read("1.5e3") == 1500.0
expect read("0") == 0.0

test "text that isn't surely one number is turned down" {
  expect read(each("", " ", "-", ".", "7 m/s", "nan", "inf", "1e200")) is none
  expect read(each("1e-200", "-1e-200", "-1e200")) is none
  expect read(each("1,250", "-1,250", "1,250.5")) is none
}

expect problem_with("1,250") == "Write 1250 or 1.250"
expect problem_with("1e200") == "Out of range"
expect problem_with("fast") == "Not a number"

expect precision_for(4.2).signed(1.234) == "+1.23"
expect precision_for(4.2).signed(-1.236) == "−1.24"
expect precision_for(4.2).signed(-0.001) == "0.00"
expect precision_for(4.2).signed(0.001) == "0.00"
expect precision_for(4200.0).plain(123.4) == "123"
expect precision_for(0.0042).plain(0.00123) == "0.00123"
expect precision_for(4.2e-12).plain(1.5e-12) == "1.50e-12"
expect precision_for(4.2e20).plain(-3e19) == "−0.30e20"
expect precision_for(4.0).short(10.0) == "10"
expect precision_for(400.0).short(100.0) == "100"
expect precision_for(4.0).short(2.5) == "2.5"

expect weight_text(-1.0) == "−"
  and weight_text(0.5) == "+0.5"
  and weight_text(-1.0 / 3.0) == "−0.33"

test "an entry that's too small for a float is out of range, and isn't a zero" {
  typed = each("1e-400", "-0,1E-400")
  expect read(typed) is none and problem_with(typed) == "Out of range"
}

test "an entry is read as zero just when its digits are zeros, at any power of ten" (
  digit: u8,
  zeros: u8,
  power: i16,
) {
  (sign, mark) = (each("", "-", "−"), each(".", ","))
  last = digit % 3
  typed = "{sign}0{mark}{"0".repeat(2 * Int(zeros))}{last}{each("", "e{power}", "E{power}")}"
  expect (read(typed) == 0.0) == (last == 0)
}

test "only three digits after a comma make it look like thousands" {
  expect read("1,5e3") == 1500.0
  expect problem_with("1,5 V") == "Not a number"
}

test "a long number before a comma is read like any other" {
  expect read("-9223372036854775808,5") == -9223372036854775808.5
}

test "a comma is read as a point is, unless it could be marking thousands" (
  whole: u16,
  fraction: u16,
) {
  (before, after) = (whole % 1200, "{fraction % each(10, 100, 1000, 10_000)}")
  (sign, ending) = (each("", "-", "+"), each("", "e3", "e-3", " V"))
  typed = "{sign}{before},{after}{ending}"
  if 1 <= before <= 999 and after.size == 3 and ending.is_empty() {
    expect read(typed) is none and problem_with(typed).starts_with("Write")
  } else {
    expect read(typed) == read(typed.replace(",", "."))
    expect not problem_with(typed).starts_with("Write")
  }
}
