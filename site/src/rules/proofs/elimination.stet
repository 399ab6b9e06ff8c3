part of elimination

proof fn total_is_linear(
  row: [i128],
  p: i128,
  a: [i128],
  q: i128,
  b: [i128],
  values: Values,
  count: Int,
) {
  require 0 <= count <= row.size, a.size == row.size, b.size == row.size
  require every at in 0..row.size { row[at] == p * a[at] - q * b[at] }
  claim total_of_first(row, values, count)
    == p * total_of_first(a, values, count) - q * total_of_first(b, values, count)
  decreases count

  if count > 0 { total_is_linear(row, p, a, q, b, values, count - 1) }
}

spec fn divides(divisor: i128, number: i128) -> Bool {
  if divisor == 0 { number == 0 } else { number % divisor == 0 }
}
