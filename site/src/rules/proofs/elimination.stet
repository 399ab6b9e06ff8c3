part of elimination

proof fn total_of_zeros(row: [i128], values: [Int], count: Int) {
  require 0 <= count <= row.size, every weight in row { weight == 0 }
  claim total_of_first(row, values, count) == 0
  decreases count

  if count > 0 { total_of_zeros(row, values, count - 1) }
}

proof fn total_is_linear(
  row: [i128],
  p: i128,
  a: [i128],
  q: i128,
  b: [i128],
  values: [Int],
  count: Int,
) {
  require 0 <= count <= row.size, a.size == row.size, b.size == row.size
  require every at in 0..row.size { row[at] == p * a[at] - q * b[at] }
  claim total_of_first(row, values, count)
    == p * total_of_first(a, values, count) - q * total_of_first(b, values, count)
  decreases count

  if count > 0 { total_is_linear(row, p, a, q, b, values, count - 1) }
}

spec fn divides(divisor: i128, number: i128) -> Bool {
  if divisor == 0 { number == 0 } else { number % divisor == 0 }
}

proof fn divides_onward(a: i128, b: i128, c: i128) {
  require divides(a, b), divides(b, c)
  claim divides(a, c)

  if a != 0 and b != 0 { prove c == a * ((b / a) * (c / b)) }
}

proof fn divides_dividend(divisor: i128, a: i128, b: i128) {
  require b > 0, divides(divisor, b), divides(divisor, a % b)
  claim divides(divisor, a)

  prove a == divisor * ((b / divisor) * (a / b) + (a % b) / divisor)
}
