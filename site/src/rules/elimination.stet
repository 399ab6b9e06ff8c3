// Gauss-Jordan elimination in whole numbers, so that rounding never decides what's known.
//
// A row stands for a weighted sum of unknowns. With up to 37 columns of 1 and -1, Hadamard's bound
// keeps every product here within an i128. A column for a batch doesn't raise it, since that only
// takes one run of the batch away from the others.
part proofs/elimination

// `lead` is the first column that isn't 0.
pub data Reduced { lead: Size, weights: List<i128> }

// A whole number of any size for each unknown. Those past the end of the list are 0.
pub spec data Values { list: List<Int> }

pub spec fn Values.at(self, column: Int) -> Int { @list.get(column) else 0 }

// What a row adds up to, if the unknowns are `values`.
pub spec fn total(weights: [i128], values: Values) -> Int {
  total_of_first(weights, values, weights.size)
}

pub spec fn total_of_first(weights: [i128], values: Values, count: Int) -> Int {
  require 0 <= count <= weights.size
  decreases count

  if count == 0 { return 0 }
  total_of_first(weights, values, count - 1) + weights[count - 1] * values.at(count - 1)
}

pub spec fn all_vanish(rows: [Reduced], values: Values) -> Bool {
  every row in rows { total(row.weights, values) == 0 }
}

pub spec fn have_width(rows: [Reduced], width: Size) -> Bool {
  every row in rows { row.weights.size == width }
}

pub spec fn Reduced.starts_at_lead(self) -> Bool {
  @lead < @weights.size and @weights[@lead] != 0 and every at in 0..@lead { @weights[at] == 0 }
}

// No row has a weight in a column that another leads.
pub spec fn have_own_leads(rows: [Reduced]) -> Bool {
  every at, row in rows {
    row.starts_at_lead()
      and every other_at, other in rows { at == other_at or other.weights.get(row.lead) == 0 }
  }
}

pub fn reduce(rows: [List<i128>], width: Size) -> List<Reduced> {
  proved require every row in rows { row.size == width }
  claim have_width(result, width) and have_own_leads(result)

  // The reduced rows say just what the given ones do: no more, and no less.
  claim every values: Values {
    all_vanish(result, values) == every row in rows { total(row, values) == 0 }
  }

  var reduced = List<Reduced>()
  for row in rows { absorb(edit reduced, row) }

  reduced
}

fn absorb(edit reduced: List<Reduced>, row: [i128]) {
  proved require have_width(reduced, row.size) and have_own_leads(reduced)
  claim have_width(reduced, row.size) and have_own_leads(reduced)
  claim every values: Values {
    all_vanish(reduced, values) == (all_vanish(old reduced, values) and total(row, values) == 0)
  }

  rest = remainder(row, reduced)
  lead = rest.find_where(weight => weight != 0) else {
    prove every values: Values { total(rest, values) == 0 }

    return
  }

  added = Reduced { lead, weights: rest }
  for edit kept in reduced { kept.weights = without(kept.weights, added) }

  reduced.push(added)
}

// The part of `row` that the reduced rows don't already say.
fn remainder(row: [i128], reduced: [Reduced]) -> List<i128> {
  proved require have_width(reduced, row.size) and have_own_leads(reduced)
  claim result.size == row.size and every kept in reduced { result[kept.lead] == 0 }
  claim every values: Values {
    if all_vanish(reduced, values) { (total(result, values) == 0) == (total(row, values) == 0) }
  }

  var rest = row.list()
  for kept in reduced { rest = without(rest, kept) }

  rest
}

// Takes away as much of `other` as leaves nothing in its leading column.
fn without(row: [i128], other: Reduced) -> List<i128> {
  proved require row.size == other.weights.size
  proved require other.starts_at_lead()
  claim result.size == row.size and result[other.lead] == 0
  claim every at, weight in row {
    if other.weights[at] == 0 or row[other.lead] == 0 { (result[at] == 0) == (weight == 0) }
  }

  claim every values: Values {
    if total(other.weights, values) == 0 {
      (total(result, values) == 0) == (total(row, values) == 0)
    }
  }

  (have, unit) = (row[other.lead], other.weights[other.lead])
  if have == 0 { return row.list() }
  difference = List.filled_by(row.size, at => unit * row[at] - have * other.weights[at])
  prove every values: Values {
    total(difference, values) == unit * total(row, values) - have * total(other.weights, values)
  } by {
    total_is_linear(difference, unit, row, have, other.weights, values, row.size)
  }

  in_lowest_terms(difference)
}

fn in_lowest_terms(row: [i128]) -> List<i128> {
  claim result.size == row.size and every at, weight in row { (result[at] == 0) == (weight == 0) }
  claim every values: Values { (total(result, values) == 0) == (total(row, values) == 0) }

  divisor = common_divisor(row)
  lowest = row.map(weight => weight / divisor)
  prove every values: Values { total(row, values) == divisor * total(lowest, values) } by {
    total_is_linear(row, divisor, lowest, 0, lowest, values, row.size)
  }

  lowest
}

fn common_divisor(row: [i128]) -> i128 {
  claim result > 0 and every weight in row { weight % result == 0 }

  var divisor: i128 = 0
  for index, weight in row {
    invariant divisor >= 0 and every done in row[..index] { divides(divisor, done) }

    divisor = gcd(weight.abs(), divisor)
  }

  max(divisor, 1)
}

fn gcd(a: i128, b: i128) -> i128 {
  proved require a >= 0 and b >= 0
  claim result >= 0 and divides(result, a) and divides(result, b)

  if b == 0 { a } else { gcd(b, a % b) }
}
