part of mixing

// A change of 1 to the effect at `a`, and of `amount` to the one at `b`.
spec fn nudge(width: Size, a: Int, b: Int, amount: Int) -> Values {
  Values { list: range_list(0, width).map(at => Int(at == a) + if at == b { amount } else { 0 }) }
}

proof fn total_of_nudge(weights: [i128], a: Int, b: Int, amount: Int, count: Int) {
  require 0 <= a < weights.size, 0 <= b < weights.size, 0 <= count <= weights.size
  require -1 <= amount <= 1
  claim total_of_first(weights, nudge(weights.size, a, b, amount), count)
    == (if a < count { weights[a] } else { 0 }) + (if b < count { amount * weights[b] } else { 0 })
  decreases count

  if count > 0 { total_of_nudge(weights, a, b, amount, count - 1) }
}

// No run notices a nudge just when no row does.
proof fn nudge_goes_unnoticed(
  terms: [Term],
  runs: [Trial],
  rows: [Reduced],
  a: Int,
  b: Int,
  amount: Int,
) {
  require elimination.have_width(rows, terms.size), say_the_same(terms, runs, rows)
  require 0 <= a < terms.size, 0 <= b < terms.size, -1 <= amount <= 1
  claim (every row in rows { row.weights[a] + amount * row.weights[b] == 0 }) == every run in runs {
    terms[a].weight_in(run) + amount * terms[b].weight_in(run) == 0
  }

  spec changes = nudge(terms.size, a, b, amount)
  prove every row in rows {
    total(row.weights, changes) == row.weights[a] + amount * row.weights[b]
  } by {
    total_of_nudge(row.weights, a, b, amount, terms.size)
  }

  prove every run in runs {
    total(signs(terms, run), changes) == terms[a].weight_in(run) + amount * terms[b].weight_in(run)
  } by {
    total_of_nudge(signs(terms, run), a, b, amount, terms.size)
  }
}

proof fn twins_stay_together(terms: [Term], runs: [Trial], rows: [Reduced]) {
  require elimination.have_width(rows, terms.size), say_the_same(terms, runs, rows)
  claim every a in 0..terms.size {
    every b in 0..terms.size {
      if are_twins(terms[a], terms[b], runs) {
        every row in rows { (row.weights[a] == 0) == (row.weights[b] == 0) }
      }
    }
  } by {
    nudge_goes_unnoticed(terms, runs, rows, a, b, 1)
    nudge_goes_unnoticed(terms, runs, rows, a, b, -1)
  }
}

proof fn none_is_lost(terms: [Term], runs: [Trial], rows: [Reduced]) {
  require elimination.have_width(rows, terms.size), say_the_same(terms, runs, rows)
  require all_count_in(terms, runs)
  claim every at in 0..terms.size {
    runs.is_empty() or any row in rows { row.weights[at] != 0 }
  } by {
    nudge_goes_unnoticed(terms, runs, rows, at, at, 0)
  }
}

// If a sum stays the same when one of its parts changes, then another part has changed too.
proof fn another_changes(weights: [i128], changes: Values, a: Int) {
  require 0 <= a < weights.size, weights[a] != 0, changes.at(a) != 0, total(weights, changes) == 0
  claim any b, weight in weights { b != a and weight != 0 and changes.at(b) != 0 }
}

proof fn no_change_is_alone(terms: [Term], runs: [Trial], row: Reduced, blend: Blend) {
  require terms.all_distinct(term => term), row.weights.size == terms.size
  require every at, term in terms { blend.has(term) == (row.weights[at] != 0) }
  require every changes: Values {
    if goes_unnoticed(changes, terms, runs) { total(row.weights, changes) == 0 }
  }

  claim blend.hides_no_mixing(terms, runs)

  prove every changes: Values {
    every a, term in terms {
      if goes_unnoticed(changes, terms, runs) and blend.has(term) and changes.at(a) != 0 {
        any b, other in terms { other != term and blend.has(other) and changes.at(b) != 0 }
      }
    }
  } by {
    // What no run notices leaves the row's sum as it was.
    another_changes(row.weights, changes, a)
  }
}

// Scales the changes up, and then alters the one at the row's lead so that the row adds up to 0.
spec fn offset(changes: Values, row: Reduced) -> Values {
  require row.starts_at_lead()

  Values {
    list: range_list(0, row.weights.size).map(at => {
      row.weights[row.lead] * changes.at(at)
        - if at == row.lead { total(row.weights, changes) } else { 0 }
    }),
  }
}

proof fn total_of_offset(weights: [i128], changes: Values, row: Reduced, count: Int) {
  require row.starts_at_lead(), weights.size == row.weights.size, 0 <= count <= weights.size
  claim total_of_first(weights, offset(changes, row), count)
    == row.weights[row.lead] * total_of_first(weights, changes, count)
      - if row.lead < count { weights[row.lead] * total(row.weights, changes) } else { 0 }
  decreases count

  if count > 0 { total_of_offset(weights, changes, row, count - 1) }
}

// A change to the effect at `free`, which the leads of the first `count` rows make up for.
spec fn made_up_for(rows: [Reduced], width: Size, free: Int, count: Int) -> Values {
  require elimination.have_own_leads(rows), 0 <= count <= rows.size
  decreases count

  if count == 0 { return nudge(width, free, free, 0) }
  offset(made_up_for(rows, width, free, count - 1), rows[count - 1])
}

proof fn leads_make_up(rows: [Reduced], width: Size, free: Int, count: Int) {
  require elimination.have_width(rows, width), elimination.have_own_leads(rows)
  require 0 <= free < width, 0 <= count <= rows.size, every row in rows { row.lead != free }

  spec changes = made_up_for(rows, width, free, count)
  claim every at in 0..count { total(rows[at].weights, changes) == 0 }
  claim changes.at(free) != 0
  claim every at in 0..width {
    at == free or changes.at(at) == 0 or any row in rows { row.lead == at }
  }

  decreases count

  if count > 0 {
    leads_make_up(rows, width, free, count - 1)
    prove every at in 0..count { total(rows[at].weights, changes) == 0 } by {
      total_of_offset(
        rows[at].weights,
        made_up_for(rows, width, free, count - 1),
        rows[count - 1],
        width,
      )
    }
  }
}

// The part at `free` leads no row, so the leads can make up for a change to it. This row has no
// lead but its own, so that one has to be among those that move.
proof fn part_can_move(
  terms: [Term],
  runs: [Trial],
  rows: [Reduced],
  at: Int,
  blend: Blend,
  free: Int,
) {
  require elimination.have_width(rows, terms.size), elimination.have_own_leads(rows)
  require terms.all_distinct(term => term), say_the_same(terms, runs, rows), 0 <= at < rows.size
  require blend.lead == terms[rows[at].lead]
  require every column, term in terms { blend.has(term) == (rows[at].weights[column] != 0) }
  require 0 <= free < terms.size, blend.has(terms[free]), terms[free] != blend.lead
  claim any changes: Values {
    goes_unnoticed(changes, terms, runs) and blend.moves_just(terms[free], terms, changes)
  }

  spec changes = made_up_for(rows, terms.size, free, rows.size)
  leads_make_up(rows, terms.size, free, rows.size)
  another_changes(rows[at].weights, changes, free)
}

proof fn each_part_can_move(terms: [Term], runs: [Trial], rows: [Reduced], at: Int, blend: Blend) {
  require elimination.have_width(rows, terms.size), elimination.have_own_leads(rows)
  require terms.all_distinct(term => term), say_the_same(terms, runs, rows), 0 <= at < rows.size
  require blend.lead == terms[rows[at].lead]
  require every column, term in terms { blend.has(term) == (rows[at].weights[column] != 0) }
  claim blend.invents_no_mixing(terms, runs)

  prove every free, term in terms {
    if blend.has(term) and term != blend.lead {
      any changes: Values {
        goes_unnoticed(changes, terms, runs) and blend.moves_just(term, terms, changes)
      }
    }
  } by {
    part_can_move(terms, runs, rows, at, blend, free)
  }
}

proof fn mixed_is_not_pinned_down(blend: Blend, terms: [Term], runs: [Trial], term: Term) {
  require blend.is_tidy(terms),
    blend.invents_no_mixing(terms, runs),
    blend.is_mixed(),
    blend.has(term)
  claim not is_pinned_down(term, terms, runs)
}

proof fn alone_if_pinned_down(rows: [Blend], terms: [Term], runs: [Trial], at: Int) {
  require report_truly(rows, terms, runs), 0 <= at < terms.size
  claim is_pinned_down(terms[at], terms, runs)
    == any blend in rows { not blend.is_mixed() and blend.lead == terms[at] }

  prove every blend in rows {
    if blend.is_mixed() and blend.has(terms[at]) { not is_pinned_down(terms[at], terms, runs) }
  } by {
    mixed_is_not_pinned_down(blend, terms, runs, terms[at])
  }

  prove if runs.is_empty() {
    goes_unnoticed(nudge(terms.size, at, at, 0), terms, runs)
      and nudge(terms.size, at, at, 0).at(at) != 0
  }
}

pub proof fn any_order_reports_truly(rows: [Blend], ranked: [Blend], terms: [Term], runs: [Trial]) {
  require report_truly(rows, terms, runs), is_permutation(ranked, rows)
  claim report_truly(ranked, terms, runs)
}
