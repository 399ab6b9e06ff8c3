// Works out what a set of runs can measure. Where they can't tell some effects apart, all that they
// measure is a blend of those effects, such as AB + CD. A shift between batches is one more
// unknown, and can be in a blend too.
//
// Runs that are missing mix effects in ways that the design didn't, so this starts from the runs
// themselves, and never from the design's table of aliases.
import ./combination { FactorCount, Trial }
import ./elimination { Reduced, Values, total, total_of_first }
import ./term { Term, all_terms, terms_for }

part proofs/mixing

pub data Part { term: Term, weight: F64 }

// `lead` is the simplest of the parts. It has a weight of 1, and is in no other blend.
pub data Blend { lead: Term, parts: List<Part> }

pub fn Blend.has(self, term: Term) -> Bool { @parts.any(part => part.term == term) }

pub fn Blend.weight_of(self, term: Term) -> F64 {
  @parts.first_where(part => part.term == term)?.weight else 0.0
}

pub fn Blend.is_mixed(self) -> Bool { @parts.size > 1 }

// Whether two effects rise and fall together in every run, or always go opposite ways.
pub fn are_twins(a: Term, b: Term, runs: [Trial]) -> Bool {
  runs.all(run => a.weight_in(run) == b.weight_in(run))
    or runs.all(run => a.weight_in(run) == -b.weight_in(run))
}

// Whether the true effects could change by these amounts, one for each of `terms`, and leave every
// run's result as it was. If so, the runs can't tell apart the effects that change.
pub spec fn goes_unnoticed(changes: Values, terms: [Term], runs: [Trial]) -> Bool {
  every run in runs { total(signs(terms, run), changes) == 0 }
}

// An effect that others could make up for, even in part, is only ever shown beside one of them.
pub spec fn Blend.hides_no_mixing(self, terms: [Term], runs: [Trial]) -> Bool {
  every changes: Values {
    every a, term in terms {
      if goes_unnoticed(changes, terms, runs) and @has(term) and changes.at(a) != 0 {
        any b, other in terms { other != term and @has(other) and changes.at(b) != 0 }
      }
    }
  }
}

// Effects only share a row if they have to. Any part and the lead could both change, with the rest
// of the row as it was, and no run would notice.
pub spec fn Blend.invents_no_mixing(self, terms: [Term], runs: [Trial]) -> Bool {
  every term in terms {
    if @has(term) and term != @lead {
      any changes: Values {
        goes_unnoticed(changes, terms, runs) and @moves_just(term, terms, changes)
      }
    }
  }
}

spec fn Blend.moves_just(self, term: Term, terms: [Term], changes: Values) -> Bool {
  every at, other in terms {
    if @has(other) { (changes.at(at) != 0) == (other == term or other == @lead) }
  }
}

// The lead comes first, and each part is a different one of `terms`.
pub spec fn Blend.is_tidy(self, terms: [Term]) -> Bool {
  @parts.first()?.term == @lead
    and @parts.all_distinct(part => part.term)
    and every part in @parts { terms.has(part.term) }
}

// No part comes before the lead among `terms`.
spec fn Blend.starts_at_lead(self, terms: [Term]) -> Bool {
  any at, term in terms { term == @lead and @lies_within(terms[at..]) }
}

// Twins are never reported apart.
pub spec fn Blend.keeps_twins(self, terms: [Term], runs: [Trial]) -> Bool {
  every a in terms {
    every b in terms {
      if are_twins(a, b, runs) { @has(a) == @has(b) }
    }
  }
}

// The whole rule about mixed effects, for rows in any order. No effect goes unreported.
pub spec fn report_truly(rows: [Blend], terms: [Term], runs: [Trial]) -> Bool {
  (runs.is_empty() or every term in terms {
    any blend in rows { blend.has(term) }
  })
    and every blend in rows {
      blend.is_tidy(terms)
        and blend.keeps_twins(terms, runs)
        and blend.hides_no_mixing(terms, runs)
        and blend.invents_no_mixing(terms, runs)
    }
}

pub fn blends(factor_count: FactorCount, runs: [Trial]) -> List<Blend> {
  claim report_truly(result, terms_for(factor_count, runs), runs)
  claim runs.is_empty() or result.first()?.lead == Term.average

  // An effect's row never holds a shift.
  claim every blend in result {
    if blend.lead.is_effect() {
      every part in blend.parts { part.term.is_effect() }
    }
  }

  blends_of(terms_for(factor_count, runs), runs)
}

// A shift can't be reported for a batch that has no runs.
spec fn all_count_in(terms: [Term], runs: [Trial]) -> Bool {
  runs.is_empty() or every term in terms {
    any run in runs { term.weight_in(run) != 0 }
  }
}

fn blends_of(terms: [Term], runs: [Trial]) -> List<Blend> {
  proved require terms.all_distinct(term => term) and all_count_in(terms, runs)
  claim report_truly(result, terms, runs)
  claim runs.is_empty() or result.first()?.lead == terms.first()
  claim every blend in result { blend.starts_at_lead(terms) }

  rows = measured_sums(terms, runs)
  prove every row in rows {
    every a in 0..terms.size {
      every b in 0..terms.size {
        if are_twins(terms[a], terms[b], runs) { (row.weights[a] == 0) == (row.weights[b] == 0) }
      }
    }
  } by {
    twins_stay_together(terms, runs, rows)
  }

  prove runs.is_empty() or every at in 0..terms.size {
    any row in rows { row.weights[at] != 0 }
  } by {
    none_is_lost(terms, runs, rows)
  }

  found = rows.map(row => blend_from(terms, row))
  prove every at, blend in found { blend.hides_no_mixing(terms, runs) } by {
    no_change_is_alone(terms, runs, rows[at], blend)
  }

  prove every at, blend in found { blend.invents_no_mixing(terms, runs) } by {
    each_part_can_move(terms, runs, rows, at, blend)
  }

  found
}

spec fn say_the_same(terms: [Term], runs: [Trial], rows: [Reduced]) -> Bool {
  every changes: Values {
    elimination.all_vanish(rows, changes) == goes_unnoticed(changes, terms, runs)
  }
}

// If the true effects could change in some way that no run would notice, then none of these sums
// would change either. So each is something that the runs do measure, however they're mixed.
fn measured_sums(terms: [Term], runs: [Trial]) -> List<Reduced> {
  claim elimination.have_width(result, terms.size) and say_the_same(terms, runs, result)
  claim elimination.have_own_leads(result)
  claim every row in result { result[0].lead <= row.lead }

  elimination.reduce(runs.map(run => signs(terms, run)), terms.size).sorted_by(row => row.lead)
}

fn signs(terms: [Term], run: Trial) -> List<i128> {
  claim result.size == terms.size
  claim every at, term in terms { result[at] == term.weight_in(run) }

  terms.map(term => i128(term.weight_in(run)))
}

fn blend_from(terms: [Term], row: Reduced) -> Blend {
  proved require row.weights.size == terms.size and row.starts_at_lead()
  proved require terms.all_distinct(term => term)
  claim result.lead == terms[row.lead] and result.is_tidy(terms)
  claim result.lies_within(terms[row.lead..])
  claim every at, term in terms {
    if row.weights[at] != 0 { result.has(term) }
  }

  claim every part in result.parts {
    any at, term in terms { term == part.term and row.weights[at] != 0 }
  }

  var parts = List<Part>()
  for at, weight in row.weights {
    if weight == 0 { continue }
    parts.push(Part { term: terms[at], weight: F64(weight) / F64(row.weights[row.lead]) })
  }

  Blend { lead: terms[row.lead], parts }
}

// Whether the runs would notice any change to this effect, whatever the others did.
pub spec fn is_pinned_down(term: Term, terms: [Term], runs: [Trial]) -> Bool {
  every changes: Values {
    every at, other in terms {
      if other == term and goes_unnoticed(changes, terms, runs) { changes.at(at) == 0 }
    }
  }
}

// The effects that the runs give on their own.
pub fn separate_terms(factor_count: FactorCount, runs: [Trial]) -> List<Term> {
  spec terms = terms_for(factor_count, runs)
  claim every term in terms { result.has(term) == is_pinned_down(term, terms, runs) }

  rows = blends(factor_count, runs)
  prove every at, term in terms {
    is_pinned_down(term, terms, runs)
      == any blend in rows { not blend.is_mixed() and blend.lead == term }
  } by {
    alone_if_pinned_down(rows, terms, runs, at)
  }

  rows.filter(blend => not blend.is_mixed()).map(blend => blend.lead)
}

// The effects that are in some shift's row.
pub fn mixed_with_shifts(factor_count: FactorCount, rows: [Blend]) -> List<Term> {
  shifts = rows.filter(blend => blend.lead is :shift(_))
  all_terms(factor_count).filter(term => shifts.any(shift => shift.has(term)))
}

// The groups are made of `terms`, and none of those is in two.
pub spec fn are_apart(groups: [List<Term>], terms: [Term]) -> Bool {
  every at, group in groups {
    every term in group {
      terms.has(term) and every other_at, other in groups { at == other_at or not other.has(term) }
    }
  }
}

pub spec fn Blend.lies_within(self, group: [Term]) -> Bool {
  every part in @parts { group.has(part.term) }
}

// Groups the effects that are mixed with each other, whether directly or by way of a third.
pub fn tangles(blends: [Blend], terms: [Term]) -> List<List<Term>> {
  proved require every blend in blends { blend.lies_within(terms) }
  claim are_apart(result, terms)
  claim every blend in blends {
    not blend.is_mixed() or any group in result { blend.lies_within(group) }
  }

  claim every group in result {
    every term in group {
      any blend in blends { blend.is_mixed() and blend.has(term) }
    }
  }

  var groups = List<List<Term>>()
  for blend in blends {
    if blend.is_mixed() { tangle(edit groups, blend, terms) }
  }

  groups
}

// Makes one group of the blend and those that it touches.
fn tangle(edit groups: List<List<Term>>, blend: Blend, terms: [Term]) {
  proved require are_apart(groups, terms) and blend.lies_within(terms)
  claim are_apart(groups, terms) and any group in groups { blend.lies_within(group) }
  claim every before in old groups {
    any group in groups {
      every term in before { group.has(term) }
    }
  }

  claim every group in groups {
    every term in group {
      blend.has(term) or any before in old groups { before.has(term) }
    }
  }

  touched = groups.filter(group => group.any(term => blend.has(term)))
  groups.retain(group => not group.any(term => blend.has(term)))
  groups.push(terms.filter(term => blend.has(term) or touched.any(group => group.has(term))))
}
