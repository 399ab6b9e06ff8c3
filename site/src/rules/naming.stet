// What a term is called. Choose by where the name goes.
//
//               | `short`   | `full`           | `in_note`
//   A pair      | AB        | Heat × Dose      | AB
//   A shift     | Batch 2   | Batch 2's shift  | batch 2's shift
//   The average | average   | The average      | the overall level
//
// These are only for people to read. To compare terms, or as a list's key, use the term itself.
import ./combination { letter }
import ./plan { Plan }
import ./term { Term }

// For where there's little room: a badge, a map, and the spreadsheet's Effect column.
pub fn short(term: Term) -> Text {
  match term {
    :average => "average"
    :shift(batch) => "Batch {batch}"
    else => term.factors().map(factor => "{letter(factor)}").join("")
  }
}

// In the team's own words, for a row on the page, a tooltip, and the spreadsheet's Name column.
pub fn full(term: Term, plan: Plan) -> Text {
  match term {
    :average => "The average"
    :shift(batch) => "Batch {batch}'s shift"
    else => term.factors().map(factor => plan.settings[factor].name).join(" × ")
  }
}

// For the middle of a sentence in the spreadsheet's Note column. An effect's letters lead to its
// line, which has its full name.
pub fn in_note(term: Term) -> Text {
  match term {
    :average => "the overall level"
    :shift(batch) => "batch {batch}'s shift"
    else => short(term)
  }
}
