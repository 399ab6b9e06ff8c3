import ./examples { Example }
import ./term { all_terms }

fn every_name(term: Term) -> List<Text> {
  [short(term), full(term, Example.inkjet.plan()), in_note(term)]
}

test every_name {
  :single(1)  => ["B", "Voltage", "B"]
  :pair(0, 1) => ["AB", "Pulse length × Voltage", "AB"]
  :shift(2)   => ["Batch 2", "Batch 2's shift", "batch 2's shift"]
  :average    => ["average", "The average", "the overall level"]
}

expect all_terms(3).map(short).join(" ") == "average A B C AB AC BC"
