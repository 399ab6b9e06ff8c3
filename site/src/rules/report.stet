// The effects as a spreadsheet, for a report. The page has a row for each sum that the runs
// measure, while this has a line for each effect, so a line has to say what its effect is mixed
// with.
import csv
import ./analysis { Analysis, Effect }
import ./combination { FactorCount }
import ./experiment { Experiment }
import ./mixing { Blend }
import ./naming
import ./numbers { Precision, weight_text }
import ./plan { heading }
import ./sheet { trials }
import ./term { Term, all_terms, terms_for }

// `figure` is the page's row that the term leads. Any other term has none, since a row's figure
// would be counted twice if it were on the line of each part.
data Line { term: Term, figure: Effect?, mixed_with: List<Term> }

// The line has the figure of the page's row that its term leads, and no other.
spec fn Line.agrees_with(self, found: Analysis) -> Bool {
  rows = found.effects + found.shifts
  if @figure is some(figure) {
    figure.blend.lead == @term and any row in rows { identical(row, figure) }
  } else {
    every row in rows { row.blend.lead != @term }
  }
}

// It names all that shares a row with its term, and nothing else.
spec fn Line.names_its_mixing(self, found: Analysis) -> Bool {
  every other: Term {
    @mixed_with.has(other)
      == (other != @term
        and any blend in found.fit.blends { blend.has(@term) and blend.has(other) })
  }
}

// Returns none if no run has a result that counts.
pub fn effects_csv(experiment: Experiment) -> Text? {
  claim (result is none) == experiment.sheet.observations().is_empty()

  (plan, sheet) = (experiment.plan, experiment.sheet)
  found = try analysis.analyze(sheet.results())
  headline = found.headline()

  var out = csv.Writer.for_people(',')
  (size, margin) = (heading("Size", plan.unit), heading("Margin", plan.unit))
  out.write_row(["Effect", "Name", size, margin, "Verdict", "Note"])
  for line in lines_for(sheet.factor_count, found) {
    out.write_cell(line.subject(naming.short))
    out.write_cell(line.subject(term => naming.full(term, plan)))
    out.write_cell(number_cell(line.figure?.size, found.precision()))
    out.write_cell(number_cell(line.figure?.margin, found.precision()))
    out.write_cell(line.verdict(found).label)
    out.write_cell(line.note(found, headline))
    out.end_row()
  }

  out.take_text()
}

fn lines_for(factor_count: FactorCount, found: Analysis) -> List<Line> {
  spec runs = trials(found.observations)
  proved require not runs.is_empty()
  proved require mixing.report_truly(found.fit.blends, terms_for(factor_count, runs), runs)
  claim result.map(line => line.term)
    == all_terms(factor_count)[1..] + found.shifts.map(shift => shift.blend.lead)
  claim every line in result { line.agrees_with(found) and line.names_its_mixing(found) }

  // No line passes for measured on its own if other effects or shifts could stand in for it.
  claim every line in result {
    if line.mixed_with.is_empty() {
      mixing.is_pinned_down(line.term, terms_for(factor_count, runs), runs)
    }
  }

  terms = terms_for(factor_count, trials(found.observations))
  listed = all_terms(factor_count)[1..] + found.shifts.map(shift => shift.blend.lead)
  listed.map(term => line_for(term, terms, found))
}

fn line_for(term: Term, terms: [Term], found: Analysis) -> Line {
  proved require every blend in found.fit.blends { blend.lies_within(terms) }
  claim result.term == term and result.agrees_with(found) and result.names_its_mixing(found)

  rows = found.fit.blends.filter(blend => blend.has(term))
  Line {
    term,
    figure: (found.effects + found.shifts).first_where(row => row.blend.lead == term),
    mixed_with: terms.filter(other => other != term and rows.any(blend => blend.has(other))),
  }
}

// What the line's figure is for. That's the whole of its row, or a sum would pass for one effect.
fn Line.subject(self, name_of: fn(Term) -> Text) -> Text {
  if @figure is some(row) { sum_text(row.blend, name_of) } else { name_of(@term) }
}

// A spreadsheet would take a number with the page's minus sign for text.
fn number_cell(number: F64?, precision: Precision) -> Text {
  claim number is not none or result.is_empty()

  precision.plain(number else return "").replace("−", "-")
}

table LineVerdict | label: Str {
  stands_out      | "Stands out"
  within_noise    | "Within noise"
  cannot_tell     | "Can't tell"
  not_an_effect   | ""
}

fn Line.verdict(self, found: Analysis) -> LineVerdict {
  claim (result is :not_an_effect) == not @term.is_effect()

  // No line gets a finding or an all clear that the runs can't back.
  claim (result is :stands_out | :within_noise)
    == (@term.is_effect() and @figure?.margin is not none and not found.is_inconclusive())
  claim if @figure is some(row) and row.margin is some(margin) {
    if result is :stands_out | :within_noise {
      (result is :stands_out) == (row.size.abs() > margin)
    }
  }

  if not @term.is_effect() { return :not_an_effect }
  if found.is_inconclusive() { return :cannot_tell }
  match @figure?.verdict() else :unjudged {
    :stands_out => :stands_out
    :within_noise => :within_noise
    :unjudged => :cannot_tell
  }
}

fn Line.note(self, found: Analysis, headline: Str) -> Text {
  claim @mixed_with.is_empty() or result.ends_with(@mixing_note())

  var sentences = List<Text>()
  if @verdict(found) is :cannot_tell { sentences.push(headline) }
  if @term is :shift(_) and found.first_batch() != 1 {
    sentences.push("Measured from batch {found.first_batch()}")
  }

  if not @mixed_with.is_empty() { sentences.push(@mixing_note()) }
  sentences.join(". ")
}

fn Line.mixing_note(self) -> Text {
  if @figure is some(row) {
    sum = sum_text(row.blend, naming.in_note)
    return "This line is for the sum {sum}, whose parts the runs can't tell apart"
  }

  others = @mixed_with.map(naming.in_note).join(", ")
  "{naming.short(@term)} has no figure of its own, since it's mixed with {others}"
}

fn sum_text(blend: Blend, name_of: fn(Term) -> Text) -> Text {
  others = blend.parts[1..].map(part => " {weight_text(part.weight)} {name_of(part.term)}")
  name_of(blend.lead) + others.join("")
}
