// The rows that are written out here come from a separate elimination in exact fractions.
import test_tabs { BrowserTab, css }
import ../rules/combination { in_batch }
import ../rules/design { Budget }
import ../rules/mixing { Blend }
import ./helpers {
  ShownPart, blank_grinding, effect_rows, filtration, grinding, only_with, open_with, read_row,
}

with test_tabs

fn row_names(tab: BrowserTab) -> List<Text> { tab.texts(css(".effect .blend, .average .blend")) }

test "a long row shows every part beside its own sign, whether a setting or a pair leads it" {
  tab = open_with(grinding(8, :sixteen))
  tab.click("Leave out run 1")
  expect effect_rows(tab).map(row => "{row.cut_text(" ±").0}") == [
    "C Depth + AH + BD + CE + FG: +358",
    "H Time + AH + BD + CE + FG: +334",
    "E Flow − AH − BD − CE − FG: −289",
    "F Grit + AH + BD + CE + FG: +217",
    "AF Speed × Grit − AH − BD + BE + CD − CE − FG + GH: −167",
    "AB Speed × Feed − AH − BD − CE + CG + DH + EF − FG: +147",
    "A Speed − AH − BD − CE − FG: +143",
    "AD Speed × Angle + AH + BD + BH + CE + CF + EG + FG: +140",
    "B Feed + AH + BD + CE + FG: +139",
    "AC Speed × Depth − AH − BD + BG − CE + DF + EH − FG: −104",
    "D Angle − AH − BD − CE − FG: +64",
    "G Load − AH − BD − CE − FG: +30",
    "AE Speed × Flow + AH + BD + BF + CE + CH + DG + FG: +29",
    "AG Speed × Load + AH + BC + BD + CE + DE + FG + FH: +18",
  ]
  expect tab.texts(css(".average .blend")) == ["The average + AH + BD + CE + FG"]
}

test "pairs that go opposite ways are shown as a difference" {
  tab = open_with(only_with(filtration(:sixteen), [1, 2, 4, 7, 8, 11, 13, 14]))
  expect row_names(tab).filter(name => name.contains("×")).sorted() == [
    "AB Heat × Pressure − CD Dose × Stirring",
    "AC Heat × Dose − BD Pressure × Stirring",
    "AD Heat × Stirring − BC Pressure × Dose",
  ]
}

test "a part that counts for a fraction shows its weight and its sign" {
  tab = open_with(only_with(filtration(:sixteen), [1, 2, 4, 8, 15]))
  expect row_names(tab).sorted() == [
    "A Heat −0.33 AB −0.33 AC −0.33 AD +0.67 BC +0.67 BD +0.67 CD",
    "B Pressure −0.33 AB +0.67 AC +0.67 AD −0.33 BC −0.33 BD +0.67 CD",
    "C Dose +0.67 AB −0.33 AC +0.67 AD −0.33 BC +0.67 BD −0.33 CD",
    "D Stirring +0.67 AB +0.67 AC −0.33 AD +0.67 BC −0.33 BD −0.33 CD",
    "The average +0.33 AB +0.33 AC +0.33 AD +0.33 BC +0.33 BD +0.33 CD",
  ]
}

test "a part that's given by its letters alone has its name in a tooltip" {
  tab = open_with(only_with(filtration(:sixteen), [1, 2, 4, 8, 15]))
  expect tab.attribute(css(".average .letters", text: "BD"), "data-tip") == "Pressure × Stirring"
}

// The number that's written before a part, where a sign alone stands for 1.
fn weight_of(part: ShownPart) -> F64 {
  written = part.weight.replace("−", "-")
  (if written is "+" | "-" { "{written}1" } else { written }).to_float() else panic("it has none")
}

fn expect_rows(tab: BrowserTab, blends: [Blend]) {
  shown = row_names(tab).map(name => read_row(name))
  wanted = blends.filter(blend => blend.is_mixed() or blend.lead != :average)
  expect shown.size == wanted.size
  for blend in wanted {
    lead = ShownPart { name: naming.short(blend.lead) }
    row = shown.first_where(it => it.parts[0] == lead) else panic("{lead.name} leads no row")
    expect row.names() == blend.parts.map(part => naming.short(part.term))

    // A weight is written to two digits, and the lead's is 1.
    weights = [1.0] + row.parts[1..].map(part => weight_of(part))
    for at, part in blend.parts { expect (weights[at] / part.weight).is_near(1.0, 0.05) }
  }
}

test "after each result is typed, the page shows just the rows that the rules find" {
  set_time_limit(2m)
  (factor_count, budget) = each(
    (2, Budget.four),
    (3, Budget.eight),
    (5, Budget.sixteen),
    (7, Budget.eight),
    (8, Budget.sixteen),
    (8, Budget.thirty_two),
  )
  runs = grinding(factor_count, budget).sheet.runs
  tab = open_with(blank_grinding(factor_count, budget))
  for run in runs {
    tab.type("Result of run {run.number}", run.entry)
    expect_rows(
      tab,
      mixing.blends(factor_count, in_batch(runs[..run.number].map(it => it.combination), 1)),
    )
  }
}
