import test_tabs { BrowserTab, css }
import ./helpers { filled, filtration, folded_filtration, grinding, open_effect, open_with }

with test_tabs

// The result that a height stands for, given that the scale runs from 43 at 110 to 104 at 10.
fn result_at(tab: BrowserTab, shape: Str, attribute: Str) -> Text {
  y = (tab.attribute(css(shape), attribute) else "").to_float() else 0.0
  (43.0 + (110.0 - y) * 0.61).to_fixed(0)
}

fn ends(tab: BrowserTab, series: Str) -> List<Text> {
  ["y1", "y2"].map(end => result_at(tab, "{series} line", end))
}

test "a setting is explained in its own units, and plotted from low to high" {
  tab = open_with(filtration(:sixteen))
  open_effect(tab, 1)
  expect tab.is_visible("Changing Heat from 24 to 36 °C raises Rate by 21.6 L/h, on average.")
  expect ends(tab, ".series") == ["59", "81"] and tab.count(css(".plot circle")) == 16
  expect tab.texts(css(".plot text")) == ["104.0", "43.0", "24 °C", "36 °C"]
  open_effect(tab, 1)
  expect tab.count(css(".plot")) == 0
}

test "a pair has a line for each level of its second setting" {
  // At the low dose Heat takes the average from 45.25 to 85, and at the high one from 73.25 to
  // 76.75.
  tab = open_with(filtration(:sixteen))
  open_effect(tab, 2)
  expect tab.texts(css(".meaning"))[0].starts_with("The effect of Heat is 36.")
  expect tab.texts(css(".meaning"))[0].ends_with(" L/h lower when Dose is 4 % than when it's 2 %.")
  expect ends(tab, ".series.low") == ["45", "85"] and ends(tab, ".series.high") == ["73", "77"]
  expect tab.texts(css(".keys .low")) == ["2 %"] and tab.texts(css(".keys .high")) == ["4 %"]
  dots = List.filled_by(8, at => result_at(tab, ".series.low circle:nth-of-type({at + 1})", "cy"))
  expect dots[..4].sorted() == ["43", "45", "45", "48"]
  expect dots[4..].sorted() == ["100", "104", "65", "71"]
}

test "a mixed effect is credited to neither twin, and both are plotted" {
  tab = open_with(filtration(:eight))
  open_effect(tab, 3)
  expect tab.texts(css(".meaning"))[0]
    .starts_with("These add up to −18.5 L/h. The completed runs can't say")
  expect tab.texts(css("figcaption")) == ["AC Heat × Dose", "BD Pressure × Stirring"]
}

test "a level with no results leaves a gap, and no line to zero" {
  saved = filled(filtration(:sixteen), run => {
    if run.combination.is_high(0) and run.combination.is_high(2) { "" } else { run.entry }
  })

  // The three corners that are left mix AC with A, and that row starts open.
  tab = open_with(saved)
  expect tab.texts(css("figcaption")) == ["A Heat", "AC Heat × Dose"]
  expect tab.count(css(".series.high circle")) == 4 and tab.count(css(".series.high line")) == 0
  expect ends(tab, ".series.low") == ["45", "85"]
}

test "a setting that brings the result down says so" {
  tab = open_with(filled(filtration(:sixteen), run => "-{run.entry}"))
  open_effect(tab, 1)
  expect tab.is_visible("Changing Heat from 24 to 36 °C lowers Rate by 21.6 L/h, on average.")
}

test "a long row is credited to none of its parts, and each of its lead's twins is plotted" {
  // With a run missing, AB is still the twin of three pairs, and is partly mixed with four more.
  var saved = grinding(8, :sixteen)
  saved.set_left_out(1, true)
  tab = open_with(saved)
  open_effect(tab, 6)
  expect tab.texts(css(".meaning"))[0].starts_with("These add up to ")
  expect tab.texts(css("figcaption .letters")) == ["AB", "CG", "DH", "EF"]
}

test "a plot has a dot for each result of a long sheet" {
  var saved = grinding(6, :sixty_four)
  saved.enter(64, "")
  tab = open_with(saved)
  open_effect(tab, 1)
  expect tab.count(css(".plot circle")) == 63
}

fn heights(tab: BrowserTab) -> List<Text> {
  List.filled_by(16, at => {
    tab.attribute(css(".plot circle:nth-of-type({at + 1})"), "cy") else panic("there's no dot")
  })
}

test "a plot is of each result less its batch's shift, however large that is, and says so" {
  // The shift is 1.375 less than what was added, so batch 2's 43 and 104 are that much higher.
  tab = open_with(folded_filtration(20))
  open_effect(tab, 1)
  expect tab.texts(css(".plot text"))[..2] == ["105.4", "44.4"]
  expect tab.texts(css(".detail .footnote"))
    == ["Each dot is a result less its batch's shift, and each line joins their plain averages."]
  (dots, words) = (heights(tab), tab.texts(css(".effects")))
  expect dots.has("10") and dots.has("110")

  other = open_with(folded_filtration(each(120, 1_000_000_000_000)))
  open_effect(other, 1)
  expect heights(other) == dots and other.texts(css(".effects")) == words
  other.click("Join batch 2 to batch 1")
  expect not other.has_text(css(".findings"), "shift")
}
