import test_tabs { BrowserTab, css, open_tab }
import ../rules/analysis
import ../rules/design { Budget }
import ../rules/naming
import ../rules/plan { Plan }
import ../rules/prediction { Predictor }
import ../rules/term { all_terms }
import ./helpers {
  blank_filtration, combinations_in, filled, filtration, folded_filtration, grinding, open_with,
  percent, setting_names,
}

with test_tabs

const caveat = "if each mixed effect has one cause. Effects that cancel could put it outside this."

fn predicting(budget: Budget) -> BrowserTab {
  tab = open_with(filtration(budget))
  tab.click("Predict")
  tab
}

fn set_dials(tab: BrowserTab, heat: Int, pressure: Int, dose: Int, stirring: Str) {
  for (name, step) in [("Heat", heat), ("Pressure", pressure), ("Dose", dose)] {
    tab.type(css("input[aria-label={name}]"), "{step}")
  }

  tab.click(css(".dial button", text: stirring))
}

test "a point between the levels is predicted from the effects" {
  // With Heat halfway up from its middle and fast Stirring, that's
  // 70.0625 + (21.625 / 2 + 14.625 + 16.625 / 2) / 2.
  tab = predicting(:sixteen)
  set_dials(tab, 15, 10, 10, "fast")
  expect tab.texts(css(".dial b")) == ["33 °C", "12.5", "3 %"]
  expect tab.texts(css("output")) == ["86.9 L/h"] and tab.is_visible("Untried")
  expect tab.count(css(".doubts")) == 0

  // The margin is 2.571 * 5.056 * sqrt(1 + 2.5 / 16), and the gauge runs from 43 to 104.
  expect tab.is_visible("±14.0 for noise, in a single new run")
  expect [
    percent(tab, ".gauge circle", "cx"),
    percent(tab, ".gauge .noise", "x1"),
    percent(tab, ".gauge .noise", "x2"),
  ] == ["72", "49", "95"]
}

// Stirring's levels are now numbers, so its dial is a slider. Undo would make them words again.
fn with_numbers_for_stirring() -> BrowserTab {
  tab = open_with(filtration(:sixteen))
  tab.click("Edit plan")
  tab.type("Low value of setting D", "1")
  tab.type("High value of setting D", "3")
  tab.press("enter")
  tab.click("Keep the results")
  tab.click("Predict")
  tab
}

test "a slider that Undo turns into two buttons doesn't leave the prediction between them" {
  tab = with_numbers_for_stirring()
  tab.type(css("input[aria-label=Stirring]"), "3")
  tab.click("Undo")
  expect tab.texts(css(".dial [aria-pressed=true]")) == ["fast"]
  expect tab.texts(css("output")) == ["101.4 L/h"]
}

test "however the plan changes under the dials, the prediction is for what they show" {
  set_time_limit(2m)
  tab = with_numbers_for_stirring()
  tab.type(css("input[aria-label=Stirring]"), each("0", "1", "19", "20"))
  if each(true, false) {
    tab.click("Undo")
  } else {
    tab.store(:unsent, "notebook", helpers.notebook_with(filtration(:sixteen)))
  }

  shown = tab.texts(css(".predict"))
  level = tab.texts(css(".dial [aria-pressed=true]"))[0]
  for button in ["slow", "fast", level] { tab.click(css(".dial button", text: button)) }

  expect tab.texts(css(".predict")) == shown
}

test "an untried combination shows what each twin would make it" {
  tab = predicting(:eight)
  set_dials(tab, 20, 0, 0, "slow")
  expect tab.is_visible("45.0 to 83.5 {caveat}")

  // A margin of 168 on each side takes the gauge from -123 to 251.5. The third result is 96.
  expect [percent(tab, ".gauge .doubt", "x1"), percent(tab, ".gauge .doubt", "x2")] == ["45", "55"]
  expect percent(tab, ".gauge .seen:nth-of-type(4)", "x1") == "58"
  expect tab.texts(css(".doubts li"))[2..4]
    == ["73.5 if it's all AC Heat × Dose", "55.0 if it's all BD Pressure × Stirring"]

  set_dials(tab, 20, 0, 0, "fast")
  expect tab.texts(css("output")) == ["100.0 L/h"] and tab.is_visible("Tried")
  expect tab.count(css(".doubts")) == 0
}

fn mixed_range(tab: BrowserTab) -> List<Text> { tab.texts(css(".ranges li:has(.doubt)")) }

test "a range of no width doesn't pass for a limit" {
  // These results would also come of AB = 10 and CD = -10, which makes an untried run 42 or 62.
  tab = open_with(filled(blank_filtration(:eight), _ => "52"))
  tab.click("Predict")
  set_dials(tab, 20, 0, 0, "slow")
  expect tab.texts(css("output")) == ["52.0 L/h"] and tab.is_visible("Untried")
  expect mixed_range(tab) == ["52.0 to 52.0 {caveat}"]
  set_dials(tab, 20, 0, 0, "fast")
  expect tab.is_visible("Tried") and mixed_range(tab).is_empty()
}

test "every range for mixed effects says what it assumes, and a tried combination has none" {
  set_time_limit(2m)
  (factor_count, budget) = each((3, Budget.four), (5, Budget.eight), (6, Budget.sixteen))
  saved = grinding(factor_count, budget)
  found = analysis.analyze(saved.sheet.results()) else panic("no results")
  tab = open_with(saved)
  tab.click("Predict")
  for row, candidate in Predictor(factor_count, found).ranking(factor_count).reversed()[..8] {
    tab.click(css(".ranking tbody tr:nth-child({row + 1}) button"))
    ends = [candidate.prediction.least, candidate.prediction.most]
    range = ends.map(end => found.precision().plain(end)).join(" to ")
    expect mixed_range(tab).join("") == if candidate.is_tried { "" } else { "{range} {caveat}" }
  }
}

test "the combinations are ranked best first, and one can be put on the dials" {
  tab = predicting(:eight)
  expect tab.texts(css(".predicted"))[..2] == ["100.0 tried", "96.0 tried"]
  expect tab.texts(css(".ranking tbody tr:nth-child(2) .level")) == ["36", "15", "4", "fast"]

  // The dials start at the best that's untried, with 70.75 + (19 - 1.5 + 14 + 16.5) / 2.
  expect tab.texts(css(".predicted"))[2].ends_with(" unsure")
  expect tab.texts(css(".dial b")) == ["36 °C", "10", "4 %"]

  tab.click(css(".predicted button", text: "96.0"))
  tab.click("Effects")
  tab.click("Predict")
  expect tab.texts(css("output")) == ["96.0 L/h"]
}

test "the ranking goes on to a second page, whose combinations can be put on the dials too" {
  tab = open_tab("/")
  tab.click("Predict")
  tab.click("Page 2")
  expect tab.texts(css(".predicted")) == [
    "6.59 unsure", "6.25 unsure", "6.04 tried", "5.83 tried", "5.81 tried", "5.31 tried",
    "5.19 unsure", "4.96 unsure",
  ]
  tab.click(css(".predicted button", text: "4.96"))
  expect tab.texts(css(".dial b")) == ["4 µs", "22 V", "25 °C", "30 µm"]
  expect tab.texts(css("output")) == ["4.96 m/s"]
}

test "if lower is better, the lowest comes first" {
  var saved = filtration(:eight)
  expect saved.reword(Plan { ..saved.plan, goal: :lowest }, copy saved.plan)
  tab = open_with(saved)
  tab.click("Predict")
  expect tab.is_visible("Every combination, lowest first")
  expect tab.texts(css(".predicted"))[0] == "45.0 tried"
}

test "a single result predicts itself everywhere, and owns up to it" {
  tab = open_with(blank_filtration(:eight))
  tab.click("Predict")
  expect tab.is_visible("No results yet")
  tab.type("Result of run 1", "12")
  expect tab.texts(css("output")) == ["12.0 L/h"]
  expect tab.has_text(css(".doubts"), "It assumes that these have no effect:")
  expect tab.is_visible("Noise isn't known yet, and could move this.")
}

test "every effect that a prediction takes to be zero is named, and the ranking is unsure of it" {
  // The one result is from the opposite corner, where each setting differs and each pair agrees.
  tab = open_with(blank_filtration(:eight))
  tab.type("Result of run 1", "12")
  tab.click("Predict")
  set_dials(tab, 0, 0, 20, "fast")
  expect tab.texts(css(".assumed .letters")) == ["A", "B", "C", "D"]
  expect tab.count(css(".predicted .unsettled")) == 8
}

test "every twin of every doubt has a reading, even among those with less at stake" {
  // One setting away from a tried run, each of the seven rows has twins that disagree.
  saved = grinding(7, :eight)
  tried = saved.sheet.runs[0]
  tab = open_with(saved)
  tab.click("Predict")
  for factor, name in setting_names[..7] {
    is_high = tried.combination.flipped(1).is_high(factor)
    tab.type(css("input[aria-label={name}]"), if is_high { "20" } else { "0" })
  }

  tab.click("4 more with less at stake")
  expect tab.texts(css(".doubts .letters")).sorted() == all_terms(7)[1..].map(naming.short).sorted()

  // If the setting that was changed does nothing, the result is that of the tried run.
  for twin in ["BD Feed × Angle", "CE Depth × Flow", "FG Grit × Load"] {
    expect tab.texts(css(".doubts li")).has("{tried.entry} if it's all {twin}")
  }
}

test "the ranking shows each prediction beside all eight of its own levels" {
  saved = grinding(8, :sixteen)
  found = analysis.analyze(saved.sheet.results()) else panic("there are no results")
  best = Predictor(8, found).ranking(8).reversed()[..8]
  tab = open_with(saved)
  tab.click("Predict")
  expect combinations_in(tab, ".ranking", 8) == best.map(candidate => candidate.combination)
  expect tab.texts(css(".predicted button"))
    == best.map(candidate => found.precision().plain(candidate.prediction.value))
}

test "a prediction is for the first batch, whatever the second's shift, and says so" {
  tab = open_with(folded_filtration(each(20, 120)))
  tab.click("Predict")
  set_dials(tab, 20, 20, 0, "fast")
  expect tab.texts(css(".forecast > p")) == ["Predicted Rate for batch 1 Tried"]
  expect tab.texts(css("output")) == ["102.1 L/h"] and tab.count(css(".doubts")) == 0
  expect tab.texts(css(".ranges li"))
    == ["±20.1 for noise, in a single new run", "Your results so far, each less its batch's shift"]

  // The gauge runs from 44.4 to 122.2, and run 13's 71 is 72.4 without its shift.
  expect percent(tab, ".gauge circle", "cx") == "74"
    and percent(tab, ".gauge .seen:nth-of-type(14)", "x1") == "36"
  for run in 1..=8 { tab.click("Leave out run {run}") }

  expect tab.texts(css(".forecast > p")) == ["Predicted Rate for batch 2 Tried"]
  tab.click("Join batch 2 to batch 1")
  expect tab.texts(css(".forecast > p")) == ["Predicted Rate Tried"]
}

fn set_inkjet_dials(tab: BrowserTab, steps: [Int]) {
  for at, step in steps { tab.type(css(".dial:nth-child({at + 1}) input"), "{step}") }
}

test "a shift gets the credit for its whole row, which leaves even a tried combination unsure" {
  tab = open_tab("/")
  tab.click("Start a batch at run 5")
  tab.click("Predict")

  // Run 7 had every setting high. It's 9.425 without the shift, which could round either way.
  set_inkjet_dials(tab, [20, 20, 20, 20])
  expect tab.texts(css("output"))[0] is "9.42 m/s" | "9.43 m/s"
  expect tab.texts(css(".assumed")) == ["It assumes that these have no effect: D"]
  expect tab.texts(css(".forecast .badge")) == ["Unsure"]
  rows = tab.texts(css(".ranking .level")).chunks(4).list().map(levels => levels.join(" "))
  marks = tab.texts(css(".predicted small"))
  expect rows.find("8 30 40 30").map(at => marks[at]) == "unsure"

  // This is run 3.
  set_inkjet_dials(tab, [20, 20, 0, 0])
  expect tab.texts(css("output")) == ["9.29 m/s"] and tab.count(css(".doubts")) == 0
  expect tab.texts(css(".forecast .badge")) == ["Tried"]
  expect rows.find("8 30 25 20").map(at => marks[at]) == "tried"
}
