import csv
import json
import test_tabs { BrowserTab, TestFile, css, open_tab }
import ../rules/combination { Combination, FactorCount }
import ../rules/design { Budget }
import ../rules/experiment { Experiment }
import ../rules/plan { Plan, Setting }
import ../rules/sheet { Run }

pub fn laid_out(plan: Plan) -> Experiment {
  experiment.lay_out(plan, 1) else panic("the plan has a problem")
}

// Types what `entry_for` gives into each run. A combination's `highs` is also its place in the
// textbooks' order: (1), a, b, ab, c and so on.
pub fn filled(take saved: Experiment, entry_for: fn(Run) -> Text) -> Experiment {
  for run in copy saved.sheet.runs { saved.enter(run.number, entry_for(run)) }

  saved
}

// Blanks every result but those of these combinations.
pub fn only_with(saved: Experiment, highs: [u8]) -> Experiment {
  filled(saved, run => if highs.has(run.combination.highs) { run.entry } else { "" })
}

// The filtration rates of Montgomery's example 6.2, by combination. rules/analysis.tests has the
// book's answers.
pub const rates = [45, 71, 48, 65, 68, 60, 80, 65, 43, 100, 45, 104, 75, 86, 70, 96]

pub fn blank_filtration(budget: Budget) -> Experiment {
  settings: List<Setting> = [
    Setting { id: 0, name: "Heat", low: "24", high: "36", unit: "°C" },
    Setting { id: 1, name: "Pressure", low: "10", high: "15" },
    Setting { id: 2, name: "Dose", low: "2", high: "4", unit: "%" },
    Setting { id: 3, name: "Stirring", low: "slow", high: "fast" },
  ]

  laid_out(Plan { title: "Filtration", response: "Rate", unit: "L/h", settings, budget })
}

pub fn filtration(budget: Budget) -> Experiment {
  filled(blank_filtration(budget), run => "{rates[run.combination.highs]}")
}

// Filtration in eight runs, and then its fold-over, whose results are too high by `shift`.
pub fn folded_filtration(shift: Int) -> Experiment {
  var folded = blank_filtration(:eight)
  folded.add_round(folded.sheet.runs.map(run => run.combination.flipped(1)), 1)
  filled(folded, run => "{rates[run.combination.highs] + shift * (run.batch - 1)}")
}

pub const setting_names: List<Text> = [
  "Speed", "Feed", "Depth", "Angle", "Flow", "Grit", "Load", "Time",
]

// No two settings share a level. The first goes from 10 to 15, the second from 20 to 25, and so on.
pub fn blank_grinding(factor_count: FactorCount, budget: Budget) -> Experiment {
  settings = List.filled_by(factor_count, id => {
    Setting { id, name: setting_names[id], low: "{id + 1}0", high: "{id + 1}5" }
  })

  laid_out(Plan { response: "Wear", settings, budget })
}

// Each combination has a result that no other has. They're multiples of 4, so that the effects of
// sixteen runs aren't on the edge of being rounded up.
pub fn grinding(factor_count: FactorCount, budget: Budget) -> Experiment {
  blank = blank_grinding(factor_count, budget)
  filled(blank, run => "{Int(run.combination.highs).pow(3) % 257 * 4}")
}

// With these results for three settings, A, B, C and AB are each 10, and the noise is under 0.3.
pub const four_real_effects: List<Text> = [
  "39.9", "40.1", "40.1", "59.9", "50.1", "49.9", "49.9", "70.1",
]

// What the browser holds if this is its only experiment.
pub fn notebook_with(saved: Experiment) -> Text {
  "\{\"entries\":[\{\"id\":1,\"experiment\":{json.encode(saved)}}],\"next_id\":2}"
}

pub fn open_with(saved: Experiment) -> BrowserTab {
  tab = open_tab("/")
  tab.store(:unsent, "notebook", notebook_with(saved))
  tab.reload()
  tab
}

// The page as it first opens, with these results pasted over the inkjet example's from run 1 down.
pub fn inkjet_with(results: Str) -> BrowserTab {
  tab = open_tab("/")
  tab.paste("Result of run 1", words_in(results).join("\n"))
  tab
}

pub fn open_file(tab: BrowserTab, name: Str, contents: [u8]) {
  tab.click("Experiments")
  tab.add_file(name, "application/json", contents)
  tab.type(css("input[type=file]"), name)
}

// Chooses an item of the Export menu, which has to give just one file.
pub fn download(tab: BrowserTab, item: Str) -> TestFile {
  before = tab.downloads().size
  tab.click("Export")
  tab.click(item)
  expect tab.downloads().size == before + 1
  tab.downloads()[before]
}

pub fn download_runs(tab: BrowserTab) -> List<List<Text>> {
  csv.rows(download(tab, "Download for a spreadsheet").text(), ',')
}

pub fn download_effects(tab: BrowserTab) -> List<List<Text>> {
  csv.rows(download(tab, "Download the effects").text(), ',')
}

// Downloads the open experiment, and opens the file in a browser that has never seen it.
pub fn send_to_colleague(tab: BrowserTab) -> BrowserTab {
  file = download(tab, "Download to open again")
  other = open_tab("/", browser: "colleague")
  open_file(other, file.name, file.body)
  other
}

pub fn run_order(tab: BrowserTab) -> List<Text> { tab.texts(css(".run-number")) }

pub fn batches_shown(tab: BrowserTab) -> Text { tab.texts(css(".run-sheet .batch")).join("") }

pub fn results_in(tab: BrowserTab, runs: [Int]) -> List<Text> {
  runs.map(run => tab.value("Result of run {run}"))
}

// Each row of the sheet from the top, as in "3: 24 10 2 slow = 45".
pub fn sheet_rows(tab: BrowserTab) -> List<Text> {
  run_numbers = run_order(tab)
  List.filled_by(run_numbers.size, at => {
    row = ".run-sheet tbody tr:nth-child({at + 1})"
    levels = tab.texts(css("{row} .level")).join(" ")
    "{run_numbers[at]}: {levels} = {tab.value(css("{row} input"))}"
  })
}

// Reads each row of a table back from the levels that it shows, for the settings of `grinding`.
pub fn combinations_in(
  tab: BrowserTab,
  table: Str,
  factor_count: FactorCount,
) -> List<Combination> {
  tab.texts(css("{table} .level")).chunks(factor_count).list().map(levels => {
    var highs: u8 = 0
    for at, level in levels {
      if level == "{at + 1}5" { highs += u8(1) << at } else { expect level == "{at + 1}0" }
    }

    Combination { highs }
  })
}

fn rows_in(tab: BrowserTab, selector: Str) -> List<Text> {
  (names, figures) = (tab.texts(css("{selector} .blend")), tab.texts(css("{selector} .figure")))
  List.filled_by(names.size, at => "{names[at]}: {figures[at]}")
}

// Each effect from the top, as in "A Heat: +21.6 ±6.5 stands out".
pub fn effect_rows(tab: BrowserTab) -> List<Text> { rows_in(tab, ".effect") }

// Each shift from the top, as in "Batch 2's shift: +18.6 ±7.6".
pub fn shift_rows(tab: BrowserTab) -> List<Text> { rows_in(tab, ".shift") }

// `name` is like "AB", "Batch 2" or "average". `weight` is what's written before it, such as "+" or
// "−0.33", and is empty for a row's first part.
pub data ShownPart { name: Text, weight: Text = "" }

// `figure` is all that follows the row's name, a word at a time, with plain numbers.
pub data ShownRow { parts: List<ShownPart>, figure: List<Text> }

// Reads a row such as "AB Speed × Feed − CD Depth × Angle: −1.0 ±9.3 stands out" as a person would,
// so each weight goes with the letters that follow it. The figure may be left off.
pub fn read_row(row: Str) -> ShownRow {
  (name, figure) = row.cut(':')
  var parts = List<ShownPart>(), weight = ""
  if name.starts_with("Batch") { parts.push(ShownPart { name: name.cut('\'').0 }) }
  for word in name.words() {
    if word == "average" or is_letters(word) {
      parts.push(ShownPart { name: word, weight })
      weight = ""
    } else if word.starts_with("+") or word.starts_with("−") {
      weight = word
    }
  }

  plain = (figure else "").replace("−", "-").replace("+", "").replace("±", "")
  ShownRow { parts, figure: words_in(plain) }
}

pub fn ShownRow.names(self) -> List<Text> { @parts.map(part => part.name) }

pub fn words_in(text: Str) -> List<Text> { text.words().list().map(word => copy word) }

pub fn is_letters(word: Str) -> Bool { word.bytes.all(byte => byte is 'A'..='H') }

// An attribute of a chart's shape that's given as a percentage, such as a bar's width.
pub fn percent(tab: BrowserTab, shape: Str, attribute: Str, places: Int = 0) -> Text {
  text = tab.attribute(css(shape), attribute) else panic("{shape} has no {attribute}")
  (text.replace("%", "").to_float() else panic("{text} isn't a percentage")).to_fixed(places)
}

pub fn finish_sheet(tab: BrowserTab) {
  while tab.is_enabled("Simulate next run") { tab.click("Simulate next run") }
}

pub fn open_effect(tab: BrowserTab, row: Int) {
  tab.click(css(".effects > li:nth-child({row}) .effect"))
}

// The inkjet example, sorted by result so that its two batches are interleaved.
pub fn sorted_with_a_batch_at_5() -> BrowserTab {
  tab = open_tab("/")
  tab.click(css("th button", text: "Droplet speed (m/s)"))
  tab.click("Start a batch at run 5")
  tab
}

pub fn expect_a_batch_at_5(tab: BrowserTab) {
  expect run_order(tab).size == 16 and tab.is_visible("Batch")
  expect batches_shown(tab)
    == run_order(tab).map(run => if run is "1" | "2" | "3" | "4" { "1" } else { "2" }).join("")
}
