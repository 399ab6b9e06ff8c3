import json
import test_tabs { BrowserTab, css, open_tab }
import ../rules/combination { Combination, FactorCount }
import ../rules/design { Budget }
import ../rules/experiment { Experiment }
import ../rules/plan { Plan, Setting }

// The filtration rates of Montgomery's example 6.2, by combination. rules/analysis.tests has the
// book's answers.
pub const rates = [45, 71, 48, 65, 68, 60, 80, 65, 43, 100, 45, 104, 75, 86, 70, 96]

pub fn blank_filtration(budget: Budget) -> Experiment {
  settings: List<Setting> = [
    Setting { id: 0, name: "Heat", low: "24", high: "36", unit: "°C" },
    Setting { id: 1, name: "Pressure", low: "10", high: "15" },
    Setting { id: 2, name: "Dose", low: "2", high: "4", unit: "%" },
    Setting { id: 3, name: "Stirring", low: "slow", high: "fast" },
  ]

  plan = Plan { title: "Filtration", response: "Rate", unit: "L/h", settings, budget }
  experiment.lay_out(plan, 1) else panic("the plan has a problem")
}

pub fn filtration(budget: Budget) -> Experiment {
  var filled = blank_filtration(budget)
  for run in copy filled.sheet.runs { filled.enter(run.number, "{rates[run.combination.highs]}") }

  filled
}

pub const setting_names: List<Text> = [
  "Speed", "Feed", "Depth", "Angle", "Flow", "Grit", "Load", "Time",
]

// No two settings share a level. The first goes from 10 to 15, the second from 20 to 25, and so on.
pub fn blank_grinding(factor_count: FactorCount, budget: Budget) -> Experiment {
  settings = List.filled_by(factor_count, id => {
    Setting { id, name: setting_names[id], low: "{id + 1}0", high: "{id + 1}5" }
  })

  experiment.lay_out(Plan { response: "Wear", settings, budget }, 1)
    else panic("the plan has a problem")
}

// Each combination has a result that no other has. They're multiples of 4, so that the effects of
// sixteen runs aren't on the edge of being rounded up.
pub fn grinding(factor_count: FactorCount, budget: Budget) -> Experiment {
  var filled = blank_grinding(factor_count, budget)
  for run in copy filled.sheet.runs {
    filled.enter(run.number, "{Int(run.combination.highs).pow(3) % 257 * 4}")
  }

  filled
}

// What the browser holds if this is its only experiment.
pub fn notebook_with(saved: Experiment) -> Text {
  "\{\"entries\":[\{\"id\":1,\"experiment\":{json.encode(saved)}}],\"next_id\":2}"
}

pub fn open_with(saved: Experiment) -> BrowserTab {
  tab = open_tab("/")
  tab.store(:unsent, "notebook", notebook_with(saved))
  tab.reload()
  tab
}

pub fn run_order(tab: BrowserTab) -> List<Text> { tab.texts(css(".run-number")) }

pub fn batches_shown(tab: BrowserTab) -> Text { tab.texts(css(".run-sheet .batch")).join("") }

// Each row of the sheet from the top, as in "3: 24 10 2 slow = 45".
pub fn sheet_rows(tab: BrowserTab) -> List<Text> {
  run_numbers = run_order(tab)
  List.filled_by(run_numbers.size, at => {
    row = ".run-sheet tbody tr:nth-child({at + 1})"
    levels = tab.texts(css("{row} .level")).join(" ")
    "{run_numbers[at]}: {levels} = {tab.value(css("{row} input"))}"
  })
}

// Reads each row of a table back from the levels that it shows, for the settings of `grinding`.
pub fn combinations_in(
  tab: BrowserTab,
  table: Str,
  factor_count: FactorCount,
) -> List<Combination> {
  tab.texts(css("{table} .level")).chunks(factor_count).list().map(levels => {
    var highs: u8 = 0
    for at, level in levels {
      if level == "{at + 1}5" { highs += u8(1) << at } else { expect level == "{at + 1}0" }
    }

    Combination { highs }
  })
}

// Each effect from the top, as in "A Heat: +21.6 ±6.5 stands out".
pub fn effect_rows(tab: BrowserTab) -> List<Text> {
  (names, figures) = (tab.texts(css(".effect .blend")), tab.texts(css(".effect .figure")))
  List.filled_by(names.size, at => "{names[at]}: {figures[at]}")
}

// Each shift from the top, as in "Batch 2's shift: +18.6 ±7.6".
pub fn shift_rows(tab: BrowserTab) -> List<Text> {
  (names, figures) = (tab.texts(css(".shift .blend")), tab.texts(css(".shift .figure")))
  List.filled_by(names.size, at => "{names[at]}: {figures[at]}")
}

// Filtration in eight runs, and then its fold-over, whose results are too high by `shift`.
pub fn folded_filtration(shift: Int) -> Experiment {
  var folded = filtration(:eight)
  folded.add_round(folded.sheet.runs.map(run => run.combination.flipped(1)), 1)
  for run in copy folded.sheet.runs[8..] {
    folded.enter(run.number, "{rates[run.combination.highs] + shift}")
  }

  folded
}

pub fn finish_sheet(tab: BrowserTab) {
  while tab.is_enabled("Simulate next run") { tab.click("Simulate next run") }
}
