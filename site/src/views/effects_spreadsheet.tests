// The file that "Download the effects" gives.
import csv
import random
import test_tabs { BrowserTab, css, open_tab }
import ../rules/experiment
import ../rules/naming
import ../rules/plan { Plan }
import ../rules/term { all_terms }
import ./helpers {
  ShownRow, blank_filtration, blank_grinding, download_effects, download_runs, effect_rows, filled,
  filtration, finish_sheet, folded_filtration, four_real_effects, grinding, is_letters,
  notebook_with, only_with, open_with, read_row, sheet_rows, shift_rows, words_in,
}

with test_tabs

fn effect_lines(tab: BrowserTab) -> List<Text> {
  download_effects(tab).map(cells => cells.join(","))
}

// The textbook's effects, for `filtration(:sixteen)`.
const filtration_lines: List<Text> = [
  "Effect,Name,Size (L/h),Margin (L/h),Verdict,Note",
  "A,Heat,21.6,6.5,Stands out,",
  "B,Pressure,3.1,6.5,Within noise,",
  "C,Dose,9.9,6.5,Stands out,",
  "D,Stirring,14.6,6.5,Stands out,",
  "AB,Heat × Pressure,0.1,6.5,Within noise,",
  "AC,Heat × Dose,-18.1,6.5,Stands out,",
  "AD,Heat × Stirring,16.6,6.5,Stands out,",
  "BC,Pressure × Dose,2.4,6.5,Within noise,",
  "BD,Pressure × Stirring,-0.4,6.5,Within noise,",
  "CD,Dose × Stirring,-1.1,6.5,Within noise,",
]

test "the effects' spreadsheet is the same whatever is showing, and however the sheet is sorted" {
  tab = open_with(filtration(:sixteen))
  tab.click(each("Effects", "Predict", "Follow up"))
  if each(false, true) { tab.click(css(".run-sheet th button", text: "Rate (L/h)")) }
  expect effect_lines(tab) == filtration_lines
  expect tab.downloads()[0].name == "Filtration effects.csv"
}

test "a download follows the sheet, and isn't a step for Undo" {
  saved = filtration(:sixteen)
  all_low = saved.sheet.runs.first_where(run => run.combination.highs == 0) else panic("it's full")
  tab = open_with(saved)
  tab.click("Leave out run {all_low.number}")
  rows = download_effects(tab)
  expect (rows[3][..3], rows[7][2]) == (["C", "Dose", "9.8"], "16.7")
  expect rows[1..].map(cells => cells[3]) == List.filled(10, "8.6")
  expect rows.map(cells => cells[4..].join(","))
    == filtration_lines.map(line => line.split(',').list()[4..].join(","))
  tab.click("Undo")
  expect effect_lines(tab) == filtration_lines
}

test "a shift follows the effects, with no verdict" {
  expect effect_lines(open_with(folded_filtration(20)))
    == filtration_lines.map(line => line.replace(",6.5,", ",7.6,"))
      + ["Batch 2,Batch 2's shift,18.6,7.6,,"]
}

test "while noise isn't known, there's no margin and no verdict but that it can't tell" {
  results: List<Text> = ["1000", "3000", "2000", "1600"]
  tab = open_with(filled(blank_grinding(2, :four), run => results[run.combination.highs]))
  unjudged = ",Can't tell,These effects can't be compared with noise yet"
  expect effect_lines(tab) == [
    "Effect,Name,Size,Margin,Verdict,Note",
    "A,Speed,800,{unjudged}",
    "B,Feed,-200,{unjudged}",
    "AB,Speed × Feed,-1200,{unjudged}",
  ]

  // It has no title, so it goes by its result's name.
  expect tab.downloads()[0].name == "Wear effects.csv"
}

test "runs that can't tell effects from noise get no line that says within noise" {
  tab = open_with(
    filled(blank_grinding(3, :eight), run => four_real_effects[run.combination.highs])
  )
  unjudged = "56.5,Can't tell,These runs can't tell effects from noise"
  expect effect_lines(tab)[1..] == [
    "A,Speed,10.0,{unjudged}",
    "B,Feed,10.0,{unjudged}",
    "C,Depth,10.0,{unjudged}",
    "AB,Speed × Feed,10.0,{unjudged}",
    "AC,Speed × Depth,0.0,{unjudged}",
    "BC,Feed × Depth,0.0,{unjudged}",
  ]
}

test "a name with a comma and quotes stays in one cell, and both spreadsheets are marked as UTF-8" {
  tab = open_with(filtration(:sixteen))
  tab.click("Edit plan")
  tab.type("Name of setting A", `Heat, "dry"`)
  tab.press("enter")
  tab.click("Keep the results")
  expect download_effects(tab) == filtration_lines.map(
    line => line.split(',').list().map(cell => cell.replace("Heat", `Heat, "dry"`))
  )
  _ = download_runs(tab)
  expect tab.downloads().map(file => file.name) == ["Filtration effects.csv", "Filtration.csv"]
  expect tab.downloads().all(file => file.body.starts_with("\u{feff}"))
}

fn can_download_effects(tab: BrowserTab) -> Bool {
  tab.click("Export")
  is_enabled = tab.is_enabled("Download the effects")
  tab.press("escape")
  is_enabled
}

test "the effects can't be downloaded until some run has a result that counts" {
  tab = open_with(blank_filtration(:sixteen))
  expect not can_download_effects(tab)
  tab.type("Result of run 1", "oops")
  expect not can_download_effects(tab)
  tab.type("Result of run 2", "45")
  expect can_download_effects(tab)
  tab.click("Leave out run 2")
  expect not can_download_effects(tab)
}

test "a mixed row's figure is given once, and each of its effects' lines names the others" {
  tab = open_with(experiment.from_example(:helicopter))
  expect effect_rows(tab)
    .has("AB Body length × Body width + CE Wing length × Paper: +0.345 ±0.087 stands out")
  expect effect_lines(tab).filter(line => line.cut(',').0 is "AB" | "AB + CE" | "CE") == [
    "AB + CE,Body length × Body width + Wing length × Paper,0.345,0.087,Stands out,"
      + "This line is for the sum AB + CE, whose parts the runs can't tell apart",
    "CE,Wing length × Paper,,,Can't tell,4 effects stand out, and 1 of them is mixed. "
      + "CE has no figure of its own, since it's mixed with AB",
  ]
}

test "a sum that stands out isn't put under the name of a setting that does nothing" {
  lines = effect_lines(open_with(experiment.from_example(:cookies)))[1..].list()
  expect lines.size == 28
  expect lines[3]
    == "D + AB + CG + EF,Sugar + Butter × Chilling + Oven × Soda + Flour × Tray,-7.90,1.13,Stands out,"
      + "This line is for the sum D + AB + CG + EF, whose parts the runs can't tell apart"
  expect lines[7].starts_with("AB,Butter × Chilling,,,Can't tell,")
  expect lines[7].ends_with("AB has no figure of its own, since it's mixed with D, CG, EF")
}

test "a line names a whole row, with its signs, just while the runs leave its effect mixed" {
  tab = open_tab("/")
  lines = effect_lines(tab)
  expect lines[1] == "A,Pulse length,1.34,0.51,Stands out,"
  expect lines[5].starts_with(
    "AB + CD,Pulse length × Voltage + Ink temperature × Nozzle size,0.97,0.51,Stands out"
  )
  tab.click("Leave out run 8")
  expect effect_lines(tab)[1].starts_with(
    "A − AD − BC,Pulse length − Pulse length × Nozzle size − Voltage × Ink temperature,1.41,,Can't tell"
  )
}

test "an effect that's mixed with a shift has no figure, and the shift's line names it" {
  tab = open_tab("/")
  tab.click("Start a batch at run 5")
  lines = effect_lines(tab)
  expect lines[4]
    == "D,Nozzle size,,,Can't tell,These effects can't be compared with noise yet. "
      + "D has no figure of its own, since it's mixed with the overall level, batch 2's shift"

  // It's 0.055, which could round either way.
  expect lines[11..].map(line => line.replace("0.06", "0.05")) == [
    "Batch 2 + D,Batch 2's shift + Nozzle size,0.05,,,"
      + "This line is for the sum batch 2's shift + D, whose parts the runs can't tell apart",
  ]
}

test "a shift that isn't measured from batch 1 says which batch it's measured from" {
  tab = open_tab("/")
  finish_sheet(tab)
  for run in [5, 9] { tab.click("Start a batch at run {run}") }
  expect effect_lines(tab)[11..]
    == ["Batch 2,Batch 2's shift,-0.025,0.114,,", "Batch 3,Batch 3's shift,0.010,0.080,,"]
  for run in 1..=4 { tab.click("Leave out run {run}") }

  expect download_effects(tab)[11..].map(cells => (cells[0], cells[5]))
    == [("Batch 3", "Measured from batch 2")]
}

// What a note names, written as `read_row` would.
fn named_in(note: Str) -> List<Text> {
  words = words_in(note.replace(",", ""))
  var named: List<Text> = words.filter(word => is_letters(word))
  if note.contains("the overall level") { named.push("average") }
  for word in words {
    if word.strip_suffix("'s")?.to_int() is some(batch) { named.push("Batch {batch}") }
  }

  named.sorted()
}

fn in_names(part: Str, plan: Plan) -> Text {
  if part.starts_with("Batch") { return "{part}'s shift" }
  part.bytes.map(letter => plan.settings[letter - 'A'].name).join(" × ")
}

// The Effect and the Name of a line that has this row's figure.
fn labels_for(row: ShownRow, plan: Plan) -> List<Text> {
  var letters = row.parts[0].name, names = in_names(row.parts[0].name, plan)
  for part in row.parts[1..] {
    letters += " {part.weight} {part.name}"
    names += " {part.weight} {in_names(part.name, plan)}"
  }

  [letters, names]
}

// Works out each line from nothing but what Effects shows.
fn expect_agreement(tab: BrowserTab, plan: Plan) {
  headline = tab.texts(css(".findings .lead h2"))[0]
  shifts = shift_rows(tab).map(read_row)
  shown = effect_rows(tab).map(read_row) + shifts + tab.texts(css(".average .blend")).map(read_row)
  lines = download_effects(tab)[1..].list()
  listed =
    all_terms(plan.settings.size)[1..].map(naming.short) + shifts.map(row => row.parts[0].name)
  expect lines.size == listed.size

  for at, cells in lines {
    lead = listed[at]
    led = shown.first_where(row => row.parts[0].name == lead)
    expect cells[..2] == (led.map(row => labels_for(row, plan)) else [lead, in_names(lead, plan)])

    figure = led?.figure else []
    expect cells[2] == (figure.get(0) else "") and cells[3] == (figure.get(1) else "")

    verdict = if lead.starts_with("Batch") {
      ""
    } else if figure.size < 2 or headline == "These runs can't tell effects from noise" {
      "Can't tell"
    } else if figure[2] == "stands" {
      "Stands out"
    } else {
      "Within noise"
    }

    expect cells[4] == verdict and cells[5].starts_with(headline) == (verdict == "Can't tell")

    together = shown.filter(row => row.names().has(lead)).flat_map(row => row.names())
    named = Set.of(together).keys().sorted()
    expect named_in(cells[5]) == if named.size > 1 { named } else { [] }
  }
}

test "whichever runs are done, in any batches, the file agrees with Effects and changes nothing" {
  set_time_limit(2m)
  (factor_count, done) = (each(3, 4, 7), each(1, 3, 8, 11, 14, 16))
  var rng = random.stream(factor_count, done), saved = grinding(factor_count, :sixteen)
  var numbers = List.filled_by(16, at => at + 1)
  rng.shuffle(edit numbers)
  for number in numbers[done..] { saved.enter(number, "") }
  for _ in 0..each(0, 3) { saved.set_starts_batch(2 + rng.below(15), true) }

  tab = open_with(saved)
  before = (tab.stored(:unsent, "notebook"), sheet_rows(tab))
  expect_agreement(tab, saved.plan)
  expect (tab.stored(:unsent, "notebook"), sheet_rows(tab)) == before and tab.is_disabled("Undo")
}

test "the file agrees with Effects on the largest sheet, even with a batch for each run" {
  set_time_limit(2m)
  var saved = grinding(8, :sixty_four)
  for run in each(65, 60, 2)..=64 { saved.set_starts_batch(run, true) }

  expect_agreement(open_with(saved), saved.plan)
}

test "very large and very small figures are still numbers to a spreadsheet" {
  power = each("e-90", "e-12", "e6", "e20", "e90")
  saved = filled(filtration(:sixteen), run => run.entry + power)
  tab = open_with(saved)
  expect_agreement(tab, saved.plan)
  size = download_effects(tab)[6][2].to_float() else panic("it isn't a number")
  expect (size / ("-18.125{power}".to_float() else 1.0)).is_near(1.0, 0.01)
}

test "a note gives the weights of a row that's only partly mixed" {
  saved = only_with(filtration(:sixteen), [1, 2, 4, 8, 15])
  notes = download_effects(open_with(saved)).map(cells => "{cells[5].cut_text("yet. ").1 else ""}")
  expect notes[1]
    == "This line is for the sum A −0.33 AB −0.33 AC −0.33 AD +0.67 BC +0.67 BD "
      + "+0.67 CD, whose parts the runs can't tell apart"
  expect notes[5]
    == "AB has no figure of its own, since it's mixed with the overall level, "
      + "A, B, C, D, AC, AD, BC, BD, CD"
}

test "a name can't run as a formula" {
  var saved = filtration(:sixteen)
  var draft = copy saved.plan
  draft.settings[0].name = "=1+1"
  expect saved.reword(draft, copy saved.plan, agreed: saved.relabeling(draft))
  expect download_effects(open_with(saved))[1][..2] == ["A", "'=1+1"]
}

test "a result from another tab is in the file, even if it comes while the menu is open" {
  tab = open_with(filtration(:eight))
  tab.click("Export")
  tab.store(:unsent, "notebook", notebook_with(folded_filtration(20)))
  tab.click("Download the effects")
  expect csv.rows(tab.downloads()[0].text(), ',')[1].join(",") == "A,Heat,21.6,7.6,Stands out,"
}
