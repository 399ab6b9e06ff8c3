import test_tabs { BrowserTab, css, open_tab }
import ../rules/experiment
import ./helpers {
  batches_shown, blank_filtration, effect_rows, filtration, finish_sheet, folded_filtration,
  grinding, open_file, open_with, rates, sheet_rows, shift_rows,
}

with test_tabs

const mixed_with_shifts = "The completed runs can't tell these from a shift between batches:"

// What Effects shows for `folded_filtration`: the textbook's effects, with the shift kept apart.
fn expect_shift_allowed_for(tab: BrowserTab, shift: Str = "+18.6") {
  expect batches_shown(tab) == "1111111122222222"
  expect tab.texts(css(".findings .lead > *")) == [
    "5 effects stand out from the noise",
    "Noise is about 5.5 L/h a run. That's judged from 4 spare runs.",
  ]
  expect effect_rows(tab).size == 10
    and effect_rows(tab)[..5] == [
      "A Heat: +21.6 ±7.6 stands out",
      "AC Heat × Dose: −18.1 ±7.6 stands out",
      "AD Heat × Stirring: +16.6 ±7.6 stands out",
      "D Stirring: +14.6 ±7.6 stands out",
      "C Dose: +9.9 ±7.6 stands out",
    ]
  expect shift_rows(tab) == ["Batch 2's shift: {shift} ±7.6"]
}

// The textbook's result for a row of the sheet, such as "3: 24 10 2 slow = ".
fn rate_in(row: Str) -> Int {
  levels = row.words().list()[1..5]
  var highs = 0
  for at, level in levels {
    if level == ["36", "15", "4", "fast"][at] { highs += 1 << at }
  }

  rates[highs]
}

test "follow-up results that all come in higher leave the effects standing" {
  (added, shift) = each((20, "+18.6"), (120, "+118.6"))
  tab = open_with(filtration(:eight))
  tab.click("Follow up")
  tab.click(css(".choice", text: "8 more runs The first sheet again, with Heat reversed"))
  tab.click("Add 8 runs to the sheet")
  tab.click("Effects")
  typed = sheet_rows(tab)[8..].map(row => "{rate_in(row) + added}")
  tab.paste("Result of run 9", typed.join("\n"))
  expect_shift_allowed_for(tab, shift: shift)
  expect List.filled_by(8, at => tab.value("Result of run {at + 9}")) == typed
}

test "a batch with no results has no shift, and one with a single result changes no effect" {
  var saved = folded_filtration(20)
  for run in 9..=16 { saved.enter(run, "") }

  tab = open_with(saved)
  expect tab.count(css(".shifts, .mixed-with-shifts")) == 0
  expect tab.is_visible("These runs can't tell effects from noise")
  before = effect_rows(tab)
  expect before.size == 7 and before.has("A Heat: +19.0 ±93.2 within noise")

  tab.type("Result of run 9", folded_filtration(20).sheet.runs[8].entry)
  expect tab.is_visible("These runs can't tell effects from noise") and effect_rows(tab) == before
  expect tab.texts(css(".shift .letters")) == ["BC", "BD", "CD"]
  expect tab.texts(css(".mixed-with-shifts")) == ["{mixed_with_shifts} BC BD CD"]
}

fn expect_pooled(tab: BrowserTab) {
  expect tab.is_visible("Nothing stands out from the noise") and not tab.is_visible("Batch")
  expect effect_rows(tab).count(row => row.ends_with(" ±22.3 within noise")) == 10
  expect shift_rows(tab).is_empty()
}

test "joining the batches pools their results, and one Undo parts them again" {
  tab = open_with(folded_filtration(20))
  tab.click("Join batch 2 to batch 1")
  expect_pooled(tab)
  tab.click("Undo")
  expect_shift_allowed_for(tab)
}

// The page wrote this before it had batches. It's `folded_filtration(20)`.
const before_batches: [u8] = embed "before_batches.json"

test "what was saved before there were batches opens as one, from the browser or from a file" {
  tab = open_tab("/")
  if each(true, false) {
    entry = "\{\"id\":1,\"experiment\":{before_batches.utf8_lossy()}}"
    tab.store(:unsent, "notebook", "\{\"entries\":[{entry}],\"next_id\":2}")
    tab.reload()
  } else {
    open_file(tab, "old.json", before_batches)
  }

  expect_pooled(tab)
  tab.click("Start a batch at run 9")
  expect_shift_allowed_for(tab)
}

test "a setting that changed with the batch is named in the shift's row, and has none of its own" {
  tab = open_tab("/")
  tab.click("Start a batch at run 5")

  // It's 0.055, which could round either way.
  expect shift_rows(tab).map(row => row.replace("+0.06", "+0.05"))
    == ["Batch 2's shift + D Nozzle size: +0.05"]
  expect effect_rows(tab).size == 6 and effect_rows(tab)[0] == "B Voltage: +2.48"
  expect not tab.texts(css(".effect .letters")).has("D")
  expect tab.texts(css(".findings .lead > *")) == [
    "These effects can't be compared with noise yet",
    "{mixed_with_shifts} D",
    "Noise can be judged once seven effects have a figure, or there's a run to spare.",
  ]
  expect tab.has_text(css(".average"), "can't be told from the overall level of batch 1:")
}

test "eight results aren't said to be enough where a later batch's shift will use one up" {
  var saved = blank_filtration(:eight)
  saved.set_starts_batch(5, true)
  tab = open_with(saved)
  tab.paste("Result of run 1", "1\n5\n2")
  expect tab.has_text(css(".noise"), "once seven effects have a figure")
}

fn row_of(tab: BrowserTab, letters: Str) -> Text {
  effect_rows(tab).first_where(row => row.starts_with("{letters} ")) else ""
}

test "more runs part a setting from a shift, which is measured from the first batch with a result" {
  tab = open_tab("/")
  tab.click("Start a batch at run 5")
  finish_sheet(tab)
  expect row_of(tab, "D").starts_with("D Nozzle size: ")
  expect row_of(tab, "D").ends_with(" ±0.067 within noise")
  expect row_of(tab, "AB") == "AB Pulse length × Voltage: +1.040 ±0.055 stands out"
  expect shift_rows(tab) == ["Batch 2's shift: +0.010 ±0.078"]
  expect tab.count(css(".mixed-with-shifts")) == 0

  tab.click("Start a batch at run 9")
  expect tab.is_visible("Shifts from batch 1")
  expect shift_rows(tab) == ["Batch 2's shift: −0.025 ±0.114", "Batch 3's shift: +0.010 ±0.080"]

  for run in 1..=4 { tab.click("Leave out run {run}") }

  // It's 0.035, which could round either way.
  expect tab.is_visible("Shifts from batch 2") and shift_rows(tab).size == 1
  expect shift_rows(tab)[0].replace("+0.04", "+0.03").starts_with("Batch 3's shift: +0.03 ±")
  expect row_of(tab, "AB") == "AB Pulse length × Voltage: +1.04 ±0.32 stands out"
  tab.click("Predict")
  expect tab.has_text(css(".forecast"), "Predicted Droplet speed for batch 2")
}

test "with a batch for every run, no effect has a figure, and each is named beside a shift" {
  set_time_limit(2m)
  (start, effects) = each((experiment.from_example(:inkjet), 10), (grinding(8, :sixty_four), 36))
  var saved = start
  for run in copy saved.sheet.runs {
    saved.simulate_next()
    saved.set_starts_batch(run.number, true)
  }

  tab = open_with(saved)
  expect tab.is_visible("It takes two different runs in one batch to see an effect")
  expect effect_rows(tab).is_empty() and shift_rows(tab).size == saved.sheet.runs.size - 1
  expect Set.of(tab.texts(css(".shift .letters"))).size == effects
  tab.click("Predict")
  expect tab.count(css("output")) == 1
  tab.click("Follow up")
  expect tab.count(css(".map")) >= 1
}
