import json
import test_tabs { BrowserTab, css, open_tab, role }
import ../rules/experiment { Experiment }
import ./helpers {
  batches_shown, blank_filtration, filtration, notebook_with, open_with, run_order, sheet_rows,
}

with test_tabs

fn fill_setting(tab: BrowserTab, name_letter: Str, name: Str, low: Str, high: Str) {
  tab.type("Name of setting {name_letter}", name)
  tab.type("Low value of setting {name_letter}", low)
  tab.type("High value of setting {name_letter}", high)
}

fn planning_bread() -> BrowserTab {
  tab = open_tab("/")
  tab.click("New experiment")
  tab.type("Result", "Height")
  fill_setting(tab, "A", "Water", "65", "75")
  fill_setting(tab, "B", "Flour", "white", "rye")
  fill_setting(tab, "D", "Proof", "2", "12")
  tab
}

test "a plan becomes a blank, balanced sheet, without the row that was left empty" {
  tab = planning_bread()
  tab.click("4 runs")
  tab.click("Lay out the run sheet")
  expect tab.texts(css("h1")) == ["Height"] and tab.is_visible("No results yet")
  expect sheet_rows(tab).map(row => "{row[3..]}").sorted()
    == ["65 rye 2 = ", "65 white 12 = ", "75 rye 12 = ", "75 white 2 = "]
}

test "each budget says what it would mix, as settings are added" {
  tab = open_tab("/")
  tab.click("New experiment")
  tab.click("Add a setting")
  expect tab.texts(css("[aria-label=Runs] small")) == [
    "Too few for 5 settings",
    "Settings are mixed with pairs",
    "Nothing is mixed",
    "Every combination once",
    "Every combination twice",
  ]
  tab.click("Add a setting")
  expect tab.texts(css(".choice small"))[2] == "Settings are clear, but some pairs are mixed"
  expect tab.count(css(".cell")) == 21 and tab.count(css(".cell.mixed")) == 15
  tab.click("Add a setting")
  tab.click("Add a setting")
  expect tab.is_disabled("Add a setting") and tab.is_disabled("8 runs")
}

test "mistakes are pointed out on submitting, and go as they're mended" {
  tab = planning_bread()
  fill_setting(tab, "C", "Salt", "2", "2.0")
  tab.click("Remove setting A")
  expect tab.count(css(".complaint")) == 0
  tab.click("Lay out the run sheet")
  expect tab.texts(css(".complaint")) == ["The low value has to be below the high one."]
  expect tab.is_focused("Name of setting B")
  tab.type("High value of setting B", "3")
  expect tab.count(css(".complaint")) == 0
}

test "a budget that has become too small is refused" {
  tab = planning_bread()
  tab.click("4 runs")
  fill_setting(tab, "C", "Salt", "2", "3")
  tab.click("Lay out the run sheet")
  expect tab.texts(css(".complaint")) == ["4 settings need more runs than that."]
}

test "a half-filled plan outlasts a reload, and Cancel drops it" {
  tab = planning_bread()
  tab.reload()
  expect tab.value("High value of setting D") == "12"
  tab.click("Cancel")
  tab.reload()
  expect tab.texts(css("h1")) == ["Inkjet droplets"]
}

test "rewording a plan keeps every result, and can be undone" {
  tab = open_with(filtration(:eight))
  before = sheet_rows(tab)
  tab.click("Edit plan")
  tab.type("High value of setting D", "brisk")
  tab.press("enter")
  tab.click("Keep the results")
  expect sheet_rows(tab) == before.map(row => row.replace("fast", "brisk"))
  tab.click("Undo")
  expect sheet_rows(tab) == before
}

fn swapping_speeds() -> BrowserTab {
  tab = open_with(filtration(:sixteen))
  tab.click("Edit plan")
  tab.type("Low value of setting D", "fast")
  tab.type("High value of setting D", "slow")
  tab
}

test "Enter, however often it's pressed, doesn't put results under swapped levels" {
  tab = swapping_speeds()
  for _ in 0..5 {
    tab.press("enter")
    expect tab.stored(:unsent, "notebook") == notebook_with(filtration(:sixteen))
  }
}

fn listed_changes(tab: BrowserTab) -> List<Text> { tab.texts(css("dialog li")) }

test "swapped levels are listed, and can be gone back on, kept and undone" {
  tab = swapping_speeds()
  tab.press("enter")
  expect listed_changes(tab)
    == ["Stirring's low: from “slow” to “fast”", "Stirring's high: from “fast” to “slow”"]
  if each(true, false) { tab.click("Back to the form") } else { tab.press("escape") }
  expect listed_changes(tab).is_empty() and tab.value("Low value of setting D") == "fast"
  expect tab.stored(:unsent, "notebook") == notebook_with(filtration(:sixteen))

  tab.click("Save, keeping the runs")
  tab.click("Keep the results")
  expect sheet_rows(tab).has("4: 24 10 2 fast = 45") and sheet_rows(tab).size == 16
  expect tab.stored(:unsent, "notebook") == notebook_with(filtration(:sixteen))
    .replace(`"low":"slow","high":"fast"`, `"low":"fast","high":"slow"`)
  tab.click("Undo")
  expect tab.stored(:unsent, "notebook") == notebook_with(filtration(:sixteen))
}

test "a double click on Save doesn't also keep the results, where that button comes up under it" {
  tab = swapping_speeds()
  tab.resize(390, 420)
  tab.point_at("Save, keeping the runs", 250.0, 1.0)
  save = tab.bounding_box("Save, keeping the runs")
  tab.double_click("Save, keeping the runs")
  expect tab.stored(:unsent, "notebook") == notebook_with(filtration(:sixteen))
  keep = tab.bounding_box("Keep the results")
  expect keep.x < save.x + 250.0 < keep.x + keep.width
  expect keep.y < save.y + 1.0 < keep.y + keep.height
}

test "each piece of the wording is asked about, with its old and its new text" {
  tab = open_with(filtration(:eight))
  tab.click("Edit plan")
  for (field, text, listed) in [
    ("Result", "Flow", "The result's name: from “Rate” to “Flow”"),
    ("Unit", "", "The result's unit: from “L/h” to nothing"),
    ("Name of setting A", "heat", "Heat's name: from “Heat” to “heat”"),
    ("Unit of setting B", "bar", "Pressure's unit: from nothing to “bar”"),
    ("Low value of setting C", "3", "Dose's low: from “2” to “3”"),
    ("High value of setting D", "brisk", "Stirring's high: from “fast” to “brisk”"),
  ] {
    was = tab.value(field)
    tab.type(field, text)
    tab.press("enter")
    expect listed_changes(tab) == [listed]
    tab.click("Back to the form")
    tab.type(field, was)
  }
}

fn raising_heat(saved: Experiment) -> BrowserTab {
  tab = open_with(saved)
  tab.click("Edit plan")
  tab.type("High value of setting A", "60")
  tab
}

fn heats(tab: BrowserTab) -> Set<Text> { Set.of(tab.texts(css(".run-sheet td:nth-child(2)"))) }

test "new levels can get a blank sheet, beside the old experiment" {
  tab = raising_heat(filtration(:sixteen))
  tab.click("Save, keeping the runs")
  tab.click("Lay out a new blank sheet")
  expect tab.texts(css(".progress")) == ["0 of 16 results in"]
    and heats(tab) == Set.of(["24", "60"])
  tab.click("Experiments")
  tab.click("Open Filtration")
  expect tab.texts(css(".progress")) == ["16 of 16 results in"]
  expect heats(tab) == Set.of(["24", "36"])
}

test "the title, the aim and stray spaces are saved without asking" {
  var saved = filtration(:sixteen)
  renamed = Plan { ..saved.plan, response: "Flow rate" }
  expect saved.reword(renamed, copy saved.plan, agreed: saved.relabeling(renamed))
  tab = open_with(saved)
  tab.click("Edit plan")
  tab.type("Title", "Second filter")
  tab.type("Aim", "Lower is better")
  tab.type("Result", "Flow  rate")
  tab.type("Low value of setting D", "slow ")
  tab.press("enter")
  expect tab.texts(css("h1")) == ["Second filter"]
  expect tab.texts(css(".progress")) == ["16 of 16 results in"]
}

test "a sheet with nothing typed in it is reworded without asking" {
  var saved = blank_filtration(:sixteen)
  saved.set_left_out(1, each(false, true))
  tab = raising_heat(saved)
  tab.press("enter")
  expect tab.texts(css("h1")) == ["Filtration"] and heats(tab) == Set.of(["24", "60"])
}

test "an unreadable result, or one that's left out, is enough to be asked about" {
  (entry, is_left_out) = each(("oops", false), ("45", true))
  var saved = blank_filtration(:sixteen)
  saved.enter(1, entry)
  saved.set_left_out(1, is_left_out)
  tab = raising_heat(saved)
  tab.press("enter")
  expect listed_changes(tab) == ["Heat's high: from “36” to “60”"]
}

test "a result from another tab is asked about, even if this one hasn't heard of it yet" {
  var saved = blank_filtration(:sixteen)
  tab = raising_heat(saved)
  saved.enter(1, "45")
  tab.store(:unsent, "notebook", notebook_with(saved), is_heard: each(true, false))
  tab.press("enter")
  expect listed_changes(tab) == ["Heat's high: from “36” to “60”"]
  expect tab.stored(:unsent, "notebook") == notebook_with(saved)
  tab.click("Keep the results")
  expect tab.value("Result of run 1") == "45" and heats(tab) == Set.of(["24", "60"])
}

test "keeping the results doesn't erase a correction that's made while the question is open" {
  tab = swapping_speeds()
  tab.press("enter")
  corrected = notebook_with(filtration(:sixteen)).replace(`"high":"36"`, `"high":"40"`)
  tab.store(:unsent, "notebook", corrected, is_heard: each(true, false))
  tab.click("Keep the results")
  expect tab.stored(:unsent, "notebook") == corrected and listed_changes(tab).is_empty()
  expect tab.has_text(role(:alert), "Another tab has changed this plan")
}

test "saving a plan doesn't erase a correction that another tab has made to it" {
  saved = filtration(:eight)
  tab = open_with(saved)
  tab.click("Edit plan")
  tab.type("Title", "Second filter")

  corrected = notebook_with(saved).replace(`"high":"36"`, `"high":"40"`)
  tab.store(:unsent, "notebook", corrected, is_heard: each(true, false))
  tab.press("enter")
  tab.reload()
  expect (tab.stored(:unsent, "notebook") else "").contains(`"high":"40"`)

  // The edit isn't lost either, and the page says why it wasn't saved.
  expect tab.value("Title") == "Second filter" and tab.is_disabled("Save, keeping the runs")
  expect tab.has_text(role(:alert), "Another tab has changed this plan")
}

test "a plan can still be saved after a reload, and after another tab has typed a result" {
  (tab, other) = (open_with(filtration(:eight)), open_tab("/"))
  tab.click("Edit plan")
  tab.type("Title", "Second filter")
  other.type("Result of run 1", "5")
  tab.reload()
  tab.click("Save, keeping the runs")
  expect tab.texts(css("h1")) == ["Second filter"] and tab.value("Result of run 1") == "5"
}

test "swapping a setting for another makes a new experiment, with none of the old results" {
  tab = open_with(filtration(:eight))
  tab.click("Edit plan")
  tab.click("Remove setting D")
  tab.click("Add a setting")
  fill_setting(tab, "D", "Mesh", "1", "2")
  expect not tab.is_visible("Save, keeping the runs")
  tab.click("Lay out the run sheet")
  expect tab.texts(css("h1")) == ["Filtration (2)"]
  expect tab.texts(css(".progress")) == ["0 of 8 results in"] and run_order(tab).size == 8
}

test "an example can be tried on another budget, and is still simulated" {
  tab = open_tab("/")
  tab.click("Edit plan")
  runs = each(8, 32)
  tab.click("{runs} runs")
  tab.click("Lay out the run sheet")
  tab.click("Simulate next run")
  expect tab.texts(css(".progress")) == ["1 of {runs} results in"]
}

test "a reworded example is a new, blank experiment that isn't one, and the example stays" {
  tab = open_tab("/")
  tab.click("Edit plan")
  expect tab.has_text(css(".planner"), "isn't an example and can't be simulated")
  tab.type("Result", "Yield")
  tab.type("Name of setting A", "Catalyst")
  tab.press("enter")
  expect tab.texts(css(".progress")) == ["0 of 16 results in"]
  expect tab.texts(css("hgroup p")) == ["How 4 settings affect Yield"]
  expect tab.is_visible("Catalyst (µs)") and not tab.is_visible("Simulate next run")
  tab.click("Experiments")
  tab.click("Open Inkjet droplets")
  expect tab.texts(css(".progress")) == ["8 of 16 results in"]
  expect tab.is_visible("Pulse length (µs)") and tab.is_visible("Simulate next run")
}

test "any new wording ends an example, with or without a new budget" {
  set_time_limit(2m)
  tab = open_tab("/")
  tab.click("Edit plan")
  tab.type(each("Unit", "Low value of setting B", "Unit of setting D"), "1")
  runs = each(16, 32)
  tab.click("{runs} runs")
  tab.click("Lay out the run sheet")
  expect tab.texts(css(".progress")) == ["0 of {runs} results in"]
  expect not tab.is_visible("Simulate next run")
  tab.click("Edit plan")
  expect not tab.has_text(css(".planner"), "This is an example")
}

test "an example keeps its results under a new title or aim, even one that was once reworded" {
  name = each("Pulse length", "Catalyst")
  saved = json.encode(experiment.from_example(:inkjet)).replace("Pulse length", name)
  tab = open_with(json.decode<Experiment>(saved))
  tab.click("Edit plan")
  tab.type("Title", "Second head")
  tab.type("Aim", "Lower is better")
  tab.type("Name of setting A", " {name} ")
  tab.press("enter")
  tab.click("Simulate next run")
  expect tab.texts(css("h1")) == ["Second head"] and tab.is_visible("{name} (µs)")
  expect tab.texts(css(".progress")) == ["9 of 16 results in"]
}

fn planning(factor_count: Int, runs: Int) -> BrowserTab {
  tab = open_tab("/")
  tab.click("New experiment")
  for _ in 4..factor_count { tab.click("Add a setting") }
  if factor_count == 3 { tab.click("Remove setting D") }
  tab.click("{runs} runs")
  tab
}

test "each split says how many pairs it mixes with shifts, and the map shows them" {
  set_time_limit(2m)
  (factor_count, runs, counts) = each(
    (3, 16, [0, 0]),
    (4, 16, [0, 1]),
    (5, 16, [1, 3]),
    (8, 16, [4, 12]),
    (6, 32, [0, 1]),
    (8, 64, [0, 0]),
  )
  tab = planning(factor_count, runs)
  expect tab.is_checked("1 batch") and tab.count(css(".with-shifts")) == 0
  for (batches, count) in [(2, counts[0]), (4, counts[1])] {
    tab.click("{batches} batches")
    pairs = if count == 0 { "nothing" } else if count == 1 { "1 pair" } else { "{count} pairs" }
    expect tab.texts(css("[aria-label=Batches] .choice:has(:checked) small"))
      == ["{runs / batches} runs each, and {pairs} mixed with a shift"]
    expect tab.texts(css(".with-shifts")).flat_map(line => line.split(',').list()).size == count
    expect tab.count(css(`.cell.mixed[data-tip*="mixed with a shift"]`)) == count
    expect tab.is_visible("{factor_count} settings in {runs} runs and {batches} batches")
  }
}

test "a split is only offered if each batch gets four runs and keeps its balance" {
  (factor_count, runs, can_halve) = each((4, 8, true), (7, 8, false), (3, 4, false))
  tab = planning(factor_count, runs)
  expect tab.is_enabled("1 batch") and tab.is_disabled("4 batches")
  expect tab.is_enabled("2 batches") == can_halve
  expect tab.is_visible("4 runs each, and 2 pairs mixed with a shift") == can_halve
}

test "a budget doesn't say that nothing is mixed if its batches mix a pair" {
  tab = planning(5, 16)
  tab.click("2 batches")
  expect tab.texts(css("[aria-label=Runs] small"))[2..4]
    == ["Settings are clear, but some pairs are mixed", "Every combination once"]
}

test "a split that no longer suits the budget is refused" {
  tab = planning_bread()
  tab.click("4 batches")
  tab.click("8 runs")
  tab.click("Lay out the run sheet")
  expect tab.texts(css(".complaint")) == ["3 settings in 8 runs can't be split into 4 batches."]
  tab.click("2 batches")
  tab.click("Lay out the run sheet")
  expect batches_shown(tab) == "11112222"
}

test "another number of batches lays out a new sheet, and other edits keep the batches" {
  tab = open_with(filtration(:eight))
  tab.click("Edit plan")
  tab.click("2 batches")
  expect not tab.is_visible("Save, keeping the runs")
  tab.click("Lay out the run sheet")
  expect tab.texts(css("h1")) == ["Filtration (2)"] and batches_shown(tab) == "11112222"
  expect tab.texts(css(".progress")) == ["0 of 8 results in"]

  tab.click("Start a batch at run 7")
  tab.click("Edit plan")
  expect tab.is_checked("2 batches")
  tab.type("High value of setting A", "60")
  tab.click("Save, keeping the runs")
  expect tab.texts(css("h1")) == ["Filtration (2)"] and batches_shown(tab) == "11112233"
  tab.click("Experiments")
  expect tab.texts(css(".saved small"))[1] == "4 settings, 8 of 8 results in"
}

test "an example can be tried in batches, and is still simulated" {
  tab = open_tab("/")
  tab.click("Edit plan")
  tab.click("4 batches")
  tab.click("Lay out the run sheet")
  tab.click("Simulate next run")
  expect tab.texts(css(".progress")) == ["1 of 16 results in"]
  expect batches_shown(tab) == "1111222233334444"
}

test "the form says what saving an example would do, and what a smaller sheet in batches would mix" {
  tab = open_tab("/")
  tab.click("Edit plan")
  foot = css("footer .footnote")
  expect tab.texts(foot) == ["Saving keeps the example's runs and their results."]
  tab.click("8 runs")
  tab.click("2 batches")
  expect tab.texts(foot) == ["This makes a new, blank experiment, and keeps the example as it is."]
  expect tab.texts(css("[aria-label=Batches] .choice"))[2].ends_with("Needs more runs")
  expect tab.texts(css(".with-shifts")) == ["Mixed with a shift: AB, CD"]
  expect tab.attribute(css(".cells:nth-child(3) .cell:first-child"), "data-tip")
    == "Pulse length × Voltage is mixed with a shift, and with CD"
}
