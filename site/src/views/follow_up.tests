import json
import random
import test_tabs { BrowserTab, css, open_tab, wait }
import ../rules/analysis
import ../rules/combination { FactorCount, Trial, in_batch }
import ../rules/design { Budget }
import ../rules/experiment { Experiment }
import ../rules/mixing
import ../rules/naming
import ../rules/plan { Plan }
import ../rules/term { all_terms }
import ./helpers {
  batches_shown, blank_filtration, blank_grinding, combinations_in, effect_rows, filled, filtration,
  finish_sheet, four_real_effects, grinding, laid_out, open_with, run_order, sheet_rows,
}

with test_tabs

const cannot_tell = "These runs can't tell effects from noise"

// The mixed squares of a map, as in "AB1" for AB in group 1.
fn mixed_in(tab: BrowserTab, map: Int) -> Text {
  cells = tab.texts(css(".map:nth-child({map}) .cell.mixed"))
  cells.map(cell => cell.replace("in group", "").replace(" ", "")).join(" ")
}

test "nothing is proposed for what the waiting runs will separate" {
  tab = open_tab("/")
  tab.click("Follow up")
  expect tab.is_visible("Finishing the sheet will leave nothing mixed")
  expect mixed_in(tab, 1) == "AB1 AC2 BC3 AD3 BD2 CD1" and mixed_in(tab, 2) == ""
  expect tab.count(css(".choice")) == 0
  finish_sheet(tab)
  expect tab.is_visible("Every effect is measured on its own") and mixed_in(tab, 1) == ""
}

test "the runs that are added are those that were shown, and the results stay put" {
  tab = open_with(filtration(:eight))
  before = sheet_rows(tab)
  tab.click("Follow up")
  expect tab.is_visible("The sheet leaves 6 effects mixed")
  expect tab.texts(css(".choice b")) == ["6 more runs", "8 more runs"]
  expect mixed_in(tab, 1) == "AB1 AC2 BC3 AD3 BD2 CD1" and mixed_in(tab, 2) == ""
  expect tab.texts(css(".map figcaption")) == ["Now", "With 6 more runs"]
  tab.click(css(".choice", text: "8 more runs The first sheet again, with Heat reversed"))
  shown = tab.texts(css(".proposed .level")).chunks(4).list().map(row => "{row.join(" ")} = ")
  tab.click("Add 8 runs to the sheet")
  expect sheet_rows(tab)[..8] == before
  expect sheet_rows(tab)[8..].map(row => "{row.cut_text(": ").1 else ""}").sorted()
    == shown.sorted()
  expect tab.count(css(".run-sheet .level.high")) == 32
  tab.click("Remove the last follow-up runs")
  expect sheet_rows(tab) == before
}

test "a follow-up finds which pair matters to the helicopter" {
  tab = open_with(experiment.from_example(:helicopter))
  tab.click("Follow up")
  expect tab.texts(css(".choice small"))[0] == "Separates the effects that stand out"
  expect tab.texts(css(".freed .letters")).has("AB") and tab.texts(css(".freed .letters")).has("CE")
  tab.double_click(css(".offer button"))
  wait(1s)
  expect run_order(tab).size == 22
  finish_sheet(tab)
  expect not tab.is_visible("Remove the last follow-up runs")
  tab.click("Effects")
  standouts = tab.texts(css("[data-verdict=stands_out] > .effect .blend"))
  expect standouts.has("CE Wing length × Paper") and not standouts.any(name => name.contains("AB"))
}

test "when only runs that were left out would help, it says so" {
  var saved = filtration(:sixteen)
  for run in 9..=16 { saved.set_left_out(run, true) }

  tab = open_with(saved)
  tab.click("Follow up")
  expect tab.is_visible("The sheet leaves 6 effects mixed") and tab.count(css(".choice")) == 0
  expect tab.has_text(css(".findings"), "No balanced set of runs was found")
}

test "a sheet with no run to spare can be repeated, which shows its noise" {
  plan = blank_filtration(:eight).plan
  two_settings = Plan { ..plan, settings: plan.settings[..2].list(), budget: :four }
  tab = open_with(laid_out(two_settings))
  tab.paste("Result of run 1", "10\n10\n10\n10")
  tab.click("Follow up")
  tab.click("Add 4 runs to the sheet")
  expect tab.count(css(".choice")) == 0

  // The repeats are off their shift by 2 each, and a difference has twice a run's variance. So a
  // run's is 16 / 2 / 3.
  tab.paste("Result of run 5", "10\n14\n10\n14")
  tab.click("Effects")
  expect tab.is_visible("Noise is about 1.63 L/h a run. That's judged from 3 spare runs.")

  // In one batch, each combination has a 10 and a 12, whose standard deviation is the root of 2.
  tab.paste("Result of run 5", "12\n12\n12\n12")
  tab.click("Join batch 2 to batch 1")
  expect tab.is_visible("Noise is about 1.41 L/h a run. That's judged from 4 spare runs.")
}

test "when noise can't be judged, it doesn't say that no more runs are needed" {
  tab = open_with(grinding(3, :eight))
  tab.click("Leave out run 2")
  expect tab.is_visible("Noise can be judged once there are eight results, or a run to spare.")
  tab.click("Follow up")
  expect tab.has_text(css(".findings .lead"), "more would be needed to measure noise")
}

test "no runs are said to be needed just when the sheet mixes nothing, has one spare and can tell" {
  set_time_limit(2m)
  (factor_count, budget, left_out) = each(
    (2, Budget.four, 0),
    (2, Budget.four, 1),
    (3, Budget.eight, 0),
    (3, Budget.eight, 1),
    (4, Budget.sixteen, 4),
    (4, Budget.sixteen, 5),
    (4, Budget.sixteen, 6),
  )
  var saved = grinding(factor_count, budget)
  for run in 1..=left_out { saved.set_left_out(run, true) }

  finished = analysis.analyze(saved.sheet.results()) else panic("no results")
  is_enough = finished.fit.spare_runs > 0 and not finished.fit.blends.any(blend => blend.is_mixed())
  (last_entry, all_clear) = each(("5", "No follow-up runs are needed"), ("", "no need to add"))
  saved.enter(budget.runs, last_entry)
  tab = open_with(saved)
  ended_inconclusive = not last_entry.is_empty() and tab.is_visible(cannot_tell)
  tab.click("Follow up")
  expect tab.has_text(css(".findings .lead"), all_clear) == (is_enough and not ended_inconclusive)
}

test "when most effects are real, it says that the runs can't tell, and a repeat then does" {
  tab = open_with(
    filled(blank_grinding(3, :eight), run => four_real_effects[run.combination.highs])
  )
  expect effect_rows(tab)[..4].sorted() == ["A Speed", "AB Speed × Feed", "B Feed", "C Depth"].map(
    name => "{name}: +10.0 ±56.5 within noise"
  )
  expect tab.texts(css(".findings h2")) == [cannot_tell]
  expect tab.has_text(css(".findings .lead"), "Either no effect is large, or most of them are.")

  tab.click("See Follow up")
  expect tab.texts(css(".choice")) == ["8 more runs The first sheet again, unchanged"]
  tab.click("Add 8 runs to the sheet")
  added = combinations_in(tab, ".run-sheet", 3)[8..].map(run => run.highs)
  expect added.sorted() == [0, 1, 2, 3, 4, 5, 6, 7]
  tab.paste("Result of run 9", added.map(highs => four_real_effects[highs]).join("\n"))
  expect tab.is_visible("No follow-up runs are needed.") and tab.count(css(".choice")) == 0
  tab.click("Effects")
  expect tab.is_visible("4 effects stand out from the noise")
  expect tab.texts(css(".effect .figure"))[..4] == List.filled(4, "+10.00 ±0.16 stands out")
  expect tab.has_text(css(".findings .lead"), "judged from 8 spare runs")
}

// The first `real` effects are each 10, and the noise is about 0.2.
fn with_real_effects(factor_count: FactorCount, budget: Budget, real: Size) -> Experiment {
  terms = all_terms(factor_count)[1..].first_items(real)
  var rng = random.new(1)
  filled(blank_grinding(factor_count, budget), run => {
    signal = terms.sum(term => 5.0 * F64(term.sign_in(run.combination)))
    (signal + 0.2 * rng.normal()).to_fixed(2)
  })
}

test "Effects says just when the runs can't tell, and a finished sheet then gets a way to find out" {
  set_time_limit(2m)
  (factor_count, budget, left_out, spare) = each(
    (3, Budget.eight, 0, 1),
    (4, Budget.sixteen, 0, 5),
    (4, Budget.sixteen, 3, 2),
    (5, Budget.sixteen, 0, 0),
  )
  var saved = with_real_effects(factor_count, budget, each(0, 1, 15))
  for run in 1..=left_out { saved.set_left_out(run, true) }

  tab = open_with(saved)
  lead = css(".findings .lead")
  has_standout = tab.count(css("[data-verdict=stands_out]")) > 0
  is_undecided = tab.has_text(lead, "judged from the smaller effects") and not has_standout
  expect tab.is_visible(cannot_tell) == is_undecided
  expect tab.is_visible("See Follow up") == is_undecided
  expect tab.is_visible("Nothing stands out from the noise") == not (is_undecided or has_standout)

  tab.click("Follow up")
  needs_runs = is_undecided or spare == 0
  expect tab.is_visible("Every effect is measured on its own")
  expect tab.has_text(lead, "No follow-up runs are needed") == not needs_runs
  expect tab.has_text(lead, "No run is spare") == (spare == 0)
  expect tab.is_visible("The first sheet again, unchanged") == (needs_runs and left_out == 0)
  expect tab.has_text(lead, "If a run that you left out can be done again, put it back.")
    == (needs_runs and left_out > 0)
}

test "a sheet that can't tell yet is only offered again once it's finished" {
  // With three runs of sixteen to go, just two are spare.
  var saved = with_real_effects(4, :sixteen, 15)
  for run in 14..=16 { saved.enter(run, "") }

  tab = open_with(saved)
  expect tab.is_visible(cannot_tell)
  tab.click("See Follow up")
  expect tab.is_visible("There's no need to add to the 3 runs still to do.")
  expect tab.count(css(".choice")) == 0
}

test "a fold-over clears the sugar's name, as the cookies' card promises" {
  tab = open_with(experiment.from_example(:cookies))
  expect tab.is_visible("3 effects stand out, but each is mixed")
  tab.click("Follow up")
  tab.click("Add 8 runs to the sheet")
  finish_sheet(tab)
  tab.click("Effects")
  expect tab.texts(css("[data-verdict=within_noise] > .effect .blend")).has("D Sugar")
}

test "the cookies' first choice reverses every setting, which leaves only the pairs mixed" {
  tab = open_tab("/")
  tab.click("Experiments")
  tab.click("Try Cookies that spread")
  tab.click("Follow up")
  expect tab.is_visible(
    "More runs can separate them. Each choice keeps every setting high and low equally often."
  )
  expect tab.texts(css(".choice"))[0]
    == "8 more runs The first sheet again, with every setting reversed"
  expect tab.texts(css(".freed")) == ["Separates A B C D E F G"]
  tab.click("Add 8 runs to the sheet")
  expect tab.is_visible("Added 8 runs to the end of the sheet, in a shuffled order.")
  expect tab.texts(css(".findings h2")) == ["The finished sheet will leave 21 effects mixed"]
}

test "a first round that isn't balanced by itself is never offered again" {
  (factor_count, offers) = each((2, ""), (3, "Separates every effect"))

  // Only a file that was edited by hand can have one. Here its first run is said to be a follow-up.
  saved = json.encode(grinding(factor_count, :four))
  edited = saved.replace(`"number":1,"round":1`, `"number":1,"round":2`)
  tab = open_with(json.decode<Experiment>(edited))
  tab.click("Follow up")
  expect tab.texts(css(".choice small")).join(", ") == offers
}

test "a mixed square names every effect that it's mixed with" {
  tab = open_with(grinding(7, :eight))
  tab.click("Follow up")
  expect tab.attribute(css(".map:nth-child(1) .cells:nth-child(2) .cell"), "data-tip")
    == "Speed is mixed with BD, CE, FG"
}

fn plain_in(tab: BrowserTab, map: Int) -> Set<Text> {
  Set.of(tab.texts(css(".map:nth-child({map}) .cell:not(.mixed)")))
}

fn separate_in(runs: [Trial]) -> Set<Text> {
  effects = mixing.separate_terms(6, runs).filter(term => term.is_effect())
  Set.of(effects.map(naming.short))
}

test "each map is of its own runs, and a proposal names just what it adds to the finished sheet" {
  // Runs 1 to 10 have results, 11 and 12 have yet to get one, and the last four are left out.
  var saved = grinding(6, :sixteen)
  saved.enter(11, "oops")
  saved.enter(12, "")
  for run in 13..=16 { saved.set_left_out(run, true) }

  tab = open_with(saved)
  tab.click("Follow up")
  runs = in_batch(saved.sheet.runs.map(run => run.combination), 1)
  expect plain_in(tab, 1) == separate_in(runs[..10]) and plain_in(tab, 2) == separate_in(runs[..12])
  expect tab.count(css(".choice")) >= 2
  for choice in 1..=tab.count(css(".choice")) {
    tab.click(css(".choice:nth-child({choice})"))
    after = separate_in(runs[..12] + in_batch(combinations_in(tab, ".proposed", 6), 2))
    expect plain_in(tab, 3) == after
    expect Set.of(tab.texts(css(".freed .letters")))
      == Set.of(after.keys().filter(name => not plain_in(tab, 2).has(name)))
  }
}

test "the runs that are added are those that were shown, for all eight settings" {
  tab = open_with(grinding(8, :sixteen))
  tab.click("Follow up")
  shown = combinations_in(tab, ".proposed", 8).map(run => run.highs)
  tab.click(css(".offer button"))
  expect combinations_in(tab, ".run-sheet", 8)[16..].map(run => run.highs).sorted()
    == shown.sorted()
}

fn with_shifts(tab: BrowserTab, map: Int) -> List<Text> {
  tab.texts(css(".map:nth-child({map}) .with-shifts"))
}

test "a map shows a setting that changed with the batch as mixed, until more runs part them" {
  tab = open_tab("/")
  tab.click("Start a batch at run 5")
  tab.click("Follow up")
  expect mixed_in(tab, 1) == "AB2 AC3 BC4 AD4 BD3 CD2 D1" and mixed_in(tab, 2) == ""
  expect with_shifts(tab, 1) == ["Mixed with a shift: D"] and with_shifts(tab, 2).is_empty()
  expect tab.attribute(css(".map:nth-child(1) .cell.single.mixed"), "data-tip")
    == "Nozzle size is mixed with a shift"
}

test "a shift uses up the run that would have been spare" {
  // The halves of this design differ in ABC alone, so nothing is mixed with their shift.
  var saved = blank_grinding(3, :eight)
  saved.add_round(saved.sheet.runs.map(run => run.combination), 1)
  for run in copy saved.sheet.runs {
    saved.set_left_out(run.number, run.combination.highs.count_ones() % 2 == run.batch - 1)
  }

  tab = open_with(saved)
  tab.click("Follow up")
  expect tab.is_visible("Finishing the sheet will leave nothing mixed")
  expect tab.has_text(css(".findings .lead"), "No run is spare")
  tab.click("Join batch 2 to batch 1")
  expect tab.is_visible("There's no need to add to the 8 runs still to do.")
}

test "proposed runs are said to be a new batch, with no warning about pooling" {
  tab = open_with(filtration(:eight))
  tab.click("Follow up")
  expect tab.is_visible("These runs would be a new batch, and its shift is allowed for.")
  expect not tab.screen().contains("pooled")
}

test "a pair that a split mixes with its shift is separated by a third batch" {
  tab = open_with(laid_out(Plan { ..blank_grinding(5, :sixteen).plan, split: :two }))
  tab.click("Follow up")
  expect tab.is_visible("The finished sheet will leave 1 effect mixed")
  expect mixed_in(tab, 1) == "AB1" and with_shifts(tab, 1) == ["Mixed with a shift: AB"]
  expect tab.attribute(css(".cell.mixed"), "data-tip") == "Speed × Feed is mixed with a shift"
  expect tab.texts(css(".choice:has(:checked)")) == ["4 more runs Separates every effect"]
  tab.click("Add 4 runs to the sheet")
  expect batches_shown(tab) == "11111111222222223333"
  tab.click("Remove the last follow-up runs")
  expect batches_shown(tab) == "1111111122222222"

  tab.click("Undo")
  tab.paste("Result of run 1", List.filled_by(20, at => "{at.pow(3) % 257}").join("\n"))
  tab.click("Effects")
  expect effect_rows(tab).size == 15 and tab.count(css(".blend.mixed")) == 0
}
