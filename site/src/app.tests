import test_tabs { css, open_blank_tab, open_tab }
import ./views/helpers { effect_rows, results_in }

with test_tabs

test "the first visit opens on the inkjet example" {
  tab = open_tab("/")
  expect tab.texts(css("h1")) == ["Inkjet droplets"]
  expect tab.texts(css(".progress")) == ["8 of 16 results in"]
}

test "the example in README.md runs as it's shown there" {
  tab = open_tab("/")
  expect effect_rows(tab)[..4] == [
    "B Voltage: +2.48 ±0.51 stands out",
    "A Pulse length: +1.34 ±0.51 stands out",
    "AB Pulse length × Voltage + CD Ink temperature × Nozzle size: +0.97 ±0.51 stands out",
    "C Ink temperature: +0.29 ±0.51 within noise",
  ]
  expect tab.has_text(css(".noise"), "Noise is about 0.19 m/s a run.")

  tab.focus("Result of run 9")
  for result in ["6.3", "5.8", "9.4", "7.2", "6.7", "9.6", "5.3", "5.9"] {
    for key in result.chars { tab.press("{key}") }
    tab.press("enter")
  }

  rows = effect_rows(tab)
  expect tab.is_visible("4 effects stand out from the noise")
  expect rows[..4] == [
    "B Voltage: +2.44 ±0.14 stands out",
    "A Pulse length: +1.42 ±0.14 stands out",
    "AB Pulse length × Voltage: +1.01 ±0.14 stands out",
    "C Ink temperature: +0.37 ±0.14 stands out",
  ]
  expect rows.has("D Nozzle size: +0.05 ±0.14 within noise")
  expect rows.has("CD Ink temperature × Nozzle size: −0.04 ±0.14 within noise")
  expect rows.count(row => row.ends_with("within noise")) == 6

  tab.click("Predict")
  expect tab.texts(css(".ranking .level"))[..4] == ["8", "30", "40", "30"]
  expect tab.texts(css(".predicted"))[0] == "9.56 tried"
  tab.click("Follow up")
  expect tab.is_visible("No follow-up runs are needed.")
}

test "every screen fits a phone, and the results can be reached without scrolling sideways" {
  tab = open_tab("/")
  tab.resize(390, 800)
  tab.click("Experiments")
  expect not tab.overflows_horizontally(css("html"))
  tab.click("Try Cookies that spread")
  field = tab.bounding_box("Result of run 1")
  expect field.x + field.width < 390.0
  for place in ["Effects", "Predict", "Follow up", "Edit plan"] {
    tab.click(place)
    expect not tab.overflows_horizontally(css("html"))
  }
}

test "a sheet with batches fits a phone" {
  tab = open_tab("/")
  tab.click("Experiments")
  tab.click("Try Cookies that spread")
  tab.click("Start a batch at run 4")
  tab.resize(390, 800)
  for place in ["Predict", "Follow up", "Effects"] {
    tab.click(place)
    expect not tab.overflows_horizontally(css("html"))
  }
}

test "on a phone, the inkjet example's sheet can be read in full with its Batch column" {
  set_time_limit(2m)
  tab = open_blank_tab()
  if each(true, false) { tab.add_touch_screen() }
  tab.visit("/")
  tab.resize(390, 800)
  for run in 5..=each(5, 16) { tab.click("Start a batch at run {run}") }
  sorted_by = each("Run", "Nozzle size (µm)", "Droplet speed (m/s)")
  tab.click(css(".run-sheet th button", text: sorted_by))
  expect not tab.overflows_horizontally(css("html, .run-sheet, .run-sheet :is(td, input)"))

  // The results are pinned to the edge, so they would cover a level that didn't fit.
  results = tab.bounding_boxes(css(".run-sheet td:last-child"))
  others = tab.bounding_boxes(css(".run-sheet :is(.run-number, .batch, .level)"))
  expect others.size == 16 * 6 and results.all(cell => cell.x + cell.width <= 390.0)
  expect others.all(box => box.x >= 0.0 and box.x + box.width <= results[0].x)
}

test "a mixed effect leads to the runs that would separate it" {
  tab = open_tab("/")
  tab.click("What would separate them?")
  expect tab.is_visible("There's no need to add to the 8 runs still to do.")
}

test "the keys undo and redo on the worksheet, and nowhere else" {
  tab = open_tab("/")
  tab.click("Simulate next run")
  tab.press("control+z")
  expect tab.texts(css(".progress")) == ["8 of 16 results in"]
  tab.press("control+shift+z")
  tab.click("Experiments")
  tab.press("control+z")
  expect tab.texts(css(".saved small")) == ["4 settings, 9 of 16 results in"]
}

test "Ctrl+Z after a paste takes back the paste, and not a digit of another result" {
  tab = open_tab("/")
  tab.type("Result of run 9", "51")
  tab.press("enter")
  tab.paste("Result of run 10", "1\n2\n")
  tab.press("control+z")
  expect results_in(tab, [9, 10, 11]) == ["51", "", ""]
}

type Change = typing | pasting | leaving_out | simulating

test "the keys undo and redo just the last change, wherever on the worksheet the focus is" {
  set_time_limit(2m)
  (change, place) = (each(Change.all), each("Result of run 9", "Result of run 10", "Edit plan"))
  tab = open_tab("/")
  tab.type("Result of run 9", "51")
  before = tab.stored(:unsent, "notebook")
  match change {
    :typing => tab.type("Result of run 10", "62")
    :pasting => tab.paste("Result of run 10", "1\n2\n")
    :leaving_out => tab.click("Leave out run 3")
    :simulating => tab.click("Simulate next run")
  }

  after = tab.stored(:unsent, "notebook")
  expect after != before
  tab.press_in(place, "control+z")
  expect tab.stored(:unsent, "notebook") == before and tab.value("Result of run 10") == ""
  tab.press_in(place, "control+shift+z")
  expect tab.stored(:unsent, "notebook") == after
}

test "a new sheet starts at the top of the window" {
  tab = open_tab("/")
  tab.resize(1280, 500)
  tab.click("Edit plan")
  tab.click("Lay out a new sheet")
  expect tab.bounding_box(css("h1")).y > 0.0
}

test "no series of clicks and typing breaks the page" {
  set_time_limit(2m)
  tab = open_tab("/")
  tab.click(each("Predict", "Follow up", "Edit plan"))
  expect tab.run_random_steps(30) succeeds
}

test "seven settings fit on a laptop's screen, in every table" {
  tab = open_tab("/")
  tab.click("Experiments")
  tab.click("Try Cookies that spread")
  expect not tab.overflows_horizontally(css(".run-sheet"))
  tab.click("Predict")
  expect not tab.overflows_horizontally(css(".ranking"))
  tab.click("Follow up")
  expect not tab.overflows_horizontally(css(".proposed"))
}
