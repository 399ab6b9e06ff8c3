// What's saved in the browser, Undo, and several tabs at once.
import test_tabs { css, open_tab, role }
import ./views/helpers {
  batches_shown, blank_filtration, filtration, notebook_with, open_with, results_in, sheet_rows,
}

with test_tabs

test "Undo takes back a whole result, and Redo brings it again" {
  tab = open_with(blank_filtration(:eight))
  tab.type("Result of run 1", "5")
  tab.type("Result of run 2", "7")
  tab.press("2")
  tab.click("Undo")
  expect tab.value("Result of run 1") == "5" and tab.value("Result of run 2") == ""
  tab.click("Redo")
  expect tab.value("Result of run 2") == "72" and tab.is_disabled("Redo")
}

test "typing after Undo is a new step, even without leaving the field" {
  tab = open_tab("/")
  tab.focus("Result of run 9")
  for key in ["5", "1", "control+z"] { tab.press(key) }
  expect tab.value("Result of run 9") == "" and tab.is_enabled("Redo")
  for key in ["7", "2"] { tab.press(key) }
  expect tab.value("Result of run 9") == "72" and tab.is_disabled("Redo")
  tab.press("control+z")
  expect tab.value("Result of run 9") == "" and tab.is_disabled("Undo")
}

test "with nothing to undo or redo, their keys save nothing" {
  tab = open_tab("/")
  tab.press_in("Result of run 9", each("control+z", "control+shift+z"))
  expect tab.stored(:unsent, "notebook") is none
}

test "each experiment keeps its own results, and Undo doesn't cross between them" {
  tab = open_with(filtration(:eight))
  tab.type("Result of run 1", "")
  before = sheet_rows(tab)
  tab.click("Experiments")
  tab.click("Try Paper helicopter")
  expect tab.is_disabled("Undo")
  tab.reload()
  expect tab.texts(css("h1")) == ["Paper helicopter"]
  tab.click("Experiments")
  expect tab.texts(css(".saved small"))
    == ["6 settings, 16 of 16 results in", "4 settings, 7 of 8 results in"]
  tab.click("Open Filtration")
  expect sheet_rows(tab) == before
}

test "two tabs can type into one sheet, and Undo in one can't erase the other's work" {
  first = open_with(blank_filtration(:eight))
  second = open_tab("/")
  first.type("Result of run 1", "5")
  second.type("Result of run 2", "6")
  expect first.is_disabled("Undo")
  first.type("Result of run 3", "7")
  expect [1, 2, 3].map(run => second.value("Result of run {run}")) == ["5", "6", "7"]
}

test "nothing erases a result from another tab that this one hasn't heard of yet" {
  (button, first_result) = each(("Undo", "5"), ("Redo", "5"), ("Leave out run 4", "5"), ("", "8"))
  var saved = blank_filtration(:eight)
  tab = open_with(saved)
  tab.type("Result of run 1", "5")
  tab.type("Result of run 2", "7")
  tab.click("Undo")

  saved.enter(1, "5")
  saved.enter(3, "6")
  tab.store(:unsent, "notebook", notebook_with(saved), is_heard: false)
  if button.is_empty() { tab.type("Result of run 1", "8") } else { tab.click(button) }
  tab.reload()
  expect results_in(tab, [1, 2, 3]) == [first_result, "", "6"]
}

test "two tabs that start a batch at the same run make one, and erase nothing of each other's" {
  var saved = blank_filtration(:eight)
  tab = open_with(saved)
  saved.enter(1, "5")
  saved.set_starts_batch(3, true)
  saved.set_starts_batch(5, true)
  tab.store(:unsent, "notebook", notebook_with(saved), is_heard: false)
  tab.click("Start a batch at run 5")
  tab.reload()
  expect batches_shown(tab) == "11223333" and tab.value("Result of run 1") == "5"
}

test "opening an experiment in one tab doesn't swap another's sheet" {
  (first, second) = (open_tab("/"), open_tab("/"))
  second.click("Experiments")
  second.click("Try Cookies that spread")
  first.type("Result of run 9", "6.1")
  expect first.texts(css("h1")) == ["Inkjet droplets"]
  expect second.texts(css(".progress")) == ["8 of 8 results in"]
}

test "a reload doesn't swap a tab's sheet for the one that another tab opened" {
  (first, second) = (open_tab("/"), open_tab("/"))
  second.click("Edit plan")
  second.click("Lay out a new sheet")
  first.reload()
  expect first.texts(css("h1")) == ["Inkjet droplets"]
}

test "each tab keeps what was last opened in it, and a new one shows what was last opened in any" {
  set_time_limit(2m)
  tabs = [open_tab("/"), open_tab("/")]
  var titles: List<Text> = ["Inkjet droplets", "Inkjet droplets"], latest = ""
  for at in [0, each(0, 1)] {
    (button, title) = each(
      ("Open Inkjet droplets", "Inkjet droplets"),
      ("Try Paper helicopter", "Paper helicopter"),
    )
    tabs[at].click("Experiments")
    tabs[at].click(button)
    latest = tabs[at].texts(css("h1"))[0]
    titles[at] = latest
    expect latest.starts_with(title)
    for tab in tabs { tab.reload() }

    expect tabs.flat_map(tab => tab.texts(css("h1"))) == titles
  }

  expect open_tab("/").texts(css("h1")) == [latest]
}

test "a damaged notebook is reported, and kept aside" {
  tab = open_tab("/")
  tab.store(:unsent, "notebook", "\{broken")
  expect tab.has_text(role(:alert), "couldn't be read")
  tab.type("Result of run 9", "6")
  expect tab.stored(:unsent, "notebook.unread") == "\{broken"
}

test "when the browser's storage is full, typing goes on and the page says that it isn't saved" {
  tab = open_tab("/")
  tab.set_storage_full(true)
  tab.type("Result of run 9", "6")
  tab.type("Result of run 10", "7")
  expect tab.texts(css(".progress")) == ["10 of 16 results in"]
  expect tab.screen().contains("saved")
}
