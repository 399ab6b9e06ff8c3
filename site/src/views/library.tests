import test_tabs { css, open_tab }
import ../rules/export
import ./helpers { filtration, open_file, open_with, send_to_colleague, sheet_rows }

with test_tabs

test "each experiment keeps its own results, and Undo doesn't cross between them" {
  tab = open_with(filtration(:eight))
  tab.type("Result of run 1", "")
  before = sheet_rows(tab)
  tab.click("Experiments")
  tab.click("Try Paper helicopter")
  expect tab.is_disabled("Undo")
  tab.reload()
  expect tab.texts(css("h1")) == ["Paper helicopter"]
  tab.click("Experiments")
  expect tab.texts(css(".saved small"))
    == ["6 settings, 16 of 16 results in", "4 settings, 7 of 8 results in"]
  tab.click("Open Filtration")
  expect sheet_rows(tab) == before
}

test "deleting asks first, and the last one leaves a helpful list" {
  tab = open_tab("/")
  tab.click("Experiments")
  tab.click("Delete Inkjet droplets")
  tab.click("Cancel")
  expect tab.is_visible("Open Inkjet droplets")
  tab.click("Delete Inkjet droplets")
  tab.click(css("dialog button", text: "Delete"))
  tab.reload()
  expect tab.is_visible("There are none yet. Plan a new experiment, or try an example.")
}

test "opening an experiment in one tab doesn't swap another's sheet" {
  (first, second) = (open_tab("/"), open_tab("/"))
  second.click("Experiments")
  second.click("Try Cookies that spread")
  first.type("Result of run 9", "6.1")
  expect first.texts(css("h1")) == ["Inkjet droplets"]
  expect second.texts(css(".progress")) == ["8 of 8 results in"]
}

test "a reload doesn't swap a tab's sheet for the one that another tab opened" {
  (first, second) = (open_tab("/"), open_tab("/"))
  second.click("Edit plan")
  second.click("Lay out a new sheet")
  first.reload()
  expect first.texts(css("h1")) == ["Inkjet droplets"]
}

test "each tab keeps what was last opened in it, and a new one shows what was last opened in any" {
  set_time_limit(2m)
  tabs = [open_tab("/"), open_tab("/")]
  var titles: List<Text> = ["Inkjet droplets", "Inkjet droplets"], latest = ""
  for at in [0, each(0, 1)] {
    (button, title) = each(
      ("Open Inkjet droplets", "Inkjet droplets"),
      ("Try Paper helicopter", "Paper helicopter"),
    )
    tabs[at].click("Experiments")
    tabs[at].click(button)
    latest = tabs[at].texts(css("h1"))[0]
    titles[at] = latest
    expect latest.starts_with(title)
    for tab in tabs { tab.reload() }

    expect tabs.flat_map(tab => tab.texts(css("h1"))) == titles
  }

  expect open_tab("/").texts(css("h1")) == [latest]
}

test "a downloaded experiment opens in another browser" {
  tab = open_with(filtration(:eight))
  other = send_to_colleague(tab)
  expect tab.downloads()[0].name == "Filtration.json"
  expect other.texts(css("h1")) == ["Filtration"] and sheet_rows(other) == sheet_rows(tab)
}

test "a damaged file is refused" {
  (from, to) = each(
    (`"highs":0`, `"highs":1`),
    (`"highs":0`, `"highs":16`),
    (`"id":1`, `"id":0`),
    ("plan", "x"),
  )
  tab = open_tab("/")
  open_file(tab, "bad.json", export.to_file(filtration(:eight)).replace(from, to).bytes)
  expect tab.is_visible("That file isn't an experiment from this page, or it has been damaged.")
}

test "a file whose rounds or next id couldn't have come from the page is refused" {
  (from, to) = each(
    (`"round":1`, `"round":0`),
    (`"round":1`, `"round":2`),
    (`"round":1`, `"round":9223372036854775807`),
    (`"next_setting_id":8`, `"next_setting_id":9223372036854775807`),
  )
  expect export.from_file(export.to_file(filtration(:eight)).replace(from, to)) is none
}
