import test_tabs { css, open_tab }
import ../rules/export
import ./helpers { filtration, open_file, open_with, send_to_colleague, sheet_rows }

with test_tabs

test "deleting asks first, and the last one leaves a helpful list" {
  tab = open_tab("/")
  tab.click("Experiments")
  tab.click("Delete Inkjet droplets")
  tab.click("Cancel")
  expect tab.is_visible("Open Inkjet droplets")
  tab.click("Delete Inkjet droplets")
  tab.click(css("dialog button", text: "Delete"))
  tab.reload()
  expect tab.is_visible("There are none yet. Plan a new experiment, or try an example.")
}

test "a downloaded experiment opens in another browser" {
  tab = open_with(filtration(:eight))
  other = send_to_colleague(tab)
  expect tab.downloads()[0].name == "Filtration.json"
  expect other.texts(css("h1")) == ["Filtration"] and sheet_rows(other) == sheet_rows(tab)
}

test "a damaged file is refused" {
  (from, to) = each(
    (`"highs":0`, `"highs":1`),
    (`"highs":0`, `"highs":16`),
    (`"id":1`, `"id":0`),
    ("plan", "x"),
  )
  tab = open_tab("/")
  open_file(tab, "bad.json", export.to_file(filtration(:eight)).replace(from, to).bytes)
  expect tab.is_visible("That file isn't an experiment from this page, or it has been damaged.")
}

test "a file whose rounds or next id couldn't have come from the page is refused" {
  (from, to) = each(
    (`"round":1`, `"round":0`),
    (`"round":1`, `"round":2`),
    (`"round":1`, `"round":9223372036854775807`),
    (`"next_setting_id":8`, `"next_setting_id":9223372036854775807`),
  )
  expect export.from_file(export.to_file(filtration(:eight)).replace(from, to)) is none
}
