import test_tabs { css, open_tab }

with test_tabs

test "the first visit opens on the inkjet example" {
  tab = open_tab("/")
  expect tab.texts(css("h1")) == ["Inkjet droplets"]
  expect tab.texts(css(".progress")) == ["8 of 16 results in"]
}

test "every screen fits a phone, and the results can be reached without scrolling sideways" {
  tab = open_tab("/")
  tab.resize(390, 800)
  tab.click("Experiments")
  expect not tab.overflows_horizontally(css("html"))
  tab.click("Try Cookies that spread")
  field = tab.bounding_box("Result of run 1")
  expect field.x + field.width < 390.0
  for place in ["Effects", "Predict", "Follow up", "Edit plan"] {
    tab.click(place)
    expect not tab.overflows_horizontally(css("html"))
  }
}

test "a printout has the run sheet, without the findings" {
  tab = open_tab("/")
  expect tab.is_visible("Predict")
  tab.set_printing(true)
  expect tab.is_visible("Result of run 16") and not tab.is_visible("Predict")
}
