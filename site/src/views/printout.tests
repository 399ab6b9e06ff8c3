// The run sheet under the print styles. What needs real pages is in test/printout.mjs.
import test_tabs { css, open_tab }
import ./helpers { expect_a_batch_at_5, sorted_with_a_batch_at_5 }

with test_tabs

test "a printout has the run sheet, without the findings" {
  tab = open_tab("/")
  expect tab.is_visible("Predict")
  tab.set_printing(true)
  expect tab.is_visible("Result of run 16") and not tab.is_visible("Predict")
}

test "a printout has all the digits of a long result" {
  tab = open_tab("/")
  tab.type("Result of run 9", "-0.000012345")
  tab.set_printing(true)
  expect tab.texts(css(".run-sheet tbody tr:nth-child(9) .result-field")) == ["-0.000012345"]
  expect not tab.overflows_horizontally(css(".run-sheet tbody tr:nth-child(9) .printed-result"))
}

test "a printout has each result, says which runs are left out, and has a box for each of the rest" {
  tab = open_tab("/")
  for run in [2, 10] { tab.click("Leave out run {run}") }
  expect not tab.is_visible(css(".printed-result"))
  tab.set_printing(true)
  expect tab.texts(css(".printed-result"))
    == ["7.20", "6.04 left out", "9.29", "5.31", "5.83", "5.81", "9.48", "6.94", "left out"]
  for run in 1..=16 {
    expect tab.is_visible("Result of run {run}") == (run == 9 or run > 10)
  }

  expect tab.bounding_boxes(css(".run-sheet input")).all(box => box.width > 50.0)
}

test "results of any length are printed whole, and the sheet still fits the paper" {
  tab = open_tab("/")
  digits = "-0.000000012345678901234"
  tab.paste("Result of run 1", List.filled_by(12, at => "{digits[..2 * at + 2]}").join("\n"))
  tab.resize(720, 1000)
  tab.set_printing(true)
  expect not tab.overflows_horizontally(css(".run-sheet :is(td, .printed-result)"))
  expect not tab.overflows_horizontally(css("html"))
}

test "a sheet with batches fits the paper" {
  tab = open_tab("/")
  tab.click("Experiments")
  tab.click("Try Cookies that spread")
  tab.click("Start a batch at run 4")
  tab.resize(720, 1000)
  tab.set_printing(true)
  expect not tab.overflows_horizontally(css("html"))
  expect not tab.overflows_horizontally(css(".run-sheet"))
}

test "a sorted sheet is printed with each run's batch, and without the buttons that start one" {
  tab = sorted_with_a_batch_at_5()
  tab.set_printing(true)
  expect_a_batch_at_5(tab)
  expect not tab.is_visible("Start a batch at run 2")
}
