// The file that "Download for a spreadsheet" gives.
import test_tabs { css, open_tab }
import ./helpers {
  download, download_runs, filtration, grinding, open_with, sheet_rows, sorted_with_a_batch_at_5,
}

with test_tabs

test "the spreadsheet has a row for each run, and no number where a result is missing" {
  tab = open_with(filtration(:eight))
  tab.type("Result of run 2", "")
  tab.type("Result of run 3", "6o")
  tab.click("Leave out run 4")
  tab.type("Result of run 5", "−1,5")
  tab.click(css("th button", text: "Rate (L/h)"))
  expect download_runs(tab)[..6].map(cells => cells.join("|")) == [
    "Run|Heat (°C)|Pressure|Dose (%)|Stirring|Rate (L/h)|Note",
    "1|36|15|2|slow|65|",
    "2|24|10|2|slow||",
    "3|36|15|4|fast||Unreadable: 6o",
    "4|36|10|4|slow||Left out: 60",
    "5|24|15|4|slow|-1.5|",
  ]
}

test "the sheet and the spreadsheet both say why a result doesn't count" {
  tab = open_tab("/")
  tab.type("Result of run 9", "1,250")
  tab.type("Result of run 10", "1e200")
  tab.click("Leave out run 11")
  expect tab.texts(css(".result-field .danger")) == ["Write 1250 or 1.250", "Out of range"]
  expect tab.texts(css(".progress")) == ["8 of 16 results in, 1 left out, 2 unreadable"]
  expect download(tab, "Download for a spreadsheet").text().lines()[9..12] == [
    `9,8,22,40,30,,"Unreadable: 1,250"`,
    "10,8,22,25,20,,Unreadable: 1e200",
    "11,8,30,25,30,,Left out",
  ]
}

test "the spreadsheet has each result beside all eight of its own levels" {
  saved = grinding(8, :sixteen)
  tab = open_with(saved)
  rows = download_runs(tab)[1..]
  expect rows.map(cells => "{cells[0]}: {cells[1..9].join(" ")} = {cells[9]}") == sheet_rows(tab)
}

test "the spreadsheet has each run's batch after its number" {
  tab = sorted_with_a_batch_at_5()
  rows = download_runs(tab)
  expect rows[0][..3] == ["Run", "Batch", "Pulse length (µs)"]
  expect rows[4..6].map(cells => cells.join("|"))
    == ["4|1|4|22|25|20|5.31|", "5|2|8|22|25|30|5.83|"]
  expect rows[1..].map(cells => cells[1]).join("") == "1111222222222222"
}
