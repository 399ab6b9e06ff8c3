import random
import test_tabs { BrowserTab, css, open_tab, wait }
import ./helpers {
  batches_shown, blank_filtration, expect_a_batch_at_5, filtration, grinding, open_with, results_in,
  run_order, send_to_colleague, setting_names, sheet_rows, sorted_with_a_batch_at_5,
}

with test_tabs

test "each run shows its own levels beside its own result" {
  tab = open_with(filtration(:eight))
  expect sheet_rows(tab).map(row => "{row[3..]}").sorted() == [
    "24 10 2 slow = 45",
    "24 10 4 fast = 75",
    "24 15 2 fast = 45",
    "24 15 4 slow = 80",
    "36 10 2 fast = 100",
    "36 10 4 slow = 60",
    "36 15 2 slow = 65",
    "36 15 4 fast = 96",
  ]
  expect tab.texts(css(".level.high")).all(level => level is "36" | "15" | "4" | "fast")
}

test "sorting by any column, either way, keeps each result with its run" {
  tab = open_with(filtration(:sixteen))
  before = sheet_rows(tab)
  for column in ["Heat (°C)", "Stirring", "Rate (L/h)", "Rate (L/h)"] {
    tab.click(css("th button", text: column))
    expect sheet_rows(tab) != before and sheet_rows(tab).sorted() == before.sorted()
  }

  expect sheet_rows(tab)[0].ends_with("36 15 2 fast = 104")
}

test "a setting's column sorts its lows before its highs" {
  tab = open_with(filtration(:eight))
  tab.click(css("th button", text: "Stirring"))
  expect sheet_rows(tab).map(row => row.contains("fast"))
    == List.filled(4, false) + List.filled(4, true)
}

// What a run's row should say, with the levels that `grinding` gives its eight settings.
fn row_for(run: Run) -> Text {
  levels = List.filled_by(8, at => 10 * (at + 1) + 5 * Int((run.combination.highs >> at) & 1))
  "{run.number}: {levels.map(level => "{level}").join(" ")} = {run.entry}"
}

test "each of eight settings sorts by its own level, either way, under its own letter" {
  set_time_limit(2m)
  saved = grinding(8, :sixteen)
  tab = open_with(saved)
  for factor, name in setting_names {
    lows = saved.sheet.runs.filter(run => not run.combination.is_high(factor)).map(row_for)
    highs = saved.sheet.runs.filter(run => run.combination.is_high(factor)).map(row_for)
    tab.click(css("th button[data-letter={"ABCDEFGH"[factor..factor + 1]}]", text: name))
    expect sheet_rows(tab) == lows + highs
    tab.click(css("th button", text: name))
    expect sheet_rows(tab) == highs + lows
  }
}

test "typing, pasting and leaving out reach the rows that they're aimed at in a sorted sheet" {
  saved = grinding(8, :sixteen)
  tab = open_with(saved)
  tab.click(css("th button", text: "Grit"))
  expect run_order(tab)[..5] == ["2", "5", "7", "8", "9"]
  tab.type(css(".run-sheet tbody tr:nth-child(1) input"), "0.1")
  tab.paste(css(".run-sheet tbody tr:nth-child(2) input"), "0.2\n0.3\n0.4\n")
  tab.click(css(".run-sheet tbody tr:nth-child(5) .result-field button"))

  // A reload takes the sheet back to the order of its numbers.
  tab.reload()
  var runs = saved.sheet.runs
  for (number, entry) in [(2, "0.1"), (5, "0.2"), (7, "0.3"), (8, "0.4")] {
    runs[number - 1].entry = entry
  }

  expect sheet_rows(tab) == runs.map(row_for)
  expect tab.is_visible("Put run 9 back") and tab.count(css(".left-out")) == 1
}

test "a result typed into a sorted sheet goes to that run, whose row waits to move" {
  tab = open_with(filtration(:eight))
  tab.click(css("th button", text: "Rate (L/h)"))
  order = run_order(tab)
  tab.type("Result of run {order[0]}", "999")
  expect run_order(tab) == order
  tab.press("enter")
  expect run_order(tab) == order[1..] + order[..1] and tab.is_focused("Result of run {order[1]}")
  tab.reload()
  expect tab.value("Result of run {order[0]}") == "999"
}

test "a double click in a sorted sheet reaches the result that it's aimed at, after typing another" {
  tab = open_with(filtration(:eight))
  tab.click(css("th button", text: "Rate (L/h)"))
  expect run_order(tab)[..4] == ["2", "8", "4", "1"]
  tab.type("Result of run 2", "999")
  tab.double_click("Result of run 4")
  tab.press("7")
  expect results_in(tab, [1, 2, 4]) == ["65", "999", "7"]
}

type Gesture = typing | pasting | leaving_out | tabbing

// Each is aimed at a place on the screen, as a person's is.
fn make(tab: BrowserTab, gesture: Gesture, row: Int) {
  place = ".run-sheet tbody tr:nth-child({row})"
  match gesture {
    :typing => tab.type(css("{place} input"), "{1000 - row}")
    :pasting => tab.paste(css("{place} input"), "{2000 - row}\n-{row}\n")
    :leaving_out => tab.click(css("{place} .result-field button"))
    :tabbing => tab.press_in(css("{place} input"), "tab")
  }
}

test "no row moves while someone works in a sorted sheet, and it's sorted again when they leave" {
  set_time_limit(2m)
  (first, second) = (each(Gesture.all), each(Gesture.all))
  tab = open_with(filtration(:eight))
  tab.click(css("th button", text: "Rate (L/h)"))
  order = run_order(tab)
  for (gesture, row) in [(first, 1), (second, 4)] {
    make(tab, gesture, row)
    wait(5s)
    expect run_order(tab) == order
  }

  tab.click("Predict")
  wait(100ms)
  counted = tab.count(css(".result-field:not(.left-out)"))
  results = run_order(tab)[..counted].map(run => tab.value("Result of run {run}").to_int() else 0)
  expect results.is_sorted() and tab.count(css("tr:nth-child(-n+{counted}) .left-out")) == 0
}

test "Enter goes to the run that was below, however far sorting again then takes it" {
  tab = open_with(filtration(:eight))
  tab.click(css("th button", text: "Rate (L/h)"))
  order = run_order(tab)
  tab.paste("Result of run {order[0]}", "8\n7\n6\n5\n4\n3\n2\n1\n")
  tab.press("enter")
  expect run_order(tab) == order.reversed() and tab.is_focused("Result of run {order[1]}")
}

test "a blank result sorts after negative and positive ones, and not as a zero" {
  tab = open_with(blank_filtration(:eight))
  tab.type("Result of run 5", "3")
  tab.type("Result of run 7", "-3")
  tab.click(css("th button", text: "Rate (L/h)"))
  expect run_order(tab)[..3] == ["7", "5", "1"]
}

test "a result that's left out or unreadable sorts with the blanks, and a typed zero doesn't" {
  tab = open_with(blank_filtration(:eight))
  tab.paste("Result of run 2", "oops\n-9\n3\n0\n-3\n")
  tab.click("Leave out run 3")
  tab.click(css("th button", text: "Rate (L/h)"))
  expect run_order(tab) == ["6", "5", "4", "1", "2", "3", "7", "8"]
}

test "the keys move up and down the results, and stop at the ends" {
  tab = open_with(blank_filtration(:eight))
  tab.press_in("Result of run 7", "down")
  tab.press("enter")
  expect tab.is_focused("Result of run 8")
  tab.press("up")
  expect tab.is_focused("Result of run 7")
}

test "what's typed after Enter or an arrow key replaces the result that it reaches" {
  tab = open_with(blank_filtration(:eight))
  tab.paste("Result of run 1", "45\n71\n6.04\n65\n")
  tab.type("Result of run 1", "46")
  for key in ["enter", "7", "2", "down", "6"] { tab.press(key) }
  expect results_in(tab, [1, 2, 3, 4]) == ["46", "72", "6", "65"]
  tab.click("Undo")
  expect results_in(tab, [1, 2, 3, 4]) == ["46", "72", "6.04", "65"]
  tab.focus("Result of run 4")
  for key in ["up", "up", "9"] { tab.press(key) }
  expect results_in(tab, [1, 2, 3, 4]) == ["46", "9", "6.04", "65"]
}

test "however the sheet is sorted, each result is just what was typed since the keys reached it" {
  set_time_limit(2m)
  (sorted_by, seed) = (each("Run", "Stirring", "Rate (L/h)"), each(1, 2))
  runs = List.filled_by(8, at => at + 1)
  var entries: List<Text> = ["45", "−7,5", "", "6.04", "about 3 µs", "1e3", "65", "0"]
  tab = open_with(blank_filtration(:eight))
  tab.paste("Result of run 1", entries.join("\n"))
  tab.click("Leave out run 7")
  tab.click(css("th button", text: sorted_by))
  tab.type("Result of run 1", "45")

  var rng = random.new(seed), current = 1, has_just_come = false
  for _ in 0..40 {
    key = ["enter", "down", "up", "up", "3", "8"][rng.below(6)]
    tab.press(key)
    focused = runs.first_where(run => tab.is_focused("Result of run {run}")) else panic("it's lost")
    if focused != current {
      (current, has_just_come) = (focused, true)
    } else if key is "3" | "8" and current != 7 {
      entries[current - 1] = if has_just_come { key } else { entries[current - 1] + key }
      has_just_come = false
    }

    expect results_in(tab, runs) == entries
  }
}

test "pressing Enter down the whole sheet changes nothing, and a click can still mend one digit" {
  tab = open_with(filtration(:eight))
  before = sheet_rows(tab)
  tab.focus("Result of run 1")
  for _ in 0..8 { tab.press("enter") }
  expect sheet_rows(tab) == before and tab.is_disabled("Undo")

  // Run 4 holds 60. Its field is aligned to the right, so this is just after the last digit.
  tab.point_at("Result of run 4", tab.bounding_box("Result of run 4").width - 5.0, 10.0)
  tab.pointer_down()
  tab.pointer_up()
  for key in ["backspace", "7"] { tab.press(key) }
  expect tab.value("Result of run 4") == "67"
}

test "text that isn't a number stays in its field, is flagged and isn't counted" {
  tab = open_with(filtration(:eight))
  tab.type("Result of run 2", "6o")
  tab.reload()
  expect tab.value("Result of run 2") == "6o" and tab.is_visible("Not a number")
  expect tab.texts(css(".progress")) == ["7 of 8 results in, 1 unreadable"]
}

test "a run can be left out and put back, with its result" {
  tab = open_with(filtration(:eight))
  before = sheet_rows(tab)
  tab.click("Leave out run 3")
  expect tab.texts(css(".progress")) == ["7 of 8 results in, 1 left out"]
  tab.click("Put run 3 back")
  expect tab.texts(css(".progress")) == ["8 of 8 results in"] and sheet_rows(tab) == before
}

test "a pasted column goes in as the rows are shown, and its gaps stay missing" {
  tab = open_with(blank_filtration(:eight))
  tab.click(css("th button", text: "Run"))
  tab.paste("Result of run 8", "1.5\r\n\r\n2.5\r\n")
  expect results_in(tab, [8, 7, 6, 5]) == ["1.5", "", "2.5", ""]
  tab.click("Undo")
  expect tab.texts(css(".progress")) == ["0 of 8 results in"]
}

test "a paste that doesn't fit changes nothing" {
  tab = open_with(blank_filtration(:eight))
  tab.paste("Result of run 7", "1\n2\n3\n")
  expect tab.is_visible("That's 3 results, for only 2 runs from here down.")
  tab.paste("Result of run 1", "1\t45\n2\t71\n")
  expect tab.is_visible("Paste just the column of results.")
  expect tab.texts(css(".progress")) == ["0 of 8 results in"]
}

test "a sheet of 64 runs draws them all" {
  expect run_order(open_with(blank_filtration(:sixty_four))).size == 64
}

test "every run of a long sheet shows its own levels and its own result" {
  saved = grinding(8, :sixty_four)
  expect sheet_rows(open_with(saved)) == saved.sheet.runs.map(row_for)
}

test "a screen reader hears whether each level is low or high, in every table" {
  tab = open_with(filtration(:eight))
  for (place, table) in [
    ("Effects", "run-sheet"), ("Predict", "ranking"), ("Follow up", "proposed"),
  ] {
    tab.click(place)
    cells = List.filled_by(6, row => ".{table} tbody tr:nth-child({row + 1}) td:nth-child(2)")
    heard = Set.of(cells.map(cell => tab.name_of(css(cell))))
    (low, high) = if table == "proposed" { ("10", "15") } else { ("24", "36") }
    expect heard == Set.of(["low {low}", "high {high}"])
  }
}

test "a batch starts at any run but the first, or joins the one before, and Undo takes either back" {
  tab = open_with(filtration(:eight))
  before = sheet_rows(tab)
  expect not tab.is_visible("Batch") and not tab.is_visible("Start a batch at run 1")
  tab.click("Start a batch at run 8")
  tab.click("Start a batch at run 2")
  expect batches_shown(tab) == "12222223" and sheet_rows(tab) == before
  tab.click("Join batch 2 to batch 1")
  expect batches_shown(tab) == "11111112" and sheet_rows(tab) == before
  tab.click("Undo")
  expect batches_shown(tab) == "12222223"
  for _ in 0..2 { tab.click("Undo") }

  expect not tab.is_visible("Batch") and sheet_rows(tab) == before
}

test "a sorted sheet shows each run's batch" {
  tab = sorted_with_a_batch_at_5()
  expect batches_shown(tab) != "1111222222222222"
  expect_a_batch_at_5(tab)
}

test "the batches outlast a reload, a new title, and saving a file and opening it" {
  tab = sorted_with_a_batch_at_5()
  tab.reload()
  expect_a_batch_at_5(tab)
  tab.click("Edit plan")
  tab.type("Title", "Second lot")
  tab.press("enter")
  expect_a_batch_at_5(tab)
  expect_a_batch_at_5(send_to_colleague(tab))
  expect tab.downloads()[0].name == "Second lot.json"
}
