fn mirror_pair() -> List<Combination> { [Combination { highs: 0b01 }, Combination { highs: 0b10 }] }

test "only runs with a readable result are observed, and a typed zero is one" {
  var sheet = Sheet(2, :eight, 1)
  sheet.enter(1, "0")
  sheet.enter(2, "  ")
  sheet.enter(3, "jammed")
  sheet.enter(4, "9.5")
  sheet.enter(5, "99")
  sheet.set_left_out(5, true)
  expect sheet.runs[..5].map(run => run.status())
    == [:measured(0.0), :waiting, :unreadable, :measured(9.5), :left_out]
  expect sheet.observations() == [
    Observation { combination: sheet.runs[0].combination, batch: 1, value: 0.0 },
    Observation { combination: sheet.runs[3].combination, batch: 1, value: 9.5 },
  ]
}

test "a round of follow-up runs has to be balanced" {
  var sheet = Sheet(2, :four, 1)
  expect not sheet.add_round(mirror_pair()[..1])
  expect sheet.add_round(mirror_pair())
  expect sheet.runs[3..].map(run => (run.number, run.round)) == [(4, 1), (5, 2), (6, 2)]
}

test "only the last round of follow-up runs can be removed, and only while it's blank" {
  var sheet = Sheet(2, :four, 1)
  expect not sheet.can_remove_round()
  expect sheet.add_round(mirror_pair()) and sheet.add_round(mirror_pair())
  sheet.enter(6, "1")
  sheet.remove_round()
  expect sheet.runs.size == 6 and not sheet.can_remove_round()
  sheet.remove_round()
  expect sheet.runs.size == 6
}

test "a saved sheet reads back, unless it has lost its balance" {
  saved = json.encode(Sheet(2, :four, 1))
  expect json.try_decode<Sheet>(saved) == Sheet(2, :four, 1)
  expect json.try_decode<Sheet>(saved.replace(`"highs":0`, `"highs":1`)) is none
}

fn batches(sheet: Sheet) -> List<Int> { sheet.runs.map(run => run.batch) }

test "starting or joining a batch renumbers those after it, and a round is a new one" {
  var sheet = Sheet(2, :four, 1)
  expect batches(sheet) == [1, 1, 1, 1] and sheet.add_round(mirror_pair())
  expect batches(sheet) == [1, 1, 1, 1, 2, 2]
  for _ in 0..2 { sheet.set_starts_batch(2, true) }

  expect batches(sheet) == [1, 2, 2, 2, 3, 3]
  for _ in 0..2 { sheet.set_starts_batch(5, false) }

  expect batches(sheet) == [1, 2, 2, 2, 2, 2]
  sheet.remove_round()
  expect batches(sheet) == [1, 2, 2, 2]
}

test "a saved sheet is refused if its batches don't count up from 1" {
  var sheet = Sheet(2, :four, 1)
  sheet.set_starts_batch(3, true)
  saved = json.encode(sheet)
  (was, now) =
    each((1, 0), (1, 2), (1, 3), (2, 0), (2, 3), (2, Int.min_value()), (2, Int.max_value()))
  expect json.try_decode<Sheet>(saved) == sheet
  expect json.try_decode<Sheet>(saved.replace("\"batch\":{was}", "\"batch\":{now}")) is none
}
