fn mirror_pair() -> List<Combination> { [Combination { highs: 0b01 }, Combination { highs: 0b10 }] }

test "only runs with a readable result are observed, and a typed zero is one" {
  var sheet = Sheet(2, :eight, 1)
  sheet.enter(1, "0")
  sheet.enter(2, "  ")
  sheet.enter(3, "jammed")
  sheet.enter(4, "9.5")
  sheet.enter(5, "99")
  sheet.set_left_out(5, true)
  expect sheet.runs[..5].map(run => run.status())
    == [:measured(0.0), :waiting, :unreadable, :measured(9.5), :left_out]
  expect sheet.observations() == [
    Observation { combination: sheet.runs[0].combination, value: 0.0 },
    Observation { combination: sheet.runs[3].combination, value: 9.5 },
  ]
}

test "a round of follow-up runs has to be balanced" {
  var sheet = Sheet(2, :four, 1)
  expect not sheet.add_round(mirror_pair()[..1])
  expect sheet.add_round(mirror_pair())
  expect sheet.runs[3..].map(run => (run.number, run.round)) == [(4, 1), (5, 2), (6, 2)]
}

test "only the last round of follow-up runs can be removed, and only while it's blank" {
  var sheet = Sheet(2, :four, 1)
  expect not sheet.can_remove_round()
  expect sheet.add_round(mirror_pair()) and sheet.add_round(mirror_pair())
  sheet.enter(6, "1")
  sheet.remove_round()
  expect sheet.runs.size == 6 and not sheet.can_remove_round()
  sheet.remove_round()
  expect sheet.runs.size == 6
}

test "a saved sheet reads back, unless it has lost its balance" {
  saved = json.encode(Sheet(2, :four, 1))
  expect json.try_decode<Sheet>(saved) == Sheet(2, :four, 1)
  expect json.try_decode<Sheet>(saved.replace(`"highs":0`, `"highs":1`)) is none
}
