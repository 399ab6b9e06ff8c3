// Noise at its edges: results that fit exactly, and an effect at or near Lenth's cutoff.
import test_tabs { BrowserTab, css }
import ../rules/plan { Plan }
import ./helpers { blank_grinding, download_effects, effect_rows, inkjet_with, laid_out, open_with }

with test_tabs

test "results that fit exactly get no margins, and a call for more digits" {
  tab = inkjet_with("5 7 7 5 7 5 7 5")
  expect effect_rows(tab)[0] == "A Pulse length: +2.00"
  expect tab.texts(css(".effect .figure"))[1..] == List.filled(6, "0.00")
  expect tab.texts(css(".findings .lead > *")) == [
    "These effects can't be compared with noise yet",
    "The results fit too exactly to show any noise. More digits would help.",
  ]
}

fn noise_shown(tab: BrowserTab) -> Text { tab.texts(css(".noise"))[0].cut_text(" a run").0 }

fn inkjet_raised(results: [F64], added: F64) -> BrowserTab {
  inkjet_with(results.map(result => (result + added).to_fixed(3)).join(" "))
}

test "an effect that's just at Lenth's cutoff isn't taken for noise, whatever is added to the results" {
  tab = inkjet_raised([7.3, 6.3, 9.0, 5.7, 5.9, 5.7, 9.0, 6.9], each(0.0, 1.0, 1000.0))
  expect tab.is_visible("3 effects stand out, and 1 of them is mixed")
  expect noise_shown(tab) == "Noise is about 0.21 m/s"
  expect effect_rows(tab).all(row => row.contains("±0.56 "))
  lines = download_effects(tab)
  expect lines[1..8].all(cells => cells[3] == "0.56")
  expect (lines[5][0], lines[5][2], lines[5][4]) == ("AB + CD", "0.75", "Stands out")
}

test "an effect that's just below Lenth's cutoff is taken for noise" {
  tab = inkjet_raised(
    [7.305, 6.305, 8.995, 5.695, 5.905, 5.695, 8.995, 6.905],
    each(0.0, 1.0, 1000.0),
  )
  expect noise_shown(tab) == "Noise is about 0.42 m/s"
  lines = download_effects(tab)
  expect lines[1..8].all(cells => cells[3] == "1.13")
  expect (lines[5][0], lines[5][2], lines[5][4]) == ("AB + CD", "0.74", "Within noise")
}

// Each run is named by the settings that are high in it. The first eight are batch 1.
const two_batches: List<(Text, F64)> = [
  ("c", 18.2), ("abc", 22.1), ("d", 18.2), ("abd", 21.8), ("e", 18.7), ("abe", 21.9), ("cde", 18.3),
  ("abcde", 21.7), ("a", 22.2), ("b", 17.6), ("acd", 21.6), ("bcd", 17.4), ("ace", 22.0),
  ("bce", 18.3), ("ade", 22.1), ("bde", 17.5),
]

test "adding to a second batch changes no verdict, even with an effect at Lenth's cutoff" {
  added = each(0.0, 1.0, 10.0, 100.0)
  var draft = Plan { ..blank_grinding(5, :sixteen).plan, split: :two }
  (draft.settings[0].name, draft.settings[1].name) = ("Heat", "Dose")
  var saved = laid_out(draft)
  for at, (name, result) in two_batches {
    highs = name.bytes.sum(letter => 1 << Int(letter - 'a'))
    run = copy saved.sheet.runs.first_where(it => it.combination.highs == highs)
      else panic("no run")
    expect run.batch == at / 8 + 1
    saved.enter(run.number, (result + F64(run.batch - 1) * added).to_fixed(1))
  }

  tab = open_with(saved)
  expect noise_shown(tab) == "Noise is about 0.26"
  lines = download_effects(tab)[1..].list()
  expect lines[..15].all(cells => cells[3] == if cells[0] == "AB" { "" } else { "0.34" })
  expect lines.filter(cells => cells[4] == "Stands out").map(cells => cells[0]) == ["A", "B"]
  expect lines[15..].map(cells => cells[..2].join(","))
    == ["Batch 2 − AB,Batch 2's shift − Heat × Dose"]
}
