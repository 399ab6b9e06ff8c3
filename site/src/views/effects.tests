import test_tabs { BrowserTab, css }
import ../rules/experiment
import ./helpers {
  blank_filtration, effect_rows, filtration, inkjet_with, open_effect, open_with, percent,
}

with test_tabs

test "a full design shows the textbook's effects, each on its own" {
  tab = open_with(filtration(:sixteen))
  expect tab.is_visible("5 effects stand out from the noise")
  expect tab.is_visible("Noise is about 5.1 L/h a run. That's judged from 5 spare runs.")
  expect effect_rows(tab)[..6] == [
    "A Heat: +21.6 ±6.5 stands out",
    "AC Heat × Dose: −18.1 ±6.5 stands out",
    "AD Heat × Stirring: +16.6 ±6.5 stands out",
    "D Stirring: +14.6 ±6.5 stands out",
    "C Dose: +9.9 ±6.5 stands out",
    "B Pressure: +3.1 ±6.5 within noise",
  ]
  expect effect_rows(tab).size == 10
}

// Where one of a row's rectangles starts, and how wide it is.
fn span_of(tab: BrowserTab, row: Int, shape: Str) -> List<Text> {
  rectangle = ".effects > li:nth-child({row}) .{shape}"
  ["x", "width"].map(attribute => percent(tab, rectangle, attribute, places: 1))
}

test "a bar runs from zero toward its sign, against a band as wide as the margin" {
  tab = open_with(filtration(:sixteen))
  expect span_of(tab, 1, "size") == ["50.0", "50.0"]
  expect span_of(tab, 2, "size") == ["8.1", "41.9"]
  expect span_of(tab, 2, "band") == ["35.0", "30.1"]
}

test "half a design shows each mixed pair in one row" {
  // The median effect is 16.5, so the margin is 3.764 * 1.5 * 16.5.
  tab = open_with(filtration(:eight))
  expect tab.is_visible("These runs can't tell effects from noise")
  expect effect_rows(tab).filter(row => row.contains("×")) == [
    "AD Heat × Stirring + BC Pressure × Dose: +19.0 ±93.2 within noise",
    "AC Heat × Dose + BD Pressure × Stirring: −18.5 ±93.2 within noise",
    "AB Heat × Pressure + CD Dose × Stirring: −1.0 ±93.2 within noise",
  ]
}

test "mixing follows the runs that are complete, and a blank, a typo or a run left out isn't one" {
  tab = open_with(filtration(:sixteen))
  for run in 9..=14 { tab.type("Result of run {run}", "") }
  tab.type("Result of run 15", "oops")
  tab.click("Leave out run 16")
  expect effect_rows(tab).sorted() == effect_rows(open_with(filtration(:eight))).sorted()
}

test "the first results name every effect, and judge none" {
  tab = open_with(blank_filtration(:eight))
  expect tab.is_visible("No results yet")
  tab.type("Result of run 1", "10")
  expect tab.is_visible("It takes two different runs to see an effect")
  expect tab.count(css(".average .letters")) == 10
  tab.type("Result of run 2", "14")
  expect tab.is_visible("These effects can't be compared with noise yet")
  expect tab.texts(css(".effect .figure")).map(size => size.replace("−", "+")) == ["+4.00"]
  expect Set.of(tab.texts(css(".findings .letters"))).size == 10
}

test "a mixed effect that stands out is counted and colored as one" {
  tab = open_with(experiment.from_example(:helicopter))
  expect tab.is_visible("4 effects stand out, and 1 of them is mixed")
  expect tab.texts(css("li.mixed[data-verdict=stands_out] > .effect .letters")) == ["AB", "CE"]
}

test "a pasted column with one large effect has it stand out, and puts a small one down to noise" {
  tab = inkjet_with("8.0 12.2 11.8 7.2 12.0 8.6 12.4 7.8")
  expect tab.is_visible("Pasted into 8 runs, in the order that they were shown.")
  expect tab.texts(css(".findings h2")) == ["1 effect stands out from the noise"]
  expect effect_rows(tab)[..2]
    == ["A Pulse length: +4.20 ±1.13 stands out", "C Ink temperature: +0.60 ±1.13 within noise"]
  open_effect(tab, 2)
  expect tab.texts(css(".meaning")) == [
    "Changing Ink temperature from 25 to 40 °C raises Droplet speed by 0.60 m/s, on average. "
      + "Noise alone could have done that.",
  ]
}

fn standouts(tab: BrowserTab) -> List<Text> {
  effect_rows(tab).filter_map(row => row.strip_suffix(" stands out").map(rest => "{rest}"))
}

test "the headline says when the only effect that stands out is mixed" {
  tab = inkjet_with("8.0 8.2 11.8 11.2 8.0 12.6 12.4 7.8")
  expect tab.texts(css(".findings h2")) == ["1 effect stands out, but it's mixed"]
  expect standouts(tab)
    == ["AB Pulse length × Voltage + CD Ink temperature × Nozzle size: +4.00 ±1.13"]
}

test "the headline counts how many of those that stand out are mixed" {
  tab = inkjet_with("4.0 12.2 11.8 11.2 8.0 8.6 16.4 7.8")
  expect tab.texts(css(".findings h2")) == ["3 effects stand out, and 2 of them are mixed"]
  expect standouts(tab) == [
    "A Pulse length: +4.20 ±1.69",
    "AB Pulse length × Voltage + CD Ink temperature × Nozzle size: +4.00 ±1.69",
    "AC Pulse length × Ink temperature + BD Voltage × Nozzle size: +3.80 ±1.69",
  ]
}
