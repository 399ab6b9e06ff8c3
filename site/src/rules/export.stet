// The files that hold an experiment's runs: a spreadsheet, and one that can be opened again.
import csv
import json
import ./experiment { Experiment }
import ./plan { heading }
import ./sheet { Run }

// The runs are in the order of their numbers. A missing result is an empty cell.
pub fn runs_csv(experiment: Experiment) -> Text {
  plan = experiment.plan
  var out = csv.Writer.for_people(',')
  names = plan.settings.map(setting => heading(setting.name, setting.unit))
  has_batches = experiment.sheet.has_several_batches()
  places: List<Text> = if has_batches { ["Run", "Batch"] } else { ["Run"] }
  out.write_row(places + names + [heading(plan.response, plan.unit), "Note"])
  for run in experiment.sheet.runs {
    levels = List.filled_by(
      names.size,
      factor => "{plan.settings[factor].level(run.combination.is_high(factor))}",
    )
    place: List<Text> = if has_batches { ["{run.number}", "{run.batch}"] } else { ["{run.number}"] }
    out.write_row(place + levels + result_cells(run))
  }

  out.take_text()
}

fn result_cells(run: Run) -> List<Text> {
  claim result.size == 2 and (run.observation() is not none or result[0].is_empty())

  match run.status() {
    :measured(value) => ["{value}", ""]
    :waiting => ["", ""]
    :unreadable => ["", "Unreadable: {run.entry}"]
    :left_out => ["", if run.entry.is_blank() { "Left out" } else { "Left out: {run.entry}" }]
  }
}

pub fn to_file(experiment: Experiment) -> Text { json.encode(experiment) }

// Reading tests the sheet's claims, so a file that has been edited out of balance is refused.
pub fn from_file(text: Str) -> Experiment? {
  experiment = try json.try_decode<Experiment>(text)
  if experiment.is_usable() { experiment } else { none }
}
