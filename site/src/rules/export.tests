import ./design { Budget }
import ./examples
import ./combination

// A blank sheet of eight runs, with a fold-over after it.
fn two_rounds() -> Experiment {
  plan = plan.Plan { ..examples.Example.inkjet.plan(), budget: Budget.eight }
  var made = experiment.lay_out(plan, 1) else panic("the plan has a problem")
  made.add_round(made.sheet.runs.map(run => run.combination.flipped(0b1111)), 1)
  made
}

test "a file that the page made opens as it was, after any number of rounds" {
  var made = two_rounds()
  for _ in 0..each(0..3) { made.add_round(combination.all_combinations(4), 1) }

  expect from_file(to_file(made)) == made
}

test "whatever number is changed in a file, it's refused or else it can be worked on" (
  number: Int,
) {
  (field, was) = each(("round", 1), ("round", 2), ("next_setting_id", 8), ("id", 3), ("number", 9))
  now = each(number, 0, 1, 2, Int.max_value())
  var opened =
    from_file(to_file(two_rounds()).replace("\"{field}\":{was}", "\"{field}\":{now}")) else return

  var draft = copy opened.plan
  draft.add_setting()
  expect Set.of(draft.setting_ids()).size == 5
  opened.add_round(combination.all_combinations(4), 1)
  for _ in 0..3 { opened.remove_round() }

  expect opened.sheet.runs[..8] == two_rounds().sheet.runs[..8]
}
