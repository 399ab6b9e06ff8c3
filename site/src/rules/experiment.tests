import ./analysis
import ./naming
import ./plan { Problem, Setting }

fn two_settings(second: Setting) -> Plan {
  Plan {
    response: "Yield",
    settings: [Setting { id: 0, name: "Heat", low: "1", high: "2" }, second],
  }
}

fn complaints(name: Str, low: Str, high: Str) -> List<Text> {
  plan = two_settings(Setting { id: 1, name, low, high })
  plan.tidied().problems().map(problem => problem.message)
}

expect complaints("Finish", "matte", "glossy").is_empty()
expect complaints("Time", "9", "10").is_empty()
expect complaints(" ", "1", "2") == ["Give this setting a name."]
expect complaints("heat ", "1", "2") == ["Another setting has this name."]
expect complaints("Time", "1", " ") == ["Give both a low and a high value."]
expect complaints("Time", "5", "5.0") == ["The low value has to be below the high one."]
expect complaints("Time", "10", "9") == ["The low value has to be below the high one."]
expect complaints("Finish", "Matte", "matte") == ["The two values have to differ."]
expect complaints("", "", "") == ["Fill in from two to eight settings."]

test "a budget has to have more runs than there are settings" {
  plan = Plan { ..Example.inkjet.plan(), budget: :four }
  expect plan.problems()
    == [Problem { place: :budget, message: "4 settings need more runs than that." }]
  expect lay_out(plan, 1) is none
}

// The example's plan, as a team's own experiment with a result in it.
fn own_inkjet() -> Experiment {
  var own = lay_out(Example.inkjet.plan(), 1) else panic("the plan has a problem")
  own.enter(1, "7.2")
  own
}

test "a plan can be reworded, but a setting can't be swapped for another under the same results" {
  var experiment = own_inkjet(), draft = Example.inkjet.plan()
  draft.settings[0].name = "Pulse width"
  agreed = experiment.relabeling(draft)
  expect not experiment.reword(draft, Example.inkjet.plan())
  expect experiment.reword(draft, Example.inkjet.plan(), agreed: agreed)
  expect experiment.plan.settings[0].name == "Pulse width"
  draft.settings[0].id = 9
  expect not experiment.reword(draft, copy experiment.plan)
}

test "settings can't change places under the same results" {
  var experiment = each(own_inkjet(), from_example(:inkjet)), draft = Example.inkjet.plan()
  draft.settings.reverse()
  agreed = experiment.plan.changes_to(draft)
  expect not experiment.reword(draft, Example.inkjet.plan(), agreed: agreed)
  expect experiment.plan == Example.inkjet.plan()
}

fn standouts(example: Example) -> List<Text> {
  sheet = from_example(example).sheet
  found = analysis.analyze(sheet.results()) else return []
  found.standing_out()
    .map(effect => effect.blend.parts.map(part => naming.short(part.term)).join("+"))
}

test "each example opens on a mixed effect that stands out" {
  expect standouts(:inkjet) == ["B", "A", "AB+CD"]
  expect standouts(:helicopter) == ["C", "E", "AB+CE", "F"]
  expect standouts(:cookies) == ["A+BD+CE+FG", "B+AD+CF+EG", "D+AB+CG+EF"]
}

test "follow-up runs are shuffled too" {
  runs = combination.all_combinations(4)
  var first = from_example(:inkjet), second = from_example(:inkjet)
  first.add_round(runs, 1)
  second.add_round(runs, 2)
  expect first.sheet.runs[16..] != second.sheet.runs[16..]
}
