// Which screen is showing, and the plan that's being typed.
import json { Json }
import storage
import ./notebook
import ./rules/experiment { Experiment }
import ./rules/plan { Plan }

// `source` is the experiment whose plan is being edited, if it isn't a new one, and `original` is
// that plan as it was when the editing began.
pub data Draft { plan: Plan, source: Int? = none, original: Plan? = none }

pub type Screen = planner(Draft) | worksheet(notebook.Entry) | library

data Unfinished { draft: Draft? = none }
Unfinished is Json

// A half-filled plan outlasts a reload, and belongs to this tab alone.
live unfinished = storage.slot("draft", Unfinished {}, area: :tab)

var is_browsing = false

pub live showing: Screen = if @unfinished.value.draft is some(draft) {
  :planner(draft)
} else if notebook.opened is some(entry) and not @is_browsing {
  :worksheet(entry)
} else {
  :library
}

pub fn browse() { @is_browsing = true }

pub fn open(id: Int) {
  notebook.open(id)
  @is_browsing = false
}

pub fn plan_new() { keep_draft(Draft { plan: Plan.blank() }) }

pub fn edit_plan() {
  entry = notebook.opened else return
  keep_draft(Draft {
    plan: entry.experiment.plan,
    source: entry.id,
    original: entry.experiment.plan,
  })
}

pub fn keep_draft(draft: Draft) { @unfinished.set(Unfinished { draft }) }

pub fn drop_draft() { @unfinished.set(Unfinished {}) }

pub fn start(experiment: Experiment) {
  notebook.add(experiment)
  drop_draft()
  @is_browsing = false
}
