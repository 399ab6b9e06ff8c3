// The experiments that are saved in this browser, and which of them is open.
import json { Json }
import storage
import extra/undo
import ./rules/experiment { Experiment }

pub data Entry { key id: Int, experiment: Experiment }

data Notebook { entries: List<Entry>, next_id: Int }
Notebook is Json

// Results are costly to get again, so they're kept in the area that outlasts a crash. Undo would
// erase another tab's work, so a change from one clears the history.
live store =
  storage.slot("notebook", first_notebook(), area: :unsent, on.outside_change: forget_history())

live last_opened = storage.slot("last-opened", 1)

live opened_in_tab = storage.slot("opened", 1, area: :tab, shows_notice: false)

// Each tab keeps its own, through a reload too, so that no other can swap the sheet that someone is
// typing in. A new tab starts from the last that any tab opened.
var open_id = @opened_in_tab.found else @last_opened.value

task remember_open {
  restart on @open_id

  @opened_in_tab.set(@open_id)
}

var history = undo.History<Experiment>.new(max_steps: 200)

// The run that was last typed in. Its keystrokes are undone together.
var typed_run: Int? = none

pub live entries = @store.value.entries
pub live opened = @entries.first_where(entry => entry.id == @open_id)
pub live is_unreadable = @store.is_unreadable
pub live can_undo = @history.can_undo()
pub live can_redo = @history.can_redo()

fn first_notebook() -> Notebook {
  Notebook { entries: [Entry { id: 1, experiment: experiment.from_example(:inkjet) }], next_id: 2 }
}

fn forget_history() {
  @history.clear()
  @typed_run = none
}

fn save(take experiment: Experiment) {
  id = @open_id
  @store.change(notebook => {
    if edit notebook.entries.first_where(entry => entry.id == id) is some(entry) {
      entry.experiment = experiment
    }
  })
}

// Every edit to the open experiment comes through here. `revise` returns whether there's anything
// to save, and `typed_in` is the run that it types in, if any.
fn update(revise: fn(edit Experiment) -> Bool, typed_in: Int? = none) {
  // Another tab may have saved without this one having heard yet. The whole experiment is written
  // back, so starting from a stale one would erase that work. Finding such a save also clears the
  // history, before Undo can use it.
  @store.read_again()

  var experiment = @opened?.experiment else return
  needs_saving = revise(edit experiment)
  @typed_run = typed_in
  if needs_saving { save(experiment) }
}

// Changes the open experiment, as one step for Undo.
pub fn change(make_change: fn(edit Experiment)) {
  update(experiment => {
    @history.change(edit experiment, make_change)
    true
  })
}

pub fn type_result(number: Int, entry: Str) {
  update(typed_in: number, experiment => {
    if @typed_run != number { @history.record(experiment) }
    experiment.enter(number, entry)
    true
  })
}

pub fn finish_typing() { @typed_run = none }

pub fn undo() { update(experiment => @history.undo(edit experiment)) }

pub fn redo() { update(experiment => @history.redo(edit experiment)) }

pub fn open(id: Int) {
  if id != @open_id { forget_history() }
  @open_id = id
  @last_opened.set(id)
}

// Opens it too. If its title is taken, it gets a number.
pub fn add(experiment: Experiment) {
  id = @store.change(notebook => {
    var added = experiment
    added.retitle(unused_title(experiment.title(), notebook.entries))
    notebook.entries.push(Entry { id: notebook.next_id, experiment: added })
    notebook.next_id += 1
    notebook.next_id - 1
  })

  open(id)
}

pub fn remove(id: Int) {
  @store.change(notebook => notebook.entries.retain(entry => entry.id != id))
}

fn unused_title(title: Str, entries: [Entry]) -> Text {
  var candidate: Text = title, number = 1
  while entries.any(entry => entry.experiment.title() == candidate) {
    number += 1
    candidate = "{title} ({number})"
  }

  candidate
}
