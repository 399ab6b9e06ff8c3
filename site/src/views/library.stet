// The list of saved experiments, and the examples.
import icons { Icon }
import uploads
import widgets/dialog
import widgets/toasts
import ../notebook { Entry }
import ../rules/combination { in_batch }
import ../rules/design
import ../rules/examples { Example }
import ../rules/experiment
import ../rules/export
import ../screen
import ./mixing_map { MapKey, MixingMap }

pub view Library() {
  <main class="library">
    <header>
      <hgroup>
        <h1>"Your experiments"</h1>
        <p class="muted">"They're saved in this browser, and aren't sent anywhere."</p>
      </hgroup>
      <uploads.FileButton accept=".json" on.files={for file in value { open_file(file) }}>
        <Icon name={icons.folder_open}/>"Open a file"
      </uploads.FileButton>
    </header>
    <ul class="saved panel" tabindex="-1">
      for entry in notebook.entries.reversed() { <Saved entry={entry}/> }
      if notebook.entries.is_empty() {
        <li class="none muted">"There are none yet. Plan a new experiment, or try an example."</li>
      }
    </ul>
    <h2>"Examples to play with"</h2>
    <div class="examples">
      for example in Example.all { <ExampleCard example={example}/> }
    </div>
    <MapKey/>
  </main>
}

action open_file(file: File) {
  queue if running

  text = await Files.read_text(file) else ""
  opened = export.from_file(text) else return toasts.show(
    "That file isn't an experiment from this page, or it has been damaged.",
    kind: :error,
  )

  screen.start(opened)
}

view Saved(entry: Entry) {
  live title = entry.experiment.title()
  live sheet = entry.experiment.sheet

  <li>
    <button class="plain open" aria-label="Open {@title}" on.click={screen.open(entry.id)}>
      <b>{@title}</b>
      <small class="muted">
        "{@sheet.factor_count} settings, {@sheet.observations().size} of {@sheet.runs.size} results in"
      </small>
    </button>
    <button
      class="ghost icon"
      aria-label="Delete {@title}"
      data-tip="Delete"
      on.click={delete(entry.id, @title)}
    >
      <Icon name={icons.trash_2}/>
    </button>
  </li>
}

action delete(id: Int, title: Text) {
  skip if running

  detail = "Its run sheet and results will be gone for good."
  if await dialog.confirm(
    "Delete {title}?",
    detail: detail,
    accept: "Delete",
    is_destructive: true,
  ) {
    notebook.remove(id)
  }
}

table lesson(example: Example) -> Str {
  :inkjet     => "Half of the results are in. Watch the pairs come apart as the rest arrive."
  :helicopter => "One pair of settings matters, but the sixteen flights can't say which."
  :cookies    => "One setting is taking the blame for a pair of others. A follow-up clears its name."
}

view ExampleCard(example: Example) {
  live plan = example.plan()
  live runs = in_batch(design.standard_order(@plan.settings.size, @plan.budget), 1)

  <article class="example panel">
    <h3>{example.label}</h3>
    <p class="muted">{lesson(example)}</p>
    <MixingMap
      caption="{@plan.settings.size} settings in {@runs.size} runs"
      runs={@runs}
      plan={@plan}
    />
    <button
      aria-label="Try {example.label}"
      on.click={screen.start(experiment.from_example(example))}
    >
      "Try it"
    </button>
  </article>
}
