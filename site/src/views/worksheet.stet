// The screen for one experiment: its run sheet, and beside that what the results say.
import browser
import icons { Icon }
import widgets/menus
import ../notebook
import ../rules/experiment { Experiment }
import ../rules/export
import ../rules/report
import ../screen
import ./findings { Findings }
import ./run_sheet { RunSheet }

pub view Worksheet(experiment: Experiment) {
  <main class="worksheet" class.many-settings={experiment.sheet.factor_count > 5}>
    <header>
      <hgroup>
        <h1>{experiment.title()}</h1>
        <p>
          "How {experiment.plan.settings.size} settings affect " <b>{experiment.plan.response}</b>
          if experiment.example is not none {
            ". This is an example, so type in results or simulate them."
          }
        </p>
      </hgroup>
      <div class="row tools">
        <UndoButtons/>
        <button class="ghost" on.click={screen.edit_plan()}>
          <Icon name={icons.pencil}/>"Edit plan"
        </button>
        <ExportMenu experiment={experiment}/>
      </div>
    </header>
    <section class="sheet panel" aria-labelledby="sheet-heading">
      <Progress experiment={experiment}/>
      <RunSheet experiment={experiment}/>
    </section>
    <Findings experiment={experiment}/>
  </main>
}

view UndoButtons() {
  <button
    class="ghost icon"
    aria-label="Undo"
    data-tip="Undo"
    disabled={not notebook.can_undo}
    on.click={notebook.undo()}
  >
    <Icon name={icons.undo_2}/>
  </button>
  <button
    class="ghost icon"
    aria-label="Redo"
    data-tip="Redo"
    disabled={not notebook.can_redo}
    on.click={notebook.redo()}
  >
    <Icon name={icons.redo_2}/>
  </button>
}

view ExportMenu(experiment: Experiment) {
  // The byte order mark makes Excel read units such as µm as UTF-8.
  fn download_csv(text: Str, name: Str) { Files.download(File(["\u{feff}{text}"], "{name}.csv")) }

  fn download_effects() {
    download_csv(report.effects_csv(experiment) else return, "{experiment.title()} effects")
  }

  fn download_file() {
    Files.download(File([export.to_file(experiment)], "{experiment.title()}.json"))
  }

  <menus.Menu class="ghost">
    view label() { <Icon name={icons.download}/>"Export" }
    <menus.MenuItem on.click={Window.print()}>"Print the run sheet"</menus.MenuItem>
    <menus.MenuItem on.click={download_csv(export.runs_csv(experiment), experiment.title())}>
      "Download for a spreadsheet"
    </menus.MenuItem>
    <menus.MenuItem
      disabled={experiment.sheet.observations().is_empty()}
      on.click={download_effects()}
    >
      "Download the effects"
    </menus.MenuItem>
    <menus.MenuItem on.click={download_file()}>"Download to open again"</menus.MenuItem>
  </menus.Menu>
}

view Progress(experiment: Experiment) {
  live statuses = experiment.sheet.runs.map(run => run.status())
  live measured = @statuses.count(status => status is :measured(_))
  live left_out = @statuses.count(status => status is :left_out)
  live unreadable = @statuses.count(status => status is :unreadable)

  <header>
    <div>
      <h2 id="sheet-heading">"Run sheet"</h2>
      <p class="progress muted">
        "{@measured} of {@statuses.size} results in"
        if @left_out > 0 { ", {@left_out} left out" }
        if @unreadable > 0 { <span class="danger">", {@unreadable} unreadable"</span> }
      </p>
    </div>
    if experiment.example is not none {
      <button
        class="simulate"
        data-tip="A made-up process stands in for the lab"
        disabled={not @statuses.has(:waiting)}
        on.click={notebook.change(it => it.simulate_next())}
      >
        <Icon name={icons.flask_conical}/>"Simulate next run"
      </button>
    }
  </header>
}
