// The form for an experiment's plan, with a preview of what each budget would mix.
import icons { Icon }
import ../notebook
import ../rules/combination { letter, max_factors }
import ../rules/experiment
import ../rules/plan { Change, Goal, Place, Plan, Problem, Setting }
import ../screen { Draft }
import ./budgets { Budgets }
import ./relabel_question { RelabelQuestion }

pub view Planner(draft: Draft) {
  var plan = draft.plan
  var shows_problems = false
  var asked_about: List<Change> = []

  live problems = @plan.tidied().problems()
  live shown_problems = if @shows_problems { @problems } else { [] }
  live source = notebook.entries.first_where(entry => entry.id == draft.source)?.experiment
  live keeps_runs = @source?.fits(@plan) else false
  live is_example = @source?.example is not none
  live is_overtaken = @source is some(saved) and draft.original != saved.plan

  task remember {
    restart on @plan

    screen.keep_draft(Draft { ..draft, plan: @plan })
  }

  fn point_out_problems() {
    @shows_problems = true
    match @problems.first()?.place {
      some(:response) => Window.focus("response")
      some(:setting(id)) => Window.focus("setting-{id}")
      else => {}
    }
  }

  fn lay_out() {
    laid_out =
      experiment.lay_out(@plan, Random.below(1 << 32), example: @source?.example_for(@plan))
    screen.start(laid_out else return point_out_problems())
  }

  // Saving reads the newest results, so only a refusal shows whether there's anything to ask.
  fn reword(agreed: [Change]) {
    if not @problems.is_empty() { return point_out_problems() }
    edited = @plan
    notebook.open(draft.source else return)
    var is_saved = false
    notebook.change(it => is_saved = it.reword(edited, draft.original, agreed: agreed))
    if is_saved { return screen.drop_draft() }
    @asked_about = if @is_overtaken { [] } else { @source?.relabeling(edited) else [] }
  }

  <main class="planner">
    <h1>
      if @source is none { "Plan an experiment" } else { "Edit the plan" }
    </h1>
    if @is_example {
      <p class="alert warning">
        "This is an example. Changing the result or a setting lays out a new, blank experiment that "
        "isn't an example and can't be simulated. The example stays as it is."
      </p>
    }
    <form class="panel" on.submit={if @keeps_runs { reword([]) } else { lay_out() }}>
      <ResponseSection plan={edit @plan} problems={@shown_problems}/>
      <SettingsSection plan={edit @plan} problems={@shown_problems}/>
      <section>
        <h2>"How many runs can you afford?"</h2>
        <Budgets plan={@plan} on.choose={@plan.budget = value} on.split={@plan.split = value}/>
        <Complaint place={:budget} problems={@shown_problems}/>
        <Complaint place={:split} problems={@shown_problems}/>
      </section>
      <footer>
        if @keeps_runs and @is_overtaken {
          <p class="danger" role="alert">
            "Another tab has changed this plan, and saving would erase that. Cancel, and edit it again."
          </p>
        } else if @source is not none {
          <p class="footnote">{consequence(@keeps_runs, @is_example)}</p>
        }
        <button type="button" class="ghost" on.click={screen.drop_draft()}>"Cancel"</button>
        if @keeps_runs {
          <button type="button" on.click={lay_out()}>"Lay out a new sheet"</button>
          <button class="primary" disabled={@is_overtaken}>"Save, keeping the runs"</button>
        } else {
          <button class="primary">"Lay out the run sheet"</button>
        }
      </footer>
    </form>
    if not @asked_about.is_empty() {
      <RelabelQuestion
        changes={@asked_about}
        on.keep={reword(copy @asked_about)}
        on.lay_out={lay_out()}
        on.back={@asked_about = []}
      />
    }
  </main>
}

table consequence(keeps_runs: Bool, is_example: Bool) -> Str {
  true  | false => "Saving relabels the runs and keeps their results. To test other values, lay out a new sheet."
  false | false => "These settings, runs or batches need another sheet, so this makes a new experiment and keeps the old one."
  true  | true  => "Saving keeps the example's runs and their results."
  false | true  => "This makes a new, blank experiment, and keeps the example as it is."
}

view ResponseSection(edit plan: Plan, problems: [Problem]) {
  <section>
    <h2>"What will you measure?"</h2>
    <div class="response">
      <label>
        "Result"
        <input id="response" placeholder="Droplet speed" autofocus value={edit @plan.response}/>
      </label>
      <label>"Unit" <input placeholder="m/s" value={edit @plan.unit}/></label>
      <label>
        "Aim"
        <select value={edit @plan.goal}>
          for goal in Goal.all { <option value={goal.name}>{goal.label}</option> }
        </select>
      </label>
      <label>"Title" <input placeholder="Optional" value={edit @plan.title}/></label>
    </div>
    <Complaint place={:response} problems={problems}/>
  </section>
}

view SettingsSection(edit plan: Plan, problems: [Problem]) {
  <section>
    <h2>"Which settings will you vary?"</h2>
    <p class="muted">
      "Give each a low and a high value, as far apart as is safe. Words work too, such as matte "
      "and glossy."
    </p>
    <div class="settings" tabindex="-1">
      <div class="setting captions" aria-hidden="true">
        <span></span><span>"Name"</span><span>"Low"</span><span>"High"</span><span>"Unit"</span>
      </div>
      for factor, setting in @plan.settings key setting.id {
        <SettingFields
          factor={factor}
          setting={edit @plan.settings[factor]}
          can_remove={@plan.settings.size > 2}
          on.remove={@plan.settings.retain(other => other.id != setting.id)}
        />
        <Complaint place={:setting(setting.id)} problems={problems}/>
      }
    </div>
    <Complaint place={:settings} problems={problems}/>
    <button
      type="button"
      class="ghost add"
      disabled={@plan.settings.size >= max_factors}
      on.click={@plan.add_setting()}
    >
      <Icon name={icons.plus}/>"Add a setting"
    </button>
  </section>
}

view SettingFields(factor: Size, edit setting: Setting, can_remove: Bool, on.remove) {
  live label = "setting {letter(factor)}"
  live is_first = factor == 0

  <div class="setting">
    <span class="letters">{letter(factor)}</span>
    <input
      id="setting-{@setting.id}"
      aria-label="Name of {@label}"
      placeholder={if @is_first { "Voltage" } else { "" }}
      value={edit @setting.name}
    />
    <input
      class="low"
      aria-label="Low value of {@label}"
      placeholder={if @is_first { "22" } else { "" }}
      value={edit @setting.low}
    />
    <input
      class="high"
      aria-label="High value of {@label}"
      placeholder={if @is_first { "30" } else { "" }}
      value={edit @setting.high}
    />
    <input
      aria-label="Unit of {@label}"
      placeholder={if @is_first { "V" } else { "" }}
      value={edit @setting.unit}
    />
    <button
      type="button"
      class="ghost icon"
      aria-label="Remove {@label}"
      disabled={not can_remove}
      on.click={on.remove()}
    >
      <Icon name={icons.x}/>
    </button>
  </div>
}

view Complaint(place: Place, problems: [Problem]) {
  problem = problems.first_where(it => it.place == place) else return

  <p class="complaint danger" role="alert">{problem.message}</p>
}
