// The choice of how many runs to do and in how many batches, with what each would leave mixed.
import ../rules/combination { FactorCount, letter }
import ../rules/design { Budget }
import ../rules/mixing
import ../rules/plan { Plan }
import ../rules/splits { Split }
import ./mixing_map { MapKey, MixingMap }

pub view Budgets(plan: Plan, on.choose: Budget, on.split: Split) {
  live preview = previewed(plan)
  live factor_count: FactorCount = @preview.settings.size
  live chosen_budget = plan.budget
  live chosen_split = plan.split
  live runs = splits.preview(@factor_count, @chosen_budget, @chosen_split)

  <div class="choices" role="radiogroup" aria-label="Runs">
    for budget in Budget.all {
      <label class="choice">
        <input
          type="radio"
          name="budget"
          aria-label="{budget.runs} runs"
          checked={budget == plan.budget}
          disabled={not budget.is_enough_for(@factor_count)}
          on.change={on.choose(budget)}
        />
        <b>"{budget.runs} runs"</b>
        <small>{outlook(@factor_count, budget, @chosen_split)}</small>
      </label>
    }
  </div>
  <h3>"In how many batches?"</h3>
  <p class="muted">
    "A batch is done under the same conditions, such as in one day or from one lot. A shift between "
    "batches is allowed for."
  </p>
  <div class="choices" role="radiogroup" aria-label="Batches">
    for split in Split.all {
      name = split.batches.with_noun("batch", "batches")
      <label class="choice">
        <input
          type="radio"
          name="split"
          aria-label={name}
          checked={split == @chosen_split}
          disabled={split is not :one and not split.suits(@factor_count, @chosen_budget)}
          on.change={on.split(split)}
        />
        <b>{name}</b>
        <small>{split_outlook(@factor_count, @chosen_budget, split)}</small>
      </label>
    }
  </div>
  if @runs is some(runs) {
    batches = if @chosen_split is :one { "" } else { " and {@chosen_split.batches} batches" }
    <div class="preview">
      <MixingMap
        caption="{@factor_count} settings in {runs.size} runs{batches}"
        runs={runs}
        plan={@preview}
      />
      <MapKey/>
    </div>
  }
}

// Empty rows won't be laid out, so they only count until two others have been started.
fn previewed(plan: Plan) -> Plan {
  tidy = plan.tidied()
  var settings = if tidy.settings.size >= 2 { tidy.settings } else { plan.settings }
  for factor, edit setting in settings {
    if setting.name.is_blank() { setting.name = "Setting {letter(factor)}" }
  }

  Plan { ..plan, settings }
}

// A budget that can't be split as the plan asks is described as one batch.
fn outlook(factor_count: FactorCount, budget: Budget, split: Split) -> Text {
  runs = splits.preview(factor_count, budget, split)
    else splits.preview(factor_count, budget, :one)
    else return "Too few for {factor_count} settings"
  mixed = mixing.blends(factor_count, runs).filter(blend => blend.is_mixed())
  repeats = budget.runs >> factor_count
  if mixed.any(blend => blend.lead is :single(_)) { return "Settings are mixed with pairs" }
  if not mixed.is_empty() { return "Settings are clear, but some pairs are mixed" }
  match repeats {
    0 => "Nothing is mixed"
    1 => "Every combination once"
    2 => "Every combination twice"
    else => "Every combination {repeats} times"
  }
}

fn split_outlook(factor_count: FactorCount, budget: Budget, split: Split) -> Text {
  if split is :one { return "All under the same conditions" }
  runs = splits.preview(factor_count, budget, split) else return "Needs more runs"
  mixed = mixing.mixed_with_shifts(factor_count, mixing.blends(factor_count, runs)).size
  pairs = if mixed == 0 { "nothing" } else { mixed.with_noun("pair", "pairs") }
  "{budget.runs / split.batches} runs each, and {pairs} mixed with a shift"
}
