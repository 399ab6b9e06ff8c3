// The choice of how many runs to do, with what each would leave mixed.
import ../rules/combination { FactorCount, in_batch, letter }
import ../rules/design { Budget }
import ../rules/mixing
import ../rules/plan { Plan }
import ./mixing_map { MapKey, MixingMap }

pub view Budgets(plan: Plan, on.choose: Budget) {
  live preview = previewed(plan)
  live factor_count: FactorCount = @preview.settings.size

  <div class="choices" role="radiogroup" aria-label="Runs">
    for budget in Budget.all {
      <label class="choice">
        <input
          type="radio"
          name="budget"
          aria-label="{budget.runs} runs"
          checked={budget == plan.budget}
          disabled={not budget.is_enough_for(@factor_count)}
          on.change={on.choose(budget)}
        />
        <b>"{budget.runs} runs"</b>
        <small>{outlook(@factor_count, budget)}</small>
      </label>
    }
  </div>
  if plan.budget.is_enough_for(@factor_count) {
    <div class="preview">
      <MixingMap
        caption="{@factor_count} settings in {plan.budget.runs} runs"
        runs={in_batch(design.standard_order(@factor_count, plan.budget), 1)}
        plan={@preview}
      />
      <MapKey/>
    </div>
  }
}

// Empty rows won't be laid out, so they only count until two others have been started.
fn previewed(plan: Plan) -> Plan {
  tidy = plan.tidied()
  var settings = if tidy.settings.size >= 2 { tidy.settings } else { plan.settings }
  for factor, edit setting in settings {
    if setting.name.is_blank() { setting.name = "Setting {letter(factor)}" }
  }

  Plan { ..plan, settings }
}

fn outlook(factor_count: FactorCount, budget: Budget) -> Text {
  if not budget.is_enough_for(factor_count) { return "Too few for {factor_count} settings" }
  mixed = mixing.blends(factor_count, in_batch(design.standard_order(factor_count, budget), 1))
    .filter(blend => blend.is_mixed())
  repeats = budget.runs >> factor_count
  if mixed.any(blend => blend.lead is :single(_)) { return "Settings are mixed with pairs" }
  if not mixed.is_empty() { return "Settings are clear, but some pairs are mixed" }
  match repeats {
    0 => "Nothing is mixed"
    1 => "Every combination once"
    2 => "Every combination twice"
    else => "Every combination {repeats} times"
  }
}
