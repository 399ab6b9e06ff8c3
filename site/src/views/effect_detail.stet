// Says in words what one effect means, and plots the results behind it.
import ../rules/analysis { Analysis, Effect }
import ../rules/mixing { Blend, Part, are_twins }
import ../rules/plan { Plan, with_unit }
import ../rules/sheet { trials }
import ./plot { Plot }
import ./terms { most_named_parts }

pub view EffectDetail(effect: Effect, analysis: Analysis, plan: Plan, on.separate) {
  <div class="detail">
    <p class="meaning">
      {meaning(effect, analysis, plan)}
      if effect.verdict() is :within_noise { " Noise alone could have done that." }
      if effect.blend.is_mixed() {
        " " <button class="link" on.click={on.separate()}>"What would separate them?"</button>
      }
    </p>
    <div class="plots">
      for part in plotted_parts(effect.blend, analysis) key part.term {
        <Plot term={part.term} analysis={analysis} plan={plan}/>
      }
    </div>
    <p class="footnote">
      "Each dot is a result"
      if analysis.has_shifts() { " less its batch's shift" }
      ", and each line joins their plain averages."
    </p>
  </div>
}

// A long blend would take dozens of plots, so it gets only those of its lead's twins.
fn plotted_parts(blend: Blend, analysis: Analysis) -> List<Part> {
  if blend.parts.size <= most_named_parts { return blend.parts }
  runs = trials(analysis.observations)
  blend.parts.filter(part => are_twins(blend.lead, part.term, runs))
}

fn meaning(effect: Effect, analysis: Analysis, plan: Plan) -> Text {
  amount = size_text(effect.size, analysis, plan)
  if effect.blend.is_mixed() {
    signed = with_unit(analysis.precision().signed(effect.size), plan.unit)
    return "These add up to {signed}. The completed runs can't say how much is due to each."
  }

  match effect.blend.lead {
    :single(factor) => {
      setting = plan.settings[factor]
      verb = if effect.size < 0.0 { "lowers" } else { "raises" }
      change = "from {setting.low} to {setting.level_with_unit(true)}"
      "Changing {setting.name} {change} {verb} {plan.response} by {amount}, on average."
    }
    :pair(first, second) => {
      // A pair's effect is half the difference between the two slopes.
      gap = size_text(2.0 * effect.size, analysis, plan)
      side = if effect.size < 0.0 { "lower" } else { "higher" }
      other = plan.settings[second]
      levels = "{other.name} is {other.level_with_unit(true)} than when it's {other.level_with_unit(false)}"
      "The effect of {plan.settings[first].name} is {gap} {side} when {levels}."
    }
    :average | :shift(_) => panic("the average and the shifts aren't listed as effects")
  }
}

fn size_text(size: F64, analysis: Analysis, plan: Plan) -> Text {
  with_unit(analysis.precision().plain(size.abs()), plan.unit)
}
