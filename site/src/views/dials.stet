// A control for choosing a setting's value, from its low to its high.
import ../rules/combination { Combination, FactorCount }
import ../rules/numbers
import ../rules/plan { Setting, with_unit }

const last_step = 20

pub type Step = Int where 0 <= it <= last_step

fn end_step(is_high: Bool) -> Step {
  if is_high { last_step } else { 0 }
}

pub fn steps_for(combination: Combination, factor_count: FactorCount) -> List<Step> {
  List.filled_by(factor_count, factor => end_step(combination.is_high(factor)))
}

// A setting whose levels are words has nothing between them, though it may have had when its dial
// was turned.
pub fn as_shown(steps: [Step], settings: [Setting]) -> List<Step> {
  List.filled_by(steps.size, factor => {
    if settings[factor].range() is none { end_step(steps[factor] > 0) } else { steps[factor] }
  })
}

// Low is -1, and high is 1.
pub fn point_at(steps: [Step]) -> List<F64> {
  steps.map(step => F64(2 * step - last_step) / F64(last_step))
}

fn value_at(setting: Setting, step: Step) -> Text {
  if setting.range() is some((low, high)) and 0 < step < last_step {
    stride = (high - low) / F64(last_step)
    return with_unit(numbers.precision_for(stride).short(low + F64(step) * stride), setting.unit)
  }

  setting.level_with_unit(step > 0)
}

pub view Dial(setting: Setting, step: Step, on.turn: Step) {
  <div class="dial">
    <span class="name">{setting.name}</span>
    if setting.range() is not none {
      <b>{value_at(setting, step)}</b>
      <input
        type="range"
        aria-label={setting.name}
        aria-valuetext={value_at(setting, step)}
        min="0"
        max={last_step}
        value={step}
        on.input={on.turn(value)}
      />
    } else {
      <div class="segmented" role="group" aria-label={setting.name}>
        for is_high in [false, true] {
          <button
            class="small"
            aria-pressed={is_high == (step > 0)}
            on.click={on.turn(end_step(is_high))}
          >
            {setting.level_with_unit(is_high)}
          </button>
        }
      </div>
    }
  </div>
}
