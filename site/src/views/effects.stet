// The effects, from the largest down, each drawn against the reach of noise.
import icons { Icon }
import ../rules/analysis { Analysis, Effect }
import ../rules/plan { Plan, heading, with_unit }
import ../rules/term { Term }
import ./effect_detail { EffectDetail }
import ./figure { Figure }
import ./shifts { MixedWithShifts, Shifts }
import ./terms { BlendName }

pub view Effects(analysis: Analysis, plan: Plan, on.follow_up) {
  var opened = first_puzzle(analysis)

  live average = analysis.fit.blends[0]
  live full_scale =
    analysis.effects.map(effect => max(effect.size.abs(), effect.margin else 0.0)).max() else 0.0

  <div class="lead">
    <h2>{analysis.headline()}</h2>
    if analysis.is_inconclusive() {
      <p>
        "Either no effect is large, or most of them are. "
        <button class="link" on.click={on.follow_up()}>"See Follow up"</button>
      </p>
    }
    <MixedWithShifts analysis={analysis} plan={plan}/>
    <p class="noise muted">{noise_sentence(analysis, plan)}</p>
  </div>
  <ol class="effects">
    for effect in analysis.effects key effect.blend.lead {
      is_open = @opened == effect.blend.lead
      <li
        data-verdict={effect.verdict()}
        class.mixed={effect.blend.is_mixed()}
        class.open={is_open}
      >
        <button
          class="effect plain"
          aria-expanded={is_open}
          on.click={@opened = if is_open { none } else { effect.blend.lead }}
        >
          <BlendName blend={effect.blend} plan={plan}/>
          <Bar effect={effect} full_scale={@full_scale}/>
          <Figure row={effect} precision={analysis.precision()}/>
          <Icon name={icons.chevron_down}/>
        </button>
        if is_open {
          <EffectDetail
            effect={effect}
            analysis={analysis}
            plan={plan}
            on.separate={on.follow_up()}
          />
        }
      </li>
    }
  </ol>
  if analysis.has_shifts() { <Shifts analysis={analysis} plan={plan}/> }
  if @average.is_mixed() {
    results = if analysis.has_shifts() { "batch {analysis.first_batch()}" } else { "the results" }
    <div class="average">
      <p class="muted">"So far, these can't be told from the overall level of {results}:"</p>
      <BlendName blend={@average} plan={plan}/>
    </div>
  }
  if not analysis.effects.is_empty() { <Legend plan={plan}/> }
}

// A mixed effect that stands out is what most needs explaining, so it starts open.
fn first_puzzle(analysis: Analysis) -> Term? {
  analysis.standing_out().first_where(effect => effect.blend.is_mixed())?.blend.lead
}

fn noise_sentence(analysis: Analysis, plan: Plan) -> Text {
  match analysis.noise {
    :too_few_runs if analysis.has_several_batches =>
      "Noise can be judged once seven effects have a figure, or there's a run to spare."
    :too_few_runs => "Noise can be judged once there are eight results, or a run to spare."
    :exact_fit => "The results fit too exactly to show any noise. More digits would help."
    :known(noise) => {
      size = with_unit(analysis.precision().plain(noise.deviation), plan.unit)
      source = match noise.source {
        :spare_runs(count) => count.with_noun("spare run", "spare runs")
        :small_effects => "the smaller effects, which overstates it if most effects are real"
      }

      "Noise is about {size} a run. That's judged from {source}."
    }
  }
}

// Zero is in the middle, and `full_scale` reaches either end.
view Bar(effect: Effect, full_scale: F64) {
  fn percent(size: F64) -> F64 {
    if full_scale == 0.0 { 0.0 } else { 50.0 * size / full_scale }
  }

  <svg class="bar" aria-hidden="true">
    if effect.margin is some(margin) {
      <rect
        class="band"
        x="{50.0 - percent(margin)}%"
        width="{percent(2.0 * margin)}%"
        height="100%"
      />
    }
    <rect
      class="size"
      x="{50.0 + percent(min(effect.size, 0.0))}%"
      width="{percent(effect.size.abs())}%"
      y="22%"
      height="56%"
      rx="2"
    />
    <line x1="50%" x2="50%" y2="100%"/>
  </svg>
}

view Legend(plan: Plan) {
  <ul class="legend">
    <li><i class="key clear"></i>"Stands out"</li>
    <li>
      <i class="key mixed"></i>
      "Stands out, but is a sum of effects that these runs can't tell apart"
    </li>
    <li><i class="key band"></i>"Where noise alone lands, 19 times in 20"</li>
  </ul>
  <p class="footnote">
    "An effect is the change in {heading(plan.response, plan.unit)} from a setting's low to its "
    "high. A pair's is what the two do together beyond that. Effects of three or more settings at "
    "once are taken to be zero."
  </p>
}
