// Dials for every setting, and the result that the completed runs predict there.
import ../rules/analysis { Analysis }
import ../rules/combination { FactorCount }
import ../rules/plan { Plan, with_unit }
import ../rules/prediction { Doubt, Prediction, Predictor }
import ./dials { Dial, Step }
import ./ranking { Ranking }
import ./terms { TermLetters, TermName }

// Until a dial is touched, `chosen` is none and the dials show the best untried combination.
pub view Predict(
  analysis: Analysis,
  plan: Plan,
  factor_count: FactorCount,
  edit chosen: List<Step>?,
) {
  live predictor = Predictor(factor_count, analysis)
  live lowest_first = @predictor.ranking(factor_count)
  live best_first = if plan.goal is :lowest { @lowest_first } else { @lowest_first.reversed() }
  live suggestion = @best_first.first_where(candidate => not candidate.is_tried) else @best_first[0]
  live asked = @chosen else dials.steps_for(@suggestion.combination, factor_count)
  live steps = dials.as_shown(@asked, plan.settings)
  live forecast = @predictor.at(dials.point_at(@steps))
  live is_tried =
    analysis.observations.any(seen => dials.steps_for(seen.combination, factor_count) == @steps)

  fn turn(factor: Size, step: Step) {
    var turned = @steps
    turned[factor] = step
    @chosen = turned
  }

  <div class="predict">
    <div class="dials">
      for factor, setting in plan.settings key factor {
        <Dial setting={setting} step={@steps[factor]} on.turn={turn(factor, value)}/>
      }
    </div>
    <div class="forecast">
      <p class="muted">
        "Predicted {plan.response} "
        if analysis.has_several_batches { "for batch {analysis.first_batch()} " }
        <span class="badge">{badge(@is_tried, @forecast.is_settled())}</span>
      </p>
      <output>{with_unit(analysis.precision().plain(@forecast.value), plan.unit)}</output>
      <Gauge forecast={@forecast} analysis={analysis}/>
      <Ranges forecast={@forecast} analysis={analysis}/>
    </div>
  </div>
  if not @forecast.is_settled() {
    <Doubts forecast={@forecast} analysis={analysis} plan={plan}/>
  }
  <Ranking
    candidates={@best_first}
    plan={plan}
    precision={analysis.precision()}
    on.pick={@chosen = dials.steps_for(value, factor_count)}
  />
  <p class="footnote">
    "Between a setting's low and high, the prediction follows a straight line. Two levels can't "
    "show a curve."
  </p>
}

// A combination that was only tried in a later batch may depend on what its shift is credited with.
table badge(is_tried: Bool, is_settled: Bool) -> Str {
  true  | true  => "Tried"
  true  | false => "Unsure"
  false | _     => "Untried"
}

// Places the prediction and its ranges among the results so far.
view Gauge(forecast: Prediction, analysis: Analysis) {
  live margin = forecast.margin else 0.0
  live from = min(analysis.lowest, forecast.least - @margin)
  live to = max(analysis.highest, forecast.most + @margin)

  fn place(value: F64) -> F64 {
    if @to == @from { 50.0 } else { 100.0 * (value - @from) / (@to - @from) }
  }

  <svg class="gauge" aria-hidden="true">
    <line class="axis" x2="100%" y1="30" y2="30"/>
    for at, seen in analysis.fit.leveled key at {
      <line class="seen" x1="{place(seen.value)}%" x2="{place(seen.value)}%" y1="25" y2="35"/>
    }
    <line
      class="noise"
      x1="{place(forecast.least - @margin)}%"
      x2="{place(forecast.most + @margin)}%"
      y1="12"
      y2="12"
    />
    <line class="doubt" x1="{place(forecast.least)}%" x2="{place(forecast.most)}%" y1="12" y2="12"/>
    <circle cx="{place(forecast.value)}%" cy="12" r="6"/>
  </svg>
}

view Ranges(forecast: Prediction, analysis: Analysis) {
  precision = analysis.precision()

  <ul class="ranges">
    if not forecast.doubts.is_empty() {
      <li>
        <i class="doubt"></i>
        "{precision.plain(forecast.least)} to {precision.plain(forecast.most)} if each mixed effect "
        "has one cause. Effects that cancel could put it outside this."
      </li>
    }
    if forecast.margin is some(margin) {
      <li><i class="noise"></i>"±{precision.plain(margin)} for noise, in a single new run"</li>
    } else {
      <li>"Noise isn't known yet, and could move this."</li>
    }
    <li>
      <i class="seen"></i>"Your results so far"
      if analysis.has_shifts() { ", each less its batch's shift" }
    </li>
  </ul>
}

view Doubts(forecast: Prediction, analysis: Analysis, plan: Plan) {
  largest = forecast.doubts.first_items(3)
  smaller = forecast.doubts[largest.size..]

  <div class="doubts">
    <h3>"This depends on effects that the completed runs can't tell apart"</h3>
    for at, doubt in largest key at {
      <Readings doubt={doubt} analysis={analysis} plan={plan}/>
    }
    if not smaller.is_empty() {
      <details>
        <summary>"{smaller.size} more with less at stake"</summary>
        for at, doubt in smaller key at {
          <Readings doubt={doubt} analysis={analysis} plan={plan}/>
        }
      </details>
    }
    if not forecast.assumed_absent.is_empty() {
      <p class="assumed">
        "It assumes that these have no effect:"
        for term in forecast.assumed_absent key term {
          " " <TermLetters term={term} plan={plan}/>
        }
      </p>
    }
  </div>
}

view Readings(doubt: Doubt, analysis: Analysis, plan: Plan) {
  <ul>
    for reading in doubt.readings key reading.term {
      <li>
        <b>{analysis.precision().plain(reading.value)}</b>
        " " <span class="muted">"if it's all"</span> " "
        <TermName term={reading.term} plan={plan}/>
      </li>
    }
  </ul>
}
