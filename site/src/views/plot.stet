// Plots the results against one setting, or against one setting at each level of another.
import ../rules/analysis { Analysis }
import ../rules/averages { Cell }
import ../rules/combination { Factor }
import ../rules/naming
import ../rules/plan { Plan }
import ../rules/term { Term }
import ./terms { TermName }

// The plotting area, in the units of the view box.
const top = 10.0
const bottom = 110.0
const low_x = 80.0
const high_x = 190.0

pub view Plot(term: Term, analysis: Analysis, plan: Plan) {
  across = term.factors().first() else return
  setting = plan.settings[across]

  <figure class="plot">
    <figcaption><TermName term={term} plan={plan}/></figcaption>
    <svg
      viewBox="0 0 240 132"
      role="img"
      aria-label="{plan.response} against {naming.full(term, plan)}"
    >
      <Gridline value={analysis.highest} analysis={analysis}/>
      <Gridline value={analysis.lowest} analysis={analysis}/>
      if term is :pair(_, other) {
        <Series across={across} given={(other, false)} analysis={analysis}/>
        <Series across={across} given={(other, true)} analysis={analysis}/>
      } else {
        <Series across={across} given={none} analysis={analysis}/>
      }
      <text class="tick" x={low_x} y="128">{setting.level_with_unit(false)}</text>
      <text class="tick" x={high_x} y="128">{setting.level_with_unit(true)}</text>
    </svg>
    if term is :pair(_, other) {
      split = plan.settings[other]
      <p class="keys">
        "{split.name}: " <span class="low">{split.level_with_unit(false)}</span> " "
        <span class="high">{split.level_with_unit(true)}</span>
      </p>
    }
  </figure>
}

fn height_of(value: F64, analysis: Analysis) -> F64 {
  spread = analysis.highest - analysis.lowest
  share = if spread == 0.0 { 0.5 } else { (value - analysis.lowest) / spread }
  (bottom - share * (bottom - top)).round_to(1)
}

view Gridline(value: F64, analysis: Analysis) {
  y = height_of(value, analysis)

  <line class="grid" x1="54" x2="216" y1={y} y2={y}/>
  <text class="scale" x="49" y={y + 3.5}>{analysis.precision().plain(value)}</text>
}

// One line, for the runs in which another factor is at the `given` level.
view Series(across: Factor, given: (Factor, Bool)?, analysis: Analysis) {
  fn cell_at(is_high: Bool) -> Cell {
    var levels: List<(Factor, Bool)> = [(across, is_high)]
    if given is some(level) { levels.push(level) }
    averages.cell(analysis.fit.leveled, levels)
  }

  live low = cell_at(false)
  live high = cell_at(true)

  <g class="series" class.low={given is some((_, false))} class.high={given is some((_, true))}>
    if @low.average is some(from) and @high.average is some(to) {
      <line x1={low_x} y1={height_of(from, analysis)} x2={high_x} y2={height_of(to, analysis)}/>
    }
    <Dots cell={@low} x={low_x} analysis={analysis}/>
    <Dots cell={@high} x={high_x} analysis={analysis}/>
  </g>
}

view Dots(cell: Cell, x: F64, analysis: Analysis) {
  for at, value in cell.values key at {
    // They're spread sideways, so that equal results don't hide each other.
    offset = 20.0 * ((F64(at) + 0.5) / F64(cell.values.size) - 0.5)
    <circle cx={x + offset} cy={height_of(value, analysis)} r="3"/>
  }
}
