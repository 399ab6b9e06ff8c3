// Shows what's mixed, and offers runs that would separate it.
import fields
import extra/data_table
import widgets/toasts
import ../notebook
import ../rules/analysis { Analysis }
import ../rules/combination { Combination }
import ../rules/experiment { Experiment }
import ../rules/follow_up { Approach, NoiseNeed, Proposal }
import ../rules/plan { Plan }
import ../rules/sheet { trials }
import ../rules/term { Term }
import ./levels { Level, Levels, factor_of, level_columns }
import ./mixing_map { MapKey, MixingMap }
import ./terms { TermLetters }

pub view FollowUp(experiment: Experiment, analysis: Analysis?) {
  var picked: Approach? = none

  live sheet = experiment.sheet
  live completed = trials(@sheet.observations())
  live planned = follow_up.planned_runs(@sheet, [])
  live to_do = @planned.size - @completed.size
  live mixed = follow_up.mixed_after(@sheet, [])
  live ended_inconclusive = @to_do == 0 and (analysis?.is_inconclusive() else false)
  live noise_need = follow_up.noise_need(@sheet, @ended_inconclusive)
  live proposals = follow_up.proposals(@sheet, standouts(analysis), @noise_need)
  live proposal = @proposals.first_where(offer => offer.approach == @picked) else @proposals.first()

  <div class="lead">
    <h2>{headline(@mixed.size, @to_do)}</h2>
    <p class="muted">{advice(@mixed, @noise_need, @proposals, @to_do)}</p>
  </div>
  if not @proposals.is_empty() {
    <div class="choices" role="radiogroup" aria-label="Follow-up runs">
      for offer in @proposals key offer.approach {
        <label class="choice">
          <input
            type="radio"
            name="proposal"
            checked={offer.approach == @proposal?.approach}
            on.change={@picked = offer.approach}
          />
          <b>"{offer.runs.size} more runs"</b> " "
          <small>{description(offer.approach, experiment.plan)}</small>
        </label>
      }
    </div>
  }
  <div class="maps" class.roomy={@sheet.factor_count <= 5}>
    if not @completed.is_empty() {
      <MixingMap caption="Now" runs={@completed} plan={experiment.plan}/>
    }
    if @to_do > 0 {
      <MixingMap caption="When the sheet is done" runs={@planned} plan={experiment.plan}/>
    }
    if @proposal is some(offer) {
      <MixingMap
        caption="With {offer.runs.size} more runs"
        runs={follow_up.planned_runs(@sheet, offer.runs)}
        plan={experiment.plan}
      />
    }
  </div>
  <MapKey/>
  if @proposal is some(offer) { <Offer offer={offer} plan={experiment.plan}/> }
  if @sheet.can_remove_round() {
    <button class="ghost remove" on.click={notebook.change(it => it.remove_round())}>
      "Remove the last follow-up runs"
    </button>
  }
}

fn standouts(analysis: Analysis?) -> List<Term> {
  effects = analysis?.standing_out() else []
  effects.flat_map(effect => effect.blend.parts.map(part => part.term))
}

fn headline(mixed: Int, to_do: Int) -> Text {
  effects = mixed.with_noun("effect", "effects")
  match (mixed, to_do) {
    (0, 0) => "Every effect is measured on its own"
    (0, _) => "Finishing the sheet will leave nothing mixed"
    (_, 0) => "The sheet leaves {effects} mixed"
    else => "The finished sheet will leave {effects} mixed"
  }
}

table lack(need: NoiseNeed) -> Str {
  :no_spare_run => "No run is spare"
  :inconclusive => "These runs can't tell effects from noise"
}

fn advice(mixed: [Term], noise_need: NoiseNeed?, proposals: [Proposal], to_do: Int) -> Text {
  if mixed.is_empty() and noise_need is some(reason) {
    need = "{lack(reason)}, though, so more would be needed to measure noise directly."
    if not proposals.is_empty() { return need }
    return "{need} If a run that you left out can be done again, put it back."
  }

  if mixed.is_empty() and to_do == 0 { return "No follow-up runs are needed." }
  if mixed.is_empty() {
    return "There's no need to add to the {to_do.with_noun("run", "runs")} still to do."
  }

  if proposals.is_empty() {
    return "No balanced set of runs was found that separates them without a combination that you left out."
  }

  "More runs can separate them. Each choice keeps every setting high and low equally often."
}

fn description(approach: Approach, plan: Plan) -> Text {
  match approach {
    :standouts => "Separates the effects that stand out"
    :everything => "Separates every effect"
    :fold_one(factor) => "The first sheet again, with {plan.settings[factor].name} reversed"
    :fold_all => "The first sheet again, with every setting reversed"
    :repeat => "The first sheet again, unchanged"
  }
}

// The pause keeps a double click from also adding whichever proposal takes this one's place.
action add_runs(runs: List<Combination>) {
  skip if running

  seed = Random.below(1 << 32)
  notebook.change(it => it.add_round(runs, seed))
  toasts.show(
    "Added {runs.size} runs to the end of the sheet, in a shuffled order.",
    kind: :success,
  )
  await sleep(600ms)
}

data Row { at: Int, levels: Levels }
Row is fields.Fields

view Offer(offer: Proposal, plan: Plan) {
  live rows = List.filled_by(offer.runs.size, at => Row { at, levels: Levels.of(offer.runs[at]) })
  live table = data_table.table(
    @rows,
    row => "{row.at}",
    level_columns(plan.settings, sortable: false),
    levels.one_page,
  )

  <div class="offer">
    <p class="freed">
      if offer.freed.is_empty() { "Measures noise" } else { "Separates" }
      for term in offer.freed key term { " " <TermLetters term={term} plan={plan}/> }
    </p>
    <button class="primary" on.click={add_runs(offer.runs)}>
      "Add {offer.runs.size} runs to the sheet"
    </button>
  </div>
  <data_table.Table table={@table} label="Proposed runs" cards={false} class="runs proposed">
    view cell(row, field) {
      factor = factor_of(field) else return
      <Level setting={plan.settings[factor]} is_high={offer.runs[row.at].is_high(factor)}/>
    }
  </data_table.Table>
  <p class="footnote">"These runs would be a new batch, and its shift is allowed for."</p>
}
