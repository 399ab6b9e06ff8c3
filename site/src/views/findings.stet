// What the results say, beside the run sheet.
import widgets/tabs
import ../rules/analysis
import ../rules/experiment { Experiment }
import ./dials { Step }
import ./effects { Effects }
import ./follow_up { FollowUp }
import ./predict { Predict }

table Tab   | label: Str {
  effects   | "Effects"
  predict   | "Predict"
  follow_up | "Follow up"
}

pub view Findings(experiment: Experiment) {
  var tab = Tab.effects
  var dial_steps: List<Step>? = none

  live plan = experiment.plan
  live factor_count = experiment.sheet.factor_count
  live results = experiment.sheet.results()
  live analysis = analysis.analyze(@results)

  <section class="findings panel" aria-label="Findings">
    <tabs.Tabs
      id="findings"
      aria-label="Findings"
      items={Tab.all}
      selected={@tab}
      on.select={@tab = value}
    >
      view label(item) { {item.label} }
    </tabs.Tabs>
    <tabs.Panel id="findings" class="finding">
      match (@tab, @analysis) {
        (:follow_up, _) => <FollowUp experiment={experiment} analysis={@analysis}/>
        (_, none) => <NoResults/>
        (:effects, some(found)) => <Effects
          analysis={found}
          plan={@plan}
          on.follow_up={@tab = :follow_up}
        />
        (:predict, some(found)) => <Predict
          analysis={found}
          plan={@plan}
          factor_count={@factor_count}
          chosen={edit @dial_steps}
        />
      }
    </tabs.Panel>
  </section>
}

view NoResults() {
  <div class="lead no-results">
    <h2>"No results yet"</h2>
    <p class="muted">
      "Do the runs in the order of their numbers, and type each result as it comes. The order is "
      "shuffled, so that anything which drifts over the day is unlikely to pass for an effect."
    </p>
  </div>
}
