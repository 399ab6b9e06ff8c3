// What the results say, beside the run sheet.
import ../rules/analysis
import ../rules/experiment { Experiment }
import ./effects { Effects }

pub view Findings(experiment: Experiment) {
  live observations = experiment.sheet.observations()
  live analysis = analysis.analyze(experiment.sheet.factor_count, @observations)

  <section class="findings panel" aria-label="Findings">
    <div class="finding">
      if @analysis is some(found) {
        <Effects analysis={found} plan={experiment.plan}/>
      } else {
        <NoResults/>
      }
    </div>
  </section>
}

view NoResults() {
  <div class="lead no-results">
    <h2>"No results yet"</h2>
    <p class="muted">
      "Do the runs in the order of their numbers, and type each result as it comes. The order is "
      "shuffled, so that anything which drifts over the day is unlikely to pass for an effect."
    </p>
  </div>
}
