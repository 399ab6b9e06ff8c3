// The shifts between batches, which are listed apart from the effects.
import ../rules/analysis { Analysis }
import ../rules/plan { Plan }
import ../rules/term { all_terms }
import ./terms { BlendName, TermLetters }

// An effect in a shift's row may have no row of its own, so the headline alone could hide it.
pub view MixedWithShifts(analysis: Analysis, plan: Plan) {
  named = all_terms(plan.settings.size)
    .filter(term => { analysis.shifts.any(shift => shift.blend.has(term)) })

  if not named.is_empty() {
    <p class="mixed-with-shifts">
      "The completed runs can't tell these from a shift between batches:"
      for term in named key term { " " <TermLetters term={term} plan={plan}/> }
    </p>
  }
}

pub view Shifts(analysis: Analysis, plan: Plan) {
  precision = analysis.precision()

  <section class="shifts" aria-labelledby="shifts-heading">
    <h3 id="shifts-heading">"Shifts from batch {analysis.first_batch()}"</h3>
    <ul>
      for shift in analysis.shifts key shift.blend.lead {
        <li class="shift">
          <BlendName blend={shift.blend} plan={plan}/>
          <span class="figure">
            <b>{precision.signed(shift.size)}</b>
            if shift.margin is some(margin) { " " <small>"±{precision.plain(margin)}"</small> }
          </span>
        </li>
      }
    </ul>
    <p class="footnote">
      "A shift is added to every result of its batch. The effects allow for it, and it uses up a run."
    </p>
  </section>
}
