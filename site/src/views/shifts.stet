// The shifts between batches, which are listed apart from the effects.
import ../rules/analysis { Analysis }
import ../rules/mixing
import ../rules/plan { Plan }
import ./figure { Figure }
import ./terms { BlendName, TermLetters }

// An effect in a shift's row may have no row of its own, so the headline alone could hide it.
pub view MixedWithShifts(analysis: Analysis, plan: Plan) {
  named = mixing.mixed_with_shifts(plan.settings.size, analysis.fit.blends)

  if not named.is_empty() {
    <p class="mixed-with-shifts">
      "The completed runs can't tell these from a shift between batches:"
      for term in named key term { " " <TermLetters term={term} plan={plan}/> }
    </p>
  }
}

pub view Shifts(analysis: Analysis, plan: Plan) {
  precision = analysis.precision()

  <section class="shifts" aria-labelledby="shifts-heading">
    <h3 id="shifts-heading">"Shifts from batch {analysis.first_batch()}"</h3>
    <ul>
      for shift in analysis.shifts key shift.blend.lead {
        <li class="shift">
          <BlendName blend={shift.blend} plan={plan}/>
          <Figure row={shift} precision={precision}/>
        </li>
      }
    </ul>
    <p class="footnote">
      "A shift is added to every result of its batch. The effects allow for it, and it uses up a run."
    </p>
  </section>
}
