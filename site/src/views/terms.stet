// The ways that an effect, or a blend of them, is named on the page.
import ../rules/mixing { Blend }
import ../rules/naming
import ../rules/numbers { weight_text }
import ../rules/plan { Plan }
import ../rules/term { Term }

// A blend with more parts than this gives only the letters of the others.
pub const most_named_parts = 4

pub view TermName(term: Term, plan: Plan) {
  <span class="term">
    if term.is_effect() { <span class="letters">{naming.short(term)}</span> " " }
    <span>{naming.full(term, plan)}</span>
  </span>
}

pub view TermLetters(term: Term, plan: Plan) {
  <span class="letters" data-tip={naming.full(term, plan)}>{naming.short(term)}</span>
}

// Every part is always drawn, so an effect never appears without those that it's mixed with.
pub view BlendName(blend: Blend, plan: Plan) {
  live is_brief = blend.parts.size > most_named_parts

  <span class="blend" class.mixed={blend.is_mixed()}>
    for at, part in blend.parts key at {
      <span class="part" class.brief={@is_brief and at > 0}>
        if at > 0 {
          " " <span class="weight">{weight_text(part.weight)}</span> " "
        }
        if @is_brief and at > 0 {
          <TermLetters term={part.term} plan={plan}/>
        } else {
          <TermName term={part.term} plan={plan}/>
        }
      </span>
    }
  </span>
}
