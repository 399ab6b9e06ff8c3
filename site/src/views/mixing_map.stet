// A triangle with each setting and each pair, in which those that are mixed share a color.
import ../rules/combination { FactorCount, Trial }
import ../rules/mixing
import ../rules/naming
import ../rules/plan { Plan }
import ../rules/term { Term, all_terms, terms_for }

pub view MixingMap(caption: Str, runs: [Trial], plan: Plan) {
  live groups = groups_in(plan.settings.size, runs)

  // A shift has no square, so these would otherwise seem to be mixed with nothing but each other.
  live with_shifts = all_terms(plan.settings.size)
    .filter(term => term.is_effect() and @groups.any(it => it.has(term) and has_shift(it)))

  <figure class="map">
    <figcaption>{caption}</figcaption>
    for last in 0..plan.settings.size {
      <div class="cells">
        for first in 0..last {
          <Cell term={:pair(first, last)} groups={@groups} plan={plan}/>
        }
        <Cell term={:single(last)} groups={@groups} plan={plan}/>
      </div>
    }
    if not @with_shifts.is_empty() {
      <p class="with-shifts">"Mixed with a shift: {listed(@with_shifts)}"</p>
    }
  </figure>
}

// With no runs at all, nothing can be told from anything else.
fn groups_in(factor_count: FactorCount, runs: [Trial]) -> List<List<Term>> {
  terms = terms_for(factor_count, runs)
  if runs.is_empty() { [terms] } else { mixing.tangles(mixing.blends(factor_count, runs), terms) }
}

fn has_shift(group: [Term]) -> Bool { group.any(term => term is :shift(_)) }

fn listed(terms: [Term]) -> Text { terms.map(naming.short).join(", ") }

// Beside a shift, the average is only the first batch's level, so it goes without saying.
fn mixed_with(others: [Term]) -> Text {
  if not has_shift(others) { return listed(others) }
  effects = others.filter(term => term.is_effect())
  if effects.is_empty() { "a shift" } else { "a shift, and with {listed(effects)}" }
}

view Cell(term: Term, groups: [List<Term>], plan: Plan) {
  if groups.find_where(group => group.has(term)) is some(at) {
    others = mixed_with(groups[at].filter(other => other != term))

    // Steps of the golden angle keep any number of hues apart. The first is violet.
    <span
      class="cell mixed"
      class.single={term is :single(_)}
      style.--hue="{300 + 137 * at}"
      data-tip="{naming.full(term, plan)} is mixed with {others}"
    >
      {naming.short(term)} <span class="sr-only">" in group "</span> <sub>"{at + 1}"</sub>
    </span>
  } else {
    <span
      class="cell"
      class.single={term is :single(_)}
      data-tip="{naming.full(term, plan)} is measured on its own"
    >
      {naming.short(term)}
    </span>
  }
}

pub view MapKey() {
  <p class="footnote">
    "Each square is a setting or a pair. Those with the same color and number can't be told "
    "apart, and a plain one is measured on its own."
  </p>
}
