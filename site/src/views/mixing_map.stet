// A triangle with each setting and each pair, in which those that are mixed share a color.
import ../rules/combination { Combination, in_batch }
import ../rules/mixing
import ../rules/plan { Plan }
import ../rules/term { Term, all_terms }

pub view MixingMap(caption: Str, runs: [Combination], plan: Plan) {
  // With no runs at all, nothing can be told from anything else.
  live groups = if runs.is_empty() {
    [all_terms(plan.settings.size)]
  } else {
    mixing.tangles(mixing.blends(plan.settings.size, in_batch(runs, 1)), all_terms(plan.settings.size))
  }

  <figure class="map">
    <figcaption>{caption}</figcaption>
    for last in 0..plan.settings.size {
      <div class="cells">
        for first in 0..last {
          <Cell term={:pair(first, last)} groups={@groups} plan={plan}/>
        }
        <Cell term={:single(last)} groups={@groups} plan={plan}/>
      </div>
    }
  </figure>
}

view Cell(term: Term, groups: [List<Term>], plan: Plan) {
  if groups.find_where(group => group.has(term)) is some(at) {
    others = groups[at].filter(other => other != term).map(other => other.letters()).join(", ")

    // Steps of the golden angle keep any number of hues apart. The first is violet.
    <span
      class="cell mixed"
      class.single={term is :single(_)}
      style.--hue="{300 + 137 * at}"
      data-tip="{plan.name_of(term)} is mixed with {others}"
    >
      {term.letters()} <span class="sr-only">" in group "</span> <sub>"{at + 1}"</sub>
    </span>
  } else {
    <span
      class="cell"
      class.single={term is :single(_)}
      data-tip="{plan.name_of(term)} is measured on its own"
    >
      {term.letters()}
    </span>
  }
}

pub view MapKey() {
  <p class="footnote">
    "Each square is a setting or a pair. Those with the same color and number can't be told "
    "apart, and a plain one is measured on its own."
  </p>
}
