// Asks whether the results that are in should be listed under a plan's new wording.
import widgets/dialog
import ../rules/plan { Change }

pub view RelabelQuestion(changes: [Change], on.keep, on.lay_out, on.back) {
  <dialog.AlertDialog
    class="relabel"
    aria-labelledby="relabel-title"
    aria-describedby="relabel-changes"
    on.close={on.back()}
  >
    <h2 id="relabel-title">"Keep the results under the new wording?"</h2>
    <p>
      "Saving makes {changes.size.with_noun("change", "changes")} to what they're listed under."
    </p>
    <ul id="relabel-changes" class="changes">
      for at, change in changes key at {
        <li>
          "{change.subject}: from " <Words text={change.from}/> " to " <Words text={change.to}/>
        </li>
      }
    </ul>
    <p class="muted">
      "Keep them only if the new words describe the runs that you did. A new sheet leaves this "
      "experiment as it is."
    </p>
    <footer>
      // The focus starts here, so that Enter alone never keeps the results.
      <button class="ghost" autofocus on.click={on.back()}>"Back to the form"</button>
      <button on.click={on.lay_out()}>"Lay out a new blank sheet"</button>
      <button on.click={on.keep()}>"Keep the results"</button>
    </footer>
  </dialog.AlertDialog>
}

view Words(text: Str) {
  if text.is_empty() { <i>"nothing"</i> } else { <b>"“{text}”"</b> }
}
