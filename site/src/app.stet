// A run sheet for two-level factorial experiments. The rules are in rules/, what's saved is in
// notebook.stet, and the screens are in views/.
import icons { Icon }
import widgets/dialog
import widgets/toasts
import widgets/tooltips
import ./notebook
import ./screen
import ./views/library { Library }
import ./views/planner { Planner }
import ./views/worksheet { Worksheet }

view Page() {
  <div class="app">
    <header class="top">
      <span class="brand"><Logo/><span>"Factor Experiment Worksheet"</span></span>
      if screen.draft is none {
        <button class="ghost" on.click={screen.browse()}>
          <Icon name={icons.library}/>"Experiments"
        </button>
        <button on.click={screen.plan_new()}><Icon name={icons.plus}/>"New experiment"</button>
      }
    </header>
    if notebook.is_unreadable {
      <p class="alert warning" role="alert">
        "The experiments saved in this browser couldn't be read, so this is a fresh notebook."
      </p>
    }
    if screen.draft is some(draft) {
      <Planner draft={draft}/>
    } else if notebook.opened is some(entry) and not screen.is_browsing {
      <Worksheet key={entry.id} experiment={entry.experiment}/>
    } else {
      <Library/>
    }
    <dialog.ConfirmDialog/>
    <toasts.ToastList/>
    <tooltips.Tooltips/>
  </div>
}

// The four corners of the smallest design.
view Logo() {
  <svg class="logo" viewBox="0 0 24 24" aria-hidden="true">
    <rect x="5" y="5" width="14" height="14"/>
    <circle cx="5" cy="5" r="3.5"/>
    <circle class="high" cx="19" cy="5" r="3.5"/>
    <circle class="high" cx="5" cy="19" r="3.5"/>
    <circle cx="19" cy="19" r="3.5"/>
  </svg>
}
