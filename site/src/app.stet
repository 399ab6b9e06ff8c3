// A run sheet for two-level factorial experiments. The rules are in rules/, what's saved is in
// notebook.stet, and the screens are in views/.
import icons { Icon }
import widgets/dialog
import widgets/shortcuts
import widgets/toasts
import widgets/tooltips
import ./notebook
import ./screen
import ./views/library { Library }
import ./views/planner { Planner }
import ./views/worksheet { Worksheet }

type Command = undo | redo

const sheet_commands: List<shortcuts.Command<Command>> = [
  shortcuts.Command { id: :undo, label: "Undo", keys: "mod+z" },
  shortcuts.Command { id: :redo, label: "Redo", keys: "mod+shift+z" },
]

view Page() {
  var listener = shortcuts.Listener()

  live is_on_worksheet = screen.showing is :worksheet(_)
  live is_on_library = screen.showing is :library

  task start_each_screen_at_the_top {
    restart on @is_on_worksheet, @is_on_library

    Window.scroll_to("top")
  }

  // The browser's own Undo knows only of keystrokes, and would take one back from whichever result
  // was typed last. So on the worksheet, a field doesn't get to keep these keys.
  fn press(key: KeyEvent) {
    if not @is_on_worksheet { return }
    command = @listener.press(KeyEvent { ..key, in_text_field: false }, sheet_commands) else return
    match command {
      :undo => notebook.undo()
      :redo => notebook.redo()
    }
  }

  // The browser's Undo can also come from its menus.
  fn before_input(input: TextEvent) {
    if not @is_on_worksheet or input.input_type != "historyUndo" { return }
    input.prevent_default()
    notebook.undo()
  }

  <div class="app" on.keydown={press(event)} on.beforeinput={before_input(event)}>
    <header id="top" class="top">
      <span class="brand"><Logo/><span>"Factor Experiment Worksheet"</span></span>
      if screen.showing is not :planner(_) {
        <button class="ghost" on.click={screen.browse()}>
          <Icon name={icons.library}/>"Experiments"
        </button>
        <button on.click={screen.plan_new()}><Icon name={icons.plus}/>"New experiment"</button>
      }
    </header>
    if notebook.is_unreadable {
      <p class="alert warning" role="alert">
        "The experiments saved in this browser couldn't be read, so this is a fresh notebook."
      </p>
    }
    match screen.showing {
      :planner(draft) => <Planner draft={draft}/>
      :worksheet(entry) => <Worksheet key={entry.id} experiment={entry.experiment}/>
      :library => <Library/>
    }
    <dialog.ConfirmDialog/>
    <toasts.ToastList/>
    <tooltips.Tooltips/>
  </div>
}

// The four corners of the smallest design.
view Logo() {
  <svg class="logo" viewBox="0 0 24 24" aria-hidden="true">
    <rect x="5" y="5" width="14" height="14"/>
    <circle cx="5" cy="5" r="3.5"/>
    <circle class="high" cx="19" cy="5" r="3.5"/>
    <circle class="high" cx="5" cy="19" r="3.5"/>
    <circle cx="19" cy="19" r="3.5"/>
  </svg>
}
