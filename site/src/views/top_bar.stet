// The bar along the top, and the keys that do what its buttons do.
import icons { Icon }
import widgets/dialog
import widgets/menus
import widgets/shortcuts { Command }
import ../navigation
import ../workspace
import ./issue_picker { IssuePicker }
import ./paste_dialog

type Action = find | undo | redo

const commands = [
  Command { id: Action.find, label: "Find an issue", keys: "/" },
  Command { id: Action.undo, label: "Undo", keys: "mod+z" },
  Command { id: Action.redo, label: "Redo", keys: "mod+shift+z" },
]

var listener = shortcuts.Listener()
var is_finding = false

pub fn press(key: KeyEvent) {
  match @listener.press(key, commands) else return {
    :find => @is_finding = true
    :undo => workspace.undo_step()
    :redo => workspace.redo_step()
  }
}

pub view TopBar() {
  <header class="top">
    <a class="name" href="?" aria-label="What is really blocking this">
      <Icon name={icons.waypoints}/><span class="words">"What is really blocking this"</span>
    </a>
    <a
      class="button ghost"
      href="?show=all"
      aria-label="All issues"
      aria-current={if navigation.shows_all { "page" }}
    >
      <Icon name={icons.list}/><span class="words">"All issues"</span>
    </a>
    <button
      class="ghost"
      aria-label="Find an issue"
      aria-keyshortcuts="/"
      on.click={@is_finding = true}
    >
      <Icon name={icons.search}/>
      <span class="words">"Find " <shortcuts.KeyCaps keys="/"/></span>
    </button>
    <a class="button ghost to-ranking" href="#lists" aria-label="Tasks to start today">
      <Icon name={icons.circle_play}/>
    </a>
    <UndoButtons/>
    <StartOverMenu/>
    <button class="primary" aria-label="Paste issues" on.click={paste_dialog.open()}>
      <Icon name={icons.clipboard_paste}/>
      <span>"Paste" <span class="words">" issues"</span></span>
    </button>
  </header>
  if @is_finding {
    <IssuePicker
      heading="Go to an issue"
      among={workspace.board.tracker.issues.keys()}
      on.pick={
        @is_finding = false
        navigation.open(value)
      }
      on.close={@is_finding = false}
    />
  }
}

view UndoButtons() {
  <button
    class="ghost icon end"
    aria-label="Undo"
    data-tip="Undo"
    disabled={not workspace.can_undo}
    on.click={workspace.undo_step()}
  >
    <Icon name={icons.undo_2}/>
  </button>
  <button
    class="ghost icon redo"
    aria-label="Redo"
    data-tip="Redo"
    disabled={not workspace.can_redo}
    on.click={workspace.redo_step()}
  >
    <Icon name={icons.redo_2}/>
  </button>
}

// Undo doesn't outlast a reload, so these ask before they throw away someone's own issues.
action start_over(with_example: Bool) {
  skip if running

  count = workspace.board.tracker.issues.size
  if count > 0 and not workspace.is_example {
    question = "Remove your {count.with_noun("issue", "issues")}?"
    if not await dialog.confirm(question, accept: "Remove", is_destructive: true) { return }
  }

  if with_example { workspace.start_over_with_example() } else { workspace.start_over_empty() }
  navigation.open_first_screen()
}

view StartOverMenu() {
  <menus.Menu class="ghost icon" aria-label="Start over" data-tip="Start over">
    view label() { <Icon name={icons.eraser}/> }
    <menus.MenuItem on.click={start_over(false)}>"Remove all issues"</menus.MenuItem>
    <menus.MenuItem on.click={start_over(true)}>"Go back to the example"</menus.MenuItem>
  </menus.Menu>
}
