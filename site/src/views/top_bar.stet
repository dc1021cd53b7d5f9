import icons { Icon }
import ../navigation
import ../workspace
import ./paste_dialog

pub view TopBar() {
  <header class="top">
    <a class="name" href="?">
      <Icon name={icons.waypoints}/><span>"What is really blocking this"</span>
    </a>
    <a
      class="button ghost"
      href="?show=all"
      aria-label="All issues"
      aria-current={if navigation.shows_all { "page" }}
    >
      <Icon name={icons.list}/><span class="wide-only">"All issues"</span>
    </a>
    <button
      class="ghost icon end"
      aria-label="Undo"
      title="Undo"
      disabled={not workspace.can_undo}
      on.click={workspace.undo_step()}
    >
      <Icon name={icons.undo_2}/>
    </button>
    <button
      class="ghost icon"
      aria-label="Redo"
      title="Redo"
      disabled={not workspace.can_redo}
      on.click={workspace.redo_step()}
    >
      <Icon name={icons.redo_2}/>
    </button>
    <button class="primary" aria-label="Paste issues" on.click={paste_dialog.open()}>
      <Icon name={icons.clipboard_paste}/><span class="wide-only">"Paste issues"</span>
    </button>
  </header>
}
