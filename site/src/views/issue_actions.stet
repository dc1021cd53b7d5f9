// The buttons that change an issue.
import icons { Icon }
import widgets/menus
import widgets/toasts
import ../navigation
import ../outcome
import ../rules/changes { Change }
import ../rules/tracker { Id }
import ../workspace
import ./edit_dialog { EditDialog }
import ./issue_picker { IssuePicker }

pub fn make(change: Change) {
  navigation.stay_here()
  (before, after) = workspace.apply(change) else {
    toasts.show("That can't be done now, since the issue has changed.", kind: :warning)
    return
  }

  toasts.show(outcome.describe(change, before, after), duration: 7s)
}

type Question = original | blocker | text

pub view IssueActions(id: Id) {
  var question: Question? = none
  live state = workspace.board.tracker.issues.get(id)?.state
  live is_unfinished_survivor =
    workspace.board.status(id) is :ready | :blocked | :stray and workspace.board.survivor(id) == id

  fn answer(change: Change) {
    @question = none
    make(change)
  }

  <div class="row actions">
    if workspace.board.survivor(id) == id and not workspace.board.is_over(id) {
      if workspace.board.is_mine(id) {
        <button class="small" on.click={make(:give_up(id))}>
          <Icon name={icons.flag_off}/>"Give it up"
        </button>
      } else if workspace.board.status(id) == :ready {
        <button class="primary small" on.click={make(:take_on(id))}>
          <Icon name={icons.flag}/>"I'll take this"
        </button>
      }
    }
    if @state is some(:open) {
      <button class="small" on.click={make(:finish(id))}>
        <Icon name={icons.check}/>"Mark finished"
      </button>
    } else if @state is some(state) {
      <button class="small" on.click={make(:reopen(id))}>
        <Icon name={icons.rotate_ccw}/>
        if state is :duplicate(_) { "Not a duplicate" } else { "Reopen" }
      </button>
    }
    if @is_unfinished_survivor {
      <button class="ghost small" on.click={@question = :original}>
        <Icon name={icons.layers_2}/>"Duplicate of…"
      </button>
      <button class="ghost small" on.click={@question = :blocker}>
        <Icon name={icons.link}/>"Blocked by…"
      </button>
    }
    if @state is not none {
      <menus.Menu class="ghost icon small" aria-label="More for {id}">
        view label() { <Icon name={icons.ellipsis}/> }
        <menus.MenuItem on.click={@question = :text}>"Edit the text"</menus.MenuItem>
        <menus.MenuItem on.click={make(:remove(id))}>"Remove this issue"</menus.MenuItem>
      </menus.Menu>
    } else {
      <button class="small" on.click={@question = :text}>
        <Icon name={icons.pencil}/>"Fill it in"
      </button>
    }
  </div>
  match @question {
    some(:original) => <IssuePicker
      heading="Close {id} as a duplicate of"
      hint="That issue takes over its blockers and supporters. Whatever waits on {id} will wait on it."
      among={others(id)}
      on.pick={answer(:close_as_duplicate(id, value))}
      on.close={@question = none}
    />
    some(:blocker) => <IssuePicker
      heading="{id} is blocked by"
      among={others(id).filter(other => not workspace.board.blockers.has(id, other))}
      on.pick={answer(:link(id, value))}
      on.close={@question = none}
    />
    some(:text) => <EditDialog id={id} on.close={@question = none}/>
    none => {}
  }
}

// Returns the other survivors, with the open ones first.
fn others(id: Id) -> List<Id> {
  board = workspace.board
  board.tracker.issues.keys()
    .filter(other => other != id and board.survivor(other) == other)
    .sorted_by(other => board.is_over(other))
}
