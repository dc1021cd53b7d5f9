// Lists a survivor's direct links, and says which of them came from its duplicates.
import icons { Icon }
import ../rules/tracing
import ../rules/tracker { Id }
import ../workspace
import ./issue_actions
import ./parts { IssueLink, Numbers }

pub view Relations(id: Id) {
  live blockers = workspace.board.blockers.of(id).keys()
  live waiters = workspace.board.waiters.of(id).keys()
  live is_over = workspace.board.is_over(id)
  live duplicates = tracing.duplicates_of(workspace.board, id)

  if not @blockers.is_empty() {
    <section class="blockers">
      <h3>
        if @is_over { "{id} waited on" } else { "{id} waits on" }
      </h3>
      <ul>
        for blocker in @blockers { <Row waiter={id} blocker={blocker} shown={blocker}/> }
      </ul>
    </section>
  }
  if not @waiters.is_empty() {
    <section class="waiters">
      <h3>
        if @is_over { "No longer held up by {id}" } else { "Waiting on {id}" }
      </h3>
      <ul>
        for waiter in @waiters { <Row waiter={waiter} blocker={id} shown={waiter}/> }
      </ul>
    </section>
  }
  if not @duplicates.is_empty() {
    <section class="folded-in">
      <h3>"Folded into {id}"</h3>
      <ul>
        for duplicate in @duplicates { <li><IssueLink id={duplicate}/></li> }
      </ul>
    </section>
  }
}

view Row(waiter: Id, blocker: Id, shown: Id) {
  live through = tracing.passed_on_by(workspace.board, waiter, blocker)

  <li>
    <span>
      <IssueLink id={shown}/>
      if not @through.is_empty() { " " <small>"through " <Numbers ids={@through}/></small> }
    </span>
    <button
      class="ghost icon small"
      aria-label="Unlink {shown}"
      data-tip="Remove this link"
      on.click={issue_actions.make(:unlink(waiter, blocker))}
    >
      <Icon name={icons.unlink}/>
    </button>
  </li>
}
