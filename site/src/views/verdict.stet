// Says in a sentence or two what is really blocking an issue, and leads to the work that would
// help.
import icons { Icon }
import ../navigation { address_of }
import ../reading/highlights
import ../rules/chains
import ../rules/ranking { Demand }
import ../rules/tracing
import ../rules/tracker { Id }
import ../workspace
import ./parts { Number, Numbers, people_count, title_of }
import ./snags { Snags }

const most_leads = 6

pub view Verdict(id: Id) {
  live survivor = workspace.board.survivor(id)
  live status = workspace.board.status(id)
  live tasks = tracing.tasks_ahead(workspace.board, workspace.tasks, id)
  live snags = tracing.snags_among(workspace.board, chains.ahead(workspace.board, @survivor))

  <section class="verdict" data-status={@status} aria-label="Verdict">
    <p class="answer">
      <Subject id={id}/>
      <Predicate id={@survivor}/>
      if not @tasks.is_empty() {
        <strong>" Underneath, {@tasks.size.with_noun("task", "tasks")} can start today."</strong>
      }
    </p>
    if not @tasks.is_empty() {
      <ol class="leads">
        for task in @tasks[..min(@tasks.size, most_leads)] { <Lead task={task}/> }
      </ol>
      if @tasks.size > most_leads {
        <p class="muted">"These are the {most_leads} with the most people waiting."</p>
      }
    }
    if @status == :blocked and not @snags.is_empty() { <Snags snags={@snags}/> }
    if @status == :ready { <LooseEnds id={@survivor}/> }
  </section>
}

view Subject(id: Id) {
  live originals = tracing.originals_of(workspace.board, id)

  "This "
  for original in @originals { "is a duplicate of " <Number id={original}/> ", which " }
}

view Predicate(id: Id) {
  match workspace.board.status(id) {
    :ready => <Ready id={id}/>
    :blocked => "waits on {tracing.open_blockers(workspace.board, id).size.with_noun("open issue", "open issues")}."
    :finished => "is finished, and holds nothing up."
    :dropped => "was closed as not planned, and holds nothing up."
    :missing => "hasn't been pasted. Until it is, it counts as open."
    :stray => "was closed as a duplicate, but no issue survives it. That doesn't finish it."
  }
}

view Ready(id: Id) {
  live fixes = tracing.landed_fixes(workspace.board, id)
  live freed = tracing.freed_by(workspace.board, id)

  "has no open blocker, and " <strong>"can start today."</strong>
  if not @fixes.is_empty() {
    " A fix has landed in " <Numbers ids={@fixes}/> ", so it may only need checking."
  }
  if not @freed.is_empty() { " Finishing it lets " <Numbers ids={@freed}/> " start." }
}

view LooseEnds(id: Id) {
  live others = highlights.loose_ends(workspace.board, id)

  if not @others.is_empty() {
    <p class="loose-ends muted">
      "The text of {id} also mentions "
      <Numbers ids={@others}/>
      ", still open, though not as a blocker. Have a look before you start."
    </p>
  }
}

view Lead(task: Demand) {
  <li>
    <a href={address_of(task.id)}>
      <b>{title_of(workspace.board, task.id)}</b>
      <small>"{task.id} · {people_count(task.people.size)} waiting"</small>
      <Icon name={icons.arrow_right}/>
    </a>
  </li>
}
