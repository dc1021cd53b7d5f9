// Says in a sentence or two what is really blocking an issue, and leads to the work that would
// help.
import icons { Icon }
import ../navigation { address_of }
import ../reading/highlights
import ../rules/chains
import ../rules/offers { Offers, Standing }
import ../rules/ranking { Demand }
import ../rules/tracing
import ../rules/tracker { Id }
import ../workspace
import ./parts { Number, Numbers, people_count, title_of }
import ./snags { Snags }

const most_leads = 6

pub view Verdict(id: Id) {
  live survivor = workspace.board.survivor(id)
  live status = workspace.board.status(id)
  live ahead =
    offers.sort_out(workspace.board, tracing.tasks_ahead(workspace.board, workspace.tasks, id))
  live tasks = @ahead.yours + @ahead.free + @ahead.taken
  live snags = tracing.snags_among(workspace.board, chains.ahead(workspace.board, @survivor))

  <section class="verdict" data-status={@status} aria-label="Verdict">
    <p class="answer">
      <Subject id={id}/>
      <Predicate id={@survivor}/>
      if workspace.board.is_mine(id) and not workspace.board.is_over(id) { <Mine id={@survivor}/> }
      if @status == :blocked or not @tasks.is_empty() { <Underneath ahead={@ahead}/> }
    </p>
    if not @tasks.is_empty() {
      <ol class="leads">
        for task in @tasks[..min(@tasks.size, most_leads)] { <Lead task={task}/> }
      </ol>
      if @tasks.size > most_leads {
        <p class="muted">
          if @tasks.size == @ahead.free.size {
            "These are the {most_leads} with the most people waiting."
          } else {
            "These are the first {most_leads}: yours, then the free, and then the taken."
          }
        </p>
      }
    }
    if @status == :blocked and not @snags.is_empty() { <Snags snags={@snags}/> }
    if @status == :ready { <LooseEnds id={@survivor}/> }
  </section>
}

view Mine(id: Id) {
  <strong data-standing="yours">" It's yours."</strong>
  if parts.who_has(workspace.board, id) is some(who) { " {who}." }
}

view Underneath(ahead: Offers) {
  live counts = count_apart(ahead)

  if not @counts.is_empty() {
    <strong data-standing={if not ahead.free.is_empty() { "free" }}>
      " Underneath, {parts.in_words(@counts)}."
    </strong>
  }
  if ahead.free.is_empty() { <strong>" Nothing underneath is free."</strong> }
}

// Returns such as "2 tasks can start today" and "1 is taken". Only the first says "task".
fn count_apart(ahead: Offers) -> List<Text> {
  var counts = List<Text>()
  for (count, one, many) in [
    (ahead.yours.size, "is yours", "are yours"),
    (ahead.free.size, "can start today", "can start today"),
    (ahead.taken.size, "is taken", "are taken"),
  ] {
    if count == 0 { continue }
    counts.push(
      if counts.is_empty() {
        count.with_noun("task {one}", "tasks {many}")
      } else {
        count.with_noun(one, many)
      }
    )
  }

  counts
}

view Subject(id: Id) {
  live originals = tracing.originals_of(workspace.board, id)

  "This "
  for original in @originals { "is a duplicate of " <Number id={original}/> ", which " }
}

view Predicate(id: Id) {
  match workspace.board.status(id) {
    :ready => <Ready id={id}/>
    :blocked => "waits on {tracing.open_blockers(workspace.board, id).size.with_noun("open issue", "open issues")}."
    :finished => "is finished, and holds nothing up."
    :dropped => "was closed as not planned, and holds nothing up."
    :missing => "hasn't been pasted. Until it is, it counts as open."
    :stray => "was closed as a duplicate, but no issue survives it. That doesn't finish it."
  }
}

view Ready(id: Id) {
  live fixes = tracing.landed_fixes(workspace.board, id)
  live freed = tracing.freed_by(workspace.board, id)

  "has no open blocker"
  match offers.standing(workspace.board, id) {
    :yours => "."
    :free => {
      ", and " <strong data-standing="free">"can start today."</strong>
    }
    :taken => {
      ", but "
      <strong>"is taken by {parts.holder_names(offers.details_of(workspace.board, id))}."</strong>
    }
  }
  if not @fixes.is_empty() {
    " A fix has landed in " <Numbers ids={@fixes}/> ", so it may only need checking."
  }
  if not @freed.is_empty() { " Finishing it lets " <Numbers ids={@freed}/> " start." }
}

view LooseEnds(id: Id) {
  live others = highlights.loose_ends(workspace.board, id)

  if not @others.is_empty() {
    <p class="loose-ends muted">
      "The text of {id} also mentions "
      <Numbers ids={@others}/>
      ", still open, though not as a blocker. Have a look before you start."
    </p>
  }
}

view Lead(task: Demand) {
  live standing = offers.standing(workspace.board, task.id)

  <li data-standing={@standing}>
    <a href={address_of(task.id)}>
      <b>{title_of(workspace.board, task.id)}</b>
      <small>
        "{task.id} · {people_count(task.people.size)} waiting"
        if @standing == Standing.yours { " · Yours" } if parts.who_has(workspace.board, task.id)
            is some(who) {
          " · {who}"
        }
      </small>
      <Icon name={icons.arrow_right}/>
    </a>
  </li>
}
