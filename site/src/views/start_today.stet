// The ready tasks in their three lists, which stay beside every screen.
import ../navigation { address_of }
import ../rules/board { Board }
import ../rules/offers { Standing }
import ../rules/ranking { Demand }
import ../rules/tracing
import ../rules/tracker { Id }
import ../workspace
import ./label_choice { LabelChoice }
import ./parts { Faces, people_count, title_of }

const page_size = 12
const most_blockers_named = 3

pub view StartToday() {
  live lists = offers.sort_out(workspace.board, workspace.tasks, workspace.choice)
  live yours = @lists.yours + offers.stalled(workspace.board)
  live people = ranking.supporters_of(workspace.board, @lists.free.flat_map(task => task.issues))
  live most = (@yours + @lists.free + @lists.taken).map(task => task.people.size).max() else 0
  live narrowed = if @lists.hidden > 0 { " that fits the labels" } else { "" }

  <LabelChoice hidden={@lists.hidden}/>
  <section aria-labelledby="yours">
    <h2 id="yours">"Yours"</h2>
    if @yours.is_empty() {
      <p class="total">"To keep a task here, open it and take it."</p>
    }
    <Tasks tasks={@yours} standing={:yours} most={@most}/>
  </section>
  <section aria-labelledby="start-today">
    <h2 id="start-today">"Start today"</h2>
    if @lists.free.is_empty() {
      <p class="total">
        if workspace.tasks.is_empty() {
          "Nothing can start today."
        } else {
          "Nothing{@narrowed} is free."
        }
      </p>
    } else {
      <p class="total">
        "{@lists.free.size.with_noun("task is", "tasks are")} free, with {people_count(@people.size)} waiting in all."
      </p>
    }
    <Tasks tasks={@lists.free} standing={:free} most={@most}/>
  </section>
  <section aria-labelledby="already-taken">
    <h2 id="already-taken">"Already taken"</h2>
    if @lists.taken.is_empty() { <p class="total">"Nothing{@narrowed} is taken."</p> }
    <Tasks tasks={@lists.taken} standing={:taken} most={@most}/>
  </section>
}

view Tasks(tasks: [Demand], standing: Standing, most: Int) {
  var shown = page_size

  if not tasks.is_empty() {
    <ol class="tasks" data-standing={standing}>
      for task in tasks[..min(@shown, tasks.size)] { <TaskRow task={task} most={most}/> }
    </ol>
  }
  if tasks.size > @shown {
    <button class="ghost small" on.click={@shown += page_size}>
      "Show more ({tasks.size - @shown} left)"
    </button>
  }
}

view TaskRow(task: Demand, most: Int) {
  live held_up = task.issues.size - 1
  live obstacle = obstacle_to(workspace.board, task.id)

  <li>
    <a
      class="task"
      class.stalled={@obstacle is not none}
      href={address_of(task.id)}
      aria-current={if navigation.issue == task.id { "page" }}
    >
      <span class="count"><b>{task.people.size}</b> <small>"waiting"</small></span>
      <span class="title">{title_of(workspace.board, task.id)}</span>
      <span class="detail">
        <span class="about">
          {task.id}
          if @held_up > 0 { " · holds up {@held_up.with_noun("issue", "issues")}" }
        </span>
        <Faces people={task.people}/>
        if @obstacle is some(why) { <span class="note">{why}</span> }
        if parts.who_has(workspace.board, task.id) is some(who) { <span class="note">{who}</span> }
      </span>
      <span class="bar" style.width="{task.people.size * 100 / max(most, 1)}%"></span>
    </a>
  </li>
}

// Says why a task of mine isn't ready.
fn obstacle_to(board: Board, id: Id) -> Text? {
  match board.status(id) {
    :blocked => {
      var blockers = tracing.open_blockers(board, id)
      more = blockers.size - most_blockers_named
      if more > 0 { blockers = blockers[..most_blockers_named] + ["{more} more"] }
      "Blocked by {parts.in_words(blockers)}"
    }
    :missing => "It hasn't been pasted"
    :stray => "It's a duplicate, but no issue survives it"
    :ready | :finished | :dropped => none
  }
}
