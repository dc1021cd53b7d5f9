// The ranking, which stays beside every screen.
import ../navigation { address_of }
import ../rules/ranking { Demand }
import ../workspace
import ./parts { Faces, people_count, title_of }

const page_size = 12

pub view StartToday() {
  var shown = page_size
  live tasks = workspace.tasks
  live people = ranking.supporters_of(workspace.board, @tasks.flat_map(task => task.issues))

  <section aria-labelledby="start-today">
    <h2 id="start-today">"Start today"</h2>
    if @tasks.first() is some(best) {
      <p class="total">
        "{@tasks.size.with_noun("task has", "tasks have")} no open blocker, with {people_count(@people.size)} waiting in all."
      </p>
      <ol class="tasks">
        for task in @tasks[..min(@shown, @tasks.size)] {
          <TaskRow task={task} most={best.people.size}/>
        }
      </ol>
      if @tasks.size > @shown {
        <button class="ghost small" on.click={@shown += page_size}>
          "Show more ({@tasks.size - @shown} left)"
        </button>
      }
    } else {
      <p class="total">"Nothing can start today."</p>
    }
  </section>
}

view TaskRow(task: Demand, most: Int) {
  live held_up = task.issues.size - 1

  <li>
    <a
      class="task"
      href={address_of(task.id)}
      aria-current={if navigation.issue == task.id { "page" }}
    >
      <span class="count"><b>{task.people.size}</b> <small>"waiting"</small></span>
      <span class="title">{title_of(workspace.board, task.id)}</span>
      <span class="detail">
        <span class="about">
          {task.id}
          if @held_up > 0 { " · holds up {@held_up.with_noun("issue", "issues")}" }
        </span>
        <Faces people={task.people}/>
      </span>
      <span class="bar" style.width="{task.people.size * 100 / max(most, 1)}%"></span>
    </a>
  </li>
}
