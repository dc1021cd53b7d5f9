// What holds work up, but isn't a task that anyone can start.
import icons { Icon }
import ../rules/tracing { Snag }
import ../workspace
import ./parts { Number, Numbers }

const most_shown = 20

pub view Stuck() {
  live snags = tracing.snags_among(workspace.board, tracing.unfinished(workspace.board))

  if not @snags.is_empty() {
    <section class="stack" aria-labelledby="stuck">
      <h2 id="stuck">"Needs untangling"</h2>
      <Snags snags={@snags}/>
    </section>
  }
}

pub view Snags(snags: [Snag]) {
  <ul class="snags">
    for at, snag in snags[..min(snags.size, most_shown)] key at {
      <li>
        match snag {
          :missing(id) => {
            <Icon name={icons.circle_dashed}/>
            <span><Number id={id}/> " hasn't been pasted, so it counts as open."</span>
          }
          :stray(id) => {
            <Icon name={icons.layers_2}/>
            <span><Number id={id}/> " was closed as a duplicate, but no issue survives it."</span>
          }
          :circle(ids) => {
            <Icon name={icons.refresh_cw}/>
            <span><Numbers ids={ids}/> " wait on each other, so none of them can start."</span>
          }
        }
      </li>
    }
    if snags.size > most_shown { <li class="muted">"And {snags.size - most_shown} more."</li> }
  </ul>
}
