// A dialog in which to find an issue by its number or title.
import text_search
import widgets/combobox
import widgets/dialog
import ../rules/tracker { Id }
import ../workspace
import ./parts { IssueName, title_of }

const most_offered = 30

pub view IssuePicker(heading: Str, hint: Str = "", among: [Id], on.pick: Id, on.close) {
  var typed = ""
  live offered = best_matches(among, @typed.trim())

  <dialog.Dialog class="picker" aria-label={heading} on.close={on.close()}>
    <h2>{heading}</h2>
    if not hint.is_empty() { <p class="muted">{hint}</p> }
    <combobox.Combobox
      aria-label="Number or title"
      placeholder="Number or title"
      autofocus
      mode={:always_open}
      text={@typed}
      options={@offered}
      no_options="No issue matches."
      on.input={@typed = value}
      on.pick={on.pick(value)}
    >
      view row(id) { <span class="issue-link"><IssueName id={id}/></span> }
    </combobox.Combobox>
  </dialog.Dialog>
}

// The issue with exactly that number comes first, so that Enter takes #4 and not #41.
fn best_matches(among: [Id], typed: Str) -> List<Id> {
  words = typed.words().list()
  var found = among.filter(id => {
    name = "{id} {title_of(workspace.board, id)}"
    words.all(word => text_search.contains(name, word))
  })

  found.sort_by(id => id != typed and id != "#{typed}")
  found.truncate(most_offered)
  found
}
