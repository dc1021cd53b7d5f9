// Shows what a paste was read as, before anything is added.
import ../reading/paste { Entry, Paste }
import ../rules/changes
import ../rules/tracker { Id, Link, State, Tracker }
import ./parts { DetailTags, people_count }

const most_shown = 50

// `tracker` is what the paste would be added to.
pub view PastePreview(pasted: Paste, tracker: Tracker) {
  if pasted.skipped_lines > 0 {
    <p class="alert warning">
      "{pasted.skipped_lines.with_noun("line", "lines")} before the first issue will be left out."
    </p>
  }
  if pasted.kept_lines > 0 {
    <p class="alert warning">
      "{pasted.kept_lines.with_noun("line that looks like a heading was", "lines that look like headings were")} kept as text in a comment. Put --- above one to start a new issue."
    </p>
  }
  <ul class="entries">
    for entry in pasted.entries[..min(pasted.entries.size, most_shown)] {
      <EntryRow entry={entry} tracker={tracker}/>
    }
  </ul>
  if pasted.entries.size > most_shown {
    <p class="muted">"And {pasted.entries.size - most_shown} more."</p>
  }
}

view EntryRow(entry: Entry, tracker: Tracker) {
  live state = changes.state_after_paste(tracker, entry.id, entry.issue)

  <li class="entry">
    <b><span class="muted">{entry.id}</span> " {entry.issue.title}"</b>
    <span class="facts">
      <span class="pill" data-status={if @state is :duplicate(_) { "duplicate" } else { "plain" }}>
        {describe_state(@state)}
      </span>
      for at, link in entry.links key at {
        <span class="pill" data-status="blocked">{describe_link(link, entry.id)}</span>
      }
      <DetailTags details={entry.issue.details}/>
      <small>{people_count(entry.issue.supporters.size)}</small>
      if tracker.issues.has(entry.id) {
        <small class="replaces">"replaces the earlier text"</small>
      }
    </span>
  </li>
}

fn describe_state(state: State) -> Text {
  match state {
    :open => "open"
    :finished => "finished"
    :dropped => "not planned"
    :duplicate(some(original)) => "duplicate of {original}"
    :duplicate(none) => "duplicate, but of what?"
  }
}

fn describe_link(link: Link, own: Id) -> Text {
  if link.blocker == own {
    return "{if link.is_fix { "fixes" } else { "blocks" }} {link.waiter}"
  }

  phrase = "{if link.is_fix { "fixed by" } else { "blocked by" }} {link.blocker}"
  if link.waiter == own { phrase } else { "{link.waiter} {phrase}" }
}
