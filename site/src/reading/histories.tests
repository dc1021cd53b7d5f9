// Draws an issue's history, with talk among the events, and expects the state that it ends in.
import ../rules/tracker { State }
import ./paste

table Handle | text: Str {
  plain      | "ana"
  hyphenated | "mary-jo"
  long       | "@a-b_c.d"
  bot        | "github-actions bot"
  app        | "stale[bot]"
}

// "NAME" stands for a handle. A copy is the whole issue again, as it was pasted on a later day.
table Event      | lines: Str                                      | is_open: Bool {
  closed         | "NAME closed this"                              | false
  completed      | "NAME closed this as completed in #4"           | false
  closing        | "@bo: Closing as fixed. Any other problems?"    | false
  reopened       | "NAME reopened this on May 3"                   | true
  with_a_reason  | "@bo: Reopening, since it still crashes"        | true
  because        | "Reopened because the fix was reverted"         | true
  open_copy      | "#1 Crash\nOpen\nIt crashes."                   | true
  closed_copy    | "#1 Crash\nClosed · opened by @cy\nIt crashes." | false
  tagged_copy    | "---\n## #1: Crash [closed]\nIt crashes."       | false
  open_page_copy | "---\nCrash #1\nOpen\nIt crashes."              | true
}

table Talk  | lines: Str {
  who       | "@bo: Who closed this?"
  ready     | "Closing as fixed?"
  status    | "Status: done?"
  who_else  | "Who reopened this?"
  not_yet   | "Haven't closed this issue yet"
  promise   | "@bo: Closing as soon as #3 lands"
  file      | "Reopening the file crashes it"
  badge     | "bo mentioned this issue\nAnother crash #7\nClosed"
  its_badge | "Sync stalls ink/lib#7\n\nMerged"
  itself    | "#1 is still my top bug"
}

type Step = event(Event, Handle) | talk(Talk)

test "an issue has the state that its last event gave it, whatever is said in between" (
  starts_open: Bool,
  steps: List<Step>,
) {
  var text = "#1 Crash\n{if starts_open { "Open" } else { "Closed" }}\nIt crashes."
  var is_open = starts_open
  for step in steps {
    match step {
      :event(event, handle) => {
        text.add("\n{event.lines.replace("NAME", handle.text)}")
        is_open = event.is_open
      }
      :talk(talk) => text.add("\n{talk.lines}")
    }

    expect paste.read(text, "").entries.map(entry => entry.issue.state)
      == [if is_open { State.open } else { :finished }]
  }
}
