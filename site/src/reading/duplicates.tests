// Draws threads in which an issue is called a duplicate among its closings and reopenings, and
// expects the state that README.md gives it.
import json
import ../rules/tracker { State }
import ./paste

// What stands under the title.
table Badge | line: Str     | state: State? {
  nothing   | "It crashes." | none
  open      | "Open"        | :open
  field     | "State: open" | :open
  closed    | "Closed"      | :finished
  dropped   | "Not planned" | :dropped
}

// Each of these says that the issue is a duplicate of #2, and closes nothing.
table Statement | line: Str {
  plain         | "Duplicate of #2"
  spoken        | "@bo: This is a dupe of #2."
  label         | "Duplicate: #2"
  superseded    | "Superseded by #2"
  listed        | "Duplicate of:\n- #2"
  marked        | "Marked as duplicate of #2"
  advice        | "@bo: This should be closed as a duplicate of #2"
  promise       | "@bo: Duplicate of #2. Closing as soon as it lands"
  of_the_other  | "Duplicate of #2, closed."
  of_a_lid      | "Closing the lid crashes it too, so it's a duplicate of #2"
}

// Each of these closes it as a duplicate of #2.
table Folding | line: Str {
  closing     | "Closing as a duplicate of #2"
  event       | "bo closed this as a duplicate of #2"
  favor       | "@bo: Closing in favor of #2"
  past        | "Closed in favour of #2."
  thanking    | "@bo: Thanks! Closing this issue as a dupe of #2"
  reasoned    | "It's the same bug, so I'm closing it as a duplicate of #2"
  trailing    | "@bo: Duplicate of #2, closing."
  leading     | "@bo: Closing, duplicate of #2"
  paused      | "Closed - superseded by #2"
  because     | "Closing this out since it's a duplicate of #2"
}

table Closing | line: Str                       | state: State {
  event       | "bo closed this"                | :finished
  comment     | "@bo: Closing as fixed"         | :finished
  field       | "State: closed"                 | :finished
  dropped     | "bo closed this as not planned" | :dropped
}

type Step = statement(Statement) | folding(Folding) | closing(Closing) | reopening

fn line_of(step: Step) -> Str {
  match step {
    :statement(statement) => statement.line
    :folding(folding) => folding.line
    :closing(closing) => closing.line
    :reopening => "bo reopened this"
  }
}

// Whether the issue has been called a duplicate since it was last reopened.
fn is_duplicate(steps: [Step]) -> Bool {
  since = steps[(steps.find_last_where(step => step == :reopening) else -1) + 1..]
  since.any(step => step is :statement(_) | :folding(_))
}

// Returns the last state that's given, and takes no notice of duplicates.
fn last_state(badge: Badge, steps: [Step]) -> State? {
  given = steps.filter_map(step => match step {
    :closing(closing) => some(closing.state)
    :folding(_) => State.finished
    :reopening => State.open
    else => none
  })

  given.last() else badge.state
}

fn meant(given: State?, steps: [Step]) -> State {
  if given != State.open and is_duplicate(steps) { :duplicate("#2") } else { given else :open }
}

fn state_in(text: Str) -> State {
  entry = paste.read(text, "").entries[0]
  expect paste.read_again("#1", entry.issue.text, "").entries == [entry]
  entry.issue.state
}

test "a text folds an issue that it calls a duplicate, unless it ends with the issue open" (
  badge: Badge,
  steps: [Step; 6],
) {
  var text = "#1 Crash\n{badge.line}"
  for at, step in steps {
    text.add("\n{line_of(step)}")
    expect state_in(text) == meant(last_state(badge, steps[..=at]), steps[..=at])
  }
}

table Fields | text: Str           | state: State? {
  open       | `, "state": "OPEN"` | :open
  reopened   | `, "state": "OPEN", "stateReason": "REOPENED"` | :open
  labeled    | `, "state": "OPEN", "labels": [{"name": "duplicate"}]` | :open
  completed  | `, "state": "CLOSED", "stateReason": "COMPLETED"` | :finished
  dropped    | `, "state": "CLOSED", "stateReason": "NOT_PLANNED"` | :dropped
  left_out   | ""                  | none
}

fn json_of(fields: Fields, title: Text, posts: [Text]) -> Text {
  comments = posts.map(post => `{"body": ` + json.encode(post) + "}").join(", ")
  "\{\"number\": 1, \"title\": {json.encode(title)}, \"comments\": [{comments}]{fields.text}}"
}

test "in JSON, only gh says whether an issue is closed" (fields: Fields, steps: [Step; 6]) {
  for size in 0..=steps.size {
    said = steps[..size]
    given = fields.state
      else if last_state(:nothing, said) == State.open { some(State.open) } else { none }
    expect state_in(json_of(fields, "Crash", said.map(step => Text(line_of(step)))))
      == meant(given, said)
  }
}

// These could hide the line that gh's state is saved in, or seem to come after it.
table Trick | text: Str {
  fence     | "```"
  hint      | "So <!--"
  struck    | "~~"
  again     | "---\n#1 Crash [closed]"
  badge     | "Closed"
  list      | "Duplicate of:"
}

test "an issue that gh says is open stays open, whatever its title and posts say" (
  title: Step,
  posts: List<(Step, Trick?, Text)>,
) {
  fields = each(Fields.open, Fields.reopened, Fields.labeled)
  bodies = posts.map(((step, trick, words)) => "{line_of(step)}\n{words}\n{trick?.text else ""}")
  text = json_of(fields, "Crash [{line_of(title)}]", bodies)
  expect paste.read(text, "").entries[0].issue.state == :open
}
