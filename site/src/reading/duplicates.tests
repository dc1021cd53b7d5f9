// An issue's state follows from its closings and reopenings, and from what's said of its being a
// duplicate. README.md gives the rules.
import test_tabs { css }
import ../rules/tracker { State, Tracker }
import ../views/steps { open_with, ranking_on }
import ./exports { Exported, Post, address_of, export_of }
import ./paste
import ./samples { entry_of, state_of }
import ./trio { in_crash }

// What stands under the title.
table Badge | line: Str     | state: State? {
  nothing   | "It crashes." | none
  open      | "Open"        | :open
  field     | "State: open" | :open
  closed    | "Closed"      | :finished
  dropped   | "Not planned" | :dropped
}

// Each of these says that the issue is a duplicate of #2, and closes nothing.
table Statement | line: Str {
  plain         | "Duplicate of #2"
  spoken        | "@bo: This is a dupe of #2."
  label         | "Duplicate: #2"
  short_label   | "Dupe: #2"
  superseded    | "Superseded by #2"
  listed        | "Duplicate of:\n- #2"
  marked        | "Marked as duplicate of #2"
  advice        | "@bo: This should be closed as a duplicate of #2"
  promise       | "@bo: Duplicate of #2. Closing as soon as it lands"
  of_the_other  | "Duplicate of #2, closed."
  of_a_lid      | "Closing the lid crashes it too, so it's a duplicate of #2"
}

// Each of these closes it as a duplicate of #2. After an event, only a reopening undoes that.
table Folding | line: Str                                         | is_event: Bool {
  closing     | "Closing as a duplicate of #2"                    | true
  event       | "bo closed this as a duplicate of #2"             | true
  favor       | "@bo: Closing in favor of #2"                     | false
  past        | "Closed in favour of #2."                         | false
  thanking    | "@bo: Thanks! Closing this issue as a dupe of #2" | false
  reasoned    | "It's the same bug, so I'm closing it as a duplicate of #2" | false
  trailing    | "@bo: Duplicate of #2, closing."                  | false
  leading     | "@bo: Closing, duplicate of #2"                   | false
  paused      | "Closed - superseded by #2"                       | false
  because     | "Closing this out since it's a duplicate of #2"   | false
}

table Closing | line: Str                       | state: State {
  event       | "bo closed this"                | :finished
  comment     | "@bo: Closing as fixed"         | :finished
  field       | "State: closed"                 | :finished
  dropped     | "bo closed this as not planned" | :dropped
}

// Each of these calls it a duplicate, and doesn't say of what.
table Unnamed | line: Str {
  label       | "Labels: bug, duplicate"
  older       | "@bo: This is a duplicate of an older report."
  marked      | "Marked as duplicate by @bo"
  resolution  | "Resolution: duplicate"
}

// Each of these calls it a duplicate, and points at #2. That only counts once it's closed.
table Referral | line: Str {
  bare         | "@bo: Duplicate, see #2"
  sentence     | "This is an exact duplicate. See #2"
}

table Guess | line: Str                                      | original: Str? {
  possible  | "Possible duplicate of #2"                     | "#2"
  question  | "Duplicate of #2?"                             | "#2"
  objection | "Please don't close this as a duplicate of #2" | "#2"
  looks     | "@bo: This looks like a dupe"                  | none
  opinion   | "@bo: I think that this one is a duplicate"    | none
  asked     | "@bo: Duplicate?"                              | none
}

table Denial | line: Str {
  plain      | "Not a duplicate of #2"
  spoken     | "@ana: it's not a duplicate of #2"
  opinion    | "@ana: I don't think this is a dupe of #2"
}

type Step =
  | statement(Statement)
  | folding(Folding)
  | unnamed(Unnamed)
  | referral(Referral)
  | guess(Guess)
  | denial(Denial)
  | closing(Closing)
  | reopening

fn line_of(step: Step) -> Str {
  match step {
    :statement(statement) => statement.line
    :folding(folding) => folding.line
    :unnamed(unnamed) => unnamed.line
    :referral(referral) => referral.line
    :guess(guess) => guess.line
    :denial(denial) => denial.line
    :closing(closing) => closing.line
    :reopening => "bo reopened this"
  }
}

fn after_last(steps: [Step], is_cut: fn(Step) -> Bool) -> [Step] {
  steps[(steps.find_last_where(is_cut) else -1) + 1..]
}

fn is_event(step: Step) -> Bool { step is :folding(folding) and folding.is_event }

// Returns the last state that's given, and takes no notice of duplicates.
fn last_state(badge: Badge, steps: [Step]) -> State? {
  var state = copy badge.state
  for step in steps {
    match step {
      :closing(closing) => state = closing.state
      :folding(_) if is_event(step) or state == State.open => state = State.finished
      :reopening => state = State.open
      else => {}
    }
  }

  state
}

// Whether it was called a duplicate, and hasn't been closed since that was denied.
fn is_disputed(steps: [Step]) -> Bool {
  called = steps.find_last_where(
    step => step is :statement(_) | :folding(_) | :unnamed(_) | :referral(_)
  ) else return false
  denied = steps[called..].find_where(step => step is :denial(_)) else return false
  not steps[called + denied..].any(step => step is :closing(_))
}

fn meant(given: State?, steps: [Step]) -> State {
  since = after_last(steps, step => step == :reopening)
  standing = after_last(since, step => step is :denial(_))
  if given == State.open { return :open }
  if standing.any(step => step is :statement(_) | :folding(_)) { return :duplicate("#2") }

  closure = given else return :open
  if standing.any(
    step => step is :referral(_) or (step is :guess(guess) and guess.original is not none)
  ) {
    return :duplicate("#2")
  }

  is_stray = standing.any(step => step is :unnamed(_) | :guess(_))
    or since.any(is_event)
    or is_disputed(since)
  if is_stray { :duplicate(none) } else { closure }
}

test "a text's state follows from its closings and reopenings, and what it says of duplicates" (
  badge: Badge,
  steps: [Step; 6],
) {
  var text = "#1 Crash\n{badge.line}"
  for at, step in steps {
    text.add("\n{line_of(step)}")
    expect entry_of(text).issue.state == meant(last_state(badge, steps[..=at]), steps[..=at])
  }
}

// `state` is what gh's fields mean.
table Fields | issue: Exported                                     | state: State? {
  open       | Exported { state: "OPEN" }                          | :open
  reopened   | Exported { state: "OPEN", reason: "REOPENED" }      | :open
  labeled    | Exported { state: "OPEN", labels: ["duplicate"] }   | :open
  completed  | Exported { state: "CLOSED", reason: "COMPLETED" }   | :finished
  dropped    | Exported { state: "CLOSED", reason: "NOT_PLANNED" } | :dropped
  left_out   | Exported {}                                         | none
}

fn Fields.with_posts(self, posts: [Text]) -> Exported {
  Exported { ..@issue, comments: posts.map(body => Post { body }) }
}

test "in JSON, only gh says whether an issue is closed" (fields: Fields, steps: [Step; 6]) {
  for size in 0..=steps.size {
    said = steps[..size]
    given = fields.state
      else if last_state(:nothing, said) == State.open { some(State.open) } else { none }
    expect entry_of(fields.with_posts(said.map(step => Text(line_of(step)))).json()).issue.state
      == meant(given, said)
  }
}

test "a denial alone never finishes an issue that has been called a duplicate" (
  badge: Badge,
  fields: Fields?,
  earlier: [Step; 3],
  call: (Statement, Unnamed?),
  later: [(Guess?, Denial); 2],
) {
  var posts = earlier.map(step => Text(line_of(step)))
  posts.push(call.1?.line else call.0.line)
  for (guess, denial) in later {
    posts.extend([Text(guess?.line else "Why?"), Text(denial.line)])
  }

  text =
    fields.map(it => it.with_posts(posts).json()) else "#1 Crash\n{badge.line}\n{posts.join("\n")}"
  expect entry_of(text).issue.state is :open | :duplicate(none)
}

// These could hide the line that gh's state is saved in, or seem to come after it.
table Trick | text: Str {
  fence     | "```"
  hint      | "So <!--"
  struck    | "~~"
  again     | "---\n#1 Crash [closed]"
  badge     | "Closed"
  list      | "Duplicate of:"
}

test "an issue that gh says is open stays open, whatever its title and posts say" (
  title: Step,
  posts: List<(Step, Trick?, Text)>,
) {
  fields = each(Fields.open, Fields.reopened, Fields.labeled)
  bodies = posts.map(((step, trick, words)) => "{line_of(step)}\n{words}\n{trick?.text else ""}")
  text = Exported { ..fields.with_posts(bodies), title: "Crash [{line_of(title)}]" }.json()
  expect paste.read(text, "").entries[0].issue.state == :open
}

test "an issue that gh says is open stays open when it's joined with any text of it" (
  badge: Badge,
  steps: [Step; 2],
  is_json_first: Bool,
) {
  fields = each(Fields.open, Fields.reopened, Fields.labeled)
  exported = Exported { ..fields.issue, url: address_of(1) }.json()
  written = "#1 Crash\n{badge.line}\n{steps.map(step => line_of(step)).join("\n")}"

  var tracker = Tracker {}
  for text in if is_json_first { [exported, written] } else { [written, exported] } {
    paste.read(text, "", may_guess_home: false).add_to(edit tracker)
  }

  paste.read("", "ink/well").add_to(edit tracker)
  expect tracker.issues.map((id, issue) => (id, issue.state)) == [("#1", State.open)]
}

test "an issue that's closed as a duplicate is never read as finished" {
  for text in [
    "Closed\nDuplicate of #2",
    "Duplicate of #2\nana closed this as completed",
    "Closed as a duplicate of #2\nState: closed",
    "Closed\n@ana: probably a dupe of #2",
    "Closed\nDuplicate: #2",
    "Crashes.\nDuplicate of #2\nClosed",
    "Closed\n@ana: Can't repro but looks like a duplicate of #2",
    "Duplicate of:\n#2\nState: done",
    "Closed\n@ana: This looks like a dupe, see #2",
    "Closed as a duplicate, see #2",
    "Open\nana closed this as a duplicate. See #2",
    "Closed\nDuplicate? See #2",
    "Closed\nClosing duplicate, see #2",
  ] {
    expect state_of(text) == :duplicate("#2")
  }

  for text in [
    "Closed as duplicate\nState: closed",
    "Closed\nLabels: bug, duplicate",
    "Closed\n@ana: Duplicate.",
    "Closed\n@ana: This is a duplicate of an older report.",
    "Closed\nDuplicate of PROJ-12",
    "Closed\n@ana: Closing, duplicate.",
    "Marked as duplicate by @ana\nState: closed",
  ] {
    expect state_of(text) == :duplicate(none)
  }
}

test "an issue stays open if it's only guessed to be a duplicate, or is reopened" {
  for text in [
    "Is this a duplicate of #2?",
    "#2 is a duplicate of this",
    "Duplicate of #2\n@ana: it's not a duplicate of #2",
    "Closed as a duplicate of #2\nana reopened this",
    "Closed\nana reopened this\nDuplicate of #2",
    "Steps\nMerged\nDone",
    "@ana: Done",
  ] {
    expect state_of(text) == :open
  }
}

test "a denial doesn't finish an issue that was called a duplicate without naming its original" {
  called = each("Labels: duplicate", "@bo: This is a duplicate of an older report")
  expect state_of("Closed\n{called}\n@ana: it's not a duplicate of #2") == :duplicate(none)
}

test "a closed issue's second copy doesn't close it after a denial" {
  thread = "Duplicate of #2\nNot a duplicate of #2\n#1 Crash\nClosed"
  expect state_of("#1 Crash\nClosed\n{thread}") == :duplicate(none)
  expect state_of("#1 Crash\nOpen\n{thread}") == :finished
}

test "a last \"State:\" closes an issue after a denial, unless the text is laid out as JSON is saved" {
  thread =
    "bo commented:\nDuplicate of #2\n\nana commented:\nNot a duplicate of #2\n\nState: closed"
  expect state_of("#1 Crash\nOpened by @ana\n{thread}") == :finished
  expect state_of("#1 Crash\nOpened by @ana\n\n{thread}{each("", "\nBlocks #3")}")
    == :duplicate(none)
}

test "a closed issue that gh's JSON labels a duplicate isn't finished" {
  text = `{"number": 1, "title": "Crash", "state": "CLOSED", "labels": [{"name": "Duplicate"}]}`
  expect paste.read(text, "").entries[0].issue.state == :duplicate(none)
}

test "no comment folds an issue that gh says is open" with test_tabs {
  comment = each("Duplicate of #2", "Closing as a duplicate of #2")
  export = export_of([
    Exported { state: "OPEN", author: "ana", comments: [Post { author: "bo", body: comment }] },
    Exported { number: 2, title: "Parser", state: "CLOSED", reason: "COMPLETED" },
    Exported { number: 3, title: "Lexer", state: "OPEN", author: "cy", body: "Blocked by #1" },
  ])
  expect ranking_on(open_with(export)) == ["#1: 2"]
}

test "\"Duplicate of\" is shown as a guess while an issue is said to be open" with test_tabs {
  tab = open_with(in_crash("State: open\nBlocks #3\nDuplicate of #2"))
  expect ranking_on(tab) == ["#1: 2", "#2: 1"]
  expect tab.texts(css("mark[data-tone=unlinked]")) == ["Duplicate of", "#2"]
}

test "\"Duplicate of\" folds an issue that's then closed, or that gives no state" with test_tabs {
  tab = open_with(
    in_crash(
      each("State: open\nBlocks #3\nDuplicate of #2\nbo closed this", "Blocks #3\nDuplicate of #2")
    )
  )
  expect ranking_on(tab) == ["#2: 3"]
  expect tab.texts(css("mark[data-tone=duplicate]")) == ["Duplicate of", "#2"]
}

const protest = "State: closed\nBlocks #3\nDuplicate of #2\n@ana: it's not a duplicate of #2"

fn exported_protest(reason: Text) -> Text {
  comments: List<Post> = [
    Post { author: "bo", body: "Duplicate of #2" },
    Post { author: "ana", body: "it's not a duplicate of #2" },
  ]

  export_of([
    Exported { state: "CLOSED", reason, author: "ana", body: "Blocks #3", comments },
    Exported { number: 2, title: "Parser", state: "OPEN", author: "bo" },
    Exported { number: 3, title: "Lexer", state: "OPEN", author: "cy" },
  ])
}

test "a closed duplicate that's denied needs untangling, and goes on blocking" with test_tabs {
  tab = match each("text", "COMPLETED", "NOT_PLANNED") {
    "text" => open_with(in_crash(protest))
    reason => open_with(exported_protest(reason))
  }

  expect ranking_on(tab) == ["#2: 1"]
  expect tab.texts(css("[aria-labelledby=stuck] li"))
    == ["#1 was closed as a duplicate, but no issue survives it."]
}

test "a denied duplicate is finished once it has been reopened and completed" with test_tabs {
  tab = open_with(in_crash("{protest}\nbo reopened this\nbo closed this as completed"))
  expect ranking_on(tab) == ["#2: 1", "#3: 1"]
}
