// Draws whole trackers, writes them out as text or as gh's JSON, and expects the ranking that the
// plain model gives for what was meant. The model never sees the text.
import ../rules/drawn { Draft, Number }
import ../rules/model
import ../rules/tracker { Tracker }
import ./exports { Exported, Post, export_of }
import ./paste

const home = "ink/well"

table Vote  | before: Str    | after: Str {
  plus_one  | "@"            | ": +1"
  same_here | "@"            | ": same here"
  relayed   | "+1 from @"    | ""
  listed    | "Supporters: " | ""
  comment   | ""             | " commented on May 4\nMe too"
}

table Wording | waits: Str               | holds: Str                    | repeats: Str {
  plain       | "Blocked by "            | "Blocks "                     | "Duplicate of "
  sentence    | "This depends on "       | "It's blocking "              | "This is a dupe of "
  fix         | "Fixed by "              | "Fixes "                      | "Superseded by "
  list        | "Waiting on these:\n1. " | "Issues blocked by this:\n- " | "Closing in favor of "
  label       | "Blocking issues: "      | "Blocking: "                  | "Duplicate of: "
}

// What stands under the title.
table Badge | open: Str                   | finished: Str                        | dropped: Str                           | duplicate: Str {
  word      | "Open"                      | "Closed"                             | "Closed as not planned"                | "Closed as duplicate"
  field     | "State: open"               | "State: closed"                      | "Status: wontfix"                      | "State: duplicate"
  event     | "Closed\nzed reopened this" | "Open\nzed closed this as completed" | "Open\nzed closed this as not planned" | "Closed\nLabels: duplicate"
}

// None of these adds a link or a supporter, or changes a state.
table Noise  | lines: Str {
  prose      | "It crashes on save."
  bystander  | "@zed: which version is that?"
  mention    | "See also #9"
  code       | "```\nBlocked by #9\n@zed: +1\n#7 main()\n```"
  quotation  | "> Duplicate of #2\n> @zed: +1"
  struck_out | "~~Blocked by #10~~"
  taken_back | "Blocked by #77\nNo longer blocked by #77"
  duplicates | "Known duplicates: #9, #10"
  reactions  | "👍 12"
}

type Spelling = short | in_full | address
type Heading = number_first | after_a_rule | number_last

data Style {
  heading: Heading,
  badge: Badge,
  wording: Wording,
  spelling: Spelling,
  vote: Vote,
  noise: Noise,
  is_shouting: Bool,
  links_in_comment: Bool,
}

type Format = text | windows_text | json
data Written { issues: [(Draft, Style); 7], format: Format }

fn project_of(number: Number) -> Str {
  if number == :upstream { "ink/lib" } else { home }
}

fn address_of(number: Number, kind: Str = "issues") -> Text {
  exports.address_of(model.number_of(number.id), kind: kind, project: project_of(number))
}

// A bare number names an issue in the project that it's written in.
fn Style.spell(self, other: Number, own: Number) -> Text {
  number = model.number_of(other.id)
  match @spelling {
    :address => address_of(other)
    :short if project_of(other) == project_of(own) => "#{number}"
    else => "{project_of(other)}#{number}"
  }
}

fn Style.handle(self, name: drawn.Name) -> Text {
  if @is_shouting { name.name.upper_ascii() } else { name.name }
}

fn write_links(draft: Draft, style: Style) -> Text {
  (wording, own) = (style.wording, draft.number)
  var lines = draft.waits_on
    .filter_map(blocker => blocker)
    .map(blocker => wording.waits + style.spell(blocker, own))
  if draft.blocks is some(waiter) { lines.push(wording.holds + style.spell(waiter, own)) }
  if draft.closing is some(:duplicate(original)) {
    lines.push(wording.repeats + style.spell(original, own))
  }

  lines.join("\n")
}

fn write_text(draft: Draft, style: Style) -> Text {
  heading = match style.heading {
    :number_first => "{draft.number.id} Crash"
    :after_a_rule => "---\n## {draft.number.id}: Crash"
    :number_last => "---\nCrash {draft.number.id}"
  }

  badge = match draft.closing {
    none => style.badge.open
    some(:finished | :duplicate(_)) => style.badge.finished
    some(:dropped) => style.badge.dropped
    some(:duplicate_of_nothing) => style.badge.duplicate
  }

  var text = "{heading}\n{badge}\n"
  if draft.supporters[0] is some(author) { text.add("Opened by @{style.handle(author)}\n") }
  match draft.holder {
    :assignee(name) => text.add("Assignees: @{style.handle(name)}\n")
    :pull_request => text.add("Type: pull request\n")
    :nobody => {}
  }

  text.add("{style.noise.lines}\n")
  if style.links_in_comment { text.add("zed commented on May 3\n") }
  text.add("{write_links(draft, style)}\n")
  for voter in draft.supporters[1..].filter_map(name => name) {
    text.add("{style.vote.before}{style.handle(voter)}{style.vote.after}\n")
  }

  text
}

fn exported(draft: Draft, style: Style) -> Exported {
  (state, reason) = match (draft.closing, style.badge) {
    (none, :event) => ("OPEN", "REOPENED")
    (none, _) => ("OPEN", "")
    (some(:finished), _) if draft.holder == :pull_request => ("MERGED", "")
    (some(:finished), _) | (some(:duplicate(_)), :word) => ("CLOSED", "COMPLETED")
    (some(:dropped), _) | (some(:duplicate(_)), :field) => ("CLOSED", "NOT_PLANNED")
    (some(:duplicate_of_nothing), :event) => ("CLOSED", "COMPLETED")
    else => ("CLOSED", "DUPLICATE")
  }

  // As in the text, the label only matters once the issue is closed.
  is_labeled = style.badge == :event and draft.closing is none | some(:duplicate_of_nothing)
  label = if is_labeled { "status: duplicate" } else { "deduplicate" }

  var body = Text(style.noise.lines)
  var comments = draft.supporters[1..]
    .filter_map(name => name)
    .map(voter => Post { author: style.handle(voter), body: "+1" })
  if style.links_in_comment {
    comments.push(Post { author: "zed", body: write_links(draft, style) })
  } else {
    body.add("\r\n{write_links(draft, style)}")
  }

  Exported {
    number: model.number_of(draft.number.id),
    url: address_of(draft.number, if draft.holder == :pull_request { "pull" } else { "issues" }),
    state,
    reason,
    author: draft.supporters[0].map(author => style.handle(author)),
    body,
    comments,
    labels: ["blocker", label],
    assignees: if draft.holder is :assignee(name) { [style.handle(name)] } else { [] },
  }
}

// A paste has each issue once.
fn Written.unique(self) -> List<(Draft, Style)> {
  Map.of(@issues, issue => (issue.0.number, issue)).values()
}

fn Written.text(self) -> Text {
  if @format == :json {
    return export_of(@unique().map(((draft, style)) => exported(draft, style)))
  }

  text = @unique().map(((draft, style)) => write_text(draft, style)).join("\n")
  if @format == :windows_text { text.replace("\n", "\r\n") } else { text }
}

// Returns what the tracker is meant to be once this has been pasted over it.
fn Written.over(self, take meant: Tracker) -> Tracker {
  for (draft, _) in @unique() {
    meant = model.after_paste(meant, draft.number.id, draft.issue(), draft.links())
  }

  meant
}

test "a whole tracker is ranked as it was meant, and so is another that's pasted over it" (
  first: Written,
  second: Written,
) {
  var tracker = Tracker {}, meant = Tracker {}
  for written in [first, second] {
    pasted = paste.read(written.text(), home)
    expect pasted.problem is none and pasted.kept_lines == 0
    expect pasted.skipped_lines == if written.text().starts_with("---") { 1 } else { 0 }

    pasted.add_to(edit tracker)
    meant = written.over(meant)
    drawn.expect_agreement(tracker, meant)
  }
}

test "a tracker is ranked as it was meant, even if its project is only chosen in a later paste" (
  issues: [(Draft, Style); 7],
  later: Written?,
) {
  first = Written { issues, format: :text }
  var tracker = Tracker {}, meant = first.over(Tracker {})
  paste.read(first.text(), "").add_to(edit tracker)

  paste.read(later?.text() else "", home).add_to(edit tracker)
  if later is some(second) { meant = second.over(meant) }
  drawn.expect_agreement(tracker, meant)
}

test "pasting the same again, or saving an issue's text unedited, changes nothing" (
  written: Written,
) {
  var tracker = Tracker {}
  paste.read(written.text(), home).add_to(edit tracker)
  once = copy tracker

  paste.read(written.text(), home).add_to(edit tracker)
  expect tracker == once
  for id, issue in once.issues {
    edited = paste.read_again(id, issue.text, home)
    expect edited.problem is none
    edited.add_to(edit tracker)
  }

  expect tracker == once
}
