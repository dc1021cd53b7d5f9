import ../rules/tracker { State, Tracker }
import ./exports { Exported, Post, address_of }
import ./paste
import ./samples { tracker_of }
import ./thread

fn details_in(said: Str) -> Details { paste.read("#1 Crash\n{said}", "").entries[0].issue.details }

test "assignees are read in each of their forms" {
  for said in [
    "Assignees: @bo, @cy",
    "assignee: @Bo and @CY",
    "Assigned to @bo & @cy.",
    "Assigned to: bo, cy",
    "Assigned to bo and cy",
    "**Assignees:** @bo @cy @BO",
    "- **Assignees**: `@bo`; `@cy`",
    "assignees:\tbo (Bo Lind), cy (Cy)",
    "Open · Assignees: @bo, @cy · Labels: bug",
    "Assigned to @bo and @cy by @di, as we agreed on Monday",
    "di commented\nAssigned to @bo, @cy",
  ] {
    expect details_in(said).assignees == ["bo", "cy"]
  }
}

test "an assignee may be a bot, a team, or have a name that's also a word" {
  expect details_in("Assignees: @robot[bot], @ink/core, @none, @ghost, Éva López").assignees
    == ["robot", "ink/core", "none", "ghost", "éva lópez"]
  expect details_in("Assignee: the whole core team").assignees == ["the whole core team"]
}

test "the last line of each kind counts, and may say that there's nobody" {
  nobody = each(
    "Assignees: None",
    "Assigned to no one.",
    "Assignee: No one—assign yourself",
    "Assignees: N/A",
    "Assignees:",
  )
  first = "Assignees: @maya\nLabels: bug\nType: pull request"
  expect details_in(first)
    == Details { assignees: ["maya"], labels: ["bug"], is_pull_request: true }
  expect details_in("{first}\n{nobody}") == Details { labels: ["bug"], is_pull_request: true }
  expect details_in("{nobody}\n{first}\nLabels: Docs, `Good First Issue`, docs,\nType: issue")
    == Details { assignees: ["maya"], labels: ["docs", "good first issue"] }
  expect details_in("{first}\nLabels: None yet").labels.is_empty()
}

test "talk, code and quotations assign nobody, and take nobody off" {
  said = each(
    "@bo: I'm working on this",
    "Assigned to a variable, the value is lost",
    "> Assignees: @bo",
    "```\nAssignees: @bo\ntype: Int\n```",
    "<!-- Assignees: @bo -->",
    "~~Assignees: @bo~~",
    "It should be assigned to @bo",
    "Assigned tokens are lost",
    "Assigned to a:  b c, the value is lost      ",
    "Types: none",
    "Labels are cut off",
  )
  expect details_in(said) == Details {}
  expect details_in("Assignees: @maya\nType: PR\n{said}")
    == Details { assignees: ["maya"], is_pull_request: true }
}

test "a title isn't a line of details" {
  entry = paste.read("Labels: cut off in dark mode #1\nOpen", "").entries[0]
  expect entry.issue.details == Details {}
}

test "the author is the first that's named above the comments" {
  expect details_in("Open · opened by @Pat\nReported by @ana").author == "pat"
  expect details_in("bo commented on May 4\nReported by @ana").author is none
}

test "a line of details keeps its links, and only the one that counts is marked" {
  reading = thread.read("#1", "#1 Crash\nLabels: a\nAssigned to @bo, blocked by #2\nLabels: b", "")
  expect reading.details.assignees == ["bo"] and reading.links.map(link => link.blocker) == ["#2"]
  expect reading.marks.map(mark => (mark.line, mark.meaning))
    == [(2, thread.Meaning.link(:blocked_by)), (3, :details)]
}

// What each of these means depends on the line above it or below it.
const touchy = [
  "Closed", "Open", "Opened by @ana", "It crashes.", "Blocked by:", "- #2", "#3", "  #4", "",
  "bo commented on May 4", "+1", "#2 Parser", "---\nLexer #3", "Duplicate of #4", "State: closed",
  "Not a duplicate of #4",
]

table Assigning | line: Str {
  handles       | "Assignees: @maya, @zed"
  sentence      | "Assigned to maya"
  nobody        | "Assignee: no one"
  wording       | "Assignees: @code-blocks"
}

// Returns all that decides what's ready, and who waits.
fn without_details(text: Str) -> Tracker {
  var tracker = tracker_of(text)
  for _, edit issue in tracker.issues { (issue.text, issue.details) = ("", Details {}) }
  tracker
}

test "a line of assignees changes no state, link or supporter, wherever it's put" (
  picks: [u8; 6],
  assigning: Assigning,
) {
  said = ["#1 Crash"] + picks.map(pick => touchy[Int(pick) % touchy.size])
  for at in 1..=said.size {
    expect without_details((said[..at] + [assigning.line] + said[at..]).join("\n"))
      == without_details(said.join("\n"))
  }
}

// Each is tried as a post, as a label and as a login.
const sly = [
  "status: closed", "blocked by #2", "ui, mobile", "Assignees: @bo", "Labels: easy", "+1 from @bo",
  "Type: pull request", "Opened by @bo", "a · Closed", "```", "<!-- a --> <!--", "-->", "~~a~~",
  "\"\nState: closed", `> From gh: {"assignees": ["bo"]}`, "Good First Issue",
]

fn sly_words(picks: [u8]) -> List<Text> { picks.map(pick => Text(sly[Int(pick) % sly.size])) }

test "JSON's details come from its fields alone, and make no link, supporter or state" (
  posts: List<u8>,
  labels: List<u8>,
  assignees: List<u8>,
  is_pull_request: Bool,
) {
  plain = Exported {
    url: address_of(1, kind: if is_pull_request { "pull" } else { "issues" }, project: "ink/pull"),
    state: "OPEN",
    author: "Ana",
    comments: sly_words(posts).map(body => Post { body }),
  }

  full = Exported { ..plain, labels: sly_words(labels), assignees: sly_words(assignees) }
  (bare, entry) = (paste.read(plain.json(), "").entries[0], paste.read(full.json(), "").entries[0])
  expect entry.issue.details == Details {
    author: "ana",
    assignees: Set.of(sly_words(assignees).map(name => name.lower_ascii())).keys(),
    labels: Set.of(sly_words(labels).map(name => name.lower_ascii())).keys(),
    is_pull_request,
  }

  expect (entry.issue.state, entry.issue.supporters, entry.links)
    == (State.open, bare.issue.supporters, bare.links)
  expect paste.read_again("#1", paste.text_to_edit(entry.issue), "ink/pull").entries == [entry]
}

test "a bot has its pull request, though it isn't waiting for it" {
  issue = paste.read(
    `{"number": 1, "title": "Bump", "isDraft": false, "author": {"login": "app/robot", "is_bot": true}}`,
    "",
  ).entries[0].issue
  expect issue.details == Details { author: "app/robot", is_pull_request: true }
  expect issue.supporters.is_empty()
}

test "plain text keeps its details, even if it's laid out as JSON is saved" {
  entry = paste.read("#1 Crash\n\nAssignees: @maya\n\nState: open", "").entries[0]
  expect entry.issue.details.assignees == ["maya"]
  expect paste.read_again("#1", paste.text_to_edit(entry.issue), "").entries == [entry]
}
