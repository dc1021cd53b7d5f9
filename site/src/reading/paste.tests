import ../rules/tracker { State }

const gh_output = `
  [
  {"number": 1, "title": "Crash", "url": "https://github.com/Ink/Well/issues/1", "state": "OPEN",
   "author": {"login": "Ana"}, "body": "State: closed\r\n#9 Not a heading\r\nNeeds https://github.com/ink/well/pull/2",
   "comments": [{"author": {"login": "bo"}, "body": "+1"}, {"author": null, "body": "me too"}]},
  {"number": 2, "title": "Fix", "url": "https://github.com/ink/well/pull/2", "state": "CLOSED",
   "author": {"login": "app/robot", "is_bot": true}},
  {"number": 3, "title": "Again", "state": "CLOSED", "stateReason": "NOT_PLANNED",
   "comments": [{"author": {"login": "cy"}, "body": "Duplicate of #1"}]},
  {"number": 4, "title": "And again", "state": "CLOSED", "stateReason": "DUPLICATE"},
  {"number": 1, "title": "Upstream", "url": "https://github.com/other/lib/issues/1", "state": "CLOSED"}
  ]
  `

test "gh's JSON is read, with its project, states, links and supporters" {
  pasted = read(gh_output, "")
  expect pasted.home == "ink/well"
  expect pasted.entries.map(entry => entry.id) == ["#1", "#2", "#3", "#4", "other/lib#1"]
  expect pasted.entries.map(entry => entry.issue.state)
    == [State.open, :dropped, :duplicate("#1"), :duplicate(none), :finished]
  expect pasted.entries[0].links == [Link { waiter: "#1", blocker: "#2", read_from: "#1" }]
  expect pasted.entries.flat_map(entry => entry.issue.supporters) == ["ana", "bo"]
}

test "an issue's saved text reads the same when it's edited" {
  for entry in read(gh_output, "").entries {
    expect read_again(entry.id, entry.issue.text, "ink/well").entries == [entry]
  }

  expect read_again("#1", "#2 Crash", "").problem == "The first line has to be #1 and a title."
}

test "broken JSON is refused whole" {
  for text in [gh_output[..90], `[{"number": 1, "title": "Crash"}, {"title": "No number"}]`] {
    expect read(text, "").entries.is_empty() and read(text, "").problem is not none
  }
}

test "an address is another project's until that project is known to be this one" {
  text = "#1 Crash\nBlocked by https://github.com/ink/well/issues/2"
  expect read(text, "").other_projects() == ["ink/well"]
  expect read(text, "ink/well").entries[0].links[0].blocker == "#2"
}

const scraps = [
  "#1", "#2", " Title", "\n", "\n\n", " ", "blocked by ", "duplicate of ", "not ", "blocks ",
  "this", ":", "- ", "[ ] ", "(", ")", "[", "](", "https://github.com/a/b/issues/3", "```", "<!--",
  "-->", "~~", "---", "@ana", "+1", "👍", "é", "·", "Closed", "?", ",", "\r\n", "\n  ", "\n1) ",
  " and ", " these:", " issue ", "\nbo commented\n", "Issues ", "that ", "fix ", "Blocking ",
  "pull ", "duplicates", "@ana: ", "~~~", "`", " but ", ", which ", "can't wait for ",
]

test "any jumble of the things that issues say can be read, and each mark is within its line" (
  picks: List<u8>,
) {
  text = "#1 Crash\n" + picks.map(pick => scraps[Int(pick) % scraps.size]).join("")
  for entry in read(text, "").entries {
    lines = entry.issue.text.lines()
    expect entry.links.all(link => link.waiter != link.blocker)
    for mark in thread.read(entry.id, entry.issue.text, "").marks {
      expect not lines[mark.line][mark.start..mark.end].is_empty()
    }
  }
}

test "an issue that gh says is open isn't folded by the text that it's joined with" {
  var tracker = Tracker {}
  for text in ["#1 Crash\nDuplicate of #2", gh_output] {
    read_for(tracker, text).add_to(edit tracker)
  }

  read("#9 Sync", "ink/well").add_to(edit tracker)
  expect tracker.issues["#1"].state == :open
}
