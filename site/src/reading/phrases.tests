import ./references { Scope }

// Describes each phrase in a line of issue #1.
fn read(line: Str) -> Text {
  find(tokens.split(line, Scope {}), "#1")
    .map(phrase => {
      mood = if phrase.mood == :stated { "" } else { " ({phrase.mood.name})" }
      subjects = if phrase.subjects.is_empty() { "this" } else { phrase.subjects.join(" ") }
      "{subjects} {phrase.relation.name} {phrase.objects.join(" ")}{mood}"
    })
    .join("; ")
}

test "each relation has its usual wordings" {
  expect read("Blocked by #2") == "this blocked_by #2"
  expect read("**Depends-on:** PR #2") == "this blocked_by #2"
  expect read("This is a DUPLICATE OF #2.") == "this duplicate_of #2"
  expect read("Closing in favour of #2") == "this duplicate_of #2"
  expect read("Will be fixed by #2") == "this fixed_by #2"
  expect read("Fixes #2, fixes #3. Blocks #4") == "this fixes #2; this fixes #3; this blocks #4"
}

test "a phrase can list several issues, but a duplicate has one original" {
  expect read("blocked by #2, #3 (the parser), and #4 #5") == "this blocked_by #2 #3 #4 #5"
  expect read("Waiting on the parser (#2) and the lexer (#3)") == "this blocked_by #2 #3"
  expect read("Blocked by #2 and by #3") == "this blocked_by #2 #3"
  expect read("Duplicate of #2, #3") == "this duplicate_of #2"
}

test "an issue that's only mentioned isn't linked" {
  expect read("See #2, which is related.") == ""
  expect read("Blocked by #2 and similar to #3") == "this blocked_by #2"
  expect read("Blocked by legal. See #3") == ""
  expect read("It needs a test like the one in #3") == ""
  expect read("I've been waiting for this ever since #3") == ""
  expect read("Code blocks look wrong since #3") == ""
}

test "a phrase can be about another issue" {
  expect read("#2 blocks this") == "#2 blocks #1"
  expect read("Note that #2 is also blocked by #3") == "#2 blocked_by #3"
  expect read("Blocked by #2 and blocks #3") == "this blocked_by #2; this blocks #3"
  expect read("Like #2, blocked by #3") == "this blocked_by #3"
  expect read("Like #2, #3 is blocked by #4") == "#3 blocked_by #4"
  expect read("Fixes #2 (depends on #3)") == "this fixes #2; this blocked_by #3"
  expect read("The crash from #2 should be fixed by #3") == "this fixed_by #3"
  expect read("A regression from #2 that depends on #3") == "this blocked_by #3"
}

test "\"this\" points at the issue that's named right after it, with its subject and its mood" {
  expect read("Blocked by this issue (#2)") == "this blocked_by #2"
  expect read("Blocked by this: PR #2") == "this blocked_by #2"
  expect read("#3 depends on this PR: #2") == "#3 blocked_by #2"
  expect read("No longer blocked by this one: #2") == "this blocked_by #2 (denied)"
  expect read("Is it a duplicate of this bug #2?") == "this duplicate_of #2 (doubted)"
}

test "otherwise \"this\" is the issue that it's written in" {
  for line in [
    "#3 depends on this",
    "#3 depends on this issue, #2 doesn't",
    "#3 depends on this and PR #2",
    "#3 depends on this: #3 needs its parser",
  ] {
    expect read(line) == "#3 blocked_by #1"
  }

  for line in [
    "Waiting for this #2",
    "Waiting for this - #2 is similar",
    "Waiting for this: it broke in #2",
    "Waiting for this since PR #2",
    "Waiting for this feature #2",
    "Waiting for this one. #2 is similar",
    "Waiting for this very old upstream bug #2",
  ] {
    expect read(line) == ""
  }
}

test "after a word such as \"issues\", the issues that follow \"this:\" are the subject" {
  expect read("Issues blocked by this: #2 and #3") == "this blocks #2 #3"
  expect read("Issues that block this task: the parser (#2), PR #3") == "this blocked_by #2 #3"
  expect read("Bugs no longer fixed by this one: issues #2, #3") == "this fixes #2 #3 (denied)"
  expect read("Will these fix this: #2, #3?") == "this fixed_by #2 #3 (doubted)"
  expect read("A PR that fixes this: draft PR #2") == "this fixed_by #2"
  expect read("Waiting on PRs that close this: #2") == "this fixed_by #2"
  expect read("I have a PR that fixes this: the same way as #2") == ""
}

test "no other sentence is turned round" {
  for line in [
    "This issue is blocked by this PR: #2",
    "Features blocked by this: #2",
    "The following issue is blocked by this: #2",
    "A feature that is blocked by this: #2",
    "It has issues, blocked by this: #2",
    "It has issues. Blocked by this: #2",
    "It has issues and is blocked by this: #2",
    "Known issues: blocked by this: #2",
    "These are blocked by this PR #2",
    "These are blocked by this PR #2: it's slow",
    "These are blocked by: #2",
    "Blocked by the fix in #2",
  ] {
    expect read(line) == "this blocked_by #2"
  }

  expect read("These are a duplicate of this one: #2") == "this duplicate_of #2"
  for line in ["We should fix this: #2", "These fix #2", "These are blocked by this feature: #2"] {
    expect read(line) == ""
  }
}

test "\"blocking\" is a verb, unless it begins a label such as \"Blocking issues:\"" {
  expect read("Blocking pull requests: #2 and #3") == "this blocked_by #2 #3"
  expect read("Blocking issue: #2") == "this blocked_by #2"
  for line in [
    "Blocking #2",
    "Blocking: #2",
    "Blocking: issues: #2",
    "Blocking issue #2",
    "Blocking issues #2",
    "This is blocking issues: #2",
    "#1 Crash, blocking issues: #2",
  ] {
    expect read(line) == "this blocks #2"
  }
}

test "denials and guesses are told apart from statements" {
  expect read("This isn’t a duplicate of #2") == "this duplicate_of #2 (denied)"
  expect read("I don't think this is a duplicate of #2") == "this duplicate_of #2 (denied)"
  expect read("No longer blocked by #2") == "this blocked_by #2 (denied)"
  expect read("Is this a duplicate of #2?") == "this duplicate_of #2 (doubted)"
  expect read("Possible dupe of #2") == "this duplicate_of #2 (doubted)"
  expect read("We can't ship because it depends on #2") == "this blocked_by #2"
  expect read("Not started, blocked by #2. Any takers?") == "this blocked_by #2"
}

test "a wording at the end of a line heads a list" {
  expect read("## Blocked by:") == "this blocked_by "
}

test "a phrase's place covers its subject and its issues" {
  line = "So #2 blocks #3 and #4, sadly."
  expect find(tokens.split(line, Scope {}), "#1").map(it => line[it.start..it.end])
    == ["#2 blocks #3 and #4"]
}

test "an issue shares a phrase unless it's plainly the subject of the next" {
  expect read("Blocked by #2; #3 and #4 depend on this")
    == "this blocked_by #2; #3 #4 blocked_by #1"
  expect read("Blocked by #2, #3 and #4 depend on this")
    == "this blocked_by #2; #3 #4 blocked_by #1"
  expect read("Blocked by #2 and #3, #4 fixed by #5") == "this blocked_by #2 #3; #4 fixed_by #5"
  expect read("Blocked by #2; #3 - duplicate of #4") == "this blocked_by #2; #3 duplicate_of #4"
  expect read("Blocked by #2; #3, which blocks #4") == "this blocked_by #2 #3; #3 blocks #4"
  expect read("Blocked by #2 Parser, #3 Dependencies").starts_with("this blocked_by #2 #3")
  for gap in [" | Blocks", " · Blocks", " - blocks", " Blocks:", ", blocks"] {
    expect read("Blocked by #2, #3{gap} #4") == "this blocked_by #2 #3; this blocks #4"
  }
}

test "an issue that a later phrase leads to doesn't share an earlier one" {
  expect read("Blocks #2 and is waiting on the lexer and #3")
    == "this blocks #2; this blocked_by #3"
  expect read("Fixes #2, which depends on this; #3") == "this fixes #2; #2 blocked_by #1"
}

test "sharing doesn't change a phrase's mood, and no duplicate is shared" {
  expect read("Fixes #2; #3?") == "this fixes #2 #3"
  expect read("Not blocked by #2, but by #3; #4")
    == "this blocked_by #2 (denied); this blocked_by #3 #4"
  expect read("Duplicate of #2; #3") == "this duplicate_of #2"
}

test "a list goes on past an issue that's only mentioned after a dash or in brackets" {
  expect read("Blocked by #2 - the parser and similar to #9, #3") == "this blocked_by #2 #3"
  expect read("Blocked by #2 (see #9), #3") == "this blocked_by #2 #3"
  expect read("Blocked by #2 - the parser plus #3 like #9, #4") == "this blocked_by #2 #3 #4"
}
