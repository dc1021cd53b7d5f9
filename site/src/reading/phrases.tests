import ./references { Scope }
import ./samples { links_of, phrases_of, state_of }
import ./thread

test "each relation has its usual wordings" {
  expect phrases_of("Blocked by #2") == "this blocked_by #2"
  expect phrases_of("**Depends-on:** PR #2") == "this blocked_by #2"
  expect phrases_of("This is a DUPLICATE OF #2.") == "this duplicate_of #2"
  expect phrases_of("Closing in favour of #2") == "this duplicate_of #2"
  expect phrases_of("Will be fixed by #2") == "this fixed_by #2"
  expect phrases_of("Fixes #2, fixes #3. Blocks #4")
    == "this fixes #2; this fixes #3; this blocks #4"
}

test "a phrase can list several issues, but a duplicate has one original" {
  expect phrases_of("blocked by #2, #3 (the parser), and #4 #5") == "this blocked_by #2 #3 #4 #5"
  expect phrases_of("Waiting on the parser (#2) and the lexer (#3)") == "this blocked_by #2 #3"
  expect phrases_of("Blocked by #2 and by #3") == "this blocked_by #2 #3"
  expect phrases_of("Duplicate of #2, #3") == "this duplicate_of #2"
}

test "an issue that's only mentioned isn't linked" {
  expect phrases_of("See #2, which is related.") == ""
  expect phrases_of("Blocked by #2 and similar to #3") == "this blocked_by #2"
  expect phrases_of("Blocked by legal. See #3") == ""
  expect phrases_of("It needs a test like the one in #3") == ""
  expect phrases_of("I've been waiting for this ever since #3") == ""
  expect phrases_of("Code blocks look wrong since #3") == ""
}

test "a phrase's place covers its subject and its issues" {
  line = "So #2 blocks #3 and #4, sadly."
  expect find(tokens.split(line, Scope {}), "#1").map(it => line[it.start..it.end])
    == ["#2 blocks #3 and #4"]
}

test "links point from whoever waits, whichever way they were written" {
  expect links_of("Blocked by #2. Blocks #3.\nFixed by #4\nFixes #5\n#6 blocks this")
    == ["#1 after #2", "#3 after #1", "#1 fixed by #4", "#5 fixed by #1", "#1 after #6"]
}

test "another project's issue names that project's issues by their bare numbers" {
  links = thread.read("other/lib#1", "Blocked by #2 and ink/well#3", "ink/well").links
  expect links.map(link => link.blocker) == ["other/lib#2", "#3"]
}

test "a heading can have a state and links, but isn't linked to its own number" {
  expect state_of("#1 Crash [closed]") == :finished
  expect links_of("#1 Crash on save, blocked by #2") == ["#1 after #2"]
  expect state_of("Paste makes a duplicate of each row #1\nClosed") == :finished
}
