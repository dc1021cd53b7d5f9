import ./exports { Exported, Post, address_of }
import ./samples { entry_of, in_words }

table Verb | word: Str {
  fix      | "fix"
  fixed    | "Fixed"
  close    | "Close"
  closed   | "closed"
  resolve  | "RESOLVE"
  resolved | "Resolved"
}

fn pull_in_text(said: Str) -> Text { "#9 Mend\n{said}\nType: pull request" }

fn exported(kind: Str, body: Text, comment: Text = "") -> Text {
  url = address_of(9, kind: kind)
  Exported {
    number: 9,
    title: "Mend",
    state: "OPEN",
    url,
    body,
    comments: [Post { body: comment }],
  }.json()
}

test "in a pull request's description, each verb is read just as \"fixes\" is" {
  verb = each(Verb.all)
  for (said, count) in [
    ("VERB #1", 1),
    ("VERB: #1", 1),
    ("- **VERB** `#1`", 1),
    ("This will VERB #1 and #2.", 2),
    ("VERB #1, VERB other/lib#2", 2),
    ("VERB https://github.com/ink/well/issues/1", 1),
    ("VERB #1 (depends on #3)", 2),
    ("Blocked by #3, VERB #1", 2),
    ("Might VERB #1", 0),
    ("Fixes #1\nIt doesn't VERB #1", 0),
    ("> VERB #1", 0),
    ("<!-- VERB #1 -->", 0),
  ] {
    (written, plain) = (said.replace("VERB", verb.word), said.replace("VERB", "fixes"))
    expect entry_of(pull_in_text(written)).links == entry_of(pull_in_text(plain)).links
    expect entry_of(exported("pull", written)).links == entry_of(exported("pull", plain)).links
    expect entry_of(pull_in_text(written)).links.size == count
    expect entry_of(pull_in_text(written)).issue.state == :open
  }
}

test "anywhere else, or with no issue directly after it, a verb links nothing" {
  verb = each(Verb.all).word
  for text in [
    "#9 Mend\n{verb} #1",
    "#9 {verb} #1\nType: pull request",
    pull_in_text("{verb} issue #1"),
    pull_in_text("{verb} (#1)"),
    pull_in_text("{verb} - #1"),
    pull_in_text("{verb}:\n- #1"),
    pull_in_text("@bo: {verb} #1"),
    pull_in_text("bo commented on May 4\n{verb} #1"),
    exported("issues", "Type: pull request\n{verb} #1"),
    exported("pull", "", comment: "{verb} #1"),
    exported("pull", "", comment: "---\n#9 Mend\n{verb} #1"),
  ] {
    expect entry_of(text).links.is_empty()
  }
}

test "a description goes on past a one-line comment, and begins again in a second copy" {
  for text in [
    pull_in_text("@bo: +1\nFix #1"),
    pull_in_text("bo commented\nThanks\n---\n#9 Mend\nFix #1"),
    exported("pull", "@bo:\n@cy: this will fix #1"),
  ] {
    expect in_words(entry_of(text).links) == ["#1 fixed by #9"]
  }
}

test "a pull request still waits on a fix that it names as its blocker" {
  said = each("Blocked by the fix #3", "Depends on fix: #3", "Blocked by:\n- the upstream fix #3")
  expect in_words(entry_of(pull_in_text(said)).links) == ["#9 after #3"]
}

test "a pull request isn't folded by telling of another issue that was closed as a duplicate" {
  said = each("Closed #5 as a duplicate of #4", "I closed #5 in favor of #4")
  expect entry_of(pull_in_text(said)).issue.state == :open
}
