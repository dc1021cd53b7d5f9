// A phrase's own words can describe a blocker, and then change no link.
import test_tabs
import ../rules/tracker { State }
import ../views/steps { open_with, ranking_on }
import ./samples { Source, link_to, links_of, tracker_saying }
import ./trio { board_of, in_crash, offered }

test "an issue waits on its blocker, whatever words describe that" {
  text = in_crash(
    each(
      "Depends on the fixes in #2",
      "Depends on support for code blocks #2",
      "Depends on the non-blocking IO in #2",
      "Depends on the PR that fixes #2",
      "Blocked by:\n- Remove duplicates #2",
      "Blocked by:\n- Support code blocks #2",
      "Blocking issue: #2",
      "Blocking PR: #2",
      "Blocked by #2\nThis isn't blocked by #2 alone",
    )
  )
  expect board_of(text).blockers.has("#1", "#2") and board_of(text).survivor("#1") == "#1"
  expect offered(text) == "#2 (2), #3 (1)"
}

test "such a word is still a phrase where it begins a clause or an item" {
  said = each(
    "Requires Node 20 and fixes #2",
    "Blocked by upstream, blocks #2",
    "Waiting on CI (fixes #2)",
    "Blocked by:\n- Blocks: #2",
    "This fixes:\n- #2",
  )
  expect offered(in_crash(said)) == "#1 (2), #3 (1)"
}

test "a list of some fixes only mentions them" {
  said = each("Related fixes:\n- #2", "I tried these fixes:\n- #2")
  expect offered(in_crash(said)) == "#1 (1), #2 (1), #3 (1)"
}

const phrase_words = [
  "blocks", "block", "blocking", "fixes", "closes", "resolves", "duplicates", "needs", "requires",
  "blockers", "dependencies", "blocker for", "required by", "needed for", "duplicate of",
  "superseded by", "favor of",
]

// "WORD" never begins a clause in these.
table Description | words: Str {
  noun            | "the WORD in"
  last            | "support for code WORD"
  hyphenated      | "the non-WORD IO in"
  relative        | "the PR that WORD"
  twice           | "better WORD for nested WORD"
  joined          | "tables and code WORD"
  bracketed       | "the parser (the new WORD) in"
  code            | "the `save()` WORD"
  accented        | "the café WORD"
  labeled         | "some small WORD:"
}

// "THING" is what's linked, and is followed by its number.
table Frame | lines: Str                                  | wording: samples.Wording {
  blocked   | "Blocked by THING"                          | :blocked_by
  colon     | "@bo: It probably depends on: THING, sadly" | :blocked_by
  second    | "Waiting on #2 and the rest of THING"       | :blocked_by
  turned    | "Issues that block this: THING"             | :blocked_by
  item      | "Blocked by:\n- THING"                      | :blocked_by
  box       | "### Blocking issue\n1. [ ] THING"          | :blocked_by
  fixed     | "Fixed by THING"                            | :fixed_by
  waiters   | "Blocks these:\n* THING"                    | :blocks
  mended    | "Fixes:\n- THING"                           | :fixes
}

test "a phrase has its issue, and nothing else is read, whatever words come between them" (
  description: Description,
  frame: Frame,
  source: Source,
) {
  for word in phrase_words {
    said = frame.lines.replace("THING", "{description.words.replace("WORD", word)} #2")
    tracker = tracker_saying(said, source)
    expect tracker.links == [link_to("#2", frame.wording)]
    expect tracker.issues["#1"].state == State.open
  }
}

// A blocker isn't linked in all of these, but it mustn't be turned round in any.
table Reach | lines: Str {
  needs     | "The export needs THING #2"
  field     | "Blockers: THING #2"
  far       | "Blocked by a very long and very slow rewrite of all the old parts of the parser for THING #2"
  denied    | "Blocked by #2\nNo longer blocked by THING #2"
  heading   | "Depends on THING:\n- #2"
  nested    | "Blocked by:\n- THING:\n  - #2"
  wrapped   | "Blocked by:\n- THING\n  #2"
  later     | "- [ ] #3 THING #2"
}

test "an everyday word is read like any other that could stand in its place" (
  description: Description,
  reach: Reach,
  source: Source,
) {
  word = each("blocks", "blocking", "fixes", "closes", "duplicates")
  [tracker, plain] = [word, "tabs"].map(it => {
    tracker_saying(reach.lines.replace("THING", description.words.replace("WORD", it)), source)
  }) else panic("there are two")

  expect (tracker.links, tracker.issues["#1"].state) == (plain.links, State.open)
}

table Joint | before: Str          | after: Str {
  word      | " and "              | ""
  contrast  | " but still "        | ""
  reason    | " so it "            | ""
  subject   | " and this PR also " | ""
  comma     | ", "                 | ""
  bracket   | " ("                 | ")"
  square    | " ["                 | "]"
  sentence  | ". "                 | "."
  dash      | " - "                | ""
  bar       | " | "                | ""
  dot       | " · "                | ""
}

test "a phrase that begins a clause keeps its issue, whatever the clause before it waits on" (
  joint: Joint,
  wording: samples.Wording,
  source: Source,
) {
  lead = each(
    "Waiting on CI",
    "Requires Node 20",
    "Blocked by: the code blocks",
    "Blocked by:\n- #3 Lexer",
  )
  tracker = tracker_saying("{lead}{joint.before}{wording.words} #2{joint.after}", source)
  expect tracker.links.filter(link => link.blocker != "#3") == [link_to("#2", wording)]
}

test "an item's second blocker isn't lost for being in the middle of a clause" {
  said = "Blocked by:\n- #2\n  The parser also {each("needs", "depends on")} #3"
  expect offered(in_crash(said)) == "#2 (2), #3 (2)"
}

test "an item that describes its blocker doesn't turn the list under it round" {
  said = "Blocked by:\n- a patch that fixes these:\n  - #2\n- #3"
  expect offered(in_crash(said)) == "#2 (2), #3 (2)"
}

test "a phrase isn't taken for the description of one that's over, or that names no blocker" {
  for said in [
    "Bumping dependencies fixes #2",
    "The bug that needs a restart blocks #2",
    "Blocked by: Blocks: #2",
    "Blocked by: none | The parser fixes #2",
    "Blocked by #4, but the workaround fixes #2",
  ] {
    expect board_of(in_crash(said)).blockers.of("#2").keys() == ["#1"]
  }

  expect offered(in_crash("This needs to be closed as a duplicate of #2")) == "#2 (2), #3 (1)"
  expect offered(in_crash("It needs {each("to be fixed in", "a parser that depends on")} #2"))
    == "#2 (2), #3 (1)"
}

table Heading | before: Str                      | is_verb: Bool {
  related     | "Related "                       | false
  tried       | "I tried these "                 | false
  markdown    | "### Earlier "                   | false
  spoken      | "@bo: Here are the upstream "    | false
  counted     | "This one had two "              | false
  bare        | ""                               | true
  bare_spoken | "@bo: "                          | true
  this        | "This "                          | true
  adverb      | "It partially "                  | true
  pull        | "My pull request also "          | true
  this_thing  | "With luck this small refactor " | true
  the_thing   | "The new parser "                | true
  second      | "It's faster, and "              | true
  field       | "Priority: high "                | true
}

test "\"fixes:\" and \"blocks:\" link their issues just where they're verbs" (
  heading: Heading,
  source: Source,
) {
  wording = each(samples.Wording.fixes, samples.Wording.blocks)
  said = "{heading.before}{wording.words}:{each(" #2", "\n- #2", "\n#2")}"
  expect tracker_saying(said, source).links
    == if heading.is_verb { [link_to("#2", wording)] } else { [] }
}

test "denying that some issues are the only ones links them" (
  wording: samples.Wording,
  source: Source,
) {
  (named, count) = each(
    ("#2 alone", 1),
    ("#2 only.", 1),
    ("PR #2 alone; #3 too", 2),
    ("#2 and #3 alone", 2),
    ("#2 alone, but also by #3", 2),
  )
  said = "It {each("isn't", "is no longer")} {wording.words} {named}"
  expect tracker_saying(said, source).links
    == List.filled_by(count, at => link_to("#{at + 2}", wording))
}

test "\"just\" before the issue does that too, but a later issue's \"alone\" doesn't" {
  expect offered(in_crash("This isn't blocked by just #2")) == "#2 (2), #3 (1)"
  said = each("by #2, but by #3 alone", "by #2 only by #3", "by #2 only #3")
  expect offered(in_crash("Blocked by #2\nNot blocked {said}")) == "#3 (2), #2 (1)"
}

test "\"blocks\" heads a list by other rules where more words come before the colon" {
  for heading in ["Export blocks the following:", "The parser blocks:", "This blocks for now:"] {
    expect offered(in_crash("{heading}\n- #2")) == "#1 (2), #3 (1)"
  }

  for heading in ["Export blocks:", "The parser blocks for now:"] {
    expect offered(in_crash("{heading}\n- #2")) == "#1 (1), #2 (1), #3 (1)"
  }
}

test "an item that only has a phrase's word in it stays in its list" {
  expect links_of("Blocked by:\n- {each("remove duplicates", "the parser")}: #2") == ["#1 after #2"]
}

test "ordinary words give no state, link or person" with test_tabs {
  tab = open_with(
    in_crash(
      "Open\n## Done\nDepends on the fixes in #2\nRelated fixes:\n- #3\ndi commented\nLinux: +1\nmacOS: +1"
    )
  )
  expect ranking_on(tab) == ["#2: 3", "#3: 1"]
}
