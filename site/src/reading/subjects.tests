// A phrase is about the issues that are named just before it, or else about this one.
import ../rules/tracker { Link, State }
import ./samples {
  Source, Wording, link_to, links_of, phrases_of, state_of, state_saying, tracker_saying,
}

// Each ends in #2, and says at most that this issue waits on it.
table Mention | words: Str             | is_blocker: Bool {
  blocker     | "Blocked by #2"        | true
  item        | "Blocked by:\n- #2"    | true
  box         | "- [ ] #2"             | true
  pointer     | "See also #2"          | false
  spoken      | "@bo: It's like PR #2" | false
  link        | "Look at **#2**"       | false
}

table Remark | before: Str                           | after: Str {
  which      | ", which is a duplicate of "          | ""
  that       | " that was closed as a dupe of "      | "."
  bracketed  | " (duplicate of "                     | ")"
  explained  | " (which has been superseded by "     | ")"
  marked     | ", which got marked as duplicate of " | ""
  favor      | ", which was closed in favor of "     | ""
  guessed    | ", which looks like a duplicate of "  | ""
  contracted | " that's a duplicate of "             | ""
}

test "calling another issue a duplicate changes no state, and no link" (
  mention: Mention,
  remark: Remark,
  is_closed: Bool,
  source: Source,
) {
  said = "{mention.words}{remark.before}{each("#1", "#3")}{remark.after}"
  tracker = tracker_saying(said, source, state: if is_closed { "CLOSED" } else { "" })
  expect tracker.issues["#1"].state == if is_closed { State.finished } else { :open }
  expect tracker.links == if mention.is_blocker { [link_to("#2", :blocked_by)] } else { [] }
}

test "an issue that calls itself a duplicate is folded, whatever it has mentioned" (
  mention: Mention,
  source: Source,
) {
  own = each(
    ". Duplicate of",
    ", so this is a duplicate of",
    " - this is a dupe of",
    ", closing in favor of",
  )
  tracker = tracker_saying("{mention.words}{own} #3", source)
  expect tracker.issues["#1"].state == :duplicate("#3")
}

table Reference | words: Str {
  part          | "Part of #2"
  related       | "Related to #2"
  same          | "@bo: Same as #2"
  split         | "Split from #2"
  follow_up     | "A follow-up for #2"
  seen          | "First seen in #2"
}

test "a phrase after a reference and a pause is this issue's own" (
  reference: Reference,
  wording: Wording,
  source: Source,
) {
  lead = "{reference.words}{each(" - ", ": ", " — just ", ", ")}"
  expect tracker_saying("{lead}{wording.words} #3", source).links == [link_to("#3", wording)]
  expect state_saying("{lead}duplicate of #3", source) == :duplicate("#3")
}

test "no issue is taken for a duplicate of itself, in place of this one" (
  mention: Mention,
  source: Source,
) {
  said = "{mention.words}{each(" (duplicate of #2)", " - closed as a dupe of #2")}"
  expect state_saying(said, source) == :duplicate("#2")
}

test "\"which\" gives its link to the issue before it" (
  mention: Mention,
  wording: Wording,
  source: Source,
) {
  said = "{mention.words}, which {each("", "also ", "has been ")}{wording.words} #3"
  (waiter, blocker) = if wording.is_waiting { ("#2", "#3") } else { ("#3", "#2") }
  own: List<Link> = if mention.is_blocker { [link_to("#2", :blocked_by)] } else { [] }
  expect tracker_saying(said, source).links
    == own + [Link { waiter, blocker, is_fix: wording.is_fix, read_from: "#1" }]
}

// `wording` says the same of one issue that comes after it.
table Plural | words: Str                | wording: Wording {
  block      | "block this"              | :blocked_by
  blocking   | "are still blocking this" | :blocked_by
  needed     | "are both needed for it"  | :blocked_by
  depend     | "depend on this"          | :blocks
  waiting    | "have been waiting on it" | :blocks
  fixed      | "will be fixed by this"   | :fixes
}

table Joiner | between: Str {
  comma      | ", "
  word       | " and "
  both       | ", and "
  ampersand  | " & "
  noun       | " and PR "
}

test "each issue that's the subject of a phrase is linked" (
  joiners: List<Joiner>,
  plural: Plural,
  source: Source,
) {
  var said = "See #99. So #2", meant: List<Link> = [link_to("#2", plural.wording)]
  for at, joiner in joiners {
    said.add("{joiner.between}#{at + 3}")
    meant.push(link_to("#{at + 3}", plural.wording))
  }

  expect tracker_saying("{said} {plural.words}", source).links == meant
}

test "a phrase can be about another issue" {
  expect phrases_of("#2 blocks this") == "#2 blocks #1"
  expect phrases_of("Note that #2 is also blocked by #3") == "#2 blocked_by #3"
  expect phrases_of("Blocked by #2 and blocks #3") == "this blocked_by #2; this blocks #3"
  expect phrases_of("Like #2, blocked by #3") == "this blocked_by #3"
  expect phrases_of("Like #2, #3 is blocked by #4") == "#3 blocked_by #4"
  expect phrases_of("Fixes #2 (depends on #3)") == "this fixes #2; this blocked_by #3"
  expect phrases_of("The crash from #2 should be fixed by #3") == "this fixed_by #3"
  expect phrases_of("A regression from #2 that depends on #3") == "this blocked_by #3"
}

test "a remark that another issue is a duplicate doesn't fold this one" {
  text = each(
    "Blocked by #2, which is a duplicate of #3",
    "Blocked by #2 (duplicate of #3)",
    "Blocked by:\n- #2 (dupe of #3)",
    "Blocked by #2. Note that #5 was closed as a duplicate of #3",
    "Blocked by #2\n@ana: Closing #5 in favor of #1",
    "Blocked by #2. Saving makes a duplicate of the row that was added in #3",
  )
  expect state_of(text) == :open and links_of(text) == ["#1 after #2"]
}

test "a remark on another issue's links doesn't change this one's" {
  expect links_of("Blocked by #2, which blocks #3") == ["#1 after #2", "#3 after #2"]
  expect links_of("Blocked by #2. See #3, which is not blocked by #2") == ["#1 after #2"]
}

test "each of several issues before a phrase is linked" {
  expect links_of("#2 and #3 block this") == ["#1 after #2", "#1 after #3"]
}

test "an issue that's only referred to doesn't take the phrase after it" {
  expect links_of(each("Part of #2 - depends on #3", "Part of #2: just waiting on #3"))
    == ["#1 after #3"]
  expect state_of("Closed\n@ana: See #2 (duplicate of #2)") == :duplicate("#2")
}

test "an issue after \"as well as\" can be the subject of a remark" {
  text = "Blocked by #2 as well as #3 was closed as a duplicate of #4"
  expect state_of(text) == :open and links_of(text) == ["#1 after #2"]
}
