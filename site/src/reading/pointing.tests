// A phrase can point at its issue, as in "Blocked by this upstream bug: #2".
import test_tabs { css }
import ../rules/board { Board }
import ../rules/tracker { Id, Link }
import ../views/steps { answer_on, open_with, ranking_on }
import ./forms { Opening, Pointer, write_pointer }
import ./samples { Source, Wording, link_to, links_of, phrases_of, state_of, tracker_saying }
import ./trio { in_crash, offered }

table Spelling | before: Str {
  number       | "#"
  project      | "ink/well#"
  address      | "https://github.com/ink/well/issues/"
}

fn id_of(spelling: Spelling, number: Int) -> Id {
  if spelling == :number { "#{number}" } else { "ink/well#{number}" }
}

test "a phrase gives a link for each issue that it points at, however it does so" (
  opening: Opening,
  wording: Wording,
  names: List<(Pointer, Spelling)>,
  source: Source,
) {
  var written = List<Text>(), meant = List<Link>()
  for at, (pointer, spelling) in names {
    written.push("{write_pointer(pointer)}{spelling.before}{at + 2}")
    meant.push(link_to(id_of(spelling, at + 2), wording))
  }

  said = "{opening.before}{wording.words} {written.join(" and ")}. See this issue: #99"
  expect tracker_saying(said, source).links == meant
}

test "a duplicate's people reach its original, however it's pointed at" (
  pointer: Pointer,
  spelling: Spelling,
  source: Source,
) {
  said = "Supporters: ana\nDuplicate of {write_pointer(pointer)}{spelling.before}2"
  board = Board(tracker_saying(said, source))
  expect board.supporters.has(id_of(spelling, 2), "ana")
}

test "\"this ticket\" points at a blocker, and \"this task\" is this issue after \"Issues\"" {
  expect offered(in_crash("Blocked by this ticket: #2")) == "#2 (2), #3 (1)"
  expect offered(in_crash("Issues blocked by this task: #2")) == "#1 (2), #3 (1)"
}

test "\"this\" points at the issue that's named right after it, with its subject and its mood" {
  expect phrases_of("Blocked by this issue (#2)") == "this blocked_by #2"
  expect phrases_of("Blocked by this: PR #2") == "this blocked_by #2"
  expect phrases_of("#3 depends on this PR: #2") == "#3 blocked_by #2"
  expect phrases_of("No longer blocked by this one: #2") == "this blocked_by #2 (denied)"
  expect phrases_of("Is it a duplicate of this bug #2?") == "this duplicate_of #2 (doubted)"
}

test "otherwise \"this\" is the issue that it's written in" {
  for line in [
    "#3 depends on this",
    "#3 depends on this issue, #2 doesn't",
    "#3 depends on this and PR #2",
    "#3 depends on this: #3 needs its parser",
  ] {
    expect phrases_of(line) == "#3 blocked_by #1"
  }

  for line in [
    "Waiting for this #2",
    "Waiting for this - #2 is similar",
    "Waiting for this: it broke in #2",
    "Waiting for this since PR #2",
    "Waiting for this feature #2",
    "Waiting for this one. #2 is similar",
    "Waiting for this very old upstream bug #2",
  ] {
    expect phrases_of(line) == ""
  }
}

test "\"this issue\" doesn't hide the number after it" {
  text = each("Blocked by this issue: #2", "Depends on this PR #2", "Blocked by this: #2")
  expect links_of(text) == ["#1 after #2"]
  expect links_of("Fixed by this PR: #2") == ["#1 fixed by #2"]
  expect state_of("Closed\nDuplicate of this one: #2") == :duplicate("#2")
}

test "an issue waits on the one that's named after \"this\"" with test_tabs {
  tab = open_with(in_crash(each("Blocked by this issue: #2", "Depends on this PR #2")))
  expect ranking_on(tab) == ["#2: 2", "#3: 1"]
}

test "an upstream bug that's named after \"this\" needs untangling" with test_tabs {
  tab = open_with(in_crash("Blocked by this upstream bug: ink/well#9"))
  expect ranking_on(tab) == ["#2: 1", "#3: 1"]
  expect tab.texts(css("[aria-labelledby=stuck] li"))
    == ["ink/well#9 hasn't been pasted, so it counts as open."]
}

test "a duplicate of \"this one\" is folded into it" with test_tabs {
  tab = open_with(in_crash("Closed\nDuplicate of this one: #2"))
  expect answer_on(tab)
    == "This is a duplicate of #2, which has no open blocker, and can start today."
  expect ranking_on(tab) == ["#2: 2", "#3: 1"]
}

test "waiting for \"this\" links nothing, and nor does a list of related issues" with test_tabs {
  tab = open_with(in_crash("I've been waiting for this ever since #2.\nRelated issues:\n- #3"))
  expect ranking_on(tab) == ["#1: 1", "#2: 1", "#3: 1"]
}
