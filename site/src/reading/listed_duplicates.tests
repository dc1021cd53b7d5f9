// "Known duplicates: #2, #3" only mentions those issues, and folds nothing.
import test_tabs { css }
import ../rules/board { Board }
import ../views/steps { answer_on, open_with, ranking_on }
import ./forms { Label, Naming, write_labeled }
import ./samples { Source, links_of, state_of, tracker_saying }
import ./trio { in_crash }

table Listing | words: Str {
  bare        | "Duplicates"
  known       | "Known duplicates"
  possible    | "Possible duplicates"
  found       | "It needs triage. I found these duplicates"
  closed      | "Closed as duplicates"
}

// What's said of the last issue that's listed.
table Remark | words: Str {
  nothing    | ""
  closed     | " (closed as a duplicate)"
  of_crash   | " (duplicate of #1)"
  of_another | " (a dupe of #97)"
}

table Standing | state: Str | said: Str {
  open         | ""         | "Blocked by #50"
  finished     | "CLOSED"   | "Blocks #50"
  folded       | "CLOSED"   | "Duplicate of #50"
  suspected    | "CLOSED"   | "Possible duplicate of #50"
}

test "listing an issue's duplicates changes no state, link or supporter" (
  standing: Standing,
  listing: Listing,
  label: Label,
  naming: Naming,
  remark: Remark,
  source: Source,
) {
  (list, named) = write_labeled(listing.words, label, naming)

  // README.md gives this limit, and the next test has it.
  if listing == :bare and naming is :inline(_) and named.size == 1 and remark == :nothing { return }

  said = "Supporters: ana\n{standing.said}"
  without = tracker_saying(said, source, state: standing.state)
  tracker = tracker_saying("{said}\n{list}{remark.words}", source, state: standing.state)
  expect tracker.issues.map((id, issue) => (id, issue.state, issue.supporters))
    == without.issues.map((id, issue) => (id, issue.state, issue.supporters))
  expect tracker.links == without.links
}

test "a line that's only \"Duplicates: #2\" moves an issue's people just when it's closed" (
  label: Label,
  is_closed: Bool,
  source: Source,
) {
  (line, _) = write_labeled("Duplicates", label, :inline(0))
  state = if is_closed { "CLOSED" } else { "" }
  board = Board(tracker_saying("Supporters: ana\n{line}", source, state: state))
  expect board.supporters.has(if is_closed { "#2" } else { "#1" }, "ana")
}

test "\"duplicates\" is still a verb before a bare number, and a list doesn't hide a real closing" {
  text = each(
    "Duplicates #2",
    "This duplicates this one: #2",
    "Duplicate of:\n- #2",
    "Closed\nDuplicates: #2.",
    "Possible duplicates: #2, #3. Closing as a duplicate of #2",
    "Possible duplicates:\n- #3\n@ana: Duplicate of #2",
    "- Duplicates:\n- Duplicate of: #2",
  )
  expect state_of(text) == :duplicate("#2")
}

test "a closed issue stays finished unless \"Duplicates: #2\" is the whole line" {
  text = each(
    "Duplicates: #2 and #3",
    "Duplicates: #2, among others",
    "This duplicates: #2",
    "Duplicates:\n#2",
    "Duplicates:\n- #2 - closed as a duplicate of #1",
    "Duplicates:\n- #2\n  (a dupe of #9)",
  )
  expect state_of("Closed\n{text}") == :finished
}

test "a list of duplicates inside a list of blockers isn't linked" {
  expect links_of("Blocked by:\n- #2, which has duplicates:\n  - #5\n- #3")
    == ["#1 after #2", "#1 after #3"]
}

test "a heading that only ends in \"duplicates\" still has its list of blockers" {
  heading = each(
    "Depends on two PRs that remove duplicates:",
    "Blocked by the following, which are duplicates:",
    "Blocked by these duplicates:",
  )
  expect links_of("{heading}\n- #2") == ["#1 after #2"]
}

test "a list of duplicates isn't taken by a phrase that was over before it" {
  heading = each("Needs triage, possible duplicates:", "Needs triage - these are duplicates:")
  expect links_of("{heading}\n- #2").is_empty() and state_of("Closed\n{heading}\n- #2") == :finished
}

test "an open issue with a lone \"Duplicates: #2\" isn't folded" with test_tabs {
  expect ranking_on(open_with(in_crash("Duplicates: #2"))) == ["#1: 1", "#2: 1", "#3: 1"]
}

test "a closed issue with a lone \"Duplicates: #2\" is folded" with test_tabs {
  tab = open_with(in_crash("Closed\nDuplicates: #2"))
  expect answer_on(tab)
    == "This is a duplicate of #2, which has no open blocker, and can start today."
  expect ranking_on(tab) == ["#2: 2", "#3: 1"]
}

const known_duplicates = """
  #1 Crash
  Opened by @ana
  Known duplicates: #2, #3
  #2 Parser
  Closed
  Opened by @bo
  Duplicate of #1
  #3 Lexer
  Closed
  Opened by @cy
  Duplicate of #1
  """

test "a report that lists its duplicates is offered, with everyone's support" with test_tabs {
  tab = open_with(known_duplicates)
  expect ranking_on(tab) == ["#1: 3"]
  expect not tab.is_visible("Needs untangling")
}

const possible_duplicates = """
  #1 Crash
  Closed
  Opened by @ana
  bot commented on May 3
  Possible duplicates:
  - #2
  bo commented on May 4
  Fixed in 2.1
  ---
  #2 Parser
  Opened by @bo
  #3 Lexer
  Opened by @cy
  Blocked by #1
  """

test "a fixed issue is finished, whatever duplicates a bot suggested" with test_tabs {
  tab = open_with(possible_duplicates)
  expect answer_on(tab) == "This is finished, and holds nothing up."
  expect ranking_on(tab) == ["#2: 1", "#3: 1"]
}

test "the duplicates that a ready issue lists are pointed out as mentions" with test_tabs {
  tab = open_with(in_crash("Possible duplicates: #2, #3"))
  expect tab.has_text(css(".loose-ends"), "The text of #1 also mentions #2 and #3, still open")
}
