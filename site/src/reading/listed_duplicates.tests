// "Known duplicates: #2, #3" only mentions those issues, and folds nothing.
import ../rules/board { Board }
import ./forms { Label, Naming, write_labeled }
import ./samples { Source, tracker_saying }

table Listing | words: Str {
  bare        | "Duplicates"
  known       | "Known duplicates"
  possible    | "Possible duplicates"
  found       | "It needs triage. I found these duplicates"
  closed      | "Closed as duplicates"
}

// What's said of the last issue that's listed.
table Remark | words: Str {
  nothing    | ""
  closed     | " (closed as a duplicate)"
  of_crash   | " (duplicate of #1)"
  of_another | " (a dupe of #97)"
}

table Standing | state: Str | said: Str {
  open         | ""         | "Blocked by #50"
  finished     | "CLOSED"   | "Blocks #50"
  folded       | "CLOSED"   | "Duplicate of #50"
  suspected    | "CLOSED"   | "Possible duplicate of #50"
}

test "listing an issue's duplicates changes no state, link or supporter" (
  standing: Standing,
  listing: Listing,
  label: Label,
  naming: Naming,
  remark: Remark,
  source: Source,
) {
  (list, named) = write_labeled(listing.words, label, naming)

  // README.md gives this limit, and the next test has it.
  if listing == :bare and naming is :inline(_) and named.size == 1 and remark == :nothing { return }

  said = "Supporters: ana\n{standing.said}"
  without = tracker_saying(said, source, state: standing.state)
  tracker = tracker_saying("{said}\n{list}{remark.words}", source, state: standing.state)
  expect tracker.issues.map((id, issue) => (id, issue.state, issue.supporters))
    == without.issues.map((id, issue) => (id, issue.state, issue.supporters))
  expect tracker.links == without.links
}

test "a line that's only \"Duplicates: #2\" moves an issue's people just when it's closed" (
  label: Label,
  is_closed: Bool,
  source: Source,
) {
  (line, _) = write_labeled("Duplicates", label, :inline(0))
  state = if is_closed { "CLOSED" } else { "" }
  board = Board(tracker_saying("Supporters: ana\n{line}", source, state: state))
  expect board.supporters.has(if is_closed { "#2" } else { "#1" }, "ana")
}
