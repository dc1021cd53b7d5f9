import ./samples { tracker_of }

test "a survivor takes its duplicate's blockers and supporters" {
  board = Board(
    tracker_of([(1, :duplicate("#2"), "ann bo"), (2, :open, "bo cy"), (3, :open, "")], [(1, 3)])
  )
  expect board.blockers.of("#2").keys() == ["#3"]
  expect board.supporters.of("#2").keys() == ["ann", "bo", "cy"]
  expect board.status("#2") == :blocked
}

test "what waited on a duplicate waits on its survivor, until that is finished" {
  var tracker = tracker_of([(1, :open, ""), (2, :duplicate("#3"), ""), (3, :open, "")], [(1, 2)])
  expect Board(tracker).status("#1") == :blocked
  tracker.issues["#3"].state = :finished
  expect Board(tracker).status("#1") == :ready
}

test "a blocker that's missing, or a duplicate of nothing known, still blocks" {
  board = Board(
    tracker_of(
      [
        (1, :open, ""), (2, :open, ""), (3, :duplicate(none), ""), (4, :duplicate("#4"), ""),
        (5, :open, ""),
      ],
      [(1, 9), (2, 3), (5, 4)],
    )
  )
  expect ["#1", "#2", "#5"].all(id => board.status(id) == :blocked)
  expect ["#9", "#3", "#4"].map(id => board.status(id)) == [:missing, :stray, :stray]
}

test "an issue doesn't wait on its own duplicate, or on one that was dropped" {
  board = Board(
    tracker_of([(1, :open, ""), (2, :duplicate("#1"), ""), (3, :dropped, "")], [(1, 2), (1, 3)])
  )
  expect board.status("#1") == :ready
}
