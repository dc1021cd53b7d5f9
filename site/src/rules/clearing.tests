import ./samples { tracker_of }
import ./tracker { State, Tracker }

fn going(tracker: Tracker) -> Text { clearable(Board(tracker)).keys().join(" ") }

test "each kind of closed issue goes if nothing joins it to open work" {
  expect going(Tracker {}) == ""
  expect going(
    tracker_of(
      [
        (1, :open, "ann"),
        (2, :finished, "bo"),
        (3, :dropped, "bo"),
        (4, :duplicate("#2"), "cy"),
        (5, :duplicate(none), "di"),
        (6, :duplicate("#5"), "ed"),
        (7, :duplicate("#8"), "flo"),
        (8, :duplicate("#7"), "gus"),
      ],
      [(2, 3), (4, 3), (5, 2), (2, 99), (98, 3)],
    )
  ) == "#2 #3 #4 #5 #6 #7 #8"
}

test "a finished issue stays through a chain that turns, or passes one that isn't pasted" {
  issues: List<(Int, State, Str)> = [
    (1, :open, ""), (2, :finished, ""), (3, :dropped, ""), (4, :finished, ""),
  ]
  expect going(tracker_of(issues, [(1, 2), (2, 3)])) == "#4"
  expect going(tracker_of(issues, [(2, 1), (3, 2)])) == "#4"
  expect going(tracker_of(issues, [(1, 2), (3, 2), (3, 4)])) == ""
  expect going(tracker_of(issues, [(1, 99), (3, 99), (2, 4), (4, 2)])) == "#2 #4"
}

test "a duplicate of open work only stays for a supporter that its survivor lacks, or for my mark" {
  var tracker = tracker_of(
    [
      (1, :open, "ann"),
      (2, :duplicate("#1"), "ann bo"),
      (3, :duplicate("#1"), "ann"),
      (4, :duplicate("#1"), ""),
      (5, :duplicate("#99"), "cy"),
      (6, :duplicate("#99"), ""),
    ],
    [(1, 3), (4, 2)],
  )
  expect going(tracker) == "#3 #4 #6"
  tracker.mine = ["#4", "#6"]
  expect going(tracker) == "#3"
}

test "a duplicate stays for a link of open work, and so does what it's a duplicate of" {
  original: State = each(State.open, :finished, :dropped, :duplicate(none), :duplicate("#2"))
  expect going(
    tracker_of(
      [
        (1, :open, ""),
        (2, :duplicate("#3"), ""),
        (3, :duplicate("#4"), ""),
        (4, original, ""),
        (5, :duplicate("#2"), ""),
      ],
      [each((1, 2), (2, 1))],
    )
  ) == "#5"
}

test "a duplicate of a finished issue that stays goes, whoever supported it" {
  expect going(
    tracker_of([(1, :open, ""), (2, :finished, ""), (3, :duplicate("#2"), "bo")], [(1, 2)])
  ) == "#3"
}

test "a duplicate stays for a blocker that it passes to an issue that isn't pasted" {
  issues: List<(Int, State, Str)> = [(1, :duplicate("#99"), ""), (2, :finished, "")]
  expect going(tracker_of(issues, [(1, 98), (1, 2)])) == "#2"
  expect going(tracker_of(issues, [(1, 2)])) == "#1 #2"
}

test "a stray that waits on open work keeps the people of its own duplicates" {
  expect going(
    tracker_of([(1, :open, ""), (2, :duplicate(none), ""), (3, :duplicate("#2"), "bo")], [(2, 1)])
  ) == ""
}
