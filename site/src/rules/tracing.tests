import ./samples { tracker_of }

// #1 leads through #2 to #3, which waits on a task, a finished issue, a missing one and a circle.
fn tangle() -> Board {
  Board(
    tracker_of(
      [
        (1, :duplicate("#2"), "ann bo cy"), (2, :duplicate("#3"), ""), (3, :open, "bo"),
        (4, :open, "bo di"), (5, :finished, "a b c d"), (6, :open, ""), (7, :open, ""),
        (8, :open, ""), (10, :open, ""),
      ],
      [(3, 4), (3, 5), (5, 8), (1, 9), (3, 6), (6, 7), (7, 6), (10, 4), (10, 5)],
    )
  )
}

test "a duplicate is traced to the tasks and snags that hold up its survivor" {
  board = tangle()
  expect originals_of(board, "#1") == ["#2", "#3"]
  expect duplicates_of(board, "#3") == ["#1", "#2"]
  expect open_blockers(board, "#1") == ["#4", "#9", "#6"]
  expect tasks_ahead(board, ranking.rank(board), "#1").map(task => task.id) == ["#4"]
  expect snags_among(board, chains.ahead(board, "#3")) == [:missing("#9"), :circle(["#6", "#7"])]
  expect snags_among(board, unfinished(board)) == [:circle(["#6", "#7"]), :missing("#9")]
}

test "finishing an issue only frees those that have no other open blocker" {
  expect freed_by(tangle(), "#4") == ["#10"]
}

test "the most popular report isn't a finished one" { expect most_popular(tangle()) == "#1" }

test "each person is counted under the nearest issue that they support" {
  board = tangle()
  expect shares(board, ranking.demand_for(board, "#4")) == [
    Share { id: "#4", people: ["bo", "di"], repeats: [] },
    Share { id: "#3", people: ["ann", "cy"], repeats: ["bo"] },
  ]
}

type Number = Int where 0 <= it <= 4

test "any tangle of duplicates leads to a survivor" (originals: [Number; 4]) {
  board = Board(tracker_of(List.filled_by(4, at => (at, :duplicate("#{originals[at]}"), "")), []))
  for id, _ in board.tracker.issues {
    expect (originals_of(board, id).last() else id) == board.survivor(id)
  }
}
