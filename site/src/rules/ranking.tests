import ./samples { tracker_of }
import ./tracker { Issue, State, Tracker }

fn scores(tracker: Tracker) -> List<Text> {
  rank(Board(tracker)).map(task => "{task.id}: {task.people.size}")
}

test "someone who waits by two paths, or on two issues, counts once" {
  diamond = tracker_of(
    [(1, :open, "ann bo"), (2, :open, "ann"), (3, :open, "bo cy"), (4, :open, "ann")],
    [(1, 2), (1, 3), (2, 4), (3, 4)],
  )
  expect scores(diamond) == ["#4: 3"]
}

test "nobody waits through a finished issue" {
  tracker =
    tracker_of([(1, :open, "ann bo"), (2, :finished, "cy"), (3, :open, "di")], [(1, 2), (2, 3)])
  expect scores(tracker) == ["#1: 2", "#3: 1"]
}

test "a tie goes to the task that holds up more issues, and then to the lower number" {
  tracker = tracker_of(
    [(10, :open, "ann"), (9, :open, "bo"), (30, :open, "cy"), (31, :open, "cy")],
    [(31, 30)],
  )
  expect scores(tracker) == ["#30: 1", "#9: 1", "#10: 1"]
}

test "a tie goes to the lower number in any project, and then to this project" {
  var tracker = tracker_of([(100, :open, ""), (30, :open, "")], [])
  for id in ["ink/lib#30", "a/b#11", "ink/lib#9", "#11"] {
    tracker.issues[id] = Issue { title: "" }
  }

  expect rank(Board(tracker)).map(task => task.id)
    == ["ink/lib#9", "#11", "a/b#11", "#30", "ink/lib#30", "#100"]
}

test "no issue in a circle is offered, but work that the circle waits on is" {
  tracker =
    tracker_of([(1, :open, "ann"), (2, :open, "bo"), (3, :open, "")], [(1, 2), (2, 1), (2, 3)])
  expect scores(tracker) == ["#3: 2"]
  expect chains.circle(Board(tracker), "#1") == ["#2"]
  expect chains.circle(Board(tracker), "#3").is_empty()
}

test "an empty tracker has no work" { expect scores(Tracker {}).is_empty() }
