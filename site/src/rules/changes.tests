import ./drawn
import ./samples { tracker_of }
import ./tracker { State }

test "an issue can't become a duplicate of itself or of its own duplicate" {
  var tracker =
    tracker_of([(1, :open, ""), (2, :duplicate("#1"), ""), (3, :duplicate("#2"), "")], [])
  for original in ["#1", "#2", "#3"] {
    expect not apply(edit tracker, :close_as_duplicate("#1", original))
  }
}

test "a duplicate can't be finished in its survivor's place" {
  var tracker = tracker_of([(1, :open, ""), (2, :duplicate("#1"), "")], [])
  expect not apply(edit tracker, :finish("#2"))
}

test "unlinking removes the links that came from duplicates too" {
  var tracker = tracker_of(
    [(1, :open, ""), (2, :duplicate("#1"), ""), (3, :open, "")],
    [(1, 3), (2, 3), (1, 4)],
  )
  expect apply(edit tracker, :unlink("#1", "#3"))
  expect Board(tracker).blockers.of("#1").keys() == ["#4"]
}

test "removing a blocker doesn't make its waiter ready" {
  var tracker = tracker_of([(1, :open, ""), (2, :open, "")], [])
  tracker.links = [Link { waiter: "#1", blocker: "#2", read_from: "#2" }]
  expect apply(edit tracker, :remove("#2"))
  expect Board(tracker).status("#1") == :blocked
}

test "pasting again replaces what was read, and keeps what was done by hand" {
  var tracker = Tracker {}
  put(edit tracker, "#1", Issue { title: "Old" }, [
    Link { waiter: "#1", blocker: "#2", read_from: "#1" },
  ])
  expect apply(edit tracker, :link("#1", "#3")) and apply(edit tracker, :finish("#1"))

  put(edit tracker, "#1", Issue { title: "New" }, [])
  expect tracker.issues["#1"].title == "New" and tracker.issues["#1"].state == :finished
  expect tracker.links == [Link { waiter: "#1", blocker: "#3" }]

  put(edit tracker, "#1", Issue { title: "New", state: :dropped, state_in_text: :dropped }, [])
  expect tracker.issues["#1"].state == :dropped
}

test "pasting a duplicate again, as a duplicate of nothing, leaves its survivor blocked" {
  var tracker = tracker_of([(1, :open, "ann"), (2, :open, ""), (3, :open, "")], [(1, 3)])
  expect apply(edit tracker, :close_as_duplicate("#1", "#2"))

  state = State.duplicate(none)
  put(edit tracker, "#1", Issue { title: "", state, state_in_text: state, supporters: ["ann"] }, [])
  expect Board(tracker).status("#2") == :blocked
  expect Board(tracker).supporters.of("#2").keys() == ["ann"]
}

test "my mark passes to the survivor and comes back, unless the survivor is given up" {
  var tracker = tracker_of([(1, :open, ""), (2, :open, ""), (3, :open, "")], [])
  for change in [
    Change.take_on("#1"), :close_as_duplicate("#1", "#2"), :close_as_duplicate("#2", "#3"),
  ] {
    expect apply(edit tracker, change)
  }

  expect Board(tracker).is_mine("#3") and not apply(edit tracker, :take_on("#3"))
  gives_up = each(false, true)
  if gives_up { expect apply(edit tracker, :give_up("#3")) }
  expect apply(edit tracker, :reopen("#1"))
  expect ["#1", "#2", "#3"].map(id => Board(tracker).is_mine(id)) == [not gives_up, false, false]
}

test "clearing keeps a link between open issues that was read from a cleared one" {
  var tracker = tracker_of([(1, :open, ""), (2, :open, ""), (3, :finished, "")], [(3, 99), (98, 3)])
  link = Link { waiter: "#1", blocker: "#2", read_from: "#3" }
  tracker.links.push(link)
  expect apply(edit tracker, :clear_closed)
  expect tracker.issues.keys() == ["#1", "#2"] and tracker.links == [link]
}

test "clearing a duplicate doesn't leave its survivor waiting on it" {
  var tracker = tracker_of([(1, :open, ""), (2, :duplicate("#1"), "")], [(1, 2)])
  expect apply(edit tracker, :clear_closed)
  expect Board(tracker).status("#1") == :ready
}

// There are few numbers and names, so that chains, circles and shared supporters are common.
type Number = Int where 1 <= it <= 6
type Name = ann | bo | cy | di

type Step =
  | finish(Number)
  | reopen(Number)
  | fold(Number, Number)
  | link(Number, Number)
  | unlink(Number, Number)
  | remove(Number)

fn tracker_after(support: [(Number, Name)], steps: [Step]) -> Tracker {
  var tracker = Tracker {}
  for number in 1..=6 { tracker.issues["#{number}"] = Issue { title: "" } }
  for (number, name) in support { tracker.issues["#{number}"].supporters.push(name.name) }
  for step in steps {
    _ = apply(edit tracker, match step {
      :finish(a) => :finish("#{a}")
      :reopen(a) => :reopen("#{a}")
      :fold(a, b) => :close_as_duplicate("#{a}", "#{b}")
      :link(a, b) => :link("#{a}", "#{b}")
      :unlink(a, b) => :unlink("#{a}", "#{b}")
      :remove(a) => :remove("#{a}")
    })
  }

  tracker
}

test "closing as a duplicate hands everything over, finishes nothing, and can be taken back" (
  support: List<(Number, Name)>,
  steps: List<Step>,
  a: Number,
  b: Number,
) {
  var tracker = tracker_after(support, steps)
  (id, before) = ("#{a}", Board(tracker))
  if tracker.issues.get(id)?.state is not some(:open) { return }
  if not apply(edit tracker, :close_as_duplicate(id, "#{b}")) { return }

  (after, heir) = (Board(tracker), before.survivor("#{b}"))
  expect after.survivor(id) == heir
  expect after.supporters.of(heir) == before.supporters.of(heir).union(before.supporters.of(id))
  expect before.blockers.of(id).all(blocker => blocker == heir or after.blockers.has(heir, blocker))
  expect before.waiters.of(id).all(waiter => waiter == heir or after.waiters.has(heir, waiter))
  if not before.is_over(heir) {
    for other, _ in tracker.issues { expect after.is_over(other) == before.is_over(other) }
  }

  expect apply(edit tracker, :reopen(id))
  expect tracker == before.tracker
}

test "the ranking matches a plain model" (support: List<(Number, Name)>, steps: List<Step>) {
  tracker = tracker_after(support, steps)
  drawn.expect_agreement(tracker, tracker)
}
