import ./samples { tracker_of }
import ./tracker { State }

test "an issue can't become a duplicate of itself or of its own duplicate" {
  var tracker =
    tracker_of([(1, :open, ""), (2, :duplicate("#1"), ""), (3, :duplicate("#2"), "")], [])
  for original in ["#1", "#2", "#3"] {
    expect not apply(edit tracker, :close_as_duplicate("#1", original))
  }
}

test "a duplicate can't be finished in its survivor's place" {
  var tracker = tracker_of([(1, :open, ""), (2, :duplicate("#1"), "")], [])
  expect not apply(edit tracker, :finish("#2"))
}

test "unlinking removes the links that came from duplicates too" {
  var tracker = tracker_of(
    [(1, :open, ""), (2, :duplicate("#1"), ""), (3, :open, "")],
    [(1, 3), (2, 3), (1, 4)],
  )
  expect apply(edit tracker, :unlink("#1", "#3"))
  expect Board(tracker).blockers.of("#1").keys() == ["#4"]
}

test "removing a blocker doesn't make its waiter ready" {
  var tracker = tracker_of([(1, :open, ""), (2, :open, "")], [])
  tracker.links = [Link { waiter: "#1", blocker: "#2", read_from: "#2" }]
  expect apply(edit tracker, :remove("#2"))
  expect Board(tracker).status("#1") == :blocked
}

test "pasting again replaces what was read, and keeps what was done by hand" {
  var tracker = Tracker {}
  put(edit tracker, "#1", Issue { title: "Old" }, [
    Link { waiter: "#1", blocker: "#2", read_from: "#1" },
  ])
  expect apply(edit tracker, :link("#1", "#3")) and apply(edit tracker, :finish("#1"))

  put(edit tracker, "#1", Issue { title: "New" }, [])
  expect tracker.issues["#1"].title == "New" and tracker.issues["#1"].state == :finished
  expect tracker.links == [Link { waiter: "#1", blocker: "#3" }]

  put(edit tracker, "#1", Issue { title: "New", state: :dropped, state_in_text: :dropped }, [])
  expect tracker.issues["#1"].state == :dropped
}

test "pasting a duplicate again, as a duplicate of nothing, leaves its survivor blocked" {
  var tracker = tracker_of([(1, :open, "ann"), (2, :open, ""), (3, :open, "")], [(1, 3)])
  expect apply(edit tracker, :close_as_duplicate("#1", "#2"))

  state = State.duplicate(none)
  put(edit tracker, "#1", Issue { title: "", state, state_in_text: state, supporters: ["ann"] }, [])
  expect Board(tracker).status("#2") == :blocked
  expect Board(tracker).supporters.of("#2").keys() == ["ann"]
}

test "my mark passes to the survivor and comes back, unless the survivor is given up" {
  var tracker = tracker_of([(1, :open, ""), (2, :open, ""), (3, :open, "")], [])
  for change in [
    Change.take_on("#1"), :close_as_duplicate("#1", "#2"), :close_as_duplicate("#2", "#3"),
  ] {
    expect apply(edit tracker, change)
  }

  expect Board(tracker).is_mine("#3") and not apply(edit tracker, :take_on("#3"))
  gives_up = each(false, true)
  if gives_up { expect apply(edit tracker, :give_up("#3")) }
  expect apply(edit tracker, :reopen("#1"))
  expect ["#1", "#2", "#3"].map(id => Board(tracker).is_mine(id)) == [not gives_up, false, false]
}

test "clearing keeps a link between open issues that was read from a cleared one" {
  var tracker = tracker_of([(1, :open, ""), (2, :open, ""), (3, :finished, "")], [(3, 99), (98, 3)])
  link = Link { waiter: "#1", blocker: "#2", read_from: "#3" }
  tracker.links.push(link)
  expect apply(edit tracker, :clear_closed)
  expect tracker.issues.keys() == ["#1", "#2"] and tracker.links == [link]
}

test "clearing a duplicate doesn't leave its survivor waiting on it" {
  var tracker = tracker_of([(1, :open, ""), (2, :duplicate("#1"), "")], [(1, 2)])
  expect apply(edit tracker, :clear_closed)
  expect Board(tracker).status("#1") == :ready
}
