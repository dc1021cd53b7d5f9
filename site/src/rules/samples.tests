// Ways for tests to write a tracker briefly.
import ./tracker { Issue, Link, State, Tracker }

// Each issue is its number, its state and its supporters, and each link is (waiter, blocker).
pub fn tracker_of(issues: [(Int, State, Str)], links: [(Int, Int)]) -> Tracker {
  var tracker = Tracker {}
  for (number, state, names) in issues {
    supporters = names.words().list().map(name => Text(name))
    tracker.issues["#{number}"] = Issue { title: "Issue {number}", state, supporters }
  }

  tracker.links =
    links.map(((waiter, blocker)) => Link { waiter: "#{waiter}", blocker: "#{blocker}" })
  tracker
}
