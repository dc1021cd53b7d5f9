import ../rules/samples { tracker_of }
import ../rules/tracker { State }

test "a very long chain is cut short, and the rest is counted" {
  issues = List.filled_by(100, at => (at, State.open, ""[..]))
  shown = around(Board(tracker_of(issues, List.filled_by(99, at => (at, at + 1)))), "#50")
  expect shown.cards.size == 35 and shown.left_out == 65 and shown.arrows.size == 34
}
