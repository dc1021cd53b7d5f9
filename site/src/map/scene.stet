// Chooses what the map of one issue shows: who waits on it above, and what it waits on below.
import ../rules/board { Board, Status }
import ../rules/chains
import ../rules/ranking
import ../rules/tracing
import ../rules/tracker { Id }
import ./layout { Point, Route }

// More boxes than this couldn't be read, so the farthest are left out.
const most_ahead = 24
const most_behind = 12
const most_over = 8

pub data Card { key id: Id, status: Status, people: Int, duplicates: List<Id>, corner: Point }

// `people` is how many wait along this arrow, which is nobody once either of its ends is over.
pub data Arrow { waiter: Id, blocker: Id, is_fix: Bool, is_over: Bool, people: Int, route: Route }

pub data Scene { width: F64, height: F64, cards: List<Card>, arrows: List<Arrow>, left_out: Int }

pub fn around(board: Board, focus: Id) -> Scene {
  (ids, left_out) = choose(board, focus)
  pairs = pairs_among(board, ids, focus)
  placed = layout.arrange(ids.size, pairs)

  cards = List.filled_by(ids.size, at => card(board, ids[at], placed.corners[at]))
  arrows = List.filled_by(
    pairs.size,
    at => arrow(board, cards[pairs[at].0], ids[pairs[at].1], placed.routes[at]),
  )
  Scene { width: placed.width, height: placed.height, cards, arrows, left_out }
}

fn choose(board: Board, focus: Id) -> (List<Id>, Int) {
  (ahead, behind) = (chains.ahead(board, focus), chains.behind(board, focus))
  near = first(ahead, most_ahead)
  over = blockers_over(board, near)
  ids = Set.of(near + first(behind, most_behind) + first(over, most_over)).keys()
  (ids, Set.of(ahead + behind + blockers_over(board, ahead)).size - ids.size)
}

fn blockers_over(board: Board, ids: [Id]) -> List<Id> {
  Set.of(ids.flat_map(id => board.blockers.of(id).keys())).keys().filter(id => board.is_over(id))
}

fn first(ids: [Id], most: Size) -> List<Id> { ids[..min(ids.size, most)] }

// What a finished blocker once waited on no longer matters.
fn pairs_among(board: Board, ids: [Id], focus: Id) -> List<(Int, Int)> {
  var pairs = List<(Int, Int)>()
  for from, waiter in ids {
    if waiter != focus and board.is_over(waiter) { continue }
    for to, blocker in ids {
      if board.blockers.has(waiter, blocker) { pairs.push((from, to)) }
    }
  }

  pairs
}

fn card(board: Board, id: Id, corner: Point) -> Card {
  people = if board.is_over(id) { 0 } else { ranking.demand_for(board, id).people.size }
  Card {
    id,
    status: board.status(id),
    people,
    duplicates: tracing.duplicates_of(board, id),
    corner,
  }
}

fn arrow(board: Board, waiter: Card, blocker: Id, route: Route) -> Arrow {
  is_over = board.is_over(waiter.id) or board.is_over(blocker)
  people = if is_over { 0 } else { waiter.people }
  Arrow {
    waiter: waiter.id,
    blocker,
    is_fix: board.is_fix(waiter.id, blocker),
    is_over,
    people,
    route,
  }
}
