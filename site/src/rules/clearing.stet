// Chooses the closed issues that can be cleared out without changing any open work.
import ./board { Board }
import ./groups { Groups }
import ./tracker { Id, Link }

pub fn clearable(board: Board) -> Set<Id> {
  ids = board.tracker.issues.keys()
  linked = ends_of_needed_links(board, joined_to_open(board))
  needed = ids.filter(id => is_open(board, id) or linked.has(id) or passes_on(board, id, linked))

  // A duplicate only finds its survivor through each original on the way.
  kept = originals(board).reach(needed)
  Set.of(ids.filter(id => not kept.has(id)))
}

fn is_open(board: Board, id: Id) -> Bool { board.tracker.issues.get(id)?.state is some(:open) }

// Returns the open issues, and each survivor that a chain of links joins to one in any direction.
fn joined_to_open(board: Board) -> Set<Id> {
  var neighbors = Groups()
  for link in board.tracker.links {
    (waiter, blocker) = (board.survivor(link.waiter), board.survivor(link.blocker))
    neighbors.add(waiter, blocker)
    neighbors.add(blocker, waiter)
  }

  neighbors.reach(board.tracker.issues.keys().filter(id => is_open(board, id)))
}

// Returns the issues that those links name, and their survivors.
fn ends_of_needed_links(board: Board, joined: Set<Id>) -> Set<Id> {
  var ends = Set<Id>()
  for link in board.tracker.links {
    if not is_needed(board, link, joined) { continue }
    for end in [link.waiter, link.blocker] {
      ends.add(end)
      ends.add(board.survivor(end))
    }
  }

  ends
}

// A link is needed if it's joined to open work, or if it would hold up an issue once that's pasted.
fn is_needed(board: Board, link: Link, joined: Set<Id>) -> Bool {
  (waiter, blocker) = (board.survivor(link.waiter), board.survivor(link.blocker))
  waiter != blocker
    and (joined.has(waiter) or not (board.is_over(waiter) or board.is_over(blocker)))
}

// Whether work that's still to be done would lose a supporter or my mark along with this duplicate.
fn passes_on(board: Board, id: Id, linked: Set<Id>) -> Bool {
  survivor = board.survivor(id)
  is_to_be_done = match board.status(id) {
    :ready | :blocked | :missing => true
    :stray => linked.has(survivor)
    :finished | :dropped => false
  }

  if not is_to_be_done { return false }
  issues = board.tracker.issues
  own = Set.of(issues.get(survivor)?.supporters else [])
  board.tracker.mine.has(id) or issues[id].supporters.any(person => not own.has(person))
}

fn originals(board: Board) -> Groups {
  var found = Groups()
  for id, issue in board.tracker.issues {
    if issue.original() is some(original) { found.add(id, original) }
  }

  found
}
