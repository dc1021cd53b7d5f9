// Follows chains of blockers, up to whoever waits or down to whatever is waited for. A chain stops
// at an issue that's over, since nobody waits through one of those.
import ./board { Board }
import ./groups { Groups }
import ./tracker { Id }

// `found` is exactly `start` and the open issues that `steps` lead to from it. No step leads out of
// it, and each issue in it is a step from an earlier one. None is there twice.
pub spec fn is_chain(found: [Id], start: Id, steps: Groups, board: Board) -> Bool {
  found.size > 0
    and found[0] == start
    and (every id in found { has_steps_from(found, id, steps, board) })
    and is_connected(found, steps, board)
    and has_no_repeats(found)
}

spec fn has_no_repeats(found: [Id]) -> Bool {
  every later in 0..found.size {
    every earlier in 0..later { found[earlier] != found[later] }
  }
}

spec fn has_steps_from(found: [Id], id: Id, steps: Groups, board: Board) -> Bool {
  every next: Id {
    if steps.has(id, next) and not board.is_over(next) { found.has(next) }
  }
}

spec fn is_connected(found: [Id], steps: Groups, board: Board) -> Bool {
  every later in 1..found.size {
    not board.is_over(found[later])
      and any earlier in 0..later { steps.has(found[earlier], found[later]) }
  }
}

// Returns the issue itself, and then each open issue that waits on it, nearest first.
pub fn behind(board: Board, id: Id) -> List<Id> {
  claim is_chain(result, id, board.waiters, board)

  follow(id, board.waiters, board)
}

// Returns the issue itself, and then each open issue that it waits on, nearest first.
pub fn ahead(board: Board, id: Id) -> List<Id> {
  claim is_chain(result, id, board.blockers, board)

  follow(id, board.blockers, board)
}

fn follow(start: Id, steps: Groups, board: Board) -> List<Id> {
  claim is_chain(result, start, steps, board)

  var found: List<Id> = [start], seen = Set<Id>(), done = 0
  seen.add(start)
  while done < found.size {
    invariant 0 <= done <= found.size and found.size > 0 and found[0] == start
    invariant every id: Id { seen.has(id) == found.has(id) }
    invariant every at in 0..done {
      every id: Id {
        if steps.has(found[at], id) and not board.is_over(id) { seen.has(id) }
      }
    }

    invariant is_connected(found, steps, board)
    invariant has_no_repeats(found)

    for next in steps.of(copy found[done]) {
      if not board.is_over(next) and seen.add(next) { found.push(next) }
    }

    done += 1
  }

  found
}

// One open issue is ahead of another just when that one is behind it.
pub proof fn ahead_mirrors_behind(
  board: Board,
  waiter: Id,
  down: List<Id>,
  blocker: Id,
  up: List<Id>,
) {
  require is_chain(down, waiter, board.blockers, board) and not board.is_over(waiter)
  require is_chain(up, blocker, board.waiters, board) and not board.is_over(blocker)

  claim down.has(blocker) == up.has(waiter)

  // Wherever one chain meets the other, it can follow that one back to its start.
  prove every at in 0..down.size {
    if up.has(down[at]) { up.has(waiter) }
  }

  prove every at in 0..up.size {
    if down.has(up[at]) { down.has(blocker) }
  }
}

// Returns the issues that wait on this one while it waits on them, so that none can ever start.
pub fn circle(board: Board, id: Id) -> List<Id> {
  if board.is_over(id) { return [] }
  waiting = Set.of(behind(board, id))
  ahead(board, id).filter(other => other != id and waiting.has(other))
}
