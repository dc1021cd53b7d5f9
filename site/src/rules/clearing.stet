// Chooses the closed issues that can be cleared out without changing any open work.
import ./board { Board }
import ./clearing_spec { is_harmless, matters, passes_nothing_to_open_work }
import ./groups { Groups }
import ./tracker { Id, Link }

pub fn clearable(board: Board) -> Set<Id> {
  claim is_harmless(result, board)

  // A finished or not planned issue stays just when it's joined to an open one.
  claim every id, issue in board.tracker.issues {
    if issue.state is :finished | :dropped { result.has(id) != joined_to_open(board).has(id) }
  }

  // When such an issue goes, so do its duplicates.
  claim every id, _ in board.tracker.issues {
    if board.is_over(id) and result.has(board.survivor(id)) { result.has(id) }
  }

  joined = joined_to_open(board)
  needed = needed_issues(board, joined)
  kept = with_originals(board, needed)
  cleared = Set.of(board.tracker.issues.keys().filter(id => not kept.has(id)))
  prove every id: Id {
    cleared.has(id) == (board.tracker.issues.has(id) and not kept.has(id))
  }

  // A finished issue that's joined is an end of a needed link, and no other is kept as an original.
  prove every id, issue in board.tracker.issues {
    if issue.state is :finished | :dropped and joined.has(id) { needed.has(id) }
  }

  prove every id, issue in board.tracker.issues {
    if issue.state is :finished | :dropped and kept.has(id) { joined.has(id) }
  }

  prove every link in board.tracker.links {
    if matters(board, link) { is_needed(board, link, joined) }
  }

  cleared
}

// Returns the issues that stay for their own sake, and not just as an original of one that does.
fn needed_issues(board: Board, joined: Set<Id>) -> List<Id> {
  spec issues = board.tracker.issues

  proved require has_all_joined(SpecSet.of(joined.keys()), board)
  claim every id, issue in issues { issue.state != :open or result.has(id) }
  claim every id in result { not board.is_over(id) or joined.has(board.survivor(id)) }
  claim every link in board.tracker.links {
    every id: Id {
      if is_needed(board, link, joined) and is_end(board, link, id) {
        result.has(id) or not issues.has(id)
      }
    }
  }

  claim every id, _ in issues { result.has(id) or passes_nothing_to_open_work(board, id) }

  linked = ends_of_needed_links(board, joined)
  board.tracker.issues.keys()
    .filter(id => is_open(board, id) or linked.has(id) or passes_on(board, id, linked))
}

fn is_open(board: Board, id: Id) -> Bool { board.tracker.issues.get(id)?.state is some(:open) }

// Returns the open issues, and each survivor that a chain of links joins to one in any direction.
fn joined_to_open(board: Board) -> Set<Id> {
  claim has_all_joined(SpecSet.of(result.keys()), board)
  claim every other: SpecSet<Id> {
    if has_all_joined(other, board) {
      every id in result { other.has(id) }
    }
  }

  claim every id in result {
    is_open(board, id) or any link in board.tracker.links {
      is_needed(board, link, result) and is_end(board, link, id)
    }
  }

  var neighbors = Groups()
  for at, link in board.tracker.links {
    invariant every a: Id, b: Id {
      neighbors.has(a, b) == any done in board.tracker.links[..at] {
        board.joins(done, a, b) or board.joins(done, b, a)
      }
    }

    (waiter, blocker) = (board.survivor(link.waiter), board.survivor(link.blocker))
    neighbors.add(waiter, blocker)
    neighbors.add(blocker, waiter)
  }

  neighbors.reach(board.tracker.issues.keys().filter(id => is_open(board, id)))
}

spec fn has_all_joined(found: SpecSet<Id>, board: Board) -> Bool {
  (every id, issue in board.tracker.issues { issue.state != :open or found.has(id) })
    and every link in board.tracker.links {
      found.has(board.survivor(link.waiter)) == found.has(board.survivor(link.blocker))
    }
}

// Returns the issues that the needed links name, and their survivors.
fn ends_of_needed_links(board: Board, joined: Set<Id>) -> Set<Id> {
  claim every id: Id {
    result.has(id) == any link in board.tracker.links {
      is_needed(board, link, joined) and is_end(board, link, id)
    }
  }

  var ends = Set<Id>()
  for at, link in board.tracker.links {
    invariant every id: Id {
      ends.has(id) == any done in board.tracker.links[..at] {
        is_needed(board, done, joined) and is_end(board, done, id)
      }
    }

    if not is_needed(board, link, joined) { continue }
    ends.extend([
      link.waiter,
      link.blocker,
      board.survivor(link.waiter),
      board.survivor(link.blocker),
    ])
  }

  ends
}

spec fn is_end(board: Board, link: Link, id: Id) -> Bool {
  id == link.waiter
    or id == link.blocker
    or id == board.survivor(link.waiter)
    or id == board.survivor(link.blocker)
}

// A link is needed if it's joined to open work, or if it would hold up an issue once that's pasted.
fn is_needed(board: Board, link: Link, joined: Set<Id>) -> Bool {
  (waiter, blocker) = (board.survivor(link.waiter), board.survivor(link.blocker))
  waiter != blocker
    and (joined.has(waiter) or not (board.is_over(waiter) or board.is_over(blocker)))
}

// Whether work that's still to be done would lose a supporter or my mark along with this duplicate.
fn passes_on(board: Board, id: Id, linked: Set<Id>) -> Bool {
  survivor = board.survivor(id)
  is_to_be_done = match board.status(id) {
    :ready | :blocked | :missing => true
    :stray => linked.has(survivor)
    :finished | :dropped => false
  }

  if not is_to_be_done { return false }
  issues = board.tracker.issues
  own = Set.of(issues.get(survivor)?.supporters else [])
  board.tracker.mine.has(id) or issues[id].supporters.any(person => not own.has(person))
}

// A duplicate only finds its survivor through each original on the way.
fn with_originals(board: Board, ids: [Id]) -> Set<Id> {
  spec issues = board.tracker.issues

  claim every id in ids { result.has(id) }
  claim every id, issue in issues {
    if result.has(id) and issue.state is :duplicate(some(original)) { result.has(original) }
  }

  claim every id in result {
    any other in ids { board.survivor(other) == board.survivor(id) }
  }

  var originals = Groups()
  for id, issue in board.tracker.issues {
    invariant every a: Id, b: Id {
      originals.has(a, b) == (not _rest.has(a) and issues.get(a)?.state == some(:duplicate(b)))
    }

    if issue.original() is some(original) { originals.add(id, original) }
  }

  found = originals.reach(ids)
  spec related = SpecSet.of(found.keys())
    .filter(id => ids.any(other => board.survivor(other) == board.survivor(id)))
  prove originals.is_closed(related, ids)
  found
}
