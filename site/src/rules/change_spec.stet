// Says when each change by hand is accepted, and what it does. `changes.apply` is proved to follow
// this, and none of it runs.
import ./board { Board }
import ./changes { Change }
import ./clearing { clearable }
import ./folding
import ./tracker { Id, Issue, Link, Person, State, Tracker }

pub spec fn makes_sense(change: Change, tracker: Tracker) -> Bool {
  issues = tracker.issues
  match change {
    :finish(id) => issues.has(id) and issues[id].state == :open
    :reopen(id) => issues.has(id) and issues[id].state != :open
    :close_as_duplicate(id, original) => {
      folded = folding.fold(issues)
      issues.has(id) and folded.survivor(id) == id and folded.survivor(original) != id
    }
    :link(waiter, blocker) => {
      board = Board(tracker)
      (from, to) = (board.survivor(waiter), board.survivor(blocker))
      issues.has(waiter) and from != to and not board.blockers.has(from, to)
    }
    :unlink(waiter, blocker) => Board(tracker).blockers.has(waiter, blocker)
    :remove(id) => issues.has(id)
    :take_on(id) => {
      board = Board(tracker)
      board.survivor(id) == id and board.status(id) == :ready and not board.is_mine(id)
    }
    :give_up(id) => Board(tracker).survivor(id) == id and Board(tracker).is_mine(id)
    :clear_closed => not clearable(Board(tracker)).is_empty()
  }
}

// Each change does what it's asked to, and nothing else.
pub spec fn is_carried_out(change: Change, before: Tracker, after: Tracker) -> Bool {
  after.home == before.home and has_right_marks(change, before, after) and match change {
    :finish(id) => only_sets_state(id, :finished, before, after)
    :reopen(id) => only_sets_state(id, :open, before, after)
    :close_as_duplicate(id, original) => only_sets_state(id, :duplicate(original), before, after)
    :link(waiter, blocker) => only_links(waiter, blocker, before, after)
    :unlink(waiter, blocker) => only_unlinks(waiter, blocker, Board(before), after)
    :remove(id) => only_removes(id, before, after)
    :take_on(_) | :give_up(_) =>
      identical(after.issues, before.issues) and after.links == before.links
    :clear_closed => only_clears(clearable(Board(before)), before, after)
  }
}

spec fn has_right_marks(change: Change, before: Tracker, after: Tracker) -> Bool {
  match change {
    :take_on(id) => after.mine == before.mine + [id]
    :give_up(id) => every marked: Id {
      after.mine.has(marked) == (before.mine.has(marked) and Board(before).survivor(marked) != id)
    }
    :remove(id) => every marked: Id {
      after.mine.has(marked) == (before.mine.has(marked) and marked != id)
    }
    :clear_closed => every marked: Id {
      after.mine.has(marked)
        == (before.mine.has(marked) and not clearable(Board(before)).has(marked))
    }
    else => after.mine == before.mine
  }
}

spec fn only_sets_state(id: Id, state: State, before: Tracker, after: Tracker) -> Bool {
  before.issues.has(id)
    and after.issues.get(id) == Issue { ..before.issues[id], state }
    and keeps_other_issues(id, before, after)
    and after.links == before.links
}

spec fn only_links(waiter: Id, blocker: Id, before: Tracker, after: Tracker) -> Bool {
  identical(after.issues, before.issues)
    and after.links == before.links + [Link { waiter, blocker }]
}

spec fn only_unlinks(waiter: Id, blocker: Id, before: Board, after: Tracker) -> Bool {
  identical(after.issues, before.tracker.issues) and every link: Link {
    after.links.has(link)
      == (before.tracker.links.has(link)
        and (before.survivor(link.waiter) != waiter or before.survivor(link.blocker) != blocker))
  }
}

// All that waited on the issue still does, and what another issue's text says of it stays.
spec fn only_removes(id: Id, before: Tracker, after: Tracker) -> Bool {
  not after.issues.has(id) and keeps_other_issues(id, before, after) and every link: Link {
    after.links.has(link)
      == (before.links.has(link)
        and (link.waiter != id or (link.read_from is some(source) and source != id)))
  }
}

// A link between two issues that stay is kept, even if it was read from one that goes.
spec fn only_clears(cleared: Set<Id>, before: Tracker, after: Tracker) -> Bool {
  (every id: Id {
    after.issues.get(id) == if cleared.has(id) { none } else { before.issues.get(id) }
  })
    and every link: Link {
      after.links.has(link)
        == (before.links.has(link)
          and not cleared.has(link.waiter)
          and not cleared.has(link.blocker))
    }
}

spec fn keeps_other_issues(id: Id, before: Tracker, after: Tracker) -> Bool {
  every other: Id {
    other == id or after.issues.get(other) == before.issues.get(other)
  }
}

// The harm to rule out is that closing an issue as a duplicate loses someone who was waiting, or
// lets work be offered that still has to wait.
pub proof fn closing_as_a_duplicate_loses_nothing(
  before: Board,
  after: Board,
  id: Id,
  original: Id,
) {
  require is_carried_out(:close_as_duplicate(id, original), before.tracker, after.tracker)

  spec heir = after.survivor(original)

  claim every person in before.tracker.issues[id].supporters { after.supporters.has(heir, person) }
  claim every link in before.tracker.links {
    if link.waiter == id
        and after.survivor(link.blocker) != heir
        and not after.is_over(link.blocker) {
      after.status(heir) != :ready
    }
  }

  claim every link in before.tracker.links {
    if link.blocker == id and after.survivor(link.waiter) != heir and not after.is_over(heir) {
      after.status(link.waiter) != :ready
    }
  }

  claim if before.tracker.mine.has(id) { after.is_mine(heir) }

  // It only counts as finished if it has joined another issue that already was.
  claim if after.status(id) == :finished {
    heir != id and before.tracker.issues.get(heir)?.state is some(:finished)
  }
}

// Nor may taking a task or giving it up finish, block or unblock an issue, or change who waits.
pub proof fn taking_changes_no_status(before: Tracker, after: Tracker, task: Id, id: Id) {
  require is_carried_out(:take_on(task), before, after)
    or is_carried_out(:give_up(task), before, after)

  spec earlier = Board(before)
  spec later = Board(after)

  claim later.status(id) == earlier.status(id)
  claim every other: Id {
    later.waiters.has(id, other) == earlier.waiters.has(id, other)
  }

  claim every person: Person {
    later.supporters.has(id, person) == earlier.supporters.has(id, person)
  }
}
