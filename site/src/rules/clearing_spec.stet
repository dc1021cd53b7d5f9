// Says what clearing may never take away, and that open work is then as it was. None of it runs.
import ./board { Board }
import ./change_spec { is_carried_out }
import ./clearing { clearable }
import ./folding
import ./tracker { Id, Link, Person, Tracker }

pub spec fn is_harmless(cleared: Set<Id>, board: Board) -> Bool {
  issues = board.tracker.issues
  (every id in cleared {
    issues.get(id)?.state is some(:finished | :dropped | :duplicate(_))
  })
    and (every id in cleared { passes_nothing_to_open_work(board, id) })
    and (every id, issue in issues {
      if not cleared.has(id) and issue.state is :duplicate(some(original)) {
        not cleared.has(original)
      }
    })
    and every link in board.tracker.links {
      if matters(board, link) {
        not cleared.has(link.waiter) and not cleared.has(link.blocker)
      }
    }
}

pub spec fn passes_nothing_to_open_work(board: Board, id: Id) -> Bool {
  issues = board.tracker.issues
  if issues.get(id) is some(issue)
      and issues.get(board.survivor(id)) is some(heir)
      and heir.state == :open {
    not board.tracker.mine.has(id)
      and every person in issue.supporters { heir.supporters.has(person) }
  }
}

// Whether a link holds something up, or has an open issue at either end.
pub spec fn matters(board: Board, link: Link) -> Bool {
  (waiter, blocker) = (board.survivor(link.waiter), board.survivor(link.blocker))
  waiter != blocker
    and (board.tracker.issues.get(waiter)?.state is some(:open)
      or board.tracker.issues.get(blocker)?.state is some(:open)
      or not (board.is_over(waiter) or board.is_over(blocker)))
}

// The harms to rule out are that clearing loses an open issue, offers one that still has to wait,
// blocks one that's ready, or loses someone who supports it, or my mark.
pub proof fn clearing_changes_no_open_issue(before: Tracker, after: Tracker, id: Id) {
  require is_carried_out(:clear_closed, before, after)
  require before.issues.get(id)?.state is some(:open)

  spec earlier = Board(before)
  spec later = Board(after)

  claim after.issues.get(id) == before.issues.get(id)
  claim later.status(id) == earlier.status(id)
  claim later.is_mine(id) == earlier.is_mine(id)
  claim every person: Person {
    later.supporters.has(id, person) == earlier.supporters.has(id, person)
  }

  spec cleared = clearable(earlier)
  prove every other: Id { cleared.has(other) or folds_alike(earlier, later, other) } by {
    if not cleared.has(other) { folding_is_kept(earlier, later, cleared, other) }
  }

  prove every link in before.links {
    if earlier.survivor(link.waiter) == id and earlier.survivor(link.blocker) != id {
      matters(earlier, link) and after.links.has(link)
    }
  }

  prove every link in after.links {
    before.links.has(link) and not cleared.has(link.waiter) and not cleared.has(link.blocker)
  }

  proof passed_on_is_kept(earlier, later, cleared, id)
}

// Whatever an open issue had from a cleared duplicate, it also has of its own.
proof fn passed_on_is_kept(earlier: Board, later: Board, cleared: Set<Id>, id: Id) {
  spec before = earlier.tracker
  spec after = later.tracker

  require before.issues.get(id)?.state is some(:open) and not cleared.has(id)
  require earlier.survivor(id) == id and later.survivor(id) == id
  require every other in cleared {
    before.issues.has(other) and passes_nothing_to_open_work(earlier, other)
  }

  require every other: Id {
    if cleared.has(other) {
      not after.issues.has(other) and not after.mine.has(other)
    } else {
      after.issues.get(other) == before.issues.get(other)
        and after.mine.has(other) == before.mine.has(other)
        and (later.survivor(other) == id) == (earlier.survivor(other) == id)
    }
  }

  claim later.is_mine(id) == earlier.is_mine(id)
  claim every person: Person {
    later.supporters.has(id, person) == earlier.supporters.has(id, person)
  }

  // Nobody is gained, and then nobody is lost, whether their issue stays or goes.
  prove every member, issue in after.issues {
    if later.survivor(member) == id {
      every person in issue.supporters { earlier.supporters.has(id, person) }
    }
  }

  prove every member, issue in before.issues {
    cleared.has(member)
      or (after.issues.has(member) and after.issues[member].supporters == issue.supporters)
  }

  prove every person in before.issues[id].supporters { later.supporters.has(id, person) }
  prove every member, issue in before.issues {
    if earlier.survivor(member) == id and not cleared.has(member) {
      every person in issue.supporters { later.supporters.has(id, person) }
    }
  }

  prove every member, issue in before.issues {
    if earlier.survivor(member) == id {
      every person in issue.supporters { later.supporters.has(id, person) }
    }
  }
}

// An issue keeps its survivor, unless it leads to a circle, where any member may stand for the
// rest.
spec fn folds_alike(earlier: Board, later: Board, id: Id) -> Bool {
  earlier.status(id) == :stray and later.status(id) == :stray
    or (earlier.survivor(id) == later.survivor(id) and earlier.is_over(id) == later.is_over(id))
}

proof fn folding_is_kept(earlier: Board, later: Board, cleared: Set<Id>, id: Id) {
  spec issues = earlier.tracker.issues

  require identical(earlier.folding, folding.fold(issues))
  require identical(later.folding, folding.fold(later.tracker.issues))
  require is_harmless(cleared, earlier) and not cleared.has(id)
  require every other: Id {
    later.tracker.issues.get(other) == if cleared.has(other) { none } else { issues.get(other) }
  }

  claim folds_alike(earlier, later, id)

  // The issues that stay and fold with this one both times have all their originals among them, so
  // both survivors are among them too.
  spec named = SpecSet.of(issues.keys())
    .union(SpecSet.of(issues.keys().map(other => issues[other].original() else other)))
    .with_key(id)

  prove every _, issue in issues {
    if issue.state is :duplicate(some(original)) { named.has(original) }
  }

  spec family = named.filter(other => {
    not cleared.has(other)
      and earlier.survivor(other) == earlier.survivor(id)
      and later.survivor(other) == later.survivor(id)
  })

  prove every other, issue in issues {
    if not cleared.has(other) and issue.state is :duplicate(some(original)) {
      not cleared.has(original)
        and earlier.survivor(original) == earlier.survivor(other)
        and later.tracker.issues.get(other) == issue
        and later.survivor(original) == later.survivor(other)
    }
  }

  prove folding.has_its_originals(family, issues)
  prove family.has(later.survivor(id))
}
