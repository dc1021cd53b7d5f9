// A tracker as it looks once its duplicates are folded together. Each survivor has the blockers and
// the supporters of all its duplicates, and whatever waited on one of those now waits on it.
import ./folding { Folding }
import ./groups { Groups }
import ./tracker { Id, Issue, Link, Person, Tracker }

pub type Board {
  pub readonly tracker: Tracker,
  pub readonly folding: Folding,
  pub readonly blockers: Groups,  // These include the ones that are finished.
  pub readonly waiters: Groups,
  pub readonly supporters: Groups,
}
  claim @folding.is_right_for(@tracker.issues)
  // Every blocker and every supporter passes to the survivor, and none is made up.
  claim every waiter: Id, blocker: Id {
    @blockers.has(waiter, blocker) == is_linked(@tracker.links, @folding, waiter, blocker)
  }
  claim every waiter: Id, blocker: Id {
    @waiters.has(blocker, waiter) == @blockers.has(waiter, blocker)
  }
  claim every id: Id, person: Person {
    @supporters.has(id, person) == is_supported(@tracker.issues, @folding, id, person)
  }

// An issue that's linked to its own duplicate doesn't wait on itself.
spec fn is_linked(links: [Link], folding: Folding, waiter: Id, blocker: Id) -> Bool {
  waiter != blocker and any link in links {
    folding.survivor(link.waiter) == waiter and folding.survivor(link.blocker) == blocker
  }
}

spec fn is_supported(issues: Map<Id, Issue>, folding: Folding, id: Id, person: Person) -> Bool {
  any member, issue in issues {
    folding.survivor(member) == id and issue.supporters.has(person)
  }
}

pub fn Board.new(tracker: Tracker) -> Board {
  claim identical(result.tracker, tracker)
  claim identical(result.folding, folding.fold(tracker.issues))

  folded = folding.fold(tracker.issues)
  (blockers, waiters) = fold_links(tracker.links, folded)
  supporters = fold_supporters(tracker.issues, folded)
  Board { tracker, folding: folded, blockers, waiters, supporters }
}

fn fold_links(links: [Link], folding: Folding) -> (Groups, Groups) {
  claim every a: Id, b: Id { result.0.has(a, b) == is_linked(links, folding, a, b) }
  claim every a: Id, b: Id { result.1.has(b, a) == result.0.has(a, b) }

  var blockers = Groups(), waiters = Groups()
  for at, link in links {
    invariant every a: Id, b: Id { blockers.has(a, b) == is_linked(links[..at], folding, a, b) }

    (waiter, blocker) = (folding.survivor(link.waiter), folding.survivor(link.blocker))
    if waiter == blocker { continue }
    blockers.add(waiter, blocker)
    waiters.add(blocker, waiter)
  }

  (blockers, waiters)
}

fn fold_supporters(issues: Map<Id, Issue>, folding: Folding) -> Groups {
  claim every id: Id, person: Person {
    result.has(id, person) == is_supported(issues, folding, id, person)
  }

  var supporters = Groups()
  for member, issue in issues {
    invariant every id: Id, person: Person {
      supporters.has(id, person) == any other, done in issues {
        not _rest.has(other) and folding.survivor(other) == id and done.supporters.has(person)
      }
    }

    supporters.add_all(folding.survivor(member), issue.supporters)
  }

  supporters
}

pub fn Board.survivor(self, id: Id) -> Id { @folding.survivor(id) }

pub type Status =
  | ready
  | blocked
  | finished
  | dropped
  | missing  // A link names it, but it hasn't been pasted, so it's taken to be open.
  | stray    // It's a duplicate, but there's no open or finished issue at the end of its chain.

// A duplicate has its survivor's status.
pub fn Board.status(self, id: Id) -> Status {
  spec survivor = @survivor(id)
  spec state = @tracker.issues.get(survivor)?.state

  // Being closed as a duplicate finishes nothing. Only the survivor's own state can.
  claim (result == :finished) == (state is some(:finished))
  claim (result == :dropped) == (state is some(:dropped))
  claim (result == :stray) == (state is some(:duplicate(_)))
  claim (result == :missing) == (state is none)

  // An issue is ready just when it's open, and all that it or a duplicate of it waits on is over.
  claim (result == :ready)
    == (state is some(:open) and every link in @tracker.links {
      if @survivor(link.waiter) == survivor and @survivor(link.blocker) != survivor {
        @tracker.issues.get(@survivor(link.blocker))?.state is some(:finished | :dropped)
      }
    })

  issue = @tracker.issues.get(@survivor(id)) else return :missing
  match issue.state {
    :open if @blockers.of(@survivor(id)).all(blocker => @is_over(blocker)) => :ready
    :open => :blocked
    :finished => :finished
    :dropped => :dropped
    :duplicate(_) => :stray
  }
}

// Whether an issue has stopped holding up others.
pub fn Board.is_over(self, id: Id) -> Bool {
  // The claims about chains call this too, so they wouldn't notice a slip in it.
  claim result == (@status(id) is :finished | :dropped)

  @tracker.issues.get(@survivor(id))?.state is some(:finished | :dropped)
}

// Whether I've taken an issue, or any that's folded together with it.
pub fn Board.is_mine(self, id: Id) -> Bool {
  claim result == any marked in @tracker.mine { @survivor(marked) == @survivor(id) }

  survivor = @survivor(id)
  @tracker.mine.any(marked => @survivor(marked) == survivor)
}

// Whether a link is one of those that make one survivor wait on another.
pub fn Board.joins(self, link: Link, waiter: Id, blocker: Id) -> Bool {
  @survivor(link.waiter) == waiter and @survivor(link.blocker) == blocker
}

pub fn Board.is_fix(self, waiter: Id, blocker: Id) -> Bool {
  @tracker.links.any(link => link.is_fix and @joins(link, waiter, blocker))
}
