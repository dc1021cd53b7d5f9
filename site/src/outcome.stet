// Puts into words what a change has done, including what it did further up the chains.
import ./rules/board { Board }
import ./rules/changes { Change }
import ./rules/offers
import ./rules/tracker { Id }

const most_named = 4

pub fn describe(change: Change, before: Board, after: Board) -> Text {
  done = match change {
    :finish(id) => "{id} is finished."
    :reopen(id) => "{id} is open again."
    :close_as_duplicate(id, _) => describe_folding(id, before, after)
    :link(waiter, blocker) => "{waiter} now waits on {blocker}."
    :unlink(waiter, blocker) => "{waiter} no longer waits on {blocker}."
    :remove(id) => "{id} is removed."
    :take_on(id) => "{id} is yours."
    :give_up(id) => "You've given up {id}."
    :clear_closed => {
      count = before.tracker.issues.size - after.tracker.issues.size
      "Cleared {count.with_noun("closed issue", "closed issues")}."
    }
  }

  freed = after.tracker.issues.keys().filter(id => {
    after.survivor(id) == id and after.status(id) == :ready and before.status(id) == :blocked
  })

  taken = freed.filter(id => offers.standing(after, id) == :taken)
  others = freed.filter(id => offers.standing(after, id) != :taken)
  verb = if taken.size == 1 { "is" } else { "are" }
  "{done}{sentence(others, "can start now")}{sentence(taken, "{verb} unblocked, but taken")}"
}

fn sentence(ids: [Id], news: Str) -> Text {
  if ids.is_empty() { return "" }
  if ids.size > most_named { " {ids.size} issues {news}." } else { " {ids.join(", ")} {news}." }
}

fn describe_folding(id: Id, before: Board, after: Board) -> Text {
  heir = after.survivor(id)
  supporters = after.supporters.of(heir).difference(before.supporters.of(heir)).size
  blockers = after.blockers.of(heir).difference(before.blockers.of(heir)).size
  gains = "{supporters.with_noun("supporter", "supporters")} and {blockers.with_noun("blocker", "blockers")}"
  "{id} is folded into {heir}, which gains {gains}."
}
