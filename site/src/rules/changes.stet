// The changes that someone can make to a tracker.
import ./board { Board }
import ./change_spec { is_carried_out, makes_sense }
import ./clearing
import ./folding
import ./tracker { Id, Issue, Link, State, Tracker }

pub type Change =
  | finish(Id)
  | reopen(Id)
  | close_as_duplicate(id: Id, original: Id)
  | link(waiter: Id, blocker: Id)
  | unlink(waiter: Id, blocker: Id)
  | remove(Id)
  | take_on(Id)
  | give_up(Id)
  | clear_closed

// Returns false, and changes nothing, if the change makes no sense. That can happen when another
// tab has changed the tracker since a button was drawn.
pub fn apply(edit tracker: Tracker, change: Change) -> Bool {
  claim result == makes_sense(change, old tracker)
  claim if result { is_carried_out(change, old tracker, tracker) }
  claim result or identical(tracker, old tracker)

  match change {
    :finish(id) => finish(edit tracker, id)
    :reopen(id) => reopen(edit tracker, id)
    :close_as_duplicate(id, original) => close_as_duplicate(edit tracker, id, original)
    :link(waiter, blocker) => link(edit tracker, waiter, blocker)
    :unlink(waiter, blocker) => unlink(edit tracker, waiter, blocker)
    :remove(id) => remove(edit tracker, id)
    :take_on(id) => take_on(edit tracker, id)
    :give_up(id) => give_up(edit tracker, id)
    :clear_closed => clear_closed(edit tracker)
  }
}

fn finish(edit tracker: Tracker, id: Id) -> Bool {
  if tracker.issues.get(id)?.state is not some(:open) { return false }
  tracker.issues[id].state = :finished
  true
}

fn reopen(edit tracker: Tracker, id: Id) -> Bool {
  if tracker.issues.get(id)?.state is none | some(:open) { return false }
  tracker.issues[id].state = :open
  true
}

// An issue can't be a duplicate of itself, or of one of its own duplicates.
fn close_as_duplicate(edit tracker: Tracker, id: Id, original: Id) -> Bool {
  folded = folding.fold(tracker.issues)
  if not tracker.issues.has(id) or folded.survivor(id) != id { return false }
  if folded.survivor(original) == id { return false }
  tracker.issues[id].state = :duplicate(original)
  true
}

fn link(edit tracker: Tracker, waiter: Id, blocker: Id) -> Bool {
  board = Board(tracker)
  (from, to) = (board.survivor(waiter), board.survivor(blocker))
  if from == to or board.blockers.has(from, to) or not tracker.issues.has(waiter) { return false }
  tracker.links.push(Link { waiter, blocker })
  true
}

// Removes the links that the two issues have from their duplicates as well.
fn unlink(edit tracker: Tracker, waiter: Id, blocker: Id) -> Bool {
  board = Board(tracker)
  if not board.blockers.has(waiter, blocker) { return false }
  tracker.links.retain(link => not board.joins(link, waiter, blocker))
  true
}

// Other issues keep their links to this one, so removing a blocker doesn't make them ready.
fn remove(edit tracker: Tracker, id: Id) -> Bool {
  if not tracker.issues.has(id) { return false }
  tracker.issues.retain((other, _) => other != id)
  tracker.links.retain(link => link.waiter != id or (link.read_from else id) != id)
  tracker.mine.retain(marked => marked != id)
  true
}

// A task that somebody else has can be taken too.
fn take_on(edit tracker: Tracker, id: Id) -> Bool {
  board = Board(tracker)
  if board.survivor(id) != id or board.status(id) != :ready or board.is_mine(id) { return false }
  tracker.mine.push(id)
  true
}

// Gives up the issue's duplicates too.
fn give_up(edit tracker: Tracker, id: Id) -> Bool {
  board = Board(tracker)
  if board.survivor(id) != id or not board.is_mine(id) { return false }
  tracker.mine.retain(marked => board.survivor(marked) != id)
  true
}

// Unlike `remove`, this drops the links to what goes. Those hold nothing up, and would start to
// once their blocker counted as not pasted.
fn clear_closed(edit tracker: Tracker) -> Bool {
  cleared = clearing.clearable(Board(tracker))
  if cleared.is_empty() { return false }
  tracker.issues.retain((id, _) => not cleared.has(id))
  tracker.links.retain(link => not cleared.has(link.waiter) and not cleared.has(link.blocker))
  tracker.mine.retain(marked => not cleared.has(marked))
  true
}

// When an issue is pasted again, a state that was set by hand stays, unless the text has a new one.
// A duplicate keeps its original unless the text opens it or names another.
pub fn state_after_paste(tracker: Tracker, id: Id, issue: Issue) -> State {
  spec saved = tracker.issues.get(id)

  claim if saved is none { result == issue.state }
  claim if saved is some(last) {
    match (last.state, issue.state) {
      (:duplicate(_), :finished | :dropped | :duplicate(none)) => result == last.state
      _ if last.state_in_text == issue.state_in_text => result == last.state
      else => result == issue.state
    }
  }

  earlier = tracker.issues.get(id) else return issue.state
  is_only_closed = issue.state is :finished | :dropped | :duplicate(none)
  if earlier.state is :duplicate(_) and is_only_closed { return earlier.state }
  if earlier.state_in_text == issue.state_in_text { earlier.state } else { issue.state }
}

// Adds an issue and the links that were read from it, in place of any earlier version. Links that
// were made by hand stay.
pub fn put(edit tracker: Tracker, id: Id, take issue: Issue, links: [Link]) {
  // The issue is stored as it was read, with all its supporters, in the state that was previewed.
  claim tracker.issues.get(id)
    == Issue { ..old issue, state: state_after_paste(old tracker, id, old issue) }

  // No link is made up, and the only ones that can go were read from this issue's earlier text.
  claim every link: Link {
    tracker.links.has(link)
      == (links.has(link) or ((old tracker).links.has(link) and link.read_from != id))
  }

  // A text that only says "Closed" doesn't turn a duplicate into a finished issue.
  claim if (old tracker).issues.get(id)?.state is some(:duplicate(_)) {
    tracker.issues.get(id)?.state is some(:open | :duplicate(_))
  }

  // A survivor only loses a duplicate to a text that opens it, or that names another original.
  claim if (old tracker).issues.get(id)?.state is some(:duplicate(some(original))) {
    tracker.issues[id].state == :duplicate(original)
      or (old issue).state is :open | :duplicate(some(_))
  }

  // No other issue's title, text, state or supporters change, whatever the text says.
  claim every other: Id {
    other == id or tracker.issues.get(other) == (old tracker).issues.get(other)
  }

  claim tracker.home == old tracker.home and tracker.mine == old tracker.mine

  issue.state = state_after_paste(tracker, id, issue)
  tracker.issues[id] = issue
  tracker.links.retain(link => link.read_from != id)
  tracker.links.extend(links)
}
