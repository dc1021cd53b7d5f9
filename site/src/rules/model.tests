// A slow and plain account of the rules in README.md. It shares only types with the real code.
import ./board { Status }
import ./changes { Change }
import ./tracker { Id, Issue, Label, Link, Person, State, Tracker }

// A row of the ranking. `held_up` counts the other issues that wait on it.
pub data Offer { id: Id, people: List<Person>, held_up: Int }

fn state_of(tracker: Tracker, id: Id) -> State? { tracker.issues.get(id)?.state }

// A circle of duplicates has no end, so the one that was added last stands for it.
pub fn survivor(tracker: Tracker, id: Id) -> Id {
  var path: List<Id> = [id]
  while state_of(tracker, path[path.size - 1]) is some(:duplicate(some(next))) {
    if path.find(next) is some(at) {
      return tracker.issues.keys().filter(other => path[at..].has(other)).reversed()[0]
    }

    path.push(next)
  }

  path[path.size - 1]
}

fn is_over(tracker: Tracker, id: Id) -> Bool {
  state_of(tracker, survivor(tracker, id)) is some(:finished | :dropped)
}

fn open_blockers(tracker: Tracker, id: Id) -> List<Id> {
  tracker.links
    .filter(link => survivor(tracker, link.waiter) == id)
    .map(link => survivor(tracker, link.blocker))
    .filter(blocker => blocker != id and not is_over(tracker, blocker))
}

// Returns all that an issue's supporters are waiting for, including its own survivor.
fn awaited(tracker: Tracker, id: Id) -> List<Id> {
  if is_over(tracker, id) { return [] }
  var found: List<Id> = [survivor(tracker, id)]
  loop {
    more = Set.of(found + found.flat_map(waiter => open_blockers(tracker, waiter))).keys()
    if more == found { return found }
    found = more
  }
}

pub fn status(tracker: Tracker, id: Id) -> Status {
  match state_of(tracker, survivor(tracker, id)) {
    none => :missing
    some(:duplicate(_)) => :stray
    some(:finished) => :finished
    some(:dropped) => :dropped
    some(:open) if open_blockers(tracker, survivor(tracker, id)).is_empty() => :ready
    some(:open) => :blocked
  }
}

fn offer(tracker: Tracker, task: Id) -> Offer {
  named = Set.of(tracker.issues.keys() + tracker.links.map(link => link.waiter)).keys()
  waiting = named.filter(id => awaited(tracker, id).has(task))
  people = waiting.filter_map(id => tracker.issues.get(id)).flat_map(issue => issue.supporters)
  Offer {
    id: task,
    people: Set.of(people).keys().sorted(),
    held_up: Set.of(waiting.map(id => survivor(tracker, id))).size - 1,
  }
}

pub fn ranking(tracker: Tracker) -> List<Offer> {
  ready = tracker.issues.keys()
    .filter(id => tracker.issues[id].state == :open and open_blockers(tracker, id).is_empty())
  in_order(ready.map(id => offer(tracker, id)))
}

fn in_order(rows: [Offer]) -> List<Offer> {
  rows.sorted_by(row => (-row.people.size, -row.held_up, number_of(row.id), row.id[..]))
}

pub fn yours(tracker: Tracker) -> List<Id> {
  ranking(tracker).map(row => row.id).filter(id => is_mine(tracker, id))
}

pub fn taken(tracker: Tracker) -> List<Id> {
  ranking(tracker).map(row => row.id).filter(id => {
    details = tracker.issues[id].details
    not is_mine(tracker, id) and (details.assignees != [] or details.is_pull_request)
  })
}

pub fn free(tracker: Tracker) -> List<Id> {
  others = yours(tracker) + taken(tracker)
  ranking(tracker).map(row => row.id).filter(id => not others.has(id))
}

pub fn shows(tracker: Tracker, id: Id, only: [Label], without: [Label]) -> Bool {
  labels = tracker.issues[id].details.labels
  not without.any(label => labels.has(label))
    and (only.is_empty() or only.any(label => labels.has(label)))
}

pub fn stalled(tracker: Tracker) -> List<Id> {
  mine = Set.of(tracker.mine.map(id => survivor(tracker, id))).keys()
  in_order(
    mine
      .filter(id => not is_over(tracker, id) and status(tracker, id) != :ready)
      .map(id => offer(tracker, id))
  ).map(row => row.id)
}

pub fn number_of(id: Id) -> Int { id.cut('#').1?.to_int() else panic("an id ends in a number") }

// Returns the tasks that an issue's page leads to.
pub fn leads(tracker: Tracker, id: Id) -> List<Id> {
  others = awaited(tracker, id).filter(other => other != survivor(tracker, id))
  ranking(tracker).map(row => row.id).filter(task => others.has(task))
}

fn is_mine(tracker: Tracker, id: Id) -> Bool {
  tracker.mine.map(marked => survivor(tracker, marked)).has(id)
}

// Returns none if the change is refused.
pub fn after_change(take tracker: Tracker, change: Change) -> Tracker? {
  before = copy tracker
  match change {
    :finish(id) if state_of(before, id) is some(:open) => tracker.issues[id].state = :finished
    :reopen(id) if (state_of(before, id) else :open) != :open => tracker.issues[id].state = :open
    :close_as_duplicate(id, original) if can_fold(before, id, original) =>
      tracker.issues[id].state = :duplicate(original)
    :link(waiter, blocker) if can_link(before, Link { waiter, blocker }) =>
      tracker.links.push(Link { waiter, blocker })
    :unlink(waiter, blocker) if waiter != blocker and is_linked(before, (waiter, blocker)) =>
      tracker.links = before.links.filter(link => ends(before, link) != (waiter, blocker))
    :remove(id) if before.issues.has(id) => {
      tracker.issues.retain((other, _) => other != id)
      tracker.links = before.links.filter(link => not is_own_blocker(link, id))
      tracker.mine = before.mine.filter(marked => marked != id)
    }
    :take_on(id) if ranking(before).any(row => row.id == id) and not is_mine(before, id) =>
      tracker.mine.push(id)
    :give_up(id) if is_mine(before, id) =>
      tracker.mine = before.mine.filter(marked => survivor(before, marked) != id)
    :clear_closed if not cleared(before).is_empty() => {
      gone = cleared(before)
      tracker.issues.retain((id, _) => not gone.has(id))
      tracker.links = before.links.filter(link => not gone.any(id => names(link, id)))
      tracker.mine = before.mine.filter(marked => not gone.has(marked))
    }
    else => return none
  }

  tracker
}

fn can_fold(tracker: Tracker, id: Id, original: Id) -> Bool {
  tracker.issues.has(id) and survivor(tracker, id) == id and survivor(tracker, original) != id
}

fn can_link(tracker: Tracker, link: Link) -> Bool {
  pair = ends(tracker, link)
  tracker.issues.has(link.waiter) and pair.0 != pair.1 and not is_linked(tracker, pair)
}

fn is_linked(tracker: Tracker, pair: (Id, Id)) -> Bool {
  tracker.links.any(link => ends(tracker, link) == pair)
}

fn ends(tracker: Tracker, link: Link) -> (Id, Id) {
  (survivor(tracker, link.waiter), survivor(tracker, link.blocker))
}

fn is_own_blocker(link: Link, id: Id) -> Bool {
  link.waiter == id and (link.read_from is none or link.read_from == id)
}

fn names(link: Link, id: Id) -> Bool { link.waiter == id or link.blocker == id }

fn cleared(tracker: Tracker) -> List<Id> {
  tracker.issues.keys().filter(id => match tracker.issues[id].state {
    :open => false
    :finished | :dropped => not is_joined_to_open(tracker, id)
    :duplicate(_) => not tracker.issues.keys().any(other => {
      has_something_to_pass_on(tracker, other) and leads_through(tracker, other, id)
    })
  })
}

fn is_joined_to_open(tracker: Tracker, id: Id) -> Bool {
  var found: List<Id> = [survivor(tracker, id)]
  for _ in tracker.links {
    for (a, b) in tracker.links.map(link => ends(tracker, link)) {
      if found.has(a) != found.has(b) { found.extend([a, b]) }
    }
  }

  found.any(other => state_of(tracker, other) is some(:open))
}

fn links_that_count(tracker: Tracker) -> List<Link> {
  tracker.links.filter(link => {
    (a, b) = ends(tracker, link)
    a != b and (is_joined_to_open(tracker, b) or [a, b].all(end => not is_over(tracker, end)))
  })
}

fn has_something_to_pass_on(tracker: Tracker, id: Id) -> Bool {
  (heir, links) = (survivor(tracker, id), links_that_count(tracker))
  if links.any(link => names(link, id)) { return true }
  is_linked = links.map(link => ends(tracker, link)).any(((a, b)) => a == heir or b == heir)
  if is_over(tracker, id) or (status(tracker, id) == :stray and not is_linked) { return false }
  tracker.mine.has(id) or tracker.issues[id].supporters.any(person => {
    not tracker.issues.has(heir) or not tracker.issues[heir].supporters.has(person)
  })
}

fn leads_through(tracker: Tracker, from: Id, id: Id) -> Bool {
  var path: List<Id> = [from]
  while state_of(tracker, path[path.size - 1]) is some(:duplicate(some(next)))
      and not path.has(next) {
    path.push(next)
  }

  path.has(id)
}

pub fn after_paste(take tracker: Tracker, id: Id, issue: Issue, links: [Link]) -> Tracker {
  state = match (state_of(tracker, id), issue.state) {
    (some(:duplicate(original)), :finished | :dropped | :duplicate(none)) =>
      State.duplicate(original)
    (some(earlier), said) if tracker.issues[id].state_in_text == said => earlier
    else => issue.state
  }

  tracker.issues[id] = Issue { ..issue, state }
  tracker.links = tracker.links.filter(link => link.read_from != id) + links
  tracker
}
