// A slow and plain account of the rules in README.md. It shares only types with the real code.
import ./board { Status }
import ./tracker { Id, Person, State, Tracker }

// A row of the ranking. `held_up` counts the other issues that wait on it.
pub data Offer { id: Id, people: List<Person>, held_up: Int }

fn state_of(tracker: Tracker, id: Id) -> State? { tracker.issues.get(id)?.state }

// A circle of duplicates has no end, so the name that sorts first stands for it.
pub fn survivor(tracker: Tracker, id: Id) -> Id {
  var path: List<Id> = [id]
  while state_of(tracker, path[path.size - 1]) is some(:duplicate(some(next))) {
    if path.find(next) is some(at) { return path[at..].sorted()[0] }
    path.push(next)
  }

  path[path.size - 1]
}

fn is_over(tracker: Tracker, id: Id) -> Bool {
  state_of(tracker, survivor(tracker, id)) is some(:finished | :dropped)
}

fn open_blockers(tracker: Tracker, id: Id) -> List<Id> {
  tracker.links
    .filter(link => survivor(tracker, link.waiter) == id)
    .map(link => survivor(tracker, link.blocker))
    .filter(blocker => blocker != id and not is_over(tracker, blocker))
}

// Returns all that an issue's supporters are waiting for, including its own survivor.
fn awaited(tracker: Tracker, id: Id) -> List<Id> {
  if is_over(tracker, id) { return [] }
  var found: List<Id> = [survivor(tracker, id)]
  loop {
    more = Set.of(found + found.flat_map(waiter => open_blockers(tracker, waiter))).keys()
    if more == found { return found }
    found = more
  }
}

pub fn status(tracker: Tracker, id: Id) -> Status {
  match state_of(tracker, survivor(tracker, id)) {
    none => :missing
    some(:duplicate(_)) => :stray
    some(:finished) => :finished
    some(:dropped) => :dropped
    some(:open) if open_blockers(tracker, survivor(tracker, id)).is_empty() => :ready
    some(:open) => :blocked
  }
}

fn offer(tracker: Tracker, task: Id) -> Offer {
  named = Set.of(tracker.issues.keys() + tracker.links.map(link => link.waiter)).keys()
  waiting = named.filter(id => awaited(tracker, id).has(task))
  people = waiting.filter_map(id => tracker.issues.get(id)).flat_map(issue => issue.supporters)
  Offer {
    id: task,
    people: Set.of(people).keys().sorted(),
    held_up: Set.of(waiting.map(id => survivor(tracker, id))).size - 1,
  }
}

pub fn ranking(tracker: Tracker) -> List<Offer> {
  tracker.issues.keys()
    .filter(id => tracker.issues[id].state == :open and open_blockers(tracker, id).is_empty())
    .map(id => offer(tracker, id))
    .sorted_by(row => (-row.people.size, -row.held_up, number_of(row.id)))
}

pub fn number_of(id: Id) -> Int { id.cut('#').1?.to_int() else panic("an id ends in a number") }

// Returns the tasks that an issue's page leads to.
pub fn leads(tracker: Tracker, id: Id) -> List<Id> {
  others = awaited(tracker, id).filter(other => other != survivor(tracker, id))
  ranking(tracker).map(row => row.id).filter(task => others.has(task))
}
