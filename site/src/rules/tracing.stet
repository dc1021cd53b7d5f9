// Answers the page's question for one issue: what is really blocking it?
import ./board { Board }
import ./chains
import ./ranking { Demand }
import ./tracker { Id, Person }

// Something that holds work up, and that isn't itself work which can start.
pub type Snag = missing(Id) | stray(Id) | circle(List<Id>)

// Returns the ranked tasks that an issue waits on, however indirectly, in their order.
pub fn tasks_ahead(board: Board, tasks: [Demand], id: Id) -> List<Demand> {
  claim every task in result { tasks.has(task) }
  claim if board.is_over(id) { result.is_empty() }

  survivor = board.survivor(id)
  if board.is_over(survivor) { return [] }
  tasks.filter(task => task.id != survivor and task.issues.has(survivor))
}

// An open issue's page leads to each ranked task that the issue waits on, and to no other. The code
// looks up from each task, but `ahead` is found by going down the issue's own blockers.
pub proof fn a_page_leads_to_what_it_waits_on(
  board: Board,
  tasks: List<Demand>,
  id: Id,
  ahead: List<Id>,
) {
  require identical(tasks, ranking.rank(board)) and not board.is_over(id)
  require chains.is_chain(ahead, board.survivor(id), board.blockers, board)

  claim tasks_ahead(board, tasks, id)
    == tasks.filter(task => task.id != board.survivor(id) and ahead.has(task.id))

  prove every task in tasks { tasks.count(other => other.id == task.id) > 0 }
  prove every task in tasks { task.issues.has(board.survivor(id)) == ahead.has(task.id) } by {
    chains.ahead_mirrors_behind(board, board.survivor(id), ahead, task.id, task.issues)
  }
}

pub fn open_blockers(board: Board, id: Id) -> List<Id> {
  claim every other: Id {
    result.has(other)
      == (board.blockers.has(board.survivor(id), other) and not board.is_over(other))
  }

  board.blockers.of(board.survivor(id)).keys().filter(blocker => not board.is_over(blocker))
}

// Returns the issues for which this one is the last open blocker.
pub fn freed_by(board: Board, id: Id) -> List<Id> {
  // Nobody is told that an issue will be able to start while it has another open blocker.
  claim every waiter in result {
    every other: Id {
      if board.blockers.has(board.survivor(waiter), other) { (other == id) != board.is_over(other) }
    }
  }

  board.waiters.of(id).keys().filter(waiter => {
    board.status(waiter) == :blocked and open_blockers(board, waiter) == [id]
  })
}

// Returns the finished issues that are said to fix this one. Somebody still has to check that.
pub fn landed_fixes(board: Board, id: Id) -> List<Id> {
  board.blockers.of(id)
    .keys()
    .filter(fix => board.status(fix) == :finished and board.is_fix(id, fix))
}

pub fn duplicates_of(board: Board, id: Id) -> List<Id> {
  board.tracker.issues.keys().filter(other => other != id and board.survivor(other) == id)
}

// Returns the duplicates that the link between two survivors was written about.
pub fn passed_on_by(board: Board, waiter: Id, blocker: Id) -> List<Id> {
  links = board.tracker.links.filter(link => board.joins(link, waiter, blocker))
  ends = Set.of(links.flat_map(link => [link.waiter, link.blocker]))
  ends.keys().filter(id => id != waiter and id != blocker)
}

// Returns each issue that a duplicate leads through, ending with its survivor.
pub fn originals_of(board: Board, id: Id) -> List<Id> {
  var originals = List<Id>(), current = id
  while current != board.survivor(id) {
    current = board.tracker.issues[current].original() else panic("only duplicates are folded")
    originals.push(current)
  }

  originals
}

// Finds the snags among some survivors. Each circle is reported once.
pub fn snags_among(board: Board, ids: [Id]) -> List<Snag> {
  var snags = List<Snag>(), in_circles = Set<Id>()
  for id in ids {
    match board.status(id) {
      :missing => snags.push(:missing(id))
      :stray => snags.push(:stray(id))
      :blocked if not in_circles.has(id) => {
        others = chains.circle(board, id)
        in_circles.extend(others)
        if not others.is_empty() { snags.push(:circle([id] + others)) }
      }
      else => {}
    }
  }

  snags
}

// Returns the survivor of each pasted issue, and each issue that those are waiting to have pasted.
pub fn unfinished(board: Board) -> List<Id> {
  pasted =
    board.tracker.issues.keys().map(id => board.survivor(id)).filter(id => not board.is_over(id))
  Set.of(pasted + pasted.flat_map(id => open_blockers(board, id))).keys()
}

// The report with the most supporters of its own is where a newcomer would begin.
pub fn most_popular(board: Board) -> Id? {
  issues = board.tracker.issues
  issues.keys().min_by(id => (board.is_over(id), -issues[id].supporters.size))
}

// The supporters of one issue in a demand. `repeats` were already counted for a nearer issue.
pub data Share { key id: Id, people: List<Person>, repeats: List<Person> }

pub fn shares(board: Board, demand: Demand) -> List<Share> {
  var counted = Set<Person>(), found = List<Share>()
  for id in demand.issues {
    var share = Share { id, people: [], repeats: [] }
    for person in board.supporters.of(id) {
      if counted.add(person) { share.people.push(person) } else { share.repeats.push(person) }
    }

    if not board.supporters.of(id).is_empty() { found.push(share) }
  }

  found
}
