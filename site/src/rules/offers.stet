// Sorts the ready tasks by who has them: me, nobody, or somebody else.
import ./board { Board }
import ./narrowing { Choice }
import ./ranking { Demand }
import ./tracker { Details, Id, Person }

pub type Standing = yours | free | taken

// That's for a survivor. Of all that its duplicates have, only my mark counts.
pub fn standing(board: Board, id: Id) -> Standing {
  spec issue = board.tracker.issues.get(id)

  claim (result == :yours) == board.is_mine(id)
  claim (result == :taken)
    == (not board.is_mine(id)
      and issue is some(own)
      and (own.details.assignees.size > 0 or own.details.is_pull_request))

  if board.is_mine(id) { return :yours }
  if has_holder(details_of(board, id)) { :taken } else { :free }
}

pub fn details_of(board: Board, id: Id) -> Details {
  board.tracker.issues.get(id)?.details else Details {}
}

// Somebody has a pull request, even if its text doesn't say who.
pub fn has_holder(details: Details) -> Bool {
  details.is_pull_request or not details.assignees.is_empty()
}

pub fn holders(details: Details) -> List<Person> {
  claim every person: Person {
    result.has(person)
      == (details.assignees.has(person) or (details.is_pull_request and details.author == person))
  }

  var people = copy details.assignees
  if details.is_pull_request and details.author is some(author) and not people.has(author) {
    people.push(author)
  }

  people
}

// `hidden` counts the tasks that the labels keep out of the lists.
pub data Offers { yours: List<Demand>, free: List<Demand>, taken: List<Demand>, hidden: Int }

// Each list keeps the order of `tasks`. The labels never hide one of mine.
pub fn sort_out(board: Board, tasks: [Demand], choice: Choice = Choice {}) -> Offers {
  claim result.yours == tasks.filter(task => standing(board, task.id) == :yours)
  claim result.free == tasks.filter(
    task => standing(board, task.id) == :free and is_admitted(board, task.id, choice)
  )
  claim result.taken == tasks.filter(
    task => standing(board, task.id) == :taken and is_admitted(board, task.id, choice)
  )
  claim result.hidden == tasks.count(task => is_hidden(board, task.id, choice))
  claim result.yours.size + result.free.size + result.taken.size + result.hidden == tasks.size
  claim every id: Id {
    result.times_listed(id)
      == if is_hidden(board, id, choice) { 0 } else { tasks.count(task => task.id == id) }
  }

  var lists = Offers { yours: [], free: [], taken: [], hidden: 0 }
  for at, task in tasks {
    invariant every id: Id {
      lists.times_listed(id)
        == if is_hidden(board, id, choice) { 0 } else { tasks[..at].count(done => done.id == id) }
    }

    match standing(board, task.id) {
      :yours => lists.yours.push(task)
      _ if not choice.admits(details_of(board, task.id).labels) => lists.hidden += 1
      :free => lists.free.push(task)
      :taken => lists.taken.push(task)
    }
  }

  lists
}

spec fn Offers.times_listed(self, id: Id) -> Int {
  @yours.count(task => task.id == id)
    + @free.count(task => task.id == id)
    + @taken.count(task => task.id == id)
}

spec fn is_hidden(board: Board, id: Id, choice: Choice) -> Bool {
  not board.is_mine(id) and not is_admitted(board, id, choice)
}

// A survivor goes by its own labels, and not by those of its duplicates.
spec fn is_admitted(board: Board, id: Id, choice: Choice) -> Bool {
  choice.admits(if board.tracker.issues.get(id) is some(issue) { issue.details.labels } else { [] })
}

// Returns my tasks that aren't ready any more, and aren't over either.
pub fn stalled(board: Board) -> List<Demand> {
  claim every id: Id {
    result.count(task => task.id == id)
      == if is_stalled(board, board.tracker.mine, id) { 1 } else { 0 }
  }

  var tasks = List<Demand>()
  for at, marked in board.tracker.mine {
    invariant every id: Id {
      tasks.count(task => task.id == id)
        == if is_stalled(board, board.tracker.mine[..at], id) { 1 } else { 0 }
    }

    id = board.survivor(marked)
    if board.status(id) is :blocked | :missing | :stray and tasks.all(task => task.id != id) {
      tasks.push(ranking.demand_for(board, id))
    }
  }

  ranking.put_in_order(edit tasks)
  tasks
}

spec fn is_stalled(board: Board, marks: [Id], id: Id) -> Bool {
  board.status(id) is not :ready | :finished | :dropped
    and any marked in marks { board.survivor(marked) == id }
}

// The harms to rule out are that a ready task is lost or listed twice, and that someone starts on
// work which somebody already has.
pub proof fn no_task_is_lost_or_offered_twice(board: Board, choice: Choice, id: Id) {
  spec tasks = ranking.rank(board)
  spec lists = sort_out(board, tasks, choice)
  spec is_ready = board.survivor(id) == id and board.status(id) == :ready

  claim lists.times_listed(id) == if is_ready and not is_hidden(board, id, choice) { 1 } else { 0 }
  claim if (any task in lists.free { task.id == id }) {
    board.tracker.issues.get(id) is some(issue)
      and issue.details.assignees.is_empty()
      and not issue.details.is_pull_request
      and every marked in board.tracker.mine { marked != id and board.survivor(marked) != id }
  }
}
