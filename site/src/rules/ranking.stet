// The work that can start today, ranked by how many different people are waiting behind it.
import ./board { Board }
import ./chains
import ./tracker { Id, Person }

// Who is waiting for an issue. `issues` has the issue itself, and each open one that waits on it.
pub data Demand { key id: Id, issues: List<Id>, people: Set<Person> }

// `people` is a set, so someone who supports several of the issues counts once.
pub spec fn Demand.is_right_for(self, board: Board) -> Bool {
  chains.is_chain(@issues, @id, board.waiters, board) and every person: Person {
    @people.has(person) == any id in @issues { board.supporters.has(id, person) }
  }
}

pub fn demand_for(board: Board, id: Id) -> Demand {
  claim result.id == id and result.is_right_for(board)

  issues = chains.behind(board, id)
  Demand { id, people: supporters_of(board, issues), issues }
}

pub fn supporters_of(board: Board, issues: [Id]) -> Set<Person> {
  claim every person: Person {
    result.has(person) == any id in issues { board.supporters.has(id, person) }
  }

  var people = Set<Person>()
  for id in issues { people.add_all(board.supporters.of(id)) }
  people
}

pub fn rank(board: Board) -> List<Demand> {
  // Every ready issue is offered once, under its survivor's number, and nothing else is.
  claim every id: Id {
    result.count(task => task.id == id) == if is_task(board, id) { 1 } else { 0 }
  }

  claim every task in result { task.is_right_for(board) }
  claim every i in 1..result.size { result[i - 1].people.size >= result[i].people.size }
  claim every i in 1..result.size {
    result[i - 1].people.size > result[i].people.size
      or result[i - 1].issues.size >= result[i].issues.size
  }

  var tasks = List<Demand>()
  for id, _ in board.tracker.issues {
    if is_task(board, id) { tasks.push(demand_for(board, id)) }
  }

  put_in_order(edit tasks)
  tasks
}

// A tie goes to the task that holds up more issues, and then to the lower number.
pub fn put_in_order(edit tasks: List<Demand>) {
  tasks.sort_by(task => {
    digits = digits_of(task.id)
    (-task.people.size, -task.issues.size, digits.size, digits, task.id[..])
  })
}

fn digits_of(id: Str) -> Str { id.cut('#').1 else id }

fn is_task(board: Board, id: Id) -> Bool {
  // The ranking's claim calls this too, so it wouldn't notice a task being left out.
  claim result
    == (board.tracker.issues.get(id)?.state is some(:open) and board.status(id) == :ready)

  board.survivor(id) == id and board.status(id) == :ready
}

// The harm to rule out is that someone takes up an offered task, and finds that it's closed, or
// that it's linked to an open issue which has to come first.
pub proof fn no_offered_task_is_held_up(board: Board) {
  spec issues = board.tracker.issues

  claim every task in rank(board) { issues.get(task.id)?.state is some(:open) }
  claim every task in rank(board) {
    every link in board.tracker.links {
      if link.waiter == task.id and link.blocker != task.id {
        issues.get(link.blocker)?.state is not some(:open)
      }
    }
  }
}
