// Draws trackers, and compares all that follows from them with the plain model.
import ./board { Board }
import ./changes { Change }
import ./model { Offer }
import ./narrowing { Choice }
import ./offers
import ./ranking
import ./tracing
import ./tracker { Details, Id, Issue, Label, Link, State, Tracker }

// There are few issues and names, so that chains, circles, ties and shared supporters are common.
// As text, the numbers would sort in another order, and two projects have a #9.
pub table Number | id: Str {
  ten            | "#10"
  nine           | "#9"
  two            | "#2"
  hundred        | "#100"
  eleven         | "#11"
  upstream       | "ink/lib#9"
}

pub type Name = ann | bo | cy | di
pub type Closing = finished | dropped | duplicate(Number) | duplicate_of_nothing

pub type Holder = nobody | assignee(Name) | pull_request

// An issue as its text gives it.
pub data Draft {
  number: Number,
  closing: Closing?,
  supporters: [Name?; 3],
  waits_on: [Number?; 2],
  blocks: Number?,
  holder: Holder,
}

pub fn Draft.issue(self) -> Issue {
  state: State = match @closing {
    none => :open
    some(:finished) => :finished
    some(:dropped) => :dropped
    some(:duplicate(original)) => :duplicate(Text(original.id))
    some(:duplicate_of_nothing) => :duplicate(none)
  }

  supporters = @supporters.filter_map(name => name).map(name => Text(name.name))
  details = Details {
    assignees: if @holder is :assignee(name) { [Text(name.name)] } else { [] },
    is_pull_request: @holder == :pull_request,
  }

  Issue { title: "Crash", state, state_in_text: state, supporters, details }
}

pub fn Draft.links(self) -> List<Link> {
  own: Id = @number.id
  var links = @waits_on
    .filter_map(blocker => blocker)
    .map(blocker => Link { waiter: own, blocker: blocker.id, read_from: own })
  if @blocks is some(waiter) {
    links.push(Link { waiter: waiter.id, blocker: own, read_from: own })
  }

  links
}

// The real code is given `tracker`, and the model is given `meant`.
pub fn expect_agreement(tracker: Tracker, meant: Tracker) {
  board = Board(tracker)
  tasks = ranking.rank(board)
  rows = tasks.map(task => Offer {
    id: task.id,
    people: task.people.keys().sorted(),
    held_up: task.issues.size - 1,
  })

  expect rows == model.ranking(meant)

  lists = offers.sort_out(board, tasks)
  expect [lists.yours, lists.free, lists.taken, offers.stalled(board)].map(
    list => list.map(task => task.id)
  ) == [model.yours(meant), model.free(meant), model.taken(meant), model.stalled(meant)]
  for number in Number.all {
    id: Id = number.id
    expect board.status(id) == model.status(meant, id)
    expect tracing.tasks_ahead(board, tasks, id).map(task => task.id) == model.leads(meant, id)
  }
}

test "any tracker is ranked and traced as the model says" (first: [Draft; 6], more: List<Draft>) {
  var tracker = Tracker {}
  for draft in first + more {
    changes.put(edit tracker, draft.number.id, draft.issue(), draft.links())
    expect_agreement(tracker, tracker)
  }
}

type Tag = bug | core | docs

fn labels_of(tags: [Tag?]) -> List<Label> { tags.filter_map(tag => tag).map(tag => Text(tag.name)) }

test "labels narrow the free and the taken as the model says, and the rest are counted" (
  drafts: [(Draft, [Tag?; 2]); 8],
  marked: Number,
  only: [Tag?; 2],
  without: [Tag?; 1],
) {
  var tracker = Tracker { mine: [marked.id] }, choice = Choice {}
  for (draft, tags) in drafts {
    var issue = draft.issue()
    issue.details.labels = labels_of(tags)
    changes.put(
      edit tracker,
      draft.number.id,
      issue,
      draft.links().filter(link => link.blocker == draft.number.id),
    )
  }

  choice.set(:only, labels_of(only))
  choice.set(:without, labels_of(without))
  wanted = labels_of(only).filter(label => not labels_of(without).has(label))
  shown = tracker.issues.keys().filter(id => model.shows(tracker, id, wanted, labels_of(without)))

  lists = offers.sort_out(Board(tracker), ranking.rank(Board(tracker)), choice)
  expect lists.yours.map(task => task.id) == model.yours(tracker)
  expect lists.free.map(task => task.id) == model.free(tracker).filter(id => shown.has(id))
  expect lists.taken.map(task => task.id) == model.taken(tracker).filter(id => shown.has(id))
  expect lists.hidden == (model.free(tracker) + model.taken(tracker)).count(id => not shown.has(id))
}

type Step =
  | paste(Draft)
  | finish(Number)
  | reopen(Number)
  | fold(Number, Number)
  | link(Number, Number)
  | unlink(Number, Number)
  | remove(Number)
  | take_on(Number)
  | give_up(Number)
  | clear_closed

fn take_step(edit tracker: Tracker, edit meant: Tracker, step: Step) {
  match step {
    :paste(draft) => {
      changes.put(edit tracker, draft.number.id, draft.issue(), draft.links())
      meant = model.after_paste(meant, draft.number.id, draft.issue(), draft.links())
    }
    :finish(a) => change_both(edit tracker, edit meant, :finish(a.id))
    :reopen(a) => change_both(edit tracker, edit meant, :reopen(a.id))
    :fold(a, b) => change_both(edit tracker, edit meant, :close_as_duplicate(a.id, b.id))
    :link(a, b) => change_both(edit tracker, edit meant, :link(a.id, b.id))
    :unlink(a, b) => change_both(edit tracker, edit meant, :unlink(a.id, b.id))
    :remove(a) => change_both(edit tracker, edit meant, :remove(a.id))
    :take_on(a) => change_both(edit tracker, edit meant, :take_on(a.id))
    :give_up(a) => change_both(edit tracker, edit meant, :give_up(a.id))
    :clear_closed => change_both(edit tracker, edit meant, :clear_closed)
  }
}

test "pastes and changes by hand, in any order, do what the model says" (
  first: [Draft; 6],
  taken: [Number; 2],
  steps: List<Step>,
) {
  var tracker = Tracker {}, meant = Tracker {}
  for step in first.map(draft => Step.paste(draft))
      + taken.map(number => Step.take_on(number))
      + steps {
    take_step(edit tracker, edit meant, step)
    expect tracker == meant
    expect_agreement(tracker, meant)
  }
}

test "closing as a duplicate hands everything over, finishes nothing, and can be taken back" (
  first: [Draft; 6],
  steps: List<Step>,
) {
  var tracker = Tracker {}, meant = Tracker {}
  for step in first.map(draft => Step.paste(draft)) + steps {
    take_step(edit tracker, edit meant, step)
  }

  before = Board(tracker)
  for id, issue in before.tracker.issues {
    if issue.state != :open { continue }
    for original in Number.all {
      if not changes.apply(edit tracker, :close_as_duplicate(id, original.id)) { continue }
      expect_handover(before, Board(tracker), id, before.survivor(original.id))
      expect changes.apply(edit tracker, :reopen(id))
      expect tracker == before.tracker
    }
  }
}

fn expect_handover(before: Board, after: Board, id: Id, heir: Id) {
  expect after.survivor(id) == heir
  expect after.supporters.of(heir) == before.supporters.of(heir).union(before.supporters.of(id))
  expect before.blockers.of(id).all(blocker => blocker == heir or after.blockers.has(heir, blocker))
  expect before.waiters.of(id).all(waiter => waiter == heir or after.waiters.has(heir, waiter))
  if not before.is_over(heir) {
    for other, _ in after.tracker.issues { expect after.is_over(other) == before.is_over(other) }
  }
}

// Most of these issues are closed and have few links, so that there's often something to clear.
test "clearing does what the model says, changes no open work, and leaves nothing to clear" (
  drafts: [(Draft, Closing?); 7],
  links: [(Number, Number)?; 4],
  marked: Number,
) {
  var tracker = Tracker { mine: [marked.id] }
  for (draft, closing) in drafts {
    tracker.issues[draft.number.id] = Draft { ..draft, closing: draft.closing else closing }.issue()
  }

  tracker.links =
    links.filter_map(pair => pair).map(((a, b)) => Link { waiter: a.id, blocker: b.id })
  before = copy tracker
  var meant = copy tracker
  change_both(edit tracker, edit meant, :clear_closed)
  expect tracker == meant

  expect model.ranking(tracker) == model.ranking(before)
  expect model.yours(tracker) == model.yours(before) and model.free(tracker) == model.free(before)
  for id, issue in before.issues {
    if issue.state != :open { continue }
    expect tracker.issues.get(id) == issue
    expect model.status(tracker, id) == model.status(before, id)
    expect ranking.demand_for(Board(tracker), id) == ranking.demand_for(Board(before), id)
  }

  expect not changes.apply(edit tracker, :clear_closed)
}

fn change_both(edit tracker: Tracker, edit meant: Tracker, change: Change) {
  after = model.after_change(meant, change)
  expect changes.apply(edit tracker, change) == (after is not none)
  if after is some(changed) { meant = changed }
}
