// The facts that are saved: the issues, and which waits on which. Nothing here is folded or ranked,
// so reopening a duplicate gives it back exactly what it had.
import json { Json }

// An issue's name as people write it, such as "#12", or "owner/project#12" in another project.
pub type Id = Text

// A handle without its "@", in lower case so that one person has one spelling.
pub type Person = Text

// It's in lower case too.
pub type Label = Text

pub type State =
  | open
  | finished
  | dropped                   // It was closed as not planned.
  | duplicate(original: Id?)  // A text may say that it's a duplicate, and not of what.

// Who has an issue, and what kind of work it is. None of this affects what's ready, or who waits.
pub data Details {
  author: Person? = none,
  assignees: List<Person> = [],
  labels: List<Label> = [],
  is_pull_request: Bool = false,
}

pub Details is Json

pub data Issue {
  title: Text,
  text: Text = "",
  state: State = :open,
  state_in_text: State = :open,  // This differs from `state` once that has been changed by hand.
  supporters: List<Person> = [],
  details: Details = Details {},
  were_details_read: Bool = false,  // They weren't in a save from before the page knew of them.
}

// One issue can't be finished before another. "Fixed by" is such a link too, since an issue waits
// for its fix. `read_from` is the issue whose text says so, and is none for a link made by hand.
pub data Link { waiter: Id, blocker: Id, is_fix: Bool = false, read_from: Id? = none }

// A link may name an issue that hasn't been pasted. `home` is the "owner/project" that a bare
// number belongs to, and is empty until that's known. `mine` has the issues that I've taken. A
// mark stays on its issue when that's folded, and the survivor only borrows it.
pub data Tracker {
  issues: Map<Id, Issue> = Map(),
  links: List<Link> = [],
  home: Text = "",
  mine: List<Id> = [],
}

pub Tracker is Json

// Returns the issue that this one was closed as a duplicate of.
pub fn Issue.original(self) -> Id? {
  if @state is :duplicate(original) { original } else { none }
}
