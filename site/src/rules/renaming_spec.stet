// Says what choosing the project does: it shortens names, and joins an issue that's saved under
// both. `renaming.with_home` is proved to follow this, and none of it runs.
import ./renaming { shorten }
import ./tracker { Details, Id, Issue, Link, State, Tracker }

pub spec fn is_renamed(before: Tracker, after: Tracker) -> Bool {
  if before.home == after.home { return identical(after, before) }
  after.links == before.links.map(link => short_link(link, after.home))
    and after.mine == before.mine.map(id => shorten(id, after.home))
    and loses_no_issue(before.issues, after.issues, after.home)
    and makes_up_nothing(before.issues, after.issues, after.home)
}

pub spec fn short_link(link: Link, home: Str) -> Link {
  Link {
    waiter: shorten(link.waiter, home),
    blocker: shorten(link.blocker, home),
    is_fix: link.is_fix,
    read_from: if link.read_from is some(source) { some(shorten(source, home)) } else { none },
  }
}

spec fn short_state(state: State, home: Str) -> State {
  match state {
    :duplicate(some(original)) => :duplicate(shorten(original, home))
    else => state
  }
}

pub spec fn loses_no_issue(before: Map<Id, Issue>, after: Map<Id, Issue>, home: Str) -> Bool {
  every id, _ in before { is_carried_over(id, before, after, home) }
}

// An issue that isn't joined with another has nothing changed but the names.
pub spec fn is_carried_over(
  id: Id,
  before: Map<Id, Issue>,
  after: Map<Id, Issue>,
  home: Str,
) -> Bool {
  before.get(id) is some(issue)
    and after.get(shorten(id, home)) is some(kept)
    and takes_in(kept, issue)
    and (has_two_names(id, before, home) or is_only_shortened(kept, issue, home))
}

spec fn has_two_names(id: Id, issues: Map<Id, Issue>, home: Str) -> Bool {
  any other, _ in issues { other != id and shorten(other, home) == shorten(id, home) }
}

spec fn is_only_shortened(kept: Issue, issue: Issue, home: Str) -> Bool {
  kept == Issue {
    ..issue,
    state: short_state(issue.state, home),
    state_in_text: short_state(issue.state_in_text, home),
  }
}

// Joining loses no text, supporter or detail, and finishes nothing that wasn't over.
pub spec fn takes_in(kept: Issue, issue: Issue) -> Bool {
  kept.text.contains(issue.text)
    and (every person in issue.supporters { kept.supporters.has(person) })
    and keeps_details(kept.details, issue.details)
    and (kept.state is :open | :duplicate(_) or issue.state is :finished | :dropped)
}

pub spec fn keeps_details(kept: Details, details: Details) -> Bool {
  (every person in details.assignees { kept.assignees.has(person) })
    and (every label in details.labels { kept.labels.has(label) })
    and (kept.is_pull_request or not details.is_pull_request)
}

// Each issue's title, states and supporters come from one that had its name.
pub spec fn makes_up_nothing(before: Map<Id, Issue>, after: Map<Id, Issue>, home: Str) -> Bool {
  every name, kept in after {
    (any id, issue in before { shorten(id, home) == name and kept.title == issue.title })
      and (any id, issue in before {
        shorten(id, home) == name and kept.state == short_state(issue.state, home)
      })
      and (any id, issue in before {
        shorten(id, home) == name and kept.state_in_text == short_state(issue.state_in_text, home)
      })
      and every person in kept.supporters {
        any id, issue in before { shorten(id, home) == name and issue.supporters.has(person) }
      }
  }
}
