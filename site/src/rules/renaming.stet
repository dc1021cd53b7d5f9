// Until a tracker knows its project, "ink/well#2" and "#2" are two issues. Once it's told that it's
// ink/well, they have to become one.
import ../reading/github
import ./renaming_spec {
  is_carried_over, is_renamed, keeps_details, loses_no_issue, makes_up_nothing, takes_in,
}
import ./tracker { Details, Id, Issue, Link, Person, State, Tracker }

pub fn with_home(take tracker: Tracker, home: Str) -> Tracker {
  claim result.home == home
  claim is_renamed(old tracker, result)

  if tracker.home == home { return tracker }
  links = tracker.links.map(link => Link {
    ..link,
    waiter: shorten(link.waiter, home),
    blocker: shorten(link.blocker, home),
    read_from: link.read_from.map(id => shorten(id, home)),
  })

  mine = tracker.mine.map(id => shorten(id, home))
  Tracker { issues: shorten_issues(tracker.issues, home), links, home, mine }
}

fn shorten_issues(issues: Map<Id, Issue>, home: Str) -> Map<Id, Issue> {
  claim loses_no_issue(issues, result, home)
  claim makes_up_nothing(issues, result, home)

  var renamed = Map<Id, Issue>()
  for id, issue in issues {
    invariant every other, _ in issues {
      _rest.has(other) or is_carried_over(other, issues, renamed, home)
    }

    invariant every name, _ in renamed {
      any other, _ in issues { not _rest.has(other) and shorten(other, home) == name }
    }

    invariant makes_up_nothing(issues, renamed, home)

    short = shorten(id, home)
    shortened = Issue {
      ..issue,
      state: shorten_original(issue.state, home),
      state_in_text: shorten_original(issue.state_in_text, home),
    }

    renamed[short] = if renamed.get(short) is some(first) {
      join(first, shortened)
    } else {
      shortened
    }
  }

  renamed
}

// An issue that was pasted under both names gets both texts, and everyone who supports either. It's
// only finished if both were over, and the earlier text doesn't close one that gh says is open.
fn join(first: Issue, second: Issue) -> Issue {
  claim result.title == first.title and result.text == "{first.text}\n---\n{second.text}"
  claim every person: Person {
    result.supporters.has(person) == (first.supporters.has(person) or second.supporters.has(person))
  }

  claim takes_in(result, first) and takes_in(result, second)
  claim result.state == first.state or result.state == second.state
  claim result.state_in_text == first.state_in_text or result.state_in_text == second.state_in_text

  var joined = Issue {
    ..first,
    text: "{first.text}\n---\n{second.text}",
    supporters: Set.of(first.supporters + second.supporters).keys(),
    details: join_details(first.details, second.details),
  }

  if second.state == :open
      and first.state == first.state_in_text
      and github.says_open(second.text) {
    (joined.state, joined.state_in_text) = (second.state, second.state_in_text)
  } else if first.state is :finished | :dropped {
    joined.state = second.state
  }

  joined
}

// Nothing says which text is the newer, so whoever has the issue in either still has it.
fn join_details(first: Details, second: Details) -> Details {
  claim keeps_details(result, first) and keeps_details(result, second)

  Details {
    author: first.author else second.author,
    assignees: Set.of(first.assignees + second.assignees).keys(),
    labels: Set.of(first.labels + second.labels).keys(),
    is_pull_request: first.is_pull_request or second.is_pull_request,
  }
}

fn shorten_original(state: State, home: Str) -> State {
  if state is :duplicate(some(original)) { :duplicate(shorten(original, home)) } else { state }
}

pub fn shorten(id: Id, home: Str) -> Id {
  // The other claims call this too, so they wouldn't notice a slip in it.
  claim if id.starts_with("{home}#") { "{home}{result}" == id } else { result == id }

  if id.strip_prefix("{home}#") is some(number) { "#{number}" } else { id }
}

test "an issue that was pasted under both of its names loses no text or supporter, and stays open" {
  var tracker = Tracker {}
  tracker.issues["#2"] = Issue {
    title: "Ours",
    text: "#2 Ours",
    state: :finished,
    supporters: ["ana", "bo"],
  }

  tracker.issues["a/b#2"] = Issue { title: "Full", text: "a/b#2 Full", supporters: ["bo", "cy"] }
  tracker.issues["a/bc#2"] = Issue { title: "Theirs" }

  issues = with_home(tracker, "a/b").issues
  expect issues.keys() == ["#2", "a/bc#2"]
  expect issues["#2"]
    == Issue { title: "Ours", text: "#2 Ours\n---\na/b#2 Full", supporters: ["ana", "bo", "cy"] }
}

test "a joined issue has the assignees and labels of both, and my mark from either" {
  var tracker = Tracker { mine: [each(Text("#2"), "a/b#2"), "a/bc#2"] }
  tracker.issues["#2"] = Issue { title: "", details: Details { assignees: ["bo"], labels: ["ui"] } }
  tracker.issues["a/b#2"] = Issue {
    title: "",
    details: Details { author: "pat", assignees: ["cy", "bo"], is_pull_request: true },
  }

  renamed = with_home(tracker, "a/b")
  expect renamed.mine == ["#2", "a/bc#2"]
  expect renamed.issues["#2"].details
    == Details { author: "pat", assignees: ["bo", "cy"], labels: ["ui"], is_pull_request: true }
}
