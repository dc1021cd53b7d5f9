// Until a tracker knows its project, "ink/well#2" and "#2" are two issues. Once it's told that it's
// ink/well, they have to become one.
import ../reading/github
import ./tracker { Id, Issue, Link, State, Tracker }

pub fn with_home(take tracker: Tracker, home: Str) -> Tracker {
  claim result.home == home
  claim if (old tracker).home == home { identical(result, old tracker) }

  if tracker.home == home { return tracker }
  links = tracker.links.map(link => Link {
    ..link,
    waiter: shorten(link.waiter, home),
    blocker: shorten(link.blocker, home),
    read_from: link.read_from.map(id => shorten(id, home)),
  })

  Tracker { issues: shorten_issues(tracker.issues, home), links, home }
}

fn shorten_issues(issues: Map<Id, Issue>, home: Str) -> Map<Id, Issue> {
  var renamed = Map<Id, Issue>()
  for id, issue in issues {
    name = shorten(id, home)
    shortened = Issue {
      ..issue,
      state: shorten_original(issue.state, home),
      state_in_text: shorten_original(issue.state_in_text, home),
    }

    renamed[name] = if renamed.get(name) is some(first) { join(first, shortened) } else { shortened }
  }

  renamed
}

// An issue that was pasted under both names gets both texts, and everyone who supports either. It's
// only finished if both were over, and the earlier text doesn't close one that gh says is open.
fn join(first: Issue, second: Issue) -> Issue {
  var joined = Issue {
    ..first,
    text: "{first.text}\n---\n{second.text}",
    supporters: Set.of(first.supporters + second.supporters).keys(),
  }

  if second.state == :open and first.state == first.state_in_text and github.says_open(second.text) {
    (joined.state, joined.state_in_text) = (second.state, second.state_in_text)
  } else if first.state is :finished | :dropped {
    joined.state = second.state
  }

  joined
}

fn shorten_original(state: State, home: Str) -> State {
  if state is :duplicate(some(original)) { :duplicate(shorten(original, home)) } else { state }
}

fn shorten(id: Id, home: Str) -> Id {
  if id.strip_prefix("{home}#") is some(number) { "#{number}" } else { id }
}

test "an issue that was pasted under both of its names loses no text or supporter, and stays open" {
  var tracker = Tracker {}
  tracker.issues["#2"] = Issue {
    title: "Ours",
    text: "#2 Ours",
    state: :finished,
    supporters: ["ana", "bo"],
  }

  tracker.issues["a/b#2"] = Issue { title: "Full", text: "a/b#2 Full", supporters: ["bo", "cy"] }
  tracker.issues["a/bc#2"] = Issue { title: "Theirs" }

  issues = with_home(tracker, "a/b").issues
  expect issues.keys() == ["#2", "a/bc#2"]
  expect issues["#2"]
    == Issue { title: "Ours", text: "#2 Ours\n---\na/b#2 Full", supporters: ["ana", "bo", "cy"] }
}
