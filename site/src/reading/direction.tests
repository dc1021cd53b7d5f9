// "Issues blocked by this:" and "Blocking issues:" point the other way from their plain wordings.
import test_tabs { css }
import ../rules/board { Board }
import ../rules/ranking
import ../rules/tracker { Id, Link, Tracker }
import ../views/steps { open_with, ranking_on }
import ./forms { Adjective, Label, Mood, Naming, Noun, write_labeled, write_naming, write_pointer }
import ./paste
import ./samples { Source, Wording, link_to, phrases_of, tracker_saying }
import ./trio { in_crash }

// These stand for the issues that come after the colon.
table Subject | words: Str {
  these       | "These"
  following   | "The following"
  issues      | "Other issues"
  prs         | "PRs"
  pulls       | "### Open pull requests"
  bugs        | "It's slow. Bugs"
  tickets     | "@bo: Tickets"
  tasks       | "- Sub-tasks"
  things      | "It needs thought, and two things"
  these_that  | "These that"
  bugs_which  | "**Bugs** which"
  issue_that  | "An issue that"
  pr_that     | "I opened a PR that"
  pull_which  | "There's a pull request, which"
  bug_that    | "A bug that"
  ticket_that | "The ticket that"
  task_which  | "One task which"
  thing_that  | "The only thing that"
}

// `is_waiting` says that the verb's subject is the one that waits.
table Verb   | helper: Str | words: Str   | is_waiting: Bool | is_fix: Bool {
  blocked_by | ""          | "blocked by" | true             | false
  waiting_on | "are "      | "waiting on" | true             | false
  depend_on  | "also "     | "depend on"  | true             | false
  needs      | ""          | "needs"      | true             | false
  block      | ""          | "block"      | false            | false
  blocking   | "were "     | "blocking"   | false            | false
  needed_for | "are all "  | "needed for" | false            | false
  fixed_by   | "are "      | "fixed by"   | true             | true
  closed_by  | "get "      | "closed by"  | true             | true
  fixes      | ""          | "fixes"      | false            | true
  fix        | ""          | "fix"        | false            | true
  close      | "should "   | "close"      | false            | true
  resolve    | "do "       | "resolve"    | false            | true
}

table Adverb | words: Str   | mood: Mood {
  nothing    | ""           | :stated
  still      | "still "     | :stated
  probably   | "probably "  | :guessed
  maybe      | "maybe "     | :guessed
  no_longer  | "no longer " | :denied
  contracted | "aren't "    | :denied
}

fn write_this(words: (List<Adjective>, Noun)?) -> Text {
  (adjectives, noun) = words else return "this:"
  write_pointer(:described(adjectives, noun, :colon)).trim()
}

test "issues that are a phrase's subject are linked as if they'd been written before it" (
  subject: Subject,
  adverb: Adverb,
  verb: Verb,
  this: (List<Adjective>, Noun)?,
  naming: Naming,
  source: Source,
) {
  (names, named) = write_naming(naming)
  meant = named.map(id => {
    (waiter, blocker) = if verb.is_waiting { (id, "#1") } else { ("#1", id) }
    Link { waiter, blocker, is_fix: verb.is_fix, read_from: "#1" }
  })

  // A denial needs links to take back.
  stated = meant.map(link => {
    "So {link.waiter} is {if link.is_fix { "fixed" } else { "blocked" }} by {link.blocker}\n"
  })

  earlier = if adverb.mood == :denied { stated.join("") } else { "" }
  words = "{verb.helper}{adverb.words}{verb.words}"
  said = "{earlier}{subject.words} {words} {write_this(this)}{names}\nRelated:\n- #98"
  counts = adverb.mood == :stated or (adverb.mood == :guessed and not verb.is_fix)
  expect tracker_saying(said, source).links == if counts { meant } else { [] }
}

// Adds the named issues as open ones, and returns what's then offered.
fn offered_with(take tracker: Tracker, named: [Id]) -> List<Id> {
  for id in named { paste.read("{id} Task", "").add_to(edit tracker) }
  ranking.rank(Board(tracker)).map(task => task.id)
}

test "whichever side of a phrase this issue is on, the blocker is offered and not the blocked" (
  subject: Subject?,
  verb: Verb,
  this: (List<Adjective>, Noun)?,
  naming: Naming,
  source: Source,
) {
  // These don't go with "This issue".
  if subject is none and verb is :blocking | :fix | :close | :resolve { return }

  (names, named) = write_naming(naming)
  said = "{subject?.words else "This issue"} {verb.helper}{verb.words} {write_this(this)}{names}"
  is_crash_waiting = if subject is none { verb.is_waiting } else { not verb.is_waiting }
  expect offered_with(tracker_saying(said, source), named)
    == if is_crash_waiting { named } else { ["#1"] }
}

table Kind | word: Str {
  issues   | "issues"
  prs      | "PRs"
  pulls    | "Pull Requests"
  bugs     | "bugs"
  tickets  | "tickets"
  tasks    | "tasks"
  things   | "things"
  issue    | "issue"
  pr       | "PR"
  pull     | "pull request"
  bug      | "Bug"
  ticket   | "ticket"
  task     | "task"
}

test "\"Blocking issues\" are offered in place of this one, but what it's \"Blocking\" isn't" (
  kind: Kind?,
  label: Label,
  naming: Naming,
  source: Source,
) {
  words = kind.map(it => "Blocking {it.word}") else "Blocking"
  (said, named) = write_labeled(words, label, naming)
  tracker = tracker_saying("{said}\nRelated:\n- #98", source)
  wording = if kind is none { Wording.blocks } else { :blocked_by }
  expect tracker.links == named.map(id => link_to(id, wording))
  expect offered_with(tracker, named) == if kind is none { ["#1"] } else { named }
}

test "after a word such as \"issues\", the issues that follow \"this:\" are the subject" {
  expect phrases_of("Issues blocked by this: #2 and #3") == "this blocks #2 #3"
  expect phrases_of("Issues that block this task: the parser (#2), PR #3")
    == "this blocked_by #2 #3"
  expect phrases_of("Bugs no longer fixed by this one: issues #2, #3")
    == "this fixes #2 #3 (denied)"
  expect phrases_of("Will these fix this: #2, #3?") == "this fixed_by #2 #3 (doubted)"
  expect phrases_of("A PR that fixes this: draft PR #2") == "this fixed_by #2"
  expect phrases_of("Waiting on PRs that close this: #2") == "this fixed_by #2"
  expect phrases_of("I have a PR that fixes this: the same way as #2") == ""
}

test "no other sentence is turned round" {
  for line in [
    "This issue is blocked by this PR: #2",
    "Features blocked by this: #2",
    "The following issue is blocked by this: #2",
    "A feature that is blocked by this: #2",
    "It has issues, blocked by this: #2",
    "It has issues. Blocked by this: #2",
    "It has issues and is blocked by this: #2",
    "Known issues: blocked by this: #2",
    "These are blocked by this PR #2",
    "These are blocked by this PR #2: it's slow",
    "These are blocked by: #2",
    "Blocked by the fix in #2",
  ] {
    expect phrases_of(line) == "this blocked_by #2"
  }

  expect phrases_of("These are a duplicate of this one: #2") == "this duplicate_of #2"
  for line in ["We should fix this: #2", "These fix #2", "These are blocked by this feature: #2"] {
    expect phrases_of(line) == ""
  }
}

test "\"blocking\" is a verb, unless it begins a label such as \"Blocking issues:\"" {
  expect phrases_of("Blocking pull requests: #2 and #3") == "this blocked_by #2 #3"
  expect phrases_of("Blocking issue: #2") == "this blocked_by #2"
  for line in [
    "Blocking #2",
    "Blocking: #2",
    "Blocking: issues: #2",
    "Blocking issue #2",
    "Blocking issues #2",
    "This is blocking issues: #2",
    "#1 Crash, blocking issues: #2",
  ] {
    expect phrases_of(line) == "this blocks #2"
  }
}

test "the issues that are \"blocked by this\" wait on it" with test_tabs {
  tab = open_with(
    in_crash(
      each(
        "Issues blocked by this:\n- #2\n- #3",
        "These are waiting on this one: #2, #3",
        "Other issues that depend on this:\n- #2\n- #3",
      )
    )
  )
  expect ranking_on(tab) == ["#1: 3"]
  expect tab.texts(css(".task .about")) == ["#1 · holds up 2 issues"]
}

test "an issue waits on the ones that \"block this\"" with test_tabs {
  tab = open_with(in_crash("The following issues block this:\n- #2\n- #3"))
  expect ranking_on(tab) == ["#2: 2", "#3: 2"]
}

test "an issue waits on a PR that \"fixes this\"" with test_tabs {
  tab = open_with(in_crash("bo commented on May 4\nI opened a PR that fixes this: #2"))
  expect ranking_on(tab) == ["#2: 2", "#3: 1"]
  expect tab.attribute(css("mark:has(a)"), "data-tip") == "Read as: waits for a fix"
}

test "the issues that are \"fixed by this PR\" wait on it" with test_tabs {
  tab = open_with(in_crash("Issues fixed by this PR:\n- #2"))
  expect ranking_on(tab) == ["#1: 2", "#3: 1"]
  expect tab.attribute(css("mark:has(a)"), "data-tip") == "Read as: is a fix for"
}

test "an issue that's \"no longer blocked by this\" is set free" with test_tabs {
  tab = open_with(in_crash("Blocks #2 and #3\nIssues no longer blocked by this:\n- #3"))
  expect ranking_on(tab) == ["#1: 2", "#3: 1"]
}

test "an issue that says it's \"blocked by this PR\" itself waits on that" with test_tabs {
  expect ranking_on(open_with(in_crash("This issue is blocked by this PR: #2")))
    == ["#2: 2", "#3: 1"]
}

test "an issue waits on its \"blocking issues\"" with test_tabs {
  tab = open_with(in_crash(each("Blocking issues: #2, #3", "### Blocking issues\n- #2\n- #3")))
  expect ranking_on(tab) == ["#2: 2", "#3: 2"]
}

test "an issue holds up what it says it's \"blocking\"" with test_tabs {
  expect ranking_on(open_with(in_crash("Blocking:\n- #2"))) == ["#1: 2", "#3: 1"]
}
