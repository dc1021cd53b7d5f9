// An issue has the state that its last event gave it, and neither talk nor a mistake is an event.
import test_tabs
import ../rules/tracker { State }
import ../views/steps { open_with, ranking_on }
import ./paste
import ./samples { state_of }
import ./trio { in_crash }

table Handle | text: Str {
  plain      | "ana"
  hyphenated | "mary-jo"
  long       | "@a-b_c.d"
  bot        | "github-actions bot"
  app        | "stale[bot]"
}

// "NAME" stands for a handle. A copy is the whole issue again, as it was pasted on a later day.
table Event      | lines: Str                                      | is_open: Bool {
  closed         | "NAME closed this"                              | false
  completed      | "NAME closed this as completed in #4"           | false
  closing        | "@bo: Closing as fixed. Any other problems?"    | false
  reopened       | "NAME reopened this on May 3"                   | true
  with_a_reason  | "@bo: Reopening, since it still crashes"        | true
  because        | "Reopened because the fix was reverted"         | true
  open_copy      | "#1 Crash\nOpen\nIt crashes."                   | true
  closed_copy    | "#1 Crash\nClosed · opened by @cy\nIt crashes." | false
  tagged_copy    | "---\n## #1: Crash [closed]\nIt crashes."       | false
  open_page_copy | "---\nCrash #1\nOpen\nIt crashes."              | true
}

table Talk  | lines: Str {
  who       | "@bo: Who closed this?"
  ready     | "Closing as fixed?"
  status    | "Status: done?"
  who_else  | "Who reopened this?"
  not_yet   | "Haven't closed this issue yet"
  promise   | "@bo: Closing as soon as #3 lands"
  file      | "Reopening the file crashes it"
  badge     | "bo mentioned this issue\nAnother crash #7\nClosed"
  its_badge | "Sync stalls ink/lib#7\n\nMerged"
  heading   | "## Status: done"
  partly    | "Status: done for Linux, Windows still to do"
  loading   | "State: open files leak"
  itself    | "#1 is still my top bug"
}

type Step = event(Event, Handle) | talk(Talk)

test "an issue has the state that its last event gave it, whatever is said in between" (
  starts_open: Bool,
  steps: List<Step>,
) {
  var text = "#1 Crash\n{if starts_open { "Open" } else { "Closed" }}\nIt crashes."
  var is_open = starts_open
  for step in steps {
    match step {
      :event(event, handle) => {
        text.add("\n{event.lines.replace("NAME", handle.text)}")
        is_open = event.is_open
      }
      :talk(talk) => text.add("\n{talk.lines}")
    }

    expect paste.read(text, "").entries.map(entry => entry.issue.state)
      == [if is_open { State.open } else { :finished }]
  }
}

// Each of these would close the issue, but for the words that take the place of "SLIP".
table Slip  | line: Str {
  own       | "I closed this issue SLIP"
  spoken    | "@bo: Closed this as completed SLIP, sorry"
  in_front  | "SLIP closed this"
  oops      | "Oops! Closed this issue SLIP"
  dropped   | "@bo: Closing as not planned was done SLIP"
  version   | "bo closed this in v2.1; it was SLIP."
  field     | "State: closed (SLIP)"
  badge     | "Closed SLIP"
  duplicate | "bo closed this as a duplicate SLIP"
  folded    | "I closed this as a duplicate of #2 SLIP"
  favor     | "@bo: Closed in favor of #2 SLIP"
  marked    | "@bo: I SLIP marked it as a duplicate of #2"
}

table Excuse | words: Str {
  mistake    | "by mistake"
  accident   | "by accident"
  adverb     | "accidentally"
  stressed   | "**By Mistake**"
}

test "a sentence that owns up to a mistake closes nothing" (slips: List<(Slip, Excuse)>) {
  start = each("", "Open\n", "bo closed this\nbo reopened this\n")
  said = slips.map(((slip, excuse)) => slip.line.replace("SLIP", excuse.words))
  expect paste.read("#1 Crash\n{start}{said.join("\n")}", "").entries[0].issue.state == :open
}

test "a mistake in another sentence doesn't keep an issue from closing" (excuse: Excuse) {
  closing = each("bo closed this as completed.", "Status: done!", "@bo: Closing as fixed.")
  text = "#1 Crash {excuse.words}\nOpen\n{closing} We had deleted the file {excuse.words}"
  expect paste.read(text, "").entries[0].issue.state == :finished
}

test "a name with a hyphen can close and reopen an issue" {
  expect state_of("Closed\nmary-jo reopened this") == :open
  expect state_of("Open\nmary-jo closed this as completed") == :finished
}

test "talk of closing an issue doesn't finish it, and nor does another issue's badge" {
  text = each(
    "@ana: Who closed this?",
    "@ana: Closing as soon as #3 lands",
    "bo mentioned this issue\nAnother crash #7\nClosed",
  )
  expect state_of("Open\n{text}") == :open
}

test "an issue is open once it's reopened with a reason" {
  expect state_of("Closed\n@ana: Reopening, since it still crashes") == :open
}

test "a text that has an issue twice gives the later state" {
  expect state_of("#1 Crash\nClosed\nIt crashes.\n#1 Crash\nOpen\nIt crashes.") == :open
  expect state_of("#1 Crash\nOpen\nIt crashes.\n#1 Crash\nClosed\nIt crashes.") == :finished
  expect state_of("#1 Crash\nClosed\nDuplicate of #2\n#1 Crash\nOpen") == :open
}

test "a duplicate that's closed by mistake isn't finished, even by a denial" {
  text = "Closed\nClosed as a duplicate of #2 by mistake"
  expect state_of(text) == :duplicate("#2")
  expect state_of("{text}\nNot a duplicate of #2") == :duplicate(none)
  expect state_of("Closed\nbo closed this as a duplicate by accident") == :duplicate(none)
}

test "a mistake doesn't keep an issue from being reopened, or folded for another reason" {
  expect state_of("Closed\nReopening, since I closed it by mistake") == :open
  expect state_of("I filed this by mistake, it's a duplicate of #2") == :duplicate("#2")
}

test "a closing beside a duplicate phrase doesn't count if it was a mistake" {
  expect state_of("Open\nI closed it, by mistake. It's a duplicate of #2") == :open
}

test "owning up to a mistaken closing doesn't close the issue again" with test_tabs {
  tab = open_with(
    in_crash(
      "Blocks #3\nbo closed this\nbo reopened this\nbo commented on May 4\nI closed this issue by mistake"
    )
  )
  expect ranking_on(tab) == ["#1: 2", "#2: 1"]
}
