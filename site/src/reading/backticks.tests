// Only a duplicate phrase becomes a guess inside backticks.
import test_tabs
import ../rules/tracker { State }
import ../views/steps { open_with, paste_issues, ranking_on }
import ./samples { Source, Wording, link_to, state_of, state_saying, tracker_saying }
import ./trio { in_crash }

table Duplicate | words: Str {
  plain         | "Duplicate of"
  sentence      | "This is a dupe of"
  label         | "Duplicate:"
  superseded    | "Superseded by"
  closing       | "Closing as a duplicate of"
  event         | "bo closed this as a duplicate of"
  favor         | "Closing in favor of"
}

// "WORDS" stands for a phrase's words, and "ISSUE" for its issue.
table Frame | line: Str                                         | is_inside: Bool {
  alone     | "`WORDS ISSUE`"                                   | true
  advice    | "Type `WORDS ISSUE` to mark it"                   | true
  item      | "- `WORDS ISSUE`"                                 | true
  doubled   | "Type ``WORDS `ISSUE` `` there"                   | true
  tripled   | "@bo: ```WORDS ISSUE```"                          | true
  second    | "`é` is lost. Try `WORDS ISSUE`"                  | true
  words     | "`WORDS` ISSUE"                                   | true
  number    | "WORDS `ISSUE`"                                   | false
  between   | "`save()` fails. WORDS ISSUE, in `load()`"        | false
  unclosed  | "The ` key fails. WORDS ISSUE"                    | false
  unmatched | "The `` key fails. WORDS ISSUE. So does `"        | false
  quoted    | "The `` ` `` key fails. WORDS ISSUE. So does `x`" | false
}

fn Frame.around(self, words: Str) -> Text { @line.replace("WORDS", words).replace("ISSUE", "#3") }

test "a duplicate phrase is a guess just where it's inside backticks" (
  duplicate: Duplicate,
  frame: Frame,
  source: Source,
) {
  said = frame.around(duplicate.words)

  // That's only a phrase at the start of a line, or after a colon or a dash.
  if duplicate == :label and frame is not :alone | :item | :tripled | :words | :number { return }

  expect state_saying(said, source) == if frame.is_inside { State.open } else { :duplicate("#3") }
  expect state_saying(said, source, state: "CLOSED") == :duplicate("#3")
  if frame.is_inside {
    expect state_saying(said, source, state: "OPEN") == :open
    expect state_saying("{said}\nNot a duplicate of #3", source, state: "CLOSED") == :finished
  }
}

test "backticks change nothing about a blocker or a fix" (
  wording: Wording,
  frame: Frame,
  source: Source,
) {
  expect tracker_saying(frame.around(wording.words), source).links == [link_to("#3", wording)]
}

test "a denial in backticks says nothing, but one in front of them counts" {
  shown = "Type `not a duplicate of #2` to undo it"
  expect state_of("Closed\n{shown}") == :finished
  expect state_of("Duplicate of #2\n{shown}") == :duplicate("#2")
  expect state_of("Duplicate of #2\nIt's not a `duplicate of #2`") == :open
}

test "a closing still counts where only its duplicate phrase is in backticks" {
  expect state_of("Open\nClosing as `duplicate of #2`") == :duplicate("#2")
  expect state_of("Open\n`bo closed this in favor of #2`") == :open
}

test "a duplicate phrase in backticks folds nothing, but one with its number in them does"
    with test_tabs {
  tab = open_with(in_crash("Type `Duplicate of #3` to mark it"))
  expect ranking_on(tab) == ["#1: 1", "#2: 1", "#3: 1"]

  paste_issues(tab, "#1 Crash\nOpened by @ana\nDuplicate of `#3`")
  expect ranking_on(tab) == ["#3: 2", "#2: 1"]
}
