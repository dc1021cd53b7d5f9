// A line that only begins like a state gives none.
import ../rules/tracker { State }
import ./paste
import ./samples { entry_of }
import ./trio { board_of, in_blocker, offered }

test "an open issue isn't finished by its own description" {
  said = each(
    "Open\n## Done\n- [x] Tokens\n## To do\n- [ ] Grammar",
    "Open\nClosed by the watchdog after 30 s",
    "Open\nIt crashes.\nStatus: done for Linux, Windows still to do",
    "State: done loading",
  )
  expect offered(in_blocker(said)) == "#2 (2), #3 (1)"
}

test "a real closing still counts" {
  said = each(
    "Done",
    "Status: Done",
    "State: closed (completed)",
    "Open\nClosed by @cy",
    "Open\nClosed on May 4",
    "Open\ncy closed this",
  )
  expect offered(in_blocker(said)) == "#1 (1), #3 (1)"
}

table Start | words: Str            | state: State {
  closed    | "Closed"              | :finished
  stressed  | "**Closed**"          | :finished
  field     | "State: closed"       | :finished
  done      | "Status: Done"        | :finished
  fixed     | "- **Status:** fixed" | :finished
  merged    | "Status: merged"      | :finished
  dropped   | "Status: wontfix"     | :dropped
  duplicate | "State: duplicate"    | :duplicate(none)
}

// Each of these says who, when or why.
const circumstances = [
  "",
  ".",
  " ✅",
  " by @cy",
  " by cy",
  " by Ana López",
  " by the maintainer",
  " by the triage bot after 30 days",
  " by @cy after a long talk",
  " by cy on May 4",
  " by cy (who wrote it)",
  " by #4",
  " on May 4",
  " on 4 May 2024 at 10:30 UTC",
  " on 2024-05-04 by @cy",
  " on Monday, thanks all",
  " in v2.1",
  " in the next release",
  " in commit 3f2a1bc",
  " in https://github.com/ink/well/pull/4",
  " on May 4 because nobody answered",
  " by cy due to the rewrite",
  " as it was asked",
  " on May 4 | Priority: low",
]

const other_matters = [
  " by the watchdog", " by the watchdog after 30 s", " by peer after 30 s", " by remote host",
  " by the user's browser", " on startup", " on Windows 10", " on the second click",
  " in the background", " in 30 s", " in 日本語 mode", " not long after it starts",
  " for Linux, Windows still to do", " loading", " connections: 5", " as soon as I click",
]

test "a state counts with who, when or why, but not if its line goes on about something else" {
  start = each(Start.all)
  for rest in circumstances {
    expect entry_of("#1 Crash\nOpen\n{start.words}{rest}\nIt crashes.").issue.state == start.state
  }

  for rest in other_matters {
    expect entry_of("#1 Crash\n{start.words}{rest}").issue.state == :open
    expect entry_of("#1 Crash\nOpen\n{start.words}{rest}").issue.state == :open
  }
}

test "work that's only done in part isn't finished" {
  rest = each(
    ", Windows still to do",
    ", Windows to do",
    " (Linux only)",
    " - except on Windows",
    " in 2.1, but it's back",
    " as far as Linux goes",
  )
  expect entry_of("#1 Crash\nOpen\nStatus: {each("done", "fixed", "resolved")}{rest}").issue.state
    == :open
}

test "a heading gives no state, whatever it says" (start: Start, pick: u8) {
  heading =
    "{each("#", "##", "  ######")} {start.words}{circumstances[Int(pick) % circumstances.size]}"
  expect entry_of("#1 Crash\n{each("", "Open\n")}{heading}\n- [x] Tokens").issue.state == :open
}

test "nor does a word that heads a list, or any part of a heading" {
  expect entry_of(
    "#1 Crash\nOpen\n{each("Done:", "**Fixed:**", "## Tokens · Done", "Not planned:", "## Closing in favor of #2")}\n- Tokens"
  ).issue.state == :open
}

test "a closed issue isn't opened by such a line, and a closed duplicate isn't finished" {
  for said in ["## Open", "State: open files leak", "Status: duplicate rows are gone"] {
    expect entry_of("#1 Crash\nClosed\n{said}").issue.state == :finished
  }

  for said in [
    "## Duplicate",
    "## Closed as a duplicate",
    "### Status: duplicate",
    "## Labels: duplicate",
    "Closed by the triage crew as a duplicate",
    "Status: closed without ado (duplicate)",
    "Closed by the crew for being a duplicate",
    "Status: duplicate per triage",
    "## Closed as duplicate work",
  ] {
    expect entry_of("#1 Crash\nClosed\n{said}").issue.state == :duplicate(none)
  }
}

test "an issue that's open for something is open" {
  expect entry_of("#1 Crash\nStatus: open for contributions\nDuplicate of #2").issue.state == :open
}

test "a title is still a title above such a line, and keeps such words in its brackets" {
  for text in [
    "Crash #1\nState: done loading",
    "#7 Sync\nbo commented\n#1 Crash\nStatus: done for Linux",
  ] {
    expect paste.read(text, "").entries.last().map(entry => (entry.id, entry.issue.state))
      == some(("#1", State.open))
  }

  issue = paste.read("#1 Crash (closed by the watchdog)", "").entries[0].issue
  expect issue.title == "Crash (closed by the watchdog)" and issue.state == :open
}

test "who or why goes by a list of words, which has \"request\" but not \"night shift\"" {
  text = in_blocker("Open\nClosed on request")
  expect board_of(text).status("#2") == :finished and offered(text) == "#1 (1), #3 (1)"
  expect offered(in_blocker("Closed by the night shift")) == "#2 (2), #3 (1)"
}
