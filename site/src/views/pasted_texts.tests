// Pastes issues as people really write them, and reads back the work that's offered.
import test_tabs { BrowserTab, css }
import ./steps { open_with, ranking_on }

with test_tabs

fn open_crash(lines: Str) -> BrowserTab {
  open_with("#1 Crash\nOpened by @ana\n{lines}\n\n#2 Parser\n#3 Lexer")
}

test "an issue waits on a list that a sentence leads into" {
  tab = open_crash(
    each(
      "Blocked by the following issues:\n- #2\n- #3",
      "This depends on two things:\n1) #2\n2) #3",
    )
  )
  expect ranking_on(tab) == ["#2: 1", "#3: 1"]
}

test "an issue still waits once the first of its listed blockers is finished" {
  tab = open_crash(
    each("Blocked by:\n- #2, #3", "Blocked by:\n- #2\n  which needs a rewrite\n- #3")
  )
  tab.visit("/?issue=2")
  tab.click("Mark finished")
  expect ranking_on(tab) == ["#3: 1"]
}

test "an issue holds up the list that it says it blocks" {
  tab = open_crash("This blocks the following:\n- #2\n- #3")
  expect ranking_on(tab) == ["#1: 1"]
  expect tab.texts(css(".task .about")) == ["#1 · holds up 2 issues"]
}
