// No claim says what a view draws or what's saved, so a tracker that has every state is pasted into
// the page and read back from the screen. The answers were worked out by hand.
import test_tabs
import ./steps { leads_on, open_with, paste_issues, ranking_on }

with test_tabs

const tangle = """
  #1 Report
  Supporters: ana, bo
  Duplicate of #2
  Blocked by #10
  #2 Older report
  Closed
  Supporters: BO, cy
  Duplicate of #3
  #3 Survivor
  Supporters: di
  Blocked by #4, #5 and #6
  #4 Dropped
  Closed as not planned
  Supporters: ed
  Blocked by #11
  #5 Stray
  Closed as duplicate
  Supporters: flo
  Blocked by #10
  #6 One half of a circle
  Duplicate of #7
  #7 The other half
  Supporters: gus
  Duplicate of #6
  Blocked by #9
  #11 Sync
  Supporters: ana
  #10 Lexer
  #9 Parser
  """

test "a report leads through strays and circles of duplicates, but not through a dropped issue" {
  tab = open_with(tangle)
  expect ranking_on(tab) == ["#9: 5", "#10: 5", "#11: 1"]
  expect tab.is_visible("3 tasks are free, with 6 people waiting in all.")
  expect leads_on(tab) == ["#9", "#10"]
}

test "pasting some issues again keeps what the others said, through undo, redo and a reload" {
  tab = open_with(tangle)
  paste_issues(tab, "#4 Planned after all\nSupporters: ed\nBlocked by #11\n#10 Lexer\n@hal: +1")
  expect ranking_on(tab) == ["#10: 6", "#9: 5", "#11: 5"]
  tab.click("Undo")
  expect ranking_on(tab) == ["#9: 5", "#10: 5", "#11: 1"]
  tab.click("Redo")
  tab.visit("/?issue=1")
  tab.reload()
  expect leads_on(tab) == ["#10", "#9", "#11"]
}
