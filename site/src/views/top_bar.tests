import test_tabs { css, open_tab }
import ./steps { open_with, paste_issues, ranking_on }

with test_tabs

test "the keys find an issue, and undo and redo" {
  tab = open_tab("/")
  tab.press("/")
  tab.type("Number or title", "dark scroll")
  tab.press("enter")
  expect tab.texts(css("h1")) == ["Scrollbars are white in dark mode"]

  tab.click("Mark finished")
  tab.press("control+z")
  expect ranking_on(tab).has("#444: 5")
  tab.press("control+shift+z")
  expect not ranking_on(tab).has("#444: 5")
}

test "someone's own issues are only removed once they agree, and Undo brings them back" {
  tab = open_with("#1 Crash")
  for (answer, left) in [("Cancel", 1), ("Remove", 0)] {
    tab.click("Start over")
    tab.click("Remove all issues")
    expect tab.is_visible("Remove your 1 issue?")
    tab.click(answer)
    expect ranking_on(tab).size == left
  }

  tab.click("Show the example")
  expect tab.is_visible("paste your own") and ranking_on(tab).size == 6
  for _ in 0..2 { tab.click("Undo") }
  expect ranking_on(tab) == ["#1: 0"] and not tab.is_visible("paste your own")
}

test "Undo goes back 30 steps, and no further" {
  set_time_limit(300s)
  tab = open_tab("/")
  for number in 1..=32 { paste_issues(tab, "#{number} Task") }
  for _ in 0..30 { tab.click("Undo") }
  expect tab.is_disabled("Undo") and ranking_on(tab) == ["#1: 0", "#2: 0"]
}
