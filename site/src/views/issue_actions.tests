import test_tabs { css, open_tab, wait }
import ./steps { answer_on, open_with, paste_issues, pick, ranking_on }

with test_tabs

const four_issues = """
  #1 Export crashes
  Supporters: ana, bo
  Blocked by #3
  #2 Export is slow
  Supporters: bo, cy
  #3 Stream rows
  #4 Scheduled exports
  Supporters: di
  Blocked by #1
  """

test "closing as a duplicate passes on blockers and supporters, and finishes nothing" {
  tab = open_with(four_issues)
  expect ranking_on(tab) == ["#3: 3", "#2: 2"]

  pick(tab, "Duplicate of…", "slow")
  expect tab.is_visible("#1 is folded into #2, which gains 1 supporter and 1 blocker.")
  expect ranking_on(tab) == ["#3: 4"]
  expect tab.texts(css(".blockers li")) == ["#3 Stream rows through #1"]
  expect tab.texts(css(".waiters li")) == ["#4 Scheduled exports through #1"]
  expect not tab.is_visible("Mark finished")

  tab.click("Not a duplicate")
  expect ranking_on(tab) == ["#3: 3", "#2: 2"] and tab.is_visible("Mark finished")
}

test "finishing a task fades it and offers what it held up, and reopening takes that back" {
  tab = open_tab("/?issue=240")
  tab.click("Mark finished")
  expect tab.is_visible("#240 is finished. #305, #356, #371 can start now.")
  expect ranking_on(tab)
    == ["#277: 16", "#305: 16", "#356: 6", "#444: 5", "#371: 4", "#390: 3", "#402: 16", "#451: 4"]
  expect tab.texts(css(".node.over .id")) == ["#240", "#198"]

  tab.click("Reopen")
  expect ranking_on(tab) == ["#277: 16", "#240: 21", "#444: 5", "#390: 3", "#402: 16", "#451: 4"]
}

test "a blocker that's added by hand takes a task out of the ranking until it's unlinked" {
  tab = open_with(four_issues)
  tab.visit("/?issue=2")
  pick(tab, "Blocked by…", "4")
  expect ranking_on(tab) == ["#3: 4"]
  tab.click("Unlink #4")
  expect tab.is_visible("#2 no longer waits on #4. #2 can start now.")
  expect ranking_on(tab) == ["#3: 3", "#2: 2"]
}

test "an issue can't be picked as a duplicate of itself or of its own duplicate" {
  tab = open_tab("/?issue=311")
  for typed in ["311", "482"] {
    pick(tab, "Duplicate of…", typed)
    expect tab.is_visible("No issue matches.")
    tab.press("escape")
  }

  expect tab.is_disabled("Undo")
}

test "Enter picks the exact number before a longer one" {
  tab = open_with("#1 Crash\n#41 Sync\n#4 Parser")
  pick(tab, "Blocked by…", "4")
  expect tab.texts(css(".blockers li")) == ["#4 Parser"]
}

test "a stray duplicate blocks until it's given its original" {
  tab = open_with("#1 Crash\nClosed as duplicate\nSupporters: ana\n#2 Sync\nNeeds #1\n#3 Parser")
  expect ranking_on(tab) == ["#3: 0"]
  expect answer_on(tab)
    == "This was closed as a duplicate, but no issue survives it. That doesn't finish it."
  pick(tab, "Duplicate of…", "3")
  expect ranking_on(tab) == ["#3: 1"]
}

test "a removed blocker still blocks, and Undo brings it back" {
  tab = open_with(four_issues)
  tab.visit("/?issue=3")
  tab.click("More for #3")
  tab.click("Remove this issue")
  expect ranking_on(tab) == ["#2: 2"]
  tab.click(css(".task"))
  tab.click("Undo")
  expect ranking_on(tab) == ["#3: 3", "#2: 2"]
}

test "the first screen stays on its issue when a change makes another the most popular" {
  tab = open_with(four_issues)
  tab.visit("/")
  tab.click("Mark finished")
  expect tab.texts(css("h1")) == ["Export crashes"]
}

test "a pick that another tab has made impossible is refused" {
  first = open_with(four_issues)
  first.click("Duplicate of…")
  second = open_tab("/?issue=1")
  pick(second, "Duplicate of…", "2")
  first.type("Number or title", "3")
  first.press("enter")
  expect first.is_visible("That can't be done now, since the issue has changed.")
  expect ranking_on(first) == ["#3: 4"]
}

test "a double click makes one change" {
  tab = open_with("#1 Crash\nNeeds #2, #3 and #4")
  tab.double_click("Unlink #2")
  expect tab.count(css(".blockers li")) == 2
  tab.double_click("Mark finished")
  expect answer_on(tab) == "This is finished, and holds nothing up."
}

test "pasting a duplicate again as closed doesn't finish it" {
  tab = open_with(four_issues)
  pick(tab, "Duplicate of…", "2")
  paste_issues(tab, "#1 Export crashes\nClosed\nSupporters: ana, bo\nBlocked by #3")
  expect ranking_on(tab) == ["#3: 4"]
}

test "a duplicate keeps its original when gh's JSON only says that it's a duplicate" {
  tab = open_with(four_issues)
  pick(tab, "Duplicate of…", "2")
  paste_issues(
    tab,
    `{"number": 1, "title": "Export crashes", "state": "CLOSED", "stateReason": "DUPLICATE", "body": "Supporters: ana, bo\nBlocked by #3"}`,
  )
  expect ranking_on(tab) == ["#3: 4"]
}

test "only a ready task can be taken, and taking it and giving it up can both be undone" {
  tab = open_with(four_issues)
  expect not tab.is_visible("I'll take this")
  tab.visit("/?issue=3")
  tab.click("I'll take this")
  expect tab.is_visible("#3 is yours.")
  wait(1s)
  tab.click("Give it up")
  expect tab.is_visible("You've given up #3.") and tab.is_visible("I'll take this")
  for button in ["Give it up", "I'll take this"] {
    tab.click("Undo")
    expect tab.is_visible(button)
  }
}

test "two tabs keep each other's marks" {
  first = open_with(four_issues)
  first.visit("/?issue=2")
  second = open_tab("/?issue=3")
  for tab in [first, second] { tab.click("I'll take this") }
  first.visit("/?issue=3")
  second.visit("/?issue=2")
  for tab in [first, second] { expect tab.is_visible("Give it up") }
}

test "finishing a task counts the issues that can start, where they're too many to name" {
  tasks = List.filled_by(5, at => "#{at + 2} Task")
  tab = open_with("#1 Crash\nBlocks #2, #3, #4, #5 and #6\n{tasks.join("\n")}")
  tab.click("Mark finished")
  expect tab.is_visible("#1 is finished. 5 issues can start now.")
}
