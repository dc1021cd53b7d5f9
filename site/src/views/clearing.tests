// "Clear closed issues", as it's seen on the page.
import test_tabs { BrowserTab, css, open_tab }
import ../reading/exports { Exported, export_of }
import ./steps { answer_on, lists_on, open_with, paste_issues, press_on, total_on }

with test_tabs

const eight_issues = """
  #1 Crash
  Opened by @ana
  Blocked by #2 and #3
  ---
  #2 Parser
  Opened by @bo
  ---
  #3 Lexer
  Closed
  Blocked by #4
  ---
  #4 Tokens
  Closed as not planned
  ---
  #5 Typo
  Closed
  ---
  #6 Typo again
  Closed
  Duplicate of #5
  ---
  #7 Mend the typo
  State: merged
  Type: pull request
  Fixes #5
  ---
  #8 Dark mode
  Opened by @cy
  """

fn button(count: Int) -> Text { "Clear closed issues ({count.with_commas()})" }

// This fails unless the button has that count.
fn clear(tab: BrowserTab, count: Int) {
  tab.click("All issues")
  tab.click(button(count))
}

// Reads back the numbers that Find offers, which include duplicates.
fn found(tab: BrowserTab, typed: Str = "") -> Text {
  tab.click("Find an issue")
  tab.type("Number or title", typed)
  numbers = tab.texts(css(".picker .issue-link .muted")).sorted().join(" ")
  while tab.is_visible("Go to an issue") { tab.press("escape") }
  numbers
}

fn rows(tab: BrowserTab) -> Text { tab.texts(css(".row-link .muted")).sorted().join(" ") }

fn saved(tab: BrowserTab) -> Text { tab.stored(:local, "tracker") else panic("nothing is saved") }

const all_eight = "#1 #2 #3 #4 #5 #6 #7 #8"

test "one press clears what isn't joined to open work, and that outlasts a reload" {
  set_time_limit(120s)
  tab = open_with(eight_issues)
  expect found(tab, "typo") == "#5 #6 #7" and saved(tab).contains("Typo")
  clear(tab, 3)
  expect tab.is_visible("Cleared 3 closed issues.")
  for _ in 0..2 {
    expect rows(tab) == "#1 #2 #3 #4 #8" and tab.is_disabled(button(0))
    expect lists_on(tab) == " | #2: 2, #8: 1 | "
    expect found(tab, "typo") == "" and not saved(tab).lower_ascii().contains("typo")
    tab.visit("/?issue=1")
    expect tab.texts(css(".node[data-status=finished] .id")) == ["#3"]
    tab.click("All issues")
    tab.reload()
  }

  for number in [5, 6, 7, 99] {
    tab.visit("/?issue={number}")
    expect answer_on(tab) == "This hasn't been pasted. Until it is, it counts as open."
    expect tab.texts(css(".node .id")).all(id => id == "#{number}")
  }
}

test "clearing is one step for Undo and Redo, and pasting again brings the issues back" {
  set_time_limit(120s)
  tab = open_with(eight_issues)
  before = saved(tab)
  clear(tab, 3)
  tab.click("Undo")
  expect saved(tab) == before and found(tab) == all_eight and not tab.is_disabled(button(3))
  tab.click(css(".row-link[href='?issue=5']"))
  expect tab.texts(css(".folded-in .issue-link")) == ["#6 Typo again"]
  expect tab.texts(css(".blockers .issue-link")) == ["#7 Mend the typo"]

  tab.click("Redo")
  expect found(tab) == "#1 #2 #3 #4 #8"
  paste_issues(tab, eight_issues)
  tab.click("All issues")
  expect found(tab) == all_eight and tab.is_visible(button(3))
}

test "finished blockers go once the last open issue that they're joined to is finished" {
  tab = open_with(eight_issues)
  press_on(tab, 2, "Mark finished")
  tab.click("All issues")
  expect tab.is_visible(button(3)) and lists_on(tab) == " | #1: 1, #8: 1 | "
  press_on(tab, 1, "Mark finished")
  clear(tab, 7)
  expect found(tab) == "#8"
}

test "my mark goes with a cleared issue" {
  tab = open_with(eight_issues)
  press_on(tab, 8, "I'll take this")
  press_on(tab, 8, "Mark finished")
  clear(tab, 4)
  paste_issues(tab, "#8 Dark mode\nOpened by @cy")
  expect lists_on(tab) == " | #2: 2, #8: 1 | "
}

test "a finished issue stays for an open blocker, but not for one that isn't pasted" {
  tab = open_with(eight_issues)
  paste_issues(
    tab,
    "#9 Old plan\nClosed\nBlocked by #8\n---\n#10 Old crash\nClosed\nBlocked by #99",
  )
  clear(tab, 4)
  expect rows(tab) == "#1 #2 #3 #4 #8 #9" and not tab.is_visible("Needs untangling")
  press_on(tab, 2, "More for #2")
  tab.click("Remove this issue")
  expect tab.is_visible("Needs untangling")
}

test "clearing every issue leaves an empty tracker, and one Undo brings them back as they were" {
  tab = open_with(eight_issues)
  for number in [1, 2, 8] { press_on(tab, number, "Mark finished") }
  before = saved(tab)
  clear(tab, 8)
  expect tab.is_visible("Paste your issues") and tab.is_visible("Cleared 8 closed issues.")
  tab.click("Undo")
  expect saved(tab) == before and found(tab) == all_eight
  expect tab.texts(css("tbody .pill")).count(pill => pill == "Finished") == 6
}

const three_from_gh = `
  [{"number": 1, "title": "Crash", "state": "OPEN", "labels": [{"name": "ui"}], "url": "https://github.com/ink/well/issues/1"},
   {"number": 2, "title": "Typo", "state": "CLOSED"},
   {"number": 3, "title": "Sync", "state": "OPEN"}]
  `

test "clearing leaves the project and the label choice alone" {
  tab = open_with(three_from_gh)
  tab.type("Only these labels", "ui")
  tab.press("enter")
  tab.press("escape")
  clear(tab, 1)
  expect tab.is_visible("Cleared 1 closed issue.")
  tab.reload()
  expect lists_on(tab) == " | #1: 0 | " and tab.is_visible("1 ready task is hidden.")
  paste_issues(tab, "ink/well#2 Typo")
  expect found(tab) == "#1 #2 #3"
}

test "a duplicate's blocker and supporters still hold its survivor up after clearing" {
  tab = open_with(
    "#1 Crash\nOpened by @ana\nClosed\nDuplicate of #2\nBlocked by #3\n---\n#2 Sync\nOpened by @bo\n---\n#3 Parser\n---\n#4 Sync again\nOpened by @bo\nClosed\nDuplicate of #2"
  )
  clear(tab, 1)
  expect found(tab) == "#1 #2 #3" and lists_on(tab) == " | #3: 2 | "
}

test "the keys undo a clearing straight away, even one that leaves nothing" {
  tab = open_with(each(eight_issues, "#1 Crash\nClosed\n#2 Sync\nClosed\n#3 Typo\nClosed"))
  tab.resize(1200, 800)
  before = saved(tab)
  clear(tab, 3)
  expect tab.bounding_box(css("main")).width > 0.0  // This needs Chromium, whose focus is real.
  tab.press("control+z")
  expect saved(tab) == before
}

test "an issue that another tab has reopened isn't cleared, and nor is its fix" {
  tab = open_with(eight_issues)
  tab.click("All issues")
  other = open_tab("/")
  press_on(other, 5, "Reopen")
  clear(tab, 1)
  expect found(other) == "#1 #2 #3 #4 #5 #7 #8"
}

// One issue in five is open.
fn mostly_closed(count: Int) -> List<Exported> {
  List.filled_by(count, at => {
    task = Exported {
      number: at + 1,
      title: "Task",
      state: "OPEN",
      author: "user{at}",
      body: "a".repeat(500),
    }

    if at % 5 == 0 { task } else { Exported { ..task, state: "CLOSED", reason: "COMPLETED" } }
  })
}

test "clearing 2,400 of 3,000 issues keeps the ranking, and frees the room that they took" {
  set_time_limit(300s)
  tab = open_tab("/")
  tab.paste(css("h1"), export_of(mostly_closed(3000)))
  tab.click("Add 3,000 issues")
  (lists, size) = (lists_on(tab), saved(tab).size)
  clear(tab, 2400)
  expect tab.is_visible("Cleared 2,400 closed issues.")
  expect total_on(tab) == "600 tasks are free, with 600 people waiting in all."
  expect lists_on(tab) == lists and saved(tab).size * 4 < size
  expect tab.stored(:local, "tracker.replaced") is none

  tab.resize(340, 700)
  tab.click("Undo")
  box = tab.bounding_box(button(2400))
  expect box.x >= 0.0 and box.x + box.width <= 340.0 and not tab.overflows_horizontally(css("html"))
  expect saved(tab).size == size
}
