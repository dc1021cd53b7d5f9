// Reads back whose each ready task is. The answers were worked out by hand.
import test_tabs { BrowserTab, css }
import ../reading/exports { Exported, Post, address_of, export_of }
import ./steps {
  answer_on, at_first, edit_text, five_issues, leads_on, lists_on, open_with, paste_issues, pick,
  press_on, total_on,
}

with test_tabs

fn notes_on(tab: BrowserTab) -> List<Text> { tab.texts(css(".task .note")) }

test "an assigned task is listed apart, and its people are left out of the total" {
  tab = open_with(five_issues)
  expect tab.texts(css("aside h2")) == ["Yours", "Start today", "Already taken"]
  expect lists_on(tab) == at_first and notes_on(tab) == ["Taken by maya"]
  expect total_on(tab) == "3 tasks are free, with 5 people waiting in all."
}

test "my task stays mine through a paste, a reload and a blocker, until it's finished" {
  set_time_limit(120s)
  tab = open_with(five_issues)
  press_on(tab, 3, "I'll take this")
  expect lists_on(tab) == "#3: 3 | #4: 4, #5: 1 | #2: 4"
  paste_issues(tab, five_issues)
  tab.reload()
  expect lists_on(tab) == "#3: 3 | #4: 4, #5: 1 | #2: 4"
  expect total_on(tab) == "2 tasks are free, with 5 people waiting in all."

  paste_issues(tab, "#3 Lexer\nOpened by @bo\nBlocked by #5")
  expect lists_on(tab) == "#3: 3 | #5: 4, #4: 4 | #2: 4"
  expect notes_on(tab) == ["Blocked by #5", "Taken by maya"]
  press_on(tab, 5, "Mark finished")
  expect lists_on(tab) == "#3: 3 | #4: 4 | #2: 4" and notes_on(tab) == ["Taken by maya"]
  press_on(tab, 3, "Mark finished")
  expect lists_on(tab) == " | #4: 4 | #2: 4"
  press_on(tab, 3, "Reopen")
  expect lists_on(tab) == "#3: 3 | #4: 4 | #2: 4"
}

test "my tasks that aren't ready come below the ready ones, and each says why" {
  set_time_limit(120s)
  tab = open_with("#1 A\n#2 B\n#3 C\n#4 D\n#5 E")
  for number in 1..=5 { press_on(tab, number, "I'll take this") }
  paste_issues(
    tab,
    "#1 A\nSupporters: ana\nNeeds #6, #7, #8, #10 and #11\n#2 B\nDuplicate of #9\n#3 C\nClosed as duplicate\n#4 D\nNot planned",
  )
  expect lists_on(tab) == "#5: 0, #1: 1, #3: 0, #9: 0 |  | "
  expect notes_on(tab) == [
    "Blocked by #6, #7, #8 and 2 more",
    "It's a duplicate, but no issue survives it",
    "It hasn't been pasted",
  ]

  for number in [1, 3, 9] { press_on(tab, number, "Give it up") }
  expect lists_on(tab) == "#5: 0 |  | "
}

test "a duplicate passes on my mark, but not its assignees" {
  set_time_limit(120s)
  tab = open_with(five_issues)
  tab.visit("/?issue=2")
  pick(tab, "Duplicate of…", "5")
  expect lists_on(tab) == " | #5: 5, #4: 4, #3: 3 | "
  tab.click("Undo")
  expect lists_on(tab) == at_first

  press_on(tab, 3, "I'll take this")
  pick(tab, "Duplicate of…", "2")
  expect lists_on(tab) == "#2: 4 | #4: 4, #5: 1 | " and notes_on(tab) == ["maya has it too"]
  tab.click("Not a duplicate")
  expect lists_on(tab) == "#3: 3 | #4: 4, #5: 1 | #2: 4"
}

test "pasting again frees a task, and a pull request blocks what it resolves" {
  set_time_limit(120s)
  tab = open_with(five_issues)
  paste_issues(tab, "#2 Parser\nOpened by @di\nAssignees: @maya\nAssignees: none")
  expect lists_on(tab) == " | #2: 4, #4: 4, #3: 3, #5: 1 | "
  expect total_on(tab) == "4 tasks are free, with 6 people waiting in all."
  tab.click("Undo")
  expect lists_on(tab) == at_first

  paste_issues(tab, "#6 Mend the typo\nOpened by @pat\nType: pull request\nResolve #5")
  expect lists_on(tab) == " | #4: 4, #3: 3 | #2: 4, #6: 2"
  expect notes_on(tab) == ["Taken by maya", "Taken by pat"]
  tab.visit("/?issue=5")
  expect tab.texts(css(".pill")) == ["Blocked"]
}

const crash = Exported { state: "OPEN", author: "ana" }

const pull = Exported {
  number: 9,
  title: "Mend",
  url: address_of(9, kind: "pull"),
  state: "OPEN",
  author: "pat",
  body: "Fix #1",
}

test "a pull request in JSON is its author's, and holds up what it fixes until it's closed" {
  set_time_limit(120s)
  tab = open_with(export_of([crash, pull]))
  expect lists_on(tab) == " |  | #9: 2" and notes_on(tab) == ["Taken by pat"]
  expect total_on(tab) == "Nothing is free."
  for (again, lists) in [
    (Exported { ..pull, state: "CLOSED" }, " | #1: 1 | "),
    (Exported { ..pull, url: address_of(9) }, " | #1: 1, #9: 1 | "),
    (Exported { ..pull, body: none, comments: [Post { body: "Fix #1" }] }, " | #1: 1 | #9: 1"),
  ] {
    paste_issues(tab, again.json())
    expect lists_on(tab) == lists
  }
}

test "in JSON a comment assigns nobody and a label is only a label, even after an edit" {
  set_time_limit(120s)
  labels: List<Text> = ["status: closed", "blocked by #2", "ui, mobile"]
  comment = Post { author: "bo", body: "I'm working on this\nAssignees: @bo\nLabels: easy" }
  talked_about = Exported { ..crash, labels, comments: [comment] }
  tab = open_with(talked_about.json())
  expect lists_on(tab) == " | #1: 1 | " and tab.texts(css("article .tag")) == labels

  edit_text(tab, "#1")
  tab.type("Issue text", tab.value("Issue text").replace("#1 Crash", "#1 Crash again"))
  tab.click("Save")
  expect tab.texts(css("h1")) == ["Crash again"]
  expect lists_on(tab) == " | #1: 1 | " and tab.texts(css("article .tag")) == labels

  paste_issues(tab, Exported { ..talked_about, assignees: ["maya"] }.json())
  expect lists_on(tab) == " |  | #1: 1"
}

test "my mark outlasts choosing the project" {
  tab = open_with("ink/well#1 Crash\nOpened by @ana")
  tab.click("I'll take this")
  tab.click("Paste issues")
  tab.type("Issue texts", "ink/well#2 Parser\nOpened by @bo")
  tab.type(css("select"), "ink/well")
  tab.click("Add 1 issue")
  expect lists_on(tab) == "#1: 1 | #2: 1 | "
  press_on(tab, 1, "Give it up")
  expect lists_on(tab) == " | #1: 1, #2: 1 | "
}

test "a pull request is taken even if nobody is named, and names each of its people once" {
  tab = open_with("#1 A\nType: pull request\n#2 B\nOpened by @pat\nType: PR\nAssignees: @bo, @Pat")
  expect notes_on(tab) == ["Taken by bo and pat", "Taken by somebody"]
  press_on(tab, 2, "I'll take this")
  expect notes_on(tab) == ["bo and pat have it too", "Taken by somebody"]
}

test "an issue's page leads to yours, the free and then the taken, and counts them apart" {
  set_time_limit(120s)
  tab = open_with(five_issues)
  expect leads_on(tab) == ["#4", "#3", "#2"]
  expect answer_on(tab)
    == "This waits on 3 open issues. Underneath, 2 tasks can start today and 1 is taken."

  press_on(tab, 3, "I'll take this")
  tab.visit("/?issue=1")
  expect tab.texts(css(".leads small")) == [
    "#3 · 3 people waiting · Yours",
    "#4 · 4 people waiting",
    "#2 · 4 people waiting · Taken by maya",
  ]
  expect answer_on(tab)
    == "This waits on 3 open issues. Underneath, 1 task is yours, 1 can start today and 1 is taken."

  for number in [3, 4] { press_on(tab, number, "Mark finished") }
  tab.visit("/?issue=1")
  expect tab.texts(css(".pill")) == ["Blocked"] and leads_on(tab) == ["#2"]
  expect answer_on(tab)
    == "This waits on 1 open issue. Underneath, 1 task is taken. Nothing underneath is free."
}

test "a task's page says who has it" {
  tab = open_with(five_issues)
  tab.visit("/?issue=2")
  expect answer_on(tab) == "This has no open blocker, but is taken by maya."
  tab.click("I'll take this")
  expect answer_on(tab) == "This has no open blocker. It's yours. maya has it too."
  paste_issues(tab, "#2 Parser\nBlocked by #9")
  expect answer_on(tab) == "This waits on 1 open issue. It's yours. Nothing underneath is free."
}

test "the map and the table tell the three apart" {
  tab = open_with(five_issues)
  press_on(tab, 3, "I'll take this")
  expect tab.texts(css(".pill")) == ["Yours"]
  tab.visit("/?issue=1")
  expect tab.texts(css(".node .state")) == ["Blocked", "Taken", "Yours", "Free"]
  expect ["yours", "free", "taken"].map(
    it => tab.texts(css(".node[data-standing={it}] .id")).join("")
  ) == ["#3", "#4", "#2"]

  tab.click("All issues")
  expect tab.texts(css("tbody td")).chunks(4).map(row => "{row[0]}: {row[1]}").sorted() == [
    "#1 Crash: Blocked", "#2 Parser: Taken", "#3 Lexer: Yours", "#4 Events: Free", "#5 Typo: Free",
  ]
}

test "finishing a blocker doesn't offer a task that's taken" {
  tab = open_with("#1 Crash\nBlocks #2 and #3\n#2 Parser\nAssignee: @maya\n#3 Lexer")
  tab.click("Mark finished")
  expect tab.is_visible("#1 is finished. #3 can start now. #2 is unblocked, but taken.")
}

test "a page with many tasks underneath leads to the free ones before the taken" {
  tasks = List.filled_by(
    7,
    at => "#{at + 2} Task\nBlocks #1\nAssignee: {if at < 3 { "@bo" } else { "none" }}",
  )
  tab = open_with("#1 Crash\n{tasks.join("\n")}")
  expect leads_on(tab) == ["#5", "#6", "#7", "#8", "#2", "#3"]
  expect tab.is_visible("These are the first 6: yours, then the free, and then the taken.")
}
