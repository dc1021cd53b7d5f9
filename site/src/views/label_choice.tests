import test_tabs { BrowserTab, css, open_tab }
import ./steps {
  at_first, five_issues, leads_on, lists_on, open_with, paste_issues, pick, press_on, total_on,
}

with test_tabs

fn choose(tab: BrowserTab, setting: Str, label: Str) {
  tab.type("{setting} these labels", label)
  tab.press("enter")
  tab.press("escape")
}

fn hidden_on(tab: BrowserTab) -> Text { tab.texts(css(".summary [role=status]")).join("") }

fn chosen_on(tab: BrowserTab) -> List<Text> { tab.texts(css(".labels .chip")) }

test "labels narrow the lists and the total, but not an issue's page, and outlast a reload" {
  set_time_limit(120s)
  tab = open_with(five_issues)
  choose(tab, "Only", "Good First Issue")
  expect lists_on(tab) == " | #3: 3, #5: 1 | " and hidden_on(tab) == "2 ready tasks are hidden."
  expect total_on(tab) == "2 tasks are free, with 4 people waiting in all."
  expect leads_on(tab) == ["#4", "#3", "#2"]

  choose(tab, "Without", "core")
  tab.reload()
  expect lists_on(tab) == " | #5: 1 | " and hidden_on(tab) == "3 ready tasks are hidden."

  tab.click("Clear labels")
  expect lists_on(tab) == at_first and hidden_on(tab) == ""
  for label in ["core", "needs design"] { choose(tab, "Only", label) }
  expect lists_on(tab) == " | #4: 4, #3: 3 | #2: 4" and hidden_on(tab) == "1 ready task is hidden."
}

test "a duplicate's labels don't pass, and Undo leaves the choice alone" {
  tab = open_with(five_issues)
  tab.visit("/?issue=2")
  pick(tab, "Duplicate of…", "5")
  choose(tab, "Only", "core")
  expect lists_on(tab) == " | #3: 3 | "
  tab.click("Clear labels")
  tab.click("Undo")
  expect lists_on(tab) == at_first
}

test "a label has one setting at a time, and never hides my task" {
  tab = open_with(five_issues)
  press_on(tab, 3, "I'll take this")
  choose(tab, "Only", "core")
  choose(tab, "Without", "core")
  expect chosen_on(tab) == ["core ×"] and lists_on(tab) == "#3: 3 | #4: 4, #5: 1 | "
  expect hidden_on(tab) == "1 ready task is hidden."
}

test "a chosen label stays in view when no issue has it, and can be taken off" {
  tab = open_with("#1 Crash\nLabels: core")
  choose(tab, "Only", "core")
  paste_issues(tab, "#1 Crash")
  expect chosen_on(tab) == ["core ×"] and total_on(tab) == "Nothing that fits the labels is free."
  tab.click(css(".chip-remove"))
  expect lists_on(tab) == " | #1: 0 | "
}

test "200 labels take no more room, and are offered with the commonest first" {
  set_time_limit(120s)
  issues = List.filled_by(
    198,
    at => "#{at + 1} Task\nLabels: area {at + 1}{if at < 3 { ", build" } else { "" }}",
  )
  tab = open_tab("/")
  tab.paste(css("h1"), "{issues.join("\n")}\n#199 Done [closed]\nLabels: ui")
  tab.click("Add 199 issues")
  tab.resize(390, 800)
  expect tab.bounding_box(css(".labels")).height < 130.0

  tab.type("Only these labels", "ui")
  expect tab.texts(css(".option")) == ["ui 0 ready", "build 3 ready"]
  tab.type("Only these labels", "")
  expect tab.texts(css(".option"))[..2] == ["build 3 ready", "area 1 1 ready"]
  choose(tab, "Only", "area 19")
  expect lists_on(tab) == " | #19: 0 | " and hidden_on(tab) == "197 ready tasks are hidden."
}

test "two tabs share the choice" {
  first = open_with(five_issues)
  second = open_tab("/")
  choose(first, "Only", "good first issue")
  choose(second, "Without", "core")
  for tab in [first, second] { expect lists_on(tab) == " | #5: 1 | " }
}
