import test_tabs { BrowserTab, css, open_tab }
import ./steps { answer_on, edit_text, open_with, paste_issues, press_on, ranking_on }

with test_tabs

test "the sample is previewed, replaces the example, and is still there after a reload" {
  tab = open_tab("/")
  tab.click("Paste issues")
  tab.click("Try a sample")
  expect tab.texts(css(".entry .pill"))
    == ["duplicate of #2", "open", "blocked by #3", "blocked by #4", "open", "finished"]
  expect tab.texts(css(".entry small")) == ["2 people", "1 person", "1 person", "0 people"]

  tab.click("Add 4 issues")
  expect answer_on(tab)
    == "This is a duplicate of #2, which waits on 1 open issue. Underneath, 1 task can start today."
  tab.reload()
  expect ranking_on(tab) == ["#3: 3"]
}

test "the sample leads on as README.md says" {
  tab = open_tab("/")
  for button in ["Paste issues", "Try a sample", "Add 4 issues"] { tab.click(button) }
  expect tab.texts(css(".leads small")) == ["#3 · 3 people waiting"]
  expect tab.texts(css(".person .handle")) == ["ana", "bo", "cy"]

  press_on(tab, 3, "I'll take this")
  press_on(tab, 3, "Mark finished")
  expect ranking_on(tab) == ["#2: 3"]
}

test "a paste can join the example, and be undone and redone" {
  tab = open_tab("/")
  tab.click("Paste issues")
  tab.type("Issue texts", "#500 Glare at night\nSupporters: luca, new\nDuplicate of #444")
  tab.click("Replace the example")
  tab.click("Add 1 issue")
  expect ranking_on(tab).has("#444: 6")
  tab.click("Undo")
  expect ranking_on(tab).has("#444: 5") and tab.is_disabled("Undo")
  tab.click("Redo")
  expect ranking_on(tab).has("#444: 6")
}

test "a second paste adds to the first, and pasting the same twice counts nobody twice" {
  tab = open_with("#1 Crash\nOpened by @ana\nBlocked by #2")
  expect ranking_on(tab).is_empty() and tab.is_visible("Nothing can start today.")
  for _ in 0..2 { paste_issues(tab, "#2 Parser\nOpened by @bo\n@Ana: +1") }
  expect ranking_on(tab) == ["#2: 2"]

  tab.click("Paste issues")
  tab.type("Issue texts", "Hello\n#2 Parser [closed]")
  expect tab.is_visible("replaces the earlier text")
  expect tab.is_visible("1 line before the first issue will be left out.")
}

test "text with no issue in it can't be added, and closing the dialog doesn't lose it" {
  tab = open_tab("/")
  tab.click("Paste issues")
  tab.type("Issue texts", "It crashes, blocked by #2")
  expect tab.is_disabled("Add issues")
  expect tab.is_visible("No issue was found. Begin each with its number and title.")
  tab.press("escape")
  tab.click("Paste issues")
  expect tab.value("Issue texts") == "It crashes, blocked by #2"
}

test "pasting anywhere on the page opens the dialog" {
  tab = open_tab("/")
  tab.paste(css("h1"), "#1 Crash")
  expect tab.value("Issue texts") == "#1 Crash"
}

test "an address links to an issue here once its project has been chosen" {
  tab = open_tab("/")
  tab.click("Paste issues")
  tab.type("Issue texts", "#1 Crash\nBlocked by https://github.com/ink/well/issues/2\n\n#2 Parser")
  expect tab.is_visible("blocked by ink/well#2")
  tab.type(css("select"), "ink/well")
  expect tab.is_visible("blocked by #2")
  tab.click("Add 2 issues")
  paste_issues(tab, "#3 Sync\nOpened by @ana\nNeeds ink/well#2")
  expect ranking_on(tab) == ["#2: 1"]
}

test "two tabs keep each other's pastes, and neither can undo the other's" {
  first = open_with("#1 Crash")
  second = open_tab("/")
  first.click("Paste issues")
  first.type("Issue texts", "#2 Parser")
  paste_issues(second, "#3 Sync")
  expect first.is_disabled("Undo")
  first.click("Add 1 issue")
  for tab in [first, second] { expect ranking_on(tab) == ["#1: 0", "#2: 0", "#3: 0"] }
}

test "the preview says which way each link points" {
  tab = open_tab("/")
  tab.paste(
    css("h1"),
    "#1 Crash\nClosed as duplicate\nBlocks #2. Fixes #3. Fixed by #4. Also, #5 needs #6.",
  )
  expect tab.texts(css(".entry .pill"))
    == ["duplicate, but of what?", "blocks #2", "fixes #3", "fixed by #4", "#5 blocked by #6"]
}

test "a link that named the project in full still holds once the project has been chosen" {
  tab = open_with("#1 Crash\nBlocks ink/well#2")
  tab.click("Paste issues")
  tab.type("Issue texts", "#2 Parser\n#3 Lexer\nNeeds ink/well#1")
  tab.type(css("select"), "ink/well")
  tab.click("Add 2 issues")
  expect ranking_on(tab) == ["#1: 0"]
}

const upstream_json = `[{"number": 2, "title": "Upstream", "state": "OPEN", "url": "https://github.com/ink/lib/issues/2"}]`

test "another project's JSON doesn't overwrite this one's issues" {
  tab = open_with("#1 Crash\nOpened by @ana\nBlocked by ink/lib#2\n#2 Parser\nSupporters: bo, cy")
  paste_issues(tab, upstream_json)
  expect ranking_on(tab) == ["#2: 2", "ink/lib#2: 1"]
}

test "JSON replaces the issues that were pasted as text, once it's said to be their project's" {
  tab = open_with("#1 Crash\nOpened by @ana\nBlocked by ink/lib#2\n#2 Parser\nSupporters: bo, cy")
  tab.paste(css("h1"), upstream_json)
  expect not tab.is_visible("replaces the earlier text")
  tab.type(css("select"), "ink/lib")
  expect tab.is_visible("replaces the earlier text")
  tab.click("Add 1 issue")
  expect ranking_on(tab) == ["#2: 1"] and tab.count(css(".snags")) == 0
}

test "an issue that takes one of the example's numbers isn't replaced with the example" {
  tab = open_tab("/")
  tab.paste(css("h1"), "#444 My own bug\nSupporters: a, b, c, d, e, f")
  tab.click("Replace the example")
  tab.click("Add 1 issue")
  paste_issues(tab, "#1 Crash")
  expect ranking_on(tab).has("#444: 6")
}

fn paste_and_choose(tab: BrowserTab, text: Str, project: Str) {
  tab.click("Paste issues")
  tab.type("Issue texts", text)
  tab.type(css("select"), project)
  tab.click(css(".workbench .primary"))
}

test "a blocker that a text has dropped goes, though the text was saved under its full name" {
  tab = open_with("ink/well#1 Crash\nBlocked by ink/well#2\n---\n#2 Parser")
  paste_and_choose(tab, "ink/well#1 Crash\nOpen", "ink/well")
  expect ranking_on(tab) == ["#1: 0", "#2: 0"]
}

test "a state that was set by hand stays when the same text is pasted and its project chosen" {
  text = "#1 Crash\nDuplicate of ink/well#2\n---\n#2 Parser"
  tab = open_with(text)
  tab.click("Not a duplicate")
  paste_and_choose(tab, text, "ink/well")
  expect ranking_on(tab) == ["#1: 0", "#2: 0"]
}

fn is_covered_by_a_message(tab: BrowserTab, selector: Str) -> Bool {
  (button, messages) = (tab.bounding_box(css(selector)), tab.bounding_box(css(".toasts")))
  button.x < messages.x + messages.width
    and messages.x < button.x + button.width
    and button.y < messages.y + messages.height
    and messages.y < button.y + button.height
}

test "the messages of three quick pastes leave the Add button in reach" {
  set_time_limit(120s)
  (width, height) = each((1366, 768), (390, 844))
  tab = open_tab("/")
  tab.resize(width, height)
  for number in 1..=3 { paste_issues(tab, "#{number} Crash") }
  tab.click("Paste issues")
  tab.type("Issue texts", "#4 Crash")
  expect tab.count(css(".toast")) == 3
  expect not is_covered_by_a_message(tab, ".workbench .primary")

  tab.click("Add 1 issue")
  expect ranking_on(tab) == ["#1: 0", "#2: 0", "#3: 0", "#4: 0"]
}

test "no message covers the buttons of the paste or the edit dialog, in a window of any shape" {
  set_time_limit(120s)
  is_edit = each(false, true)
  tab = open_with("#1 Crash\nBlocked by #2\n#2 Parser")
  tab.visit("/?issue=2")
  for button in ["Mark finished", "Undo", "Mark finished", "Undo", "Mark finished"] {
    tab.click(button)
  }

  if is_edit { edit_text(tab, "#2") } else { tab.click("Paste issues") }

  for (width, height) in [
    (1920, 1080), (1366, 768), (800, 600), (844, 390), (390, 844), (340, 640),
  ] {
    tab.resize(width, height)
    expect tab.count(css(".toast")) == 3
    expect not is_covered_by_a_message(tab, ".workbench footer")
  }
}

test "the preview shows 50 issues and \"Needs untangling\" lists 20, and both count the rest" {
  set_time_limit(120s)
  issues = List.filled_by(52, at => "#{at + 1} Task\nBlocked by #{at + 101}")
  tab = open_tab("/")
  tab.paste(css("h1"), issues.join("\n"))
  expect tab.count(css(".entry")) == 50 and tab.is_visible("And 2 more.")

  tab.click("Add 52 issues")
  snags = tab.texts(css("[aria-labelledby=stuck] li"))
  expect snags.size == 21 and snags.last() == "And 32 more."
}
