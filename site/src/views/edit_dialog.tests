import test_tabs { BrowserTab, open_tab }
import ./steps { open_with, ranking_on }

with test_tabs

test "editing a text reads it again, and keeps a state that was set by hand" {
  tab = open_with("#1 Crash\nBlocked by #2\n#2 Parser")
  tab.click("Mark finished")
  tab.click("More for #1")
  tab.click("Edit the text")
  expect tab.value("Issue text") == "#1 Crash\nBlocked by #2"
  tab.type("Issue text", "#1 Crash\nSupporters: ana")
  tab.click("Save")
  expect ranking_on(tab) == ["#2: 0"]
  tab.click("Reopen")
  expect ranking_on(tab) == ["#1: 1", "#2: 0"]
}

test "an issue keeps its number, and Cancel changes nothing" {
  tab = open_tab("/?issue=444")
  tab.click("More for #444")
  tab.click("Edit the text")
  tab.type("Issue text", "#240 Oops")
  expect tab.is_visible("The first line has to be #444 and a title.") and tab.is_disabled("Save")
  tab.click("Cancel")
  expect tab.is_disabled("Undo")
}

test "a missing blocker can be filled in" {
  tab = open_tab("/?issue=papermill/core%2388")
  tab.click("Fill it in")
  tab.type("Issue text", "papermill/core#88 Split tables over pages")
  tab.click("Save")
  expect ranking_on(tab).has("papermill/core#88: 3")
}

test "Escape doesn't lose what was typed" {
  tab = open_tab("/?issue=444")
  edit_text(tab, "#444")
  tab.type("Issue text", "#444 A long account")
  tab.press("escape")
  edit_text(tab, "#444")
  expect tab.value("Issue text") == "#444 A long account"
}

fn edit_text(tab: BrowserTab, id: Str) {
  tab.click("More for {id}")
  tab.click("Edit the text")
}
