import test_tabs { css, open_tab }
import ./steps { edit_text, open_with, paste_issues, ranking_on }

with test_tabs

test "editing a text reads it again, and keeps a state that was set by hand" {
  tab = open_with("#1 Crash\nBlocked by #2\n#2 Parser")
  tab.click("Mark finished")
  tab.click("More for #1")
  tab.click("Edit the text")
  expect tab.value("Issue text") == "#1 Crash\nBlocked by #2"
  tab.type("Issue text", "#1 Crash\nSupporters: ana")
  tab.click("Save")
  expect ranking_on(tab) == ["#2: 0"]
  tab.click("Reopen")
  expect ranking_on(tab) == ["#1: 1", "#2: 0"]
}

test "an issue keeps its number, and Cancel changes nothing" {
  tab = open_tab("/?issue=444")
  tab.click("More for #444")
  tab.click("Edit the text")
  tab.type("Issue text", "#240 Oops")
  expect tab.is_visible("The first line has to be #444 and a title.") and tab.is_disabled("Save")
  tab.click("Cancel")
  expect tab.is_disabled("Undo")
}

test "a missing blocker can be filled in" {
  tab = open_tab("/?issue=papermill/core%2388")
  tab.click("Fill it in")
  tab.type("Issue text", "papermill/core#88 Split tables over pages")
  tab.click("Save")
  expect ranking_on(tab).has("papermill/core#88: 3")
}

test "Escape doesn't lose what was typed" {
  tab = open_tab("/?issue=444")
  edit_text(tab, "#444")
  tab.type("Issue text", "#444 A long account")
  tab.press("escape")
  edit_text(tab, "#444")
  expect tab.value("Issue text") == "#444 A long account"
}

type WayOut = escape | back | cancel | save

test "what's typed is only dropped by Cancel, and never shows in another issue" {
  set_time_limit(120s)
  way = each(WayOut.all)
  tab = open_with("#1 Crash\nNeeds #2\n#2 Parser")
  tab.click(css(".task"))
  edit_text(tab, "#2")
  tab.type("Issue text", "#2 Parser\nA long account")
  match way {
    :escape => tab.press("escape")
    :back => tab.back()
    :cancel => tab.click("Cancel")
    :save => tab.click("Save")
  }

  if way != :back { tab.back() }
  edit_text(tab, "#1")
  expect tab.value("Issue text") == "#1 Crash\nNeeds #2"
  tab.press("escape")

  tab.click(css(".task"))
  edit_text(tab, "#2")
  expect tab.value("Issue text")
    == if way == :cancel { "#2 Parser" } else { "#2 Parser\nA long account" }
}

test "what was typed and left doesn't hide a newer text" {
  tab = open_with("#1 Crash")
  edit_text(tab, "#1")
  tab.type("Issue text", "#1 An old draft")
  tab.press("escape")
  paste_issues(tab, "#1 Crash\nNeeds #2")
  edit_text(tab, "#1")
  expect tab.value("Issue text") == "#1 Crash\nNeeds #2"
}

test "the example is only offered for replacing until it has an issue that's someone's own" {
  set_time_limit(120s)
  (text, is_own) =
    each(("#444 Scrollbars are white in dark mode\nClosed", false), ("#444 My own bug", true))
  tab = open_tab("/?issue=444")
  edit_text(tab, "#444")
  tab.type("Issue text", text)
  tab.click("Save")
  tab.click("Paste issues")
  expect tab.is_visible("Replace the example") == not is_own
}

// This was saved before such a list gave any links.
const saved_earlier = `
  {"tracker": {"issues": {
    "#1": {"title": "Crash", "text": "#1 Crash\nOpened by @ana\nBlocked by these:\n- #2",
           "state": "open", "state_in_text": "open", "supporters": ["ana"]},
    "#2": {"title": "Parser", "text": "#2 Parser",
           "state": "open", "state_in_text": "open", "supporters": []}
  }, "links": [], "home": ""}, "is_example": false}
  `

test "a saved issue opens as it was read, and is read afresh when it's edited" {
  tab = open_tab("/")
  tab.store(:local, "tracker", saved_earlier)
  tab.visit("/?issue=1")
  tab.reload()
  expect ranking_on(tab) == ["#1: 1", "#2: 0"]

  tab.click("More for #1")
  tab.click("Edit the text")
  tab.click("Save")
  expect ranking_on(tab) == ["#2: 1"]
}
