// Pastes assignees, labels and pull requests, and reads them back from the screen.
import test_tabs { css, open_tab }
import ./steps { edit_text, paste_issues, ranking_on }

with test_tabs

test "the details are in the preview and on the issue's page, until it's pasted again" {
  tags: List<Text> = ["Pull request by pat", "Assigned to bo, cy and di", "bug", "good first issue"]
  tab = open_tab("/")
  tab.paste(
    css("h1"),
    "#1 Mend\nOpened by @pat\nType: pull request\nAssignees: @Bo, @cy, @di\nLabels: bug, Good First Issue",
  )
  expect tab.texts(css(".entry .tag")) == tags
  tab.click("Add 1 issue")
  expect tab.texts(css("article .tag")) == tags and ranking_on(tab) == ["#1: 1"]

  paste_issues(tab, "#1 Mend\nLabels: docs")
  expect tab.texts(css("article .tag")) == ["docs"]
}

// The page saved this before it read details. #1 was pasted as text, and #2 as JSON.
const old_save = `
  {"tracker": {"links": [], "home": "", "issues": {
    "#1": {"title": "Crash", "text": "#1 Crash\nAssignees: @maya\nLabels: core", "state": "open",
           "state_in_text": "open", "supporters": []},
    "#2": {"title": "Parser", "state": "open", "state_in_text": "open", "supporters": ["ana"],
           "text": "#2 Parser\nOpened by @ana\n\nbo commented:\nAssignees: @bo\n\nLabels: duplicate\nState: open"}
  }}, "is_example": false}
  `

test "an old save opens, and gets its details once it's edited, but not from a post in JSON" {
  tab = open_tab("/")
  tab.store(:local, "tracker", old_save)
  for (number, tags) in [(1, "Assigned to maya, core"), (2, "duplicate")] {
    tab.visit("/?issue={number}")
    expect ranking_on(tab) == ["#2: 1", "#1: 0"] and tab.count(css("article .tag")) == 0
    edit_text(tab, "#{number}")
    tab.click("Save")
    expect tab.texts(css("article .tag")).join(", ") == tags
  }
}

test "the paste dialog offers a command for issues, and one for pull requests" {
  tab = open_tab("/")
  tab.click("Paste issues")
  fields =
    "--state all --limit 300 --json number,title,url,state,labels,assignees,author,body,comments"
  expect tab.texts(css(".reading pre"))
    == ["gh issue list {fields},stateReason", "gh pr list {fields}"]
}
