// Pastes assignees, labels and pull requests, and reads them back from the screen.
import test_tabs { css, open_tab }
import ./steps { paste_issues, ranking_on }

with test_tabs

test "the details are in the preview and on the issue's page, until it's pasted again" {
  tags: List<Text> = ["Pull request by pat", "Assigned to bo, cy and di", "bug", "good first issue"]
  tab = open_tab("/")
  tab.paste(
    css("h1"),
    "#1 Mend\nOpened by @pat\nType: pull request\nAssignees: @Bo, @cy, @di\nLabels: bug, Good First Issue",
  )
  expect tab.texts(css(".entry .tag")) == tags
  tab.click("Add 1 issue")
  expect tab.texts(css("article .tag")) == tags and ranking_on(tab) == ["#1: 1"]

  paste_issues(tab, "#1 Mend\nLabels: docs")
  expect tab.texts(css("article .tag")) == ["docs"]
}
