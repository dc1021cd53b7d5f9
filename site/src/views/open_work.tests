// Pastes texts that could make open work count as done, and reads back the work that's offered.
import test_tabs { css }
import ../reading/exports { Exported, Post, export_of }
import ../reading/trio { in_crash }
import ./steps { open_with, paste_issues, ranking_on }

with test_tabs

test "no comment folds an issue that gh says is open" {
  comment = each("Duplicate of #2", "Closing as a duplicate of #2")
  export = export_of([
    Exported { state: "OPEN", author: "ana", comments: [Post { author: "bo", body: comment }] },
    Exported { number: 2, title: "Parser", state: "CLOSED", reason: "COMPLETED" },
    Exported { number: 3, title: "Lexer", state: "OPEN", author: "cy", body: "Blocked by #1" },
  ])
  expect ranking_on(open_with(export)) == ["#1: 2"]
}

test "\"Duplicate of\" is shown as a guess while an issue is said to be open" {
  tab = open_with(in_crash("State: open\nBlocks #3\nDuplicate of #2"))
  expect ranking_on(tab) == ["#1: 2", "#2: 1"]
  expect tab.texts(css("mark[data-tone=unlinked]")) == ["Duplicate of", "#2"]
}

test "\"Duplicate of\" folds an issue that's then closed, or that gives no state" {
  tab = open_with(
    in_crash(
      each("State: open\nBlocks #3\nDuplicate of #2\nbo closed this", "Blocks #3\nDuplicate of #2")
    )
  )
  expect ranking_on(tab) == ["#2: 3"]
  expect tab.texts(css("mark[data-tone=duplicate]")) == ["Duplicate of", "#2"]
}

const protest = "State: closed\nBlocks #3\nDuplicate of #2\n@ana: it's not a duplicate of #2"

fn exported_protest(reason: Text) -> Text {
  comments: List<Post> = [
    Post { author: "bo", body: "Duplicate of #2" },
    Post { author: "ana", body: "it's not a duplicate of #2" },
  ]

  export_of([
    Exported { state: "CLOSED", reason, author: "ana", body: "Blocks #3", comments },
    Exported { number: 2, title: "Parser", state: "OPEN", author: "bo" },
    Exported { number: 3, title: "Lexer", state: "OPEN", author: "cy" },
  ])
}

test "a closed duplicate that's denied needs untangling, and goes on blocking" {
  tab = match each("text", "COMPLETED", "NOT_PLANNED") {
    "text" => open_with(in_crash(protest))
    reason => open_with(exported_protest(reason))
  }

  expect ranking_on(tab) == ["#2: 1"]
  expect tab.texts(css("[aria-labelledby=stuck] li"))
    == ["#1 was closed as a duplicate, but no issue survives it."]
}

test "a denied duplicate is finished once it has been reopened and completed" {
  tab = open_with(in_crash("{protest}\nbo reopened this\nbo closed this as completed"))
  expect ranking_on(tab) == ["#2: 1", "#3: 1"]
}

test "an issue waits on a second blocker, even once the first is finished" {
  tab = open_with(
    in_crash(
      each(
        "Blocked by #2; #3",
        "Blocked by #2 as well as #3",
        "Blocked by #2 Parser, #3 Lexer",
        "Blocked by #2 in the parser and #3 in the lexer",
      )
    )
  )
  expect ranking_on(tab) == ["#2: 2", "#3: 2"]
  tab.visit("/?issue=2")
  tab.click("Mark finished")
  expect ranking_on(tab) == ["#3: 2"]
}

test "an issue holds up both of the titled issues that it blocks" {
  expect ranking_on(open_with(in_crash("Blocks #2 Parser, #3 Lexer"))) == ["#1: 3"]
}

test "a second issue with a phrase of its own isn't a blocker" {
  expect ranking_on(open_with(in_crash("Blocked by #2; #3 depends on this"))) == ["#2: 3"]
}

test "owning up to a mistaken closing doesn't close the issue again" {
  tab = open_with(
    in_crash(
      "Blocks #3\nbo closed this\nbo reopened this\nbo commented on May 4\nI closed this issue by mistake"
    )
  )
  expect ranking_on(tab) == ["#1: 2", "#2: 1"]
}

test "a duplicate phrase in backticks folds nothing, but one with its number in them does" {
  tab = open_with(in_crash("Type `Duplicate of #3` to mark it"))
  expect ranking_on(tab) == ["#1: 1", "#2: 1", "#3: 1"]

  paste_issues(tab, "#1 Crash\nOpened by @ana\nDuplicate of `#3`")
  expect ranking_on(tab) == ["#3: 2", "#2: 1"]
}
