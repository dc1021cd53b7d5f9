import ../rules/tracker { State }
import ./paste

fn titles(text: Str) -> List<Text> {
  split(text, Scope {}).found.map(section => "{section.id} {section.title}")
}

test "each line that begins with a number and a title starts an issue" {
  expect titles(
    "#1 Crash\nBlocked by #2\n#2: npm fails [closed]\r\n\n## Issue #3 - Sync (beta)\nink/well#4 Lexer"
  ) == ["#1 Crash", "#2 npm fails", "#3 Sync (beta)", "ink/well#4 Lexer"]
}

test "a sentence, a list item or code that begins with a number doesn't" {
  expect titles("#1 Crash\n#2 blocks this\n#3, maybe\n#4\n```\n#5 main()\n```") == ["#1 Crash"]
  expect titles("#1 Crash\n\n#2 blocks this\nOpen\n\n#3 is similar.\nClosed") == ["#1 Crash"]
  expect titles("#1 Crash\nBlocked by:\n\n#2 Parser\n#3 Lexer\n\n#4 Sync")
    == ["#1 Crash", "#4 Sync"]
}

test "a title can come before its number, as on a copied page" {
  expect titles(
    "Crash #1\nOpen\nOther issue #7\nClosed\n---\nSync #2\nana opened this issue\n---\nSee #3\nfor more"
  ) == ["#1 Crash", "#2 Sync"]
}

test "no text is lost without a word" {
  sections = split("Hello\n\nthere\n#1 Crash\nNeeds #5\n---\n#2 Sync\n#1 Again\nNeeds #6", Scope {})
  expect sections.skipped_lines == 2
  expect sections.found[0].text == "#1 Crash\nNeeds #5\n---\n#1 Again\nNeeds #6"
}

test "a title or a sentence that happens to end in a phrase doesn't swallow the next issue" {
  expect titles("#1 Update dependencies\n\n#2 Sync\nIt has no blockers\n\n#3 Lexer").size == 3
}

test "outside a comment, only a bare heading such as \"Blocked by:\" keeps a titled line in its list" {
  expect titles("#1 Crash\nIt needs the following:\n\n#2 Parser") == ["#1 Crash", "#2 Parser"]
  expect titles("#1 Crash\nBlocking issues:\n#2 Parser") == ["#1 Crash"]
  expect titles("#1 Crash\nPossible duplicates:\n#2 Parser") == ["#1 Crash"]
  expect titles("#1 Crash\nIssues blocked by this:\n#2 Parser") == ["#1 Crash", "#2 Parser"]
  expect titles("#1 Crash\nBlocked by:\n- #2 and\n  #3 Lexer") == ["#1 Crash", "#3 Lexer"]
}

test "a text is split as usual until its own issue has a comment heading" {
  for above in [
    "#1 Crash\n@bo: +1",
    "#1 Crash\nI commented on the old report",
    "#1 Crash\nNobody commented yet.",
    "#1 Crash\nAna commented that it's slow",
    "#1 Crash\n> bo commented on May 4",
    "#1 Crash\n```\nbo commented on May 4\n```",
    "bo commented on May 4\n#1 Crash",
    "#7 Sync\nbo commented on May 4\n---\n#1 Crash",
  ] {
    expect titles("{above}\n#2 Parser").last() == "#2 Parser"
  }

  expect titles("#1 Crash\nbo commented:\n---\n#1 Again\n#2 Parser") == ["#1 Crash"]
}

test "in a comment, an item under \"Blocked by:\" is never a heading, even above a state" {
  sections =
    split("#1 Crash\nbo commented:\nBlocked by:\n#2 Parser\n#3 Lexer\nState: open", Scope {})
  expect sections.found.size == 1 and sections.kept_lines == 0
}

test "a title below a blank line starts an issue, whatever list or phrase is above it" {
  above = each(
    "Blocked by the following issues:\n- #2\n- #3",
    "This depends on two things:\n1) #2\n2) #3",
    "Blocked by:\n- #2, #3",
    "Blocked by:\n- #2\n  which needs a rewrite\n- #3",
    "Related issues:\n- #3",
    "Blocked by this issue: #2",
    "Closed\nDuplicate of this one: #2",
  )
  expect titles("#1 Crash\n{above}\n\n#2 Parser\n#3 Lexer") == ["#1 Crash", "#2 Parser", "#3 Lexer"]
}

test "an issue whose title begins with a verb can be pasted and edited" {
  pasted = paste.read("#1 Crash\nOpen\n\n#2 should support tabs\nState: closed", "")
  expect pasted.entries.map(entry => (entry.id, entry.issue.state))
    == [("#1", State.open), ("#2", :finished)]
  expect paste.read_again("#2", "#2 should support tabs", "").problem is none
}

test "a title is still a title above \"Closed by mistake\"" {
  entries =
    paste.read(each("Crash #1\nClosed by mistake", "#1 Crash [closed by mistake]"), "").entries
  expect entries.map(entry => (entry.issue.title, entry.issue.state)) == [("Crash", State.open)]
}
