import test_tabs { css, open_tab, role }
import ./steps { open_with }

with test_tabs

test "the table has a row for each survivor, with the most awaited first" {
  tab = open_with(
    "#1 Crash\nSupporters: ana, bo\nDuplicate of #2\n#2 Sync\nSupporters: bo\nNeeds #3, #4 and #9\n#3 Parser\nSupporters: cy\n#4 Lexer [closed]\nSupporters: di"
  )
  tab.click("All issues")
  expect tab.texts(css("tbody td")).chunks(4).map(row => row.join(" | ")) == [
    "#3 Parser | Free | 3 | 0",
    "#2 Sync Folded in: #1 Crash | Blocked | 2 | 2",
    "#4 Lexer | Finished | 0 | 0",
  ]
}

test "a search for a duplicate finds its survivor" {
  tab = open_tab("/?show=all")
  tab.type(css("input[type=search]"), "vanish")
  expect tab.texts(css(".row-link")) == ["#311 Offline edits overwrite each other"]
  tab.click(css(".row-link"))
  expect tab.texts(css("h1")) == ["Offline edits overwrite each other"]
  tab.back()
  expect tab.count(css(".row-link")) == 1
}
