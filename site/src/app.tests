import test_tabs { css, open_tab }

with test_tabs

// These figures were counted by hand from example.txt. Fifteen people wait on #311 and its two
// duplicates: priya, tomas, wen, amara, jonas, leila, kofi, sasha, noor, diego, ingrid, felix,
// hana, mira and oskar.
test "the example's tasks are ranked by the different people behind them" {
  tab = open_tab("/")
  expect tab.texts(css(".task .about")) == [
    "#240 · holds up 5 issues",
    "#277 · holds up 2 issues",
    "#402 · holds up 2 issues",
    "#444",
    "#390",
  ]
  expect tab.texts(css(".task .count b")) == ["21", "16", "16", "5", "3"]
  expect tab.is_visible("5 tasks have no open blocker, with 25 people waiting in all.")
}
