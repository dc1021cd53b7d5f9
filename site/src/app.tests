import test_tabs { css, open_tab }
import ./views/steps { answer_on, lists_on, open_with, paste_issues, ranking_on }

with test_tabs

// These figures were counted by hand from example.txt. Fifteen people wait on #311 and its two
// duplicates: priya, tomas, wen, amara, jonas, leila, kofi, sasha, noor, diego, ingrid, felix,
// hana, mira and oskar.
test "the example's tasks are ranked by the different people behind them" {
  tab = open_tab("/")
  expect tab.texts(css(".task .about")) == [
    "#277 · holds up 2 issues",
    "#240 · holds up 5 issues",
    "#444",
    "#390",
    "#402 · holds up 2 issues",
    "#451",
  ]
  expect lists_on(tab) == "#277: 16 | #240: 21, #444: 5, #390: 3 | #402: 16, #451: 4"
  expect tab.texts(css(".task .note")) == ["Taken by ravi", "Taken by noor"]

  // Beyond #240's 21, that's luca, theo and ines. Ravi only waits behind #402.
  expect tab.is_visible("3 tasks are free, with 24 people waiting in all.")
}

test "a long ranking comes a dozen at a time" {
  tab = open_with(List.filled_by(14, at => "#{at + 1} Task").join("\n"))
  expect ranking_on(tab).size == 12
  tab.click("Show more (2 left)")
  expect ranking_on(tab).size == 14
}

test "following a link from far down the page shows the top of the next issue" {
  tab = open_tab("/?issue=311")
  tab.resize(390, 700)
  tab.click(css(".task[href='?issue=277']"))
  expect 0.0 < tab.bounding_box(css("h1")).y < 300.0
  tab.click("Tasks to start today")
  expect 50.0 < tab.bounding_box(css(".labels")).y < 300.0
  expect tab.bounding_box(css("#start-today")).y < 400.0
  expect tab.texts(css("h1")) == ["Fuzz tests for the sync engine"]
}

test "each screen fits a small phone, even with a title that has no spaces" {
  set_time_limit(120s)
  tab = open_with(
    "#1 {"long".repeat(40)}\nOpened by @{"name".repeat(20)}\nNeeds #2 and a-long-owner/a-long-project#3\n#2 Parser\nAssignee: @{"name".repeat(20)}\nLabels: {"kind".repeat(20)}"
  )
  tab.type("Only these labels", "kind")
  tab.press("enter")
  tab.resize(340, 700)
  for address in ["/?issue=1", "/?issue=2", "/?show=all"] {
    tab.visit(address)
    expect not tab.overflows_horizontally(css("html"))
  }
}

test "the page goes on working when the browser has no room to save, and says so" {
  tab = open_tab("/")
  tab.set_storage_full(true)
  paste_issues(tab, "#1 Crash\nNeeds #2\n#2 Parser")
  expect tab.has_text(css("body"), "couldn't be saved")
  tab.click("Mark finished")
  expect answer_on(tab) == "This is finished, and holds nothing up."
    and ranking_on(tab) == ["#2: 0"]
}

test "damaged saved data gives the example" {
  tab = open_tab("/")
  tab.store(:local, "tracker", `{"tracker": 5`)
  tab.reload()
  expect ranking_on(tab).size == 6
}

test "clicking and typing at random never breaks the page" {
  set_time_limit(120s)
  open_tab("/").run_random_steps(120)
}

test "a chain of a thousand issues is traced to its end" {
  set_time_limit(120s)
  chain =
    List.filled_by(1000, at => "#{at + 1} Step\nOpened by @user{at % 700}\nBlocked by #{at + 2}")
  tab = open_tab("/")
  tab.paste(css("h1"), "{chain.join("\n")}\n#1001 The last step")
  tab.click("Add 1,001 issues")
  expect ranking_on(tab) == ["#1001: 700"]
  expect tab.texts(css(".leads small")) == ["#1001 · 700 people waiting"]
  expect tab.has_text(css("figcaption"), "977 farther issues are left out.")
}

test "a task's bar and faces agree with its count" {
  tab = open_with("#1 Crash\nSupporters: a, b, c, d, e\n#2 Sync\nSupporters: a, b")
  expect tab.texts(css(".task .more")) == ["+2"]
  expect tab.count(css(".task .avatar")) == 5
  widths = [1, 2].map(number => tab.bounding_box(css(".task[href='?issue={number}'] .bar")).width)
  expect (widths[1] * 100.0 / widths[0]).round() == 40.0
}
