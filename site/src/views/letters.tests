// Pastes names with letters outside ASCII.
import test_tabs { css }
import ../reading/trio { in_crash }
import ./steps { lists_on, open_with }

with test_tabs

test "an assignee's name may begin with any letter" {
  tab = open_with(in_crash("Assignee: Émile · Labels: bug"))
  expect lists_on(tab) == " | #2: 1, #3: 1 | #1: 1"
  expect tab.texts(css(".task .note")) == ["Taken by émile"]
  tab.visit("/?issue=1")
  expect tab.texts(css("main .tag")).has("bug")
}

test "such a name in a post doesn't keep an export out" {
  tab = open_with(
    `[{"number": 1, "title": "Crash", "state": "OPEN", "assignees": [], "body": "Assignee: Åsa \nIt crashes."}]`
  )
  expect lists_on(tab) == " | #1: 0 | "
}

test "names, labels and titles in any letters are shown on every screen" {
  set_time_limit(120s)
  names = ["İpek", "日本", "e\u{301}", "\u{301}", "🙂", "𝒜da", "ẞ", "שרה"]
  issues = List.filled_by(names.size, at => {
    name = names[at]
    "#{at + 1} {name}\nOpened by @{name}\nAssignee: {name} · Labels: {name} \n@{name}x: +1 {name}\nNeeds {name} #1"
  })

  tab = open_with(issues.join("\n"))
  for at, name in names {
    tab.visit("/?issue={at + 1}")
    expect tab.texts(css("h1")) == [name]
  }

  tab.visit("/?show=all")
  expect tab.count(css("tbody tr")) == names.size
}
