// Pastes issues as people really write them, and reads back the work that's offered.
import test_tabs { BrowserTab, css, open_tab }
import ../reading/trio { in_blocker, in_crash }
import ./steps { answer_on, open_with, ranking_on }

with test_tabs

test "an issue waits on a list that a sentence leads into" {
  tab = open_with(
    in_crash(
      each(
        "Blocked by the following issues:\n- #2\n- #3",
        "This depends on two things:\n1) #2\n2) #3",
      )
    )
  )
  expect ranking_on(tab) == ["#2: 2", "#3: 2"]
}

test "an issue still waits once the first of its listed blockers is finished" {
  tab = open_with(
    in_crash(each("Blocked by:\n- #2, #3", "Blocked by:\n- #2\n  which needs a rewrite\n- #3"))
  )
  tab.visit("/?issue=2")
  tab.click("Mark finished")
  expect ranking_on(tab) == ["#3: 2"]
}

test "an issue holds up the list that it says it blocks" {
  tab = open_with(in_crash("This blocks the following:\n- #2\n- #3"))
  expect ranking_on(tab) == ["#1: 3"]
  expect tab.texts(css(".task .about")) == ["#1 · holds up 2 issues"]
}

test "an issue waits on the one that's named after \"this\"" {
  tab = open_with(in_crash(each("Blocked by this issue: #2", "Depends on this PR #2")))
  expect ranking_on(tab) == ["#2: 2", "#3: 1"]
}

test "an upstream bug that's named after \"this\" needs untangling" {
  tab = open_with(in_crash("Blocked by this upstream bug: ink/well#9"))
  expect ranking_on(tab) == ["#2: 1", "#3: 1"]
  expect tab.texts(css("[aria-labelledby=stuck] li"))
    == ["ink/well#9 hasn't been pasted, so it counts as open."]
}

test "a duplicate of \"this one\" is folded into it" {
  tab = open_with(in_crash("Closed\nDuplicate of this one: #2"))
  expect answer_on(tab)
    == "This is a duplicate of #2, which has no open blocker, and can start today."
  expect ranking_on(tab) == ["#2: 2", "#3: 1"]
}

test "waiting for \"this\" links nothing, and nor does a list of related issues" {
  tab = open_with(in_crash("I've been waiting for this ever since #2.\nRelated issues:\n- #3"))
  expect ranking_on(tab) == ["#1: 1", "#2: 1", "#3: 1"]
}

const thread = """
  #1 Crash
  Opened by @ana
  bo commented on May 4
  #2 would help here.
  cy commented on May 5
  Blocked by #3
  """

test "a comment that begins with a number leaves that issue alone" {
  tab = open_with("#2 Parser\nOpened by @bo\n+1 from @cy, @di\n#3 Lexer")
  tab.click("Paste issues")
  tab.type("Issue texts", thread)
  expect tab.texts(css(".entry b")) == ["#1 Crash"]
  expect tab.texts(css(".reading .alert")) == [
    "1 line that looks like a heading was kept as text in a comment. Put --- above one to start a new issue.",
  ]

  tab.click("Add 1 issue")
  expect ranking_on(tab) == ["#2: 3", "#3: 1"]
  expect tab.texts(css(".task .title")) == ["Parser", "Lexer"]
}

test "a rule above a kept line makes it an issue, as the preview says" {
  tab = open_tab("/")
  tab.paste(css("h1"), thread.replace("#2 would", "---\n#2 would"))
  expect tab.texts(css(".entry b")) == ["#1 Crash", "#2 would help here."]
  expect tab.count(css(".reading .alert")) == 0
}

const backtrace = """
  #1 Crash
  bo commented on May 4
  #0 0x7f in write ()
  #1 0x7a in save ()
  #2 0x7b in main ()
  Blocked by #4
  #4 Sync
  Opened by @di
  cy commented on May 5
  +1
  ---
  #5 Export
  """

test "a backtrace in a comment makes up no issues" {
  tab = open_tab("/")
  tab.click("Paste issues")
  tab.type("Issue texts", backtrace)
  expect tab.texts(css(".entry b")) == ["#1 Crash", "#4 Sync", "#5 Export"]
  expect tab.has_text(css(".reading .alert"), "3 lines that look like headings were kept as text")

  tab.click("Add 3 issues")
  expect ranking_on(tab) == ["#4: 2", "#5: 0"]
}

// This was saved before such a list gave any links.
const saved_earlier = `
  {"tracker": {"issues": {
    "#1": {"title": "Crash", "text": "#1 Crash\nOpened by @ana\nBlocked by these:\n- #2",
           "state": "open", "state_in_text": "open", "supporters": ["ana"]},
    "#2": {"title": "Parser", "text": "#2 Parser",
           "state": "open", "state_in_text": "open", "supporters": []}
  }, "links": [], "home": ""}, "is_example": false}
  `

test "a saved issue opens as it was read, and is read afresh when it's edited" {
  tab = open_tab("/")
  tab.store(:local, "tracker", saved_earlier)
  tab.visit("/?issue=1")
  tab.reload()
  expect ranking_on(tab) == ["#1: 1", "#2: 0"]

  tab.click("More for #1")
  tab.click("Edit the text")
  tab.click("Save")
  expect ranking_on(tab) == ["#2: 1"]
}

test "the issues that are \"blocked by this\" wait on it" {
  tab = open_with(
    in_crash(
      each(
        "Issues blocked by this:\n- #2\n- #3",
        "These are waiting on this one: #2, #3",
        "Other issues that depend on this:\n- #2\n- #3",
      )
    )
  )
  expect ranking_on(tab) == ["#1: 3"]
  expect tab.texts(css(".task .about")) == ["#1 · holds up 2 issues"]
}

test "an issue waits on the ones that \"block this\"" {
  tab = open_with(in_crash("The following issues block this:\n- #2\n- #3"))
  expect ranking_on(tab) == ["#2: 2", "#3: 2"]
}

test "an issue waits on a PR that \"fixes this\"" {
  tab = open_with(in_crash("bo commented on May 4\nI opened a PR that fixes this: #2"))
  expect ranking_on(tab) == ["#2: 2", "#3: 1"]
  expect tab.attribute(css("mark:has(a)"), "data-tip") == "Read as: waits for a fix"
}

test "the issues that are \"fixed by this PR\" wait on it" {
  tab = open_with(in_crash("Issues fixed by this PR:\n- #2"))
  expect ranking_on(tab) == ["#1: 2", "#3: 1"]
  expect tab.attribute(css("mark:has(a)"), "data-tip") == "Read as: is a fix for"
}

test "an issue that's \"no longer blocked by this\" is set free" {
  tab = open_with(in_crash("Blocks #2 and #3\nIssues no longer blocked by this:\n- #3"))
  expect ranking_on(tab) == ["#1: 2", "#3: 1"]
}

test "an issue that says it's \"blocked by this PR\" itself waits on that" {
  expect ranking_on(open_with(in_crash("This issue is blocked by this PR: #2")))
    == ["#2: 2", "#3: 1"]
}

test "an issue waits on its \"blocking issues\"" {
  tab = open_with(in_crash(each("Blocking issues: #2, #3", "### Blocking issues\n- #2\n- #3")))
  expect ranking_on(tab) == ["#2: 2", "#3: 2"]
}

test "an issue holds up what it says it's \"blocking\"" {
  expect ranking_on(open_with(in_crash("Blocking:\n- #2"))) == ["#1: 2", "#3: 1"]
}

test "an open issue with a lone \"Duplicates: #2\" isn't folded" {
  expect ranking_on(open_with(in_crash("Duplicates: #2"))) == ["#1: 1", "#2: 1", "#3: 1"]
}

test "a closed issue with a lone \"Duplicates: #2\" is folded" {
  tab = open_with(in_crash("Closed\nDuplicates: #2"))
  expect answer_on(tab)
    == "This is a duplicate of #2, which has no open blocker, and can start today."
  expect ranking_on(tab) == ["#2: 2", "#3: 1"]
}

const known_duplicates = """
  #1 Crash
  Opened by @ana
  Known duplicates: #2, #3
  #2 Parser
  Closed
  Opened by @bo
  Duplicate of #1
  #3 Lexer
  Closed
  Opened by @cy
  Duplicate of #1
  """

test "a report that lists its duplicates is offered, with everyone's support" {
  tab = open_with(known_duplicates)
  expect ranking_on(tab) == ["#1: 3"]
  expect not tab.is_visible("Needs untangling")
}

const possible_duplicates = """
  #1 Crash
  Closed
  Opened by @ana
  bot commented on May 3
  Possible duplicates:
  - #2
  bo commented on May 4
  Fixed in 2.1
  ---
  #2 Parser
  Opened by @bo
  #3 Lexer
  Opened by @cy
  Blocked by #1
  """

test "a fixed issue is finished, whatever duplicates a bot suggested" {
  tab = open_with(possible_duplicates)
  expect answer_on(tab) == "This is finished, and holds nothing up."
  expect ranking_on(tab) == ["#2: 1", "#3: 1"]
}

test "the duplicates that a ready issue lists are pointed out as mentions" {
  tab = open_with(in_crash("Possible duplicates: #2, #3"))
  expect tab.has_text(css(".loose-ends"), "The text of #1 also mentions #2 and #3, still open")
}

test "a closed \"Duplicate, see #3\" is folded, and its words are marked" {
  tab = open_with(in_blocker("Closed\n@cy: Duplicate, see #3"))
  expect ranking_on(tab) == ["#3: 3"]
  tab.visit("/?issue=2")
  expect answer_on(tab)
    == "This is a duplicate of #3, which has no open blocker, and can start today. Finishing it lets #1 start."
  expect tab.texts(css("mark[data-tone=unlinked]")) == ["Duplicate, see", "#3"]
}

test "ordinary words give no state, link or person" {
  tab = open_with(
    in_crash(
      "Open\n## Done\nDepends on the fixes in #2\nRelated fixes:\n- #3\ndi commented\nLinux: +1\nmacOS: +1"
    )
  )
  expect ranking_on(tab) == ["#2: 3", "#3: 1"]
}
