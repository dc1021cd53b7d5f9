import test_tabs { css, open_tab, wait }
import ./steps { leads_on, open_with }

with test_tabs

test "the page opens on the most popular report, and leads from it to work that can start" {
  tab = open_tab("/")
  expect tab.texts(css("h1")) == ["My notes vanish when I edit on two devices"]
  expect tab.texts(css(".answer")) == [
    "This is a duplicate of #311, which waits on 3 open issues. Underneath, 1 task is yours, 1 can start today and 1 is taken.",
  ]
  expect tab.texts(css(".leads small")) == [
    "#277 · 16 people waiting · Yours",
    "#240 · 21 people waiting",
    "#402 · 16 people waiting · Taken by ravi",
  ]

  tab.click(css(".leads a", showing: "Stable ids for paragraphs"))
  expect tab.texts(css(".answer")) == [
    "This has no open blocker, and can start today. Finishing it lets #305, #356 and #371 start.",
  ]

  tab.back()
  expect tab.texts(css(".pill")) == ["Duplicate"]
}

test "each kind of issue has its own answer" {
  for (name, answer) in [
    (
      "467",
      "This is a duplicate of #482, which is a duplicate of #311, which waits on 3 open issues. Underneath, 1 task is yours, 1 can start today and 1 is taken.",
    ),
    (
      "254",
      "This is a duplicate of #240, which has no open blocker, and can start today. Finishing it lets #305, #356 and #371 start.",
    ),
    (
      "390",
      "This has no open blocker, and can start today. A fix has landed in #391, so it may only need checking.",
    ),
    ("268", "This is finished, and holds nothing up."),
    ("papermill/core%2388", "This hasn't been pasted. Until it is, it counts as open."),
  ] {
    tab = open_tab("/?issue={name}")
    expect tab.texts(css(".answer")) == [answer]
  }
}

test "an issue that leads to no task says what it's stuck on" {
  tab = open_tab("/?issue=333")
  expect tab.texts(css(".verdict .snags li"))
    == ["#333 and #330 wait on each other, so none of them can start."]
  expect tab.texts(css("aside .snags li")) == [
    "#330 and #333 wait on each other, so none of them can start.",
    "papermill/core#88 hasn't been pasted, so it counts as open.",
  ]
}

test "the people who are waiting are listed, each once" {
  tab = open_tab("/?issue=402")
  expect tab.texts(css(".waiting h2")) == ["16 people waiting"]
  expect tab.texts(css(".person .handle")).join(" ")
    == "ravi kofi priya tomas wen amara jonas leila sasha noor diego ingrid felix hana mira oskar"
  expect tab.texts(css(".repeat .handle")) == ["ravi", "kofi"]
}

test "the text shows which phrases became links, and which didn't" {
  tab = open_tab("/?issue=371")
  expect tab.texts(css("mark[data-tone=unlinked]"))
    == ["duplicate of", "#356", "duplicate of", "#356"]
  expect tab.texts(css("mark[data-tone=support]"))
    == ["Open · opened by @marco", "+1 from @bea, @noor and @zara"]

  tab.visit("/?issue=290")
  expect tab.texts(css("mark[data-tone=link]")) == ["Blocked by", "#254", "and", "#277"]
  tab.click(css("mark a", text: "#254"))
  expect tab.texts(css("mark[data-tone=duplicate]")) == ["duplicate of", "#240"]
}

test "a link that came from a duplicate says so" {
  tab = open_tab("/?issue=240")
  expect tab.texts(css(".blockers li")) == ["#198 Version the file format"]
  expect tab.texts(css(".waiters li")) == [
    "#290 Three-way merge for notes through #254",
    "#305 Show conflicting edits side by side",
    "#356 Link to a single paragraph",
    "#371 Comments in the margin",
  ]
  expect tab.texts(css(".folded-in li")) == ["#254 Paragraphs lose their identity on save"]
}

test "a ready task points out the open issues that it only mentions" {
  tab = open_with(
    "#1 Crash\nNot before #2 lands. See #3, #4 and #9.\n#2 Parser\n#3 Lexer [closed]\n#4 Sync\nNeeds #1"
  )
  expect tab.texts(css(".loose-ends")) == [
    "The text of #1 also mentions #2, still open, though not as a blocker. Have a look before you start.",
  ]
}

test "a duplicate shows everyone who waits for its survivor, and a finished issue shows nobody" {
  tab = open_tab("/?issue=467")
  expect tab.texts(css(".waiting h2")) == ["15 people waiting"]
  tab.visit("/?issue=268")
  expect tab.count(css(".waiting")) == 0
}

test "pointing at a marked phrase says how it was read" {
  tab = open_tab("/?issue=298")

  // A scroll hides a tooltip, so the phrase has to be in view already.
  tab.resize(1280, 1400)
  tab.hover(css("mark", text: "fixed by"))
  wait(1s)
  expect tab.is_visible("Read as: waits for a fix")
}

test "the keyboard can find out how each phrase was read" {
  (name, explanation) =
    each(("298", "Read as: waits for a fix"), ("482", "Read as: is a duplicate"))
  tab = open_tab("/?issue={name}")
  tab.resize(1280, 1400)
  tab.press_in(css("mark a"), "tab")
  tab.press("shift+tab")
  wait(1s)
  expect tab.is_visible(explanation)
}

test "an issue with seven free tasks underneath leads to the first six" {
  tasks = List.filled_by(7, at => "#{at + 2} Task")
  tab = open_with("#1 Crash\nBlocked by #2, #3, #4, #5, #6, #7 and #8\n{tasks.join("\n")}")
  expect leads_on(tab) == ["#2", "#3", "#4", "#5", "#6", "#7"]
  expect tab.is_visible("These are the 6 with the most people waiting.")
}
