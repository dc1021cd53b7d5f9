// A list gets the phrase that heads it. No form of one may leave a blocked issue in the ranking.
import test_tabs { css }
import ../rules/board { Board }
import ../rules/ranking
import ../rules/tracker { Link }
import ../views/steps { open_with, ranking_on }
import ./forms { Mood, Opening, write_list }
import ./paste
import ./samples { Source, Wording, link_to, links_of, phrases_of, state_of, tracker_saying }
import ./thread
import ./trio { in_crash }

table Ending | after: Str {
  colon      | ":"
  following  | " the following issues:"
  these      | " these:  "
  counted    | " two things:\n"
  fixes      | " the following fixes:"
  explained  | " these, which block the release:"
  bold       | " **the following:**"
  deduping   | " two changes that remove duplicates:"
  duplicated | " these, which are duplicates:"
}

test "a list gives a link for each issue that its items name, and no other" (
  opening: Opening,
  mood: Mood,
  wording: Wording,
  ending: Ending,
  items: List<forms.Item>,
  source: Source,
) {
  (list, named) = write_list(items)
  (earlier, adverb) = match mood {
    :stated => ("", "")
    :guessed => ("", "probably ")
    :denied => (named.map(id => "{wording.words} {id}\n").join(""), "no longer ")
  }

  heading = "{opening.before}{adverb}{wording.words}{ending.after}"
  tracker = tracker_saying("{earlier}{heading}{list}\nRelated:\n- #98", source)
  counts = mood == :stated or (mood == :guessed and not wording.is_fix)
  expect tracker.links == if counts { named.map(id => link_to(id, wording)) } else { [] }
}

test "a list gives the same links however it's spaced and stressed" (
  has_heading: Bool,
  items: List<forms.Item>,
  source: Source,
) {
  (space, stress) = (each(" ", "   ", "\t", " \t"), each("", "**", "_", "`"))
  (list, named) = write_list(items.map(item => if has_heading {
    item
  } else {
    forms.Item { ..item, bullet: :box }
  }))

  var said = list.replace("[ ] ", "[ ]{space}{stress}")
  for marker in ["-", "*", "1.", "2)"] { said = said.replace("\n{marker} ", "\n{marker}{space}") }

  expect tracker_saying("{if has_heading { "Blocked by:" } else { "Parts" }}{said}", source).links
    == named.map(id => link_to(id, :blocked_by))
}

test "an issue isn't offered while any one of the blockers that it lists is open" (
  ending: Ending?,
  first: forms.Item,
  others: List<forms.Item>,
  source: Source,
  pick: u8,
) {
  // Unticked boxes need no heading.
  heading = ending.map(it => "Blocked by{it.after}") else "Parts"
  items = ([first] + others).map(item => if ending is none {
    forms.Item { ..item, bullet: :box }
  } else {
    item
  })

  (list, named) = write_list(items)
  open = named[Int(pick) % named.size]

  var tracker = tracker_saying("{heading}{list}", source)
  for id in named {
    paste.read("{id} Task\n{if id == open { "Open" } else { "Closed" }}", "").add_to(edit tracker)
  }

  expect ranking.rank(Board(tracker)).map(task => task.id) == [open]
}

// `wording` is what the field means, and is none if its issues are only mentioned.
table Field | label: Str               | wording: Wording? {
  blockers  | "Blocked by"             | :blocked_by
  blocking  | "Blocking issues"        | :blocked_by
  blocks    | "Blocks"                 | :blocks
  waiters   | "Issues blocked by this" | :blocks
  fix       | "A PR that fixes this"   | :fixed_by
  fixed     | "Bugs fixed by this PR"  | :fixes
  copies    | "Duplicates"             | none
}

type Filling = blank | on_its_line | nested | beside

test "each field of a form gives its own links, whatever fields are next to it" (
  fields: List<(Field, Filling)>,
  has_bullets: Bool,
  source: Source,
) {
  var said = "", meant = List<Link>()
  for at, (field, filling) in fields {
    (first, second) = ("#{2 * at + 2}", "#{2 * at + 3}")
    said.add("{if has_bullets { "- " } else { "" }}{field.label}:")
    said.add(match filling {
      :blank => "\n"
      :on_its_line => " {first}, {second}\n"
      :nested => "\n  - {first}\n  - {second}\n"
      :beside => "\n- {first}\n- {second}\n"
    })

    if filling != :blank and field.wording is some(wording) {
      meant.extend([link_to(first, wording), link_to(second, wording)])
    }
  }

  expect tracker_saying(said, source).links == meant
}

test "a wording at the end of a line heads a list" {
  expect phrases_of("## Blocked by:") == "this blocked_by "
}

test "a list under a heading is read until it ends" {
  expect links_of("Blocked by:\n\n- #2 like #7\n- legal\n* the lexer (#3)\n#4\nAlso see\n- #5")
    == ["#1 after #2", "#1 after #3", "#1 after #4"]
  expect links_of("Parts\n- [ ] #2\n- [x] #3\n- [ ] like #4") == ["#1 after #2"]
}

test "a list of blockers can describe each one, and run on to the next line" {
  for text in [
    "Blocked by #2 - parser, #3 - lexer",
    "Blocked by #2 and\n#3",
    "Not only blocked by #2 but also by #3",
  ] {
    expect links_of(text) == ["#1 after #2", "#1 after #3"]
  }
}

test "a list is read under a whole sentence, and to the end of each item" {
  text = each(
    "Blocked by the following issues:\n- #2\n- #3",
    "Blocked by these:\n- #2\n- #3",
    "This depends on the following:\n- #2\n- #3",
    "Blocked by:\n1) #2\n2) #3",
    "Blocked by:\n- #2, #3",
    "Blocked by:\n- #2\n  which needs a rewrite\n- #3",
    "Blocked by:\n- #2 for code blocks\n- #3",
    "- [ ] #2 and #3",
  )
  expect links_of(text) == ["#1 after #2", "#1 after #3"]
}

test "a list takes the phrase that leads into it, and not another that's in the line" {
  for heading in [
    "#1 Crash, blocked by these:",
    "Waiting on two fixes:",
    "Depends on a patch that fixes the crash:",
    "This blocks the release, and depends on the following:",
    "Blocked by the following, and blocks the release:",
    "Not blocked by these any more, but depends on:",
    "Fixes nothing. Blocked by this:",
    "Depends on this blocking ticket:",
    "Blocking issues for 2.0:",
    "@bo: Blocking issues for 2.0:",
  ] {
    expect links_of("{heading}\n- #2") == ["#1 after #2"]
  }

  expect links_of("Blocking these:\n- #2") == ["#2 after #1"]
  expect links_of("#3 depends on these:\n- #2") == ["#3 after #2"]
  expect links_of("Needs #2\nNo longer blocked by these dependencies:\n- #2").is_empty()
}

test "a list isn't linked unless the sentence before its colon has a phrase to spare" {
  for heading in [
    "Blocked by legal. Related issues:",
    "Blocked by the following issues",
    "Duplicate of the following:",
    "Code blocks look wrong in these:",
  ] {
    expect links_of("{heading}\n- #2").is_empty() and state_of("{heading}\n- #2") == :open
  }

  expect links_of("Blocked by #3, as found in:\n- #2") == ["#1 after #3"]
  expect links_of("Remaining fixes for 2.0:\n- [ ] #2") == ["#1 after #2"]
}

test "a heading inside an item is for that item's own list" {
  expect links_of("Blocked by:\n- a patch, which fixes these:\n  - #5\n- #2")
    == ["#5 fixed by #1", "#1 after #2"]
  expect links_of("- [ ] #2, which blocks these:\n  - #5\n- [ ] #3")
    == ["#1 after #2", "#5 after #2", "#1 after #3"]
  expect links_of("- [ ] #2 for code blocks\n- [ ] #3 and\n  #4")
    == ["#1 after #2", "#1 after #3", "#1 after #4"]
  for text in [
    "- Blocks:\n  - #5\n- Blocked by:\n  - #2",
    "- Blocks these:\n- #5\n- Blocked by these:\n- #2",
    "Blocks:\n - #5\n Blocked by:\n - #2",
    "Blocks:\n- #5\n  Blocked by:\n#2",
    "- Blocks\n- #5\n- Blocked by\n- #2",
  ] {
    expect links_of(text) == ["#5 after #1", "#1 after #2"]
  }
}

test "an item that only looks like a heading doesn't take the items beside it" {
  for item in [
    "#2 fixes",
    "#2 fixes the crash:",
    "#2\n- a patch that fixes the crash:\n  it hangs",
  ] {
    expect links_of("Blocked by:\n- {item}\n- #3") == ["#1 after #2", "#1 after #3"]
  }
}

test "another issue's list can come straight after this one's" {
  expect links_of("Blocked by:\n- #2\n#2 depends on these:\n- #3") == ["#1 after #2", "#2 after #3"]
}

test "a list ends at a line that's no more indented than it is" {
  expect links_of("  Blocked by:\n  - #2\n  Also see\n  - #5") == ["#1 after #2"]
}

test "an item's issues are marked on the lines where they stand" {
  text = "Blocked by these:\n- #2, #3 like #9\n- the lexer (#4)\n  and #5, sadly"
  expect thread.read("#1", text, "").marks
      .map(mark => Text(text.lines()[mark.line][mark.start..mark.end]))
    == ["#2, #3", "#4", "#5"]
}

test "a label beside a list isn't one of its items" {
  text = each(
    "- Blocking issues:\n  - #2\n- Issues blocked by this: #3",
    "- Blocked by:\n  - #2\n- Blocks: #3\n- Known duplicates: #4, #5",
    "Dependencies:\n- #2\n- Blocks: #3\n- Duplicates: #4, #5",
  )
  expect links_of(text) == ["#1 after #2", "#3 after #1"]
}

test "an item is read though its number is in bold, or a tab follows its bullet" {
  expect links_of(each("- [ ] **#2**", "Blocked by:\n-\t#2")) == ["#1 after #2"]
}

test "a commenter's name doesn't head a list" {
  expect paste.read("#1 Crash\nneeds-coffee commented:\n#2 would help", "").entries[0].links
    .is_empty()
}

test "an issue waits on a list that a sentence leads into" with test_tabs {
  tab = open_with(
    in_crash(
      each(
        "Blocked by the following issues:\n- #2\n- #3",
        "This depends on two things:\n1) #2\n2) #3",
      )
    )
  )
  expect ranking_on(tab) == ["#2: 2", "#3: 2"]
}

test "an issue still waits once the first of its listed blockers is finished" with test_tabs {
  tab = open_with(
    in_crash(each("Blocked by:\n- #2, #3", "Blocked by:\n- #2\n  which needs a rewrite\n- #3"))
  )
  tab.visit("/?issue=2")
  tab.click("Mark finished")
  expect ranking_on(tab) == ["#3: 2"]
}

test "an issue holds up the list that it says it blocks" with test_tabs {
  tab = open_with(in_crash("This blocks the following:\n- #2\n- #3"))
  expect ranking_on(tab) == ["#1: 3"]
  expect tab.texts(css(".task .about")) == ["#1 · holds up 2 issues"]
}
