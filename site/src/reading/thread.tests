import ./samples { links_of, state_of }

test "links point from whoever waits, whichever way they were written" {
  expect links_of("Blocked by #2. Blocks #3.\nFixed by #4\nFixes #5\n#6 blocks this")
    == ["#1 after #2", "#3 after #1", "#1 fixed by #4", "#5 fixed by #1", "#1 after #6"]
}

test "a list under a heading is read until it ends" {
  expect links_of("Blocked by:\n\n- #2 like #7\n- legal\n* the lexer (#3)\n#4\nAlso see\n- #5")
    == ["#1 after #2", "#1 after #3", "#1 after #4"]
  expect links_of("Parts\n- [ ] #2\n- [x] #3\n- [ ] like #4") == ["#1 after #2"]
}

test "code, quotations and template hints are skipped, unless they never end" {
  expect links_of("```\nblocked by #2\n```\n> blocked by #3\n<!-- e.g.\nFixes #4 -->\nNeeds #5")
    == ["#1 after #5"]
  expect links_of("```\nblocked by #2") == ["#1 after #2"]
}

test "a later line can take a link back, and a guess at a blocker counts" {
  expect links_of("Blocked by #2 and #3\n@ana: no longer blocked by #2") == ["#1 after #3"]
  expect links_of("Maybe blocked by #2\nWas this fixed by #3?\nBlocked by #1") == ["#1 after #2"]
}

test "an issue that's closed as a duplicate is never read as finished" {
  for text in [
    "Closed\nDuplicate of #2",
    "Duplicate of #2\nana closed this as completed",
    "Closed as a duplicate of #2\nState: closed",
    "Closed\n@ana: probably a dupe of #2",
    "Closed\nDuplicate: #2",
    "Crashes.\nDuplicate of #2\nClosed",
    "Closed\n@ana: Can't repro but looks like a duplicate of #2",
    "Duplicate of:\n#2\nState: done",
    "Closed\n@ana: This looks like a dupe, see #2",
    "Closed as a duplicate, see #2",
    "Open\nana closed this as a duplicate. See #2",
    "Closed\nDuplicate? See #2",
    "Closed\nClosing duplicate, see #2",
  ] {
    expect state_of(text) == :duplicate("#2")
  }

  for text in [
    "Closed as duplicate\nState: closed",
    "Closed\nLabels: bug, duplicate",
    "Closed\n@ana: Duplicate.",
    "Closed\n@ana: This is a duplicate of an older report.",
    "Closed\nDuplicate of PROJ-12",
    "Closed\n@ana: Closing, duplicate.",
    "Marked as duplicate by @ana\nState: closed",
  ] {
    expect state_of(text) == :duplicate(none)
  }
}

test "an issue stays open if it's only guessed to be a duplicate, or is reopened" {
  for text in [
    "Is this a duplicate of #2?",
    "#2 is a duplicate of this",
    "Duplicate of #2\n@ana: it's not a duplicate of #2",
    "Closed as a duplicate of #2\nana reopened this",
    "Closed\nana reopened this\nDuplicate of #2",
    "Steps\nMerged\nDone",
    "@ana: Done",
  ] {
    expect state_of(text) == :open
  }
}

test "the author and those who agree are supporters, each once, and other speakers aren't" {
  text = "Open · opened by @Ana\n@bo: +1\n@cy: blocked by #2\ndi commented on May 3\nOh no.\nSame here\n@ANA: me too\nSupporters: bo, ed"
  expect read("#1", text, "").supporters == ["ana", "bo", "di", "ed"]
}

test "another project's issue names that project's issues by their bare numbers" {
  links = read("other/lib#1", "Blocked by #2 and ink/well#3", "ink/well").links
  expect links.map(link => link.blocker) == ["other/lib#2", "#3"]
}

test "a heading can have a state and links, but isn't linked to its own number" {
  expect state_of("#1 Crash [closed]") == :finished
  expect links_of("#1 Crash on save, blocked by #2") == ["#1 after #2"]
  expect state_of("Paste makes a duplicate of each row #1\nClosed") == :finished
}

test "only a plain denial takes a blocker back" {
  for later in [
    "Is this no longer blocked by #2?",
    "Soon this will no longer be blocked by #2",
    "Ready? No - blocked by #2",
    "Can't: blocked by #2",
    "@john-t: blocked by #2",
  ] {
    expect links_of("Blocked by #2\n{later}") == ["#1 after #2"]
  }
}

test "a list of blockers can describe each one, and run on to the next line" {
  for text in [
    "Blocked by #2 - parser, #3 - lexer",
    "Blocked by #2 and\n#3",
    "Not only blocked by #2 but also by #3",
  ] {
    expect links_of(text) == ["#1 after #2", "#1 after #3"]
  }
}

test "an issue is finished if it only talks about duplicates, or ends in the word" {
  for text in [
    "Closed, fixed by #2",
    "Crashes.\nClosed",
    "Closed\nSaving makes a duplicate of each row",
    "Closed\nIt's not a duplicate",
    "Closed\nThere is a duplicate key",
    "Closed\nSee the duplicate #2",
    "Closed\nSorry if this is a duplicate, I did search",
    "Closed\nA duplicate of each row is saved",
    "Closed\n@dup: thanks",
    "Closed\n@ana: Closed duplicate #2 as well",
  ] {
    expect state_of(text) == :finished
  }
}

test "a +1 counts even if its name has no @" {
  expect read("#1", "ana: +1\nbo: Me too\nNote: same here", "").supporters == ["ana", "bo"]
}

test "a list is read under a whole sentence, and to the end of each item" {
  text = each(
    "Blocked by the following issues:\n- #2\n- #3",
    "Blocked by these:\n- #2\n- #3",
    "This depends on the following:\n- #2\n- #3",
    "Blocked by:\n1) #2\n2) #3",
    "Blocked by:\n- #2, #3",
    "Blocked by:\n- #2\n  which needs a rewrite\n- #3",
    "Blocked by:\n- #2 for code blocks\n- #3",
    "- [ ] #2 and #3",
  )
  expect links_of(text) == ["#1 after #2", "#1 after #3"]
}

test "a list takes the phrase that leads into it, and not another that's in the line" {
  for heading in [
    "#1 Crash, blocked by these:",
    "Waiting on two fixes:",
    "Depends on a patch that fixes the crash:",
    "This blocks the release, and depends on the following:",
    "Blocked by the following, and blocks the release:",
    "Not blocked by these any more, but depends on:",
    "Fixes nothing. Blocked by this:",
    "Depends on this blocking ticket:",
    "Blocking issues for 2.0:",
    "@bo: Blocking issues for 2.0:",
  ] {
    expect links_of("{heading}\n- #2") == ["#1 after #2"]
  }

  expect links_of("Blocking these:\n- #2") == ["#2 after #1"]
  expect links_of("#3 depends on these:\n- #2") == ["#3 after #2"]
  expect links_of("Needs #2\nNo longer blocked by these dependencies:\n- #2").is_empty()
}

test "a list isn't linked unless the sentence before its colon has a phrase to spare" {
  for heading in [
    "Blocked by legal. Related issues:",
    "Blocked by the following issues",
    "Duplicate of the following:",
    "Code blocks look wrong in these:",
  ] {
    expect links_of("{heading}\n- #2").is_empty() and state_of("{heading}\n- #2") == :open
  }

  expect links_of("Blocked by #3, as found in:\n- #2") == ["#1 after #3"]
  expect links_of("Remaining fixes for 2.0:\n- [ ] #2") == ["#1 after #2"]
}

test "a heading inside an item is for that item's own list" {
  expect links_of("Blocked by:\n- a patch, which fixes these:\n  - #5\n- #2")
    == ["#5 fixed by #1", "#1 after #2"]
  expect links_of("- [ ] #2, which blocks these:\n  - #5\n- [ ] #3")
    == ["#1 after #2", "#5 after #2", "#1 after #3"]
  expect links_of("- [ ] #2 for code blocks\n- [ ] #3 and\n  #4")
    == ["#1 after #2", "#1 after #3", "#1 after #4"]
  for text in [
    "- Blocks:\n  - #5\n- Blocked by:\n  - #2",
    "- Blocks these:\n- #5\n- Blocked by these:\n- #2",
    "Blocks:\n - #5\n Blocked by:\n - #2",
    "Blocks:\n- #5\n  Blocked by:\n#2",
    "- Blocks\n- #5\n- Blocked by\n- #2",
  ] {
    expect links_of(text) == ["#5 after #1", "#1 after #2"]
  }
}

test "an item that only looks like a heading doesn't take the items beside it" {
  for item in [
    "#2 fixes",
    "#2 fixes the crash:",
    "#2\n- a patch that fixes the crash:\n  it hangs",
  ] {
    expect links_of("Blocked by:\n- {item}\n- #3") == ["#1 after #2", "#1 after #3"]
  }
}

test "another issue's list can come straight after this one's" {
  expect links_of("Blocked by:\n- #2\n#2 depends on these:\n- #3") == ["#1 after #2", "#2 after #3"]
}

test "a list ends at a line that's no more indented than it is" {
  expect links_of("  Blocked by:\n  - #2\n  Also see\n  - #5") == ["#1 after #2"]
}

test "an item's issues are marked on the lines where they stand" {
  text = "Blocked by these:\n- #2, #3 like #9\n- the lexer (#4)\n  and #5, sadly"
  expect read("#1", text, "").marks.map(mark => Text(text.lines()[mark.line][mark.start..mark.end]))
    == ["#2, #3", "#4", "#5"]
}

test "\"this issue\" doesn't hide the number after it" {
  text = each("Blocked by this issue: #2", "Depends on this PR #2", "Blocked by this: #2")
  expect links_of(text) == ["#1 after #2"]
  expect links_of("Fixed by this PR: #2") == ["#1 fixed by #2"]
  expect state_of("Closed\nDuplicate of this one: #2") == :duplicate("#2")
}

test "\"duplicates\" is still a verb before a bare number, and a list doesn't hide a real closing" {
  text = each(
    "Duplicates #2",
    "This duplicates this one: #2",
    "Duplicate of:\n- #2",
    "Closed\nDuplicates: #2.",
    "Possible duplicates: #2, #3. Closing as a duplicate of #2",
    "Possible duplicates:\n- #3\n@ana: Duplicate of #2",
    "- Duplicates:\n- Duplicate of: #2",
  )
  expect state_of(text) == :duplicate("#2")
}

test "a closed issue stays finished unless \"Duplicates: #2\" is the whole line" {
  text = each(
    "Duplicates: #2 and #3",
    "Duplicates: #2, among others",
    "This duplicates: #2",
    "Duplicates:\n#2",
    "Duplicates:\n- #2 - closed as a duplicate of #1",
    "Duplicates:\n- #2\n  (a dupe of #9)",
  )
  expect state_of("Closed\n{text}") == :finished
}

test "a list of duplicates inside a list of blockers isn't linked" {
  expect links_of("Blocked by:\n- #2, which has duplicates:\n  - #5\n- #3")
    == ["#1 after #2", "#1 after #3"]
}

test "a label beside a list isn't one of its items" {
  text = each(
    "- Blocking issues:\n  - #2\n- Issues blocked by this: #3",
    "- Blocked by:\n  - #2\n- Blocks: #3\n- Known duplicates: #4, #5",
    "Dependencies:\n- #2\n- Blocks: #3\n- Duplicates: #4, #5",
  )
  expect links_of(text) == ["#1 after #2", "#3 after #1"]
}

test "an item that only has a phrase's word in it stays in its list" {
  expect links_of("Blocked by:\n- {each("remove duplicates", "the parser")}: #2") == ["#1 after #2"]
}

test "a heading that only ends in \"duplicates\" still has its list of blockers" {
  heading = each(
    "Depends on two PRs that remove duplicates:",
    "Blocked by the following, which are duplicates:",
    "Blocked by these duplicates:",
  )
  expect links_of("{heading}\n- #2") == ["#1 after #2"]
}

test "a list of duplicates isn't taken by a phrase that was over before it" {
  heading = each("Needs triage, possible duplicates:", "Needs triage - these are duplicates:")
  expect links_of("{heading}\n- #2").is_empty() and state_of("Closed\n{heading}\n- #2") == :finished
}

test "looking forward to a blocker's end doesn't take it back" {
  later = each(
    "@bo: Can't wait for #2!",
    "@bo: I'll start once this is no longer blocked by #2",
    "@bo: I wish this wasn't blocked by #2",
  )
  expect links_of("Blocked by #2\n{later}") == ["#1 after #2"]
}

test "a denial stops short of the issue that still blocks" {
  text = each(
    "No longer blocked by #2, but by #3",
    "Blocked by #2 and #3\nNo longer blocked by #2, #3 is the last one",
    "Blocked by #2 and #3\nNo longer blocked by:\n- #2, but #3 remains",
  )
  expect links_of(text) == ["#1 after #3"]
}

test "an objection to being called a duplicate doesn't fold an open issue" {
  text = each(
    "Please don't close this as a duplicate of #2",
    "This is not quite a duplicate of #2",
    "Not sure this is a duplicate of #2",
  )
  expect state_of(text) == :open
}

test "a remark that another issue is a duplicate doesn't fold this one" {
  text = each(
    "Blocked by #2, which is a duplicate of #3",
    "Blocked by #2 (duplicate of #3)",
    "Blocked by:\n- #2 (dupe of #3)",
    "Blocked by #2. Note that #5 was closed as a duplicate of #3",
    "Blocked by #2\n@ana: Closing #5 in favor of #1",
    "Blocked by #2. Saving makes a duplicate of the row that was added in #3",
  )
  expect state_of(text) == :open and links_of(text) == ["#1 after #2"]
}

test "a remark on another issue's links doesn't change this one's" {
  expect links_of("Blocked by #2, which blocks #3") == ["#1 after #2", "#3 after #2"]
  expect links_of("Blocked by #2. See #3, which is not blocked by #2") == ["#1 after #2"]
}

test "each of several issues before a phrase is linked" {
  expect links_of("#2 and #3 block this") == ["#1 after #2", "#1 after #3"]
}

test "a name with a hyphen can close and reopen an issue" {
  expect state_of("Closed\nmary-jo reopened this") == :open
  expect state_of("Open\nmary-jo closed this as completed") == :finished
}

test "talk of closing an issue doesn't finish it, and nor does another issue's badge" {
  text = each(
    "@ana: Who closed this?",
    "@ana: Closing as soon as #3 lands",
    "bo mentioned this issue\nAnother crash #7\nClosed",
  )
  expect state_of("Open\n{text}") == :open
}

test "an issue is open once it's reopened with a reason" {
  expect state_of("Closed\n@ana: Reopening, since it still crashes") == :open
}

test "a text that has an issue twice gives the later state" {
  expect state_of("#1 Crash\nClosed\nIt crashes.\n#1 Crash\nOpen\nIt crashes.") == :open
  expect state_of("#1 Crash\nOpen\nIt crashes.\n#1 Crash\nClosed\nIt crashes.") == :finished
  expect state_of("#1 Crash\nClosed\nDuplicate of #2\n#1 Crash\nOpen") == :open
}

test "a hint in a line hides itself, and nothing else" {
  text = each(
    "<!-- List the blockers --> Blocked by #2",
    "<!-- List\nthe blockers --> Blocked by #2",
    "Blocked by #2 <!-- or: Duplicate of #4 -->",
    "Blocked by: <!-- such as #4 -->\n- #2",
  )
  expect links_of(text) == ["#1 after #2"] and state_of(text) == :open
}

test "a struck-out item doesn't end its list, and a hint that's only spoken of hides nothing" {
  text = each(
    "Blocked by:\n- ~~#3~~\n~~- #4~~\n- #2",
    "Type `<!--`\nNeeds #2\nand then `-->`",
    "Type <!--\n\nNeeds #2\nand then -->",
    "~~~~~~\nNeeds #2\n~~~~~~",
  )
  expect links_of(text) == ["#1 after #2"]
}

test "a state that's struck out doesn't count" {
  expect state_of(each("~~Closed~~\nStill broken", "Open\n~~Status: done~~")) == :open
}

test "a code block may be fenced by tildes, or by more backticks than it quotes" {
  expect state_of(each("~~~\nDuplicate of #3\n~~~", "````\n```\nDuplicate of #3\n```\n````"))
    == :open
}

test "an item is read though its number is in bold, or a tab follows its bullet" {
  expect links_of(each("- [ ] **#2**", "Blocked by:\n-\t#2")) == ["#1 after #2"]
}

test "a comment's +1 is its author's, whoever else it names" {
  comment = each(
    "@cy: thanks\n+1",
    "I commented on the old one\n+1",
    "Ana commented that it's slow.\nSame here",
    "+1 from me, cc @cy",
    "+1\nEdit: +1 again",
  )
  expect read("#1", "bo commented on May 4\n{comment}", "").supporters == ["bo"]
}

test "a supporter with two names is one person" {
  expect read("#1", "Supporters: Ana Lopez, Bo Chen", "").supporters == ["ana lopez", "bo chen"]
  expect read("#1", "Supporters: none", "").supporters.is_empty()
}

test "an issue that's only referred to doesn't take the phrase after it" {
  expect links_of(each("Part of #2 - depends on #3", "Part of #2: just waiting on #3"))
    == ["#1 after #3"]
  expect state_of("Closed\n@ana: See #2 (duplicate of #2)") == :duplicate("#2")
}

test "a denial doesn't finish an issue that was called a duplicate without naming its original" {
  called = each("Labels: duplicate", "@bo: This is a duplicate of an older report")
  expect state_of("Closed\n{called}\n@ana: it's not a duplicate of #2") == :duplicate(none)
}

test "a closed issue's second copy doesn't close it after a denial" {
  thread = "Duplicate of #2\nNot a duplicate of #2\n#1 Crash\nClosed"
  expect state_of("#1 Crash\nClosed\n{thread}") == :duplicate(none)
  expect state_of("#1 Crash\nOpen\n{thread}") == :finished
}

test "a last \"State:\" closes an issue after a denial, unless the text is laid out as JSON is saved" {
  thread =
    "bo commented:\nDuplicate of #2\n\nana commented:\nNot a duplicate of #2\n\nState: closed"
  expect state_of("#1 Crash\nOpened by @ana\n{thread}") == :finished
  expect state_of("#1 Crash\nOpened by @ana\n\n{thread}{each("", "\nBlocks #3")}")
    == :duplicate(none)
}

test "a phrase is shared until an issue doesn't share it, and a denial isn't shared" {
  expect links_of("Blocked by #2, see also #3 and #4") == ["#1 after #2"]
  expect links_of("Blocked by #2 and #3\nNo longer blocked by #2; #3 is still open")
    == ["#1 after #3"]
  expect links_of("Blocked by #2{each(";", ",", " and")} #3 depends on this")
    == ["#1 after #2", "#3 after #1"]
}

test "an item's issues all stay in its list when they're the subject of a phrase together" {
  expect links_of("- [ ] #2 and #3 depend on #4")
    == ["#1 after #2", "#1 after #3", "#2 after #4", "#3 after #4"]
}

test "an issue after \"as well as\" can be the subject of a remark" {
  text = "Blocked by #2 as well as #3 was closed as a duplicate of #4"
  expect state_of(text) == :open and links_of(text) == ["#1 after #2"]
}

test "a duplicate that's closed by mistake isn't finished, even by a denial" {
  text = "Closed\nClosed as a duplicate of #2 by mistake"
  expect state_of(text) == :duplicate("#2")
  expect state_of("{text}\nNot a duplicate of #2") == :duplicate(none)
  expect state_of("Closed\nbo closed this as a duplicate by accident") == :duplicate(none)
}

test "a mistake doesn't keep an issue from being reopened, or folded for another reason" {
  expect state_of("Closed\nReopening, since I closed it by mistake") == :open
  expect state_of("I filed this by mistake, it's a duplicate of #2") == :duplicate("#2")
}

test "a closing beside a duplicate phrase doesn't count if it was a mistake" {
  expect state_of("Open\nI closed it, by mistake. It's a duplicate of #2") == :open
}

test "a denial in backticks says nothing, but one in front of them counts" {
  shown = "Type `not a duplicate of #2` to undo it"
  expect state_of("Closed\n{shown}") == :finished
  expect state_of("Duplicate of #2\n{shown}") == :duplicate("#2")
  expect state_of("Duplicate of #2\nIt's not a `duplicate of #2`") == :open
}

test "a closing still counts where only its duplicate phrase is in backticks" {
  expect state_of("Open\nClosing as `duplicate of #2`") == :duplicate("#2")
  expect state_of("Open\n`bo closed this in favor of #2`") == :open
}
