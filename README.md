# What is really blocking this

This is a web page for a contributor who wants to know what to work on. A popular bug report often duplicates another, which waits on three more. You paste the issues' texts, and the page reads phrases such as "blocked by" and "duplicate of" in them. It then leads you to the tasks that can start today, ranked by how many different people are waiting behind them.

The page has no server, and your issues stay in your browser. It's written in Stet, whose pages are experimental, and it has only been tried in Chromium.

## Running it

    stet run --watch    # serves it at http://127.0.0.1:8080
    stet test           # runs the tests, most of the page's in Chromium
    stet prove          # proves the claims
    stet release        # writes the site to site/dist, which works in any folder

## Finding a task

The page opens on a made-up project, which your first paste replaces. Press **Paste issues**, and paste this text or press **Try a sample**:

    #1 Export crashes on large files
    Opened by @ana
    @bo: +1
    Duplicate of #2

    #2 Export runs out of memory
    Opened by @cy
    Blocked by #3 and #4

    #3 Stream rows to disk
    Opened by @bo

    #4 Upgrade the zip library
    Closed

A preview shows what was read. Press **Add 4 issues**, and the page leads you to one task: **#3 Stream rows to disk, with 3 people waiting.** That's because #1 is folded into #2, which waits on #3 and #4, and #4 is finished. The people are ana, bo and cy, and bo counts once though he's on two issues.

Open #3 and press **I'll take this** to make it yours. Once you press **Mark finished** there, #2 is offered.

## Bringing in a GitHub project

Run these with GitHub's `gh` command, in a clone of the project. Raise the limit if it has over 300 issues or pull requests.

    gh issue list --state all --limit 300 --json number,title,url,state,labels,assignees,author,body,comments,stateReason
    gh pr list --state all --limit 300 --json number,title,url,state,labels,assignees,author,body,comments

Paste what the first prints, and add those issues. Then do the same with the second. If the preview asks which project plain numbers belong to, choose yours. To catch up later, paste them again.

## What's proved, and what's only tested

Once your texts have been read into issues and links, the page's main rules are proved. An issue with an open blocker is never offered. Closing an issue as a duplicate passes on its blockers and supporters, and never counts as finishing it. Each person counts once for a task, and the tasks with the most people come first.

**Reading the texts is only tested,** and so are saving, Undo and all that's on the screen. A text that's misread can get blocked work offered, or people miscounted. So the page marks what it read in each text, and a ready task points out the open issues that it only mentions.

Below are [the rules](#the-rules), [how a text is read](#how-a-text-is-read), [the known limits](#known-limits), [the proofs and tests](#the-proofs-and-tests) and [the code](#the-code).

## The rules

A *link* is a blocker or a fix. A *survivor* is the issue at the end of a chain of duplicates, or any issue that isn't a duplicate. A *supporter* is an issue's author, or someone who says "+1" or the like. Your *mark* is what **I'll take this** puts on an issue.

These must always hold, for texts in the forms below and within the known limits:

1. **Closing an issue as a duplicate never finishes it,** and nor does then denying that it's one. Its blockers and supporters pass to the survivor, and whatever waited on it now waits on the survivor.
2. **Each supporter counts once for each task,** however many issues, paths or lines of a comment they're behind. A comment only counts someone else whom it names in a form such as `@cy: +1`.
3. **An issue with an open blocker is never offered as ready.** Whichever way a link is written, it points from the issue that waits to the one that it waits on.
4. **A line that's kept as part of a comment never changes another issue's title, text or supporters.**
5. **Listing an issue's duplicates never folds that issue away, or moves its supporters.**
6. **An issue that gh's JSON says is open is never folded or finished by its text.**
7. **Choosing the project loses no link and no supporter.**
8. **Each ready task is in exactly one list or counted as hidden, and one that anybody has is never offered as free.**
9. **Taking, assigning and narrowing never finish, block or unblock an issue, or change how many people wait on it.**
10. **Clearing never removes an open issue,** or changes whether it's ready, whose it is or who waits on it. One Undo brings back all that was cleared, as it was.
11. **No pasted text stops the page, whatever letters it has.**

### What's offered

- A blocker that hasn't been pasted counts as open, as does a duplicate with no known survivor. Neither is offered, and nor are issues that wait on each other. They're all listed under "Needs untangling".
- An issue that was closed as not planned stops blocking. Nobody waits through such an issue, or through a finished one. An issue doesn't wait on its own duplicate.
- "Fixed by" makes an issue wait for its fix. Once that has landed, the issue isn't closed for you, but is offered with a note that it may only need checking.
- Someone who waits behind two tasks counts for both, and once in the total above the ranking. A tie goes to the task that holds up more issues, then to the lower number, and then to this project's issue.

### Yours, free and taken

A ready task is **yours** if you've taken it. Otherwise it's **taken** if it has an assignee or is a pull request, and **free** if not. They're listed under "Yours", "Start today" and "Already taken". An issue's page leads to yours, then the free and then the taken, and the map and "All issues" tell them apart.

- Only a survivor's page has **I'll take this** and **Give it up**. Your mark outlasts a reload, pasting again and choosing the project, but not removing its issue. If your task stops being ready, it stays under "Yours", below the ready ones, and says why. It isn't listed while it's finished or not planned.
- Your mark passes to the survivor, even one that hasn't been pasted, and goes back with **Not a duplicate**. Giving up a survivor gives up its duplicates too. A duplicate's assignees and labels don't pass, and nor does being a pull request.
- Above the lists, you can set any label to "only" or "without". A task shows if it has no "without" label and, if any are set, at least one "only" label. That narrows "Start today", its total and "Already taken", and nothing else. The choice outlasts a reload, and Undo leaves it alone.

### Changing issues

You can finish, reopen, link, unlink, edit and close issues as duplicates by hand, and paste anywhere on the page. `/` finds an issue, and Ctrl+Z or ⌘Z undoes up to 30 steps, until a reload or a change in another tab. An edit that you leave by Escape or Back is kept until a reload. On a phone the map opens zoomed in, so drag it, or press its last button to see it whole.

A saved issue keeps the state and links that were read when it was pasted, even if its text is now marked with more. Pasting or editing it again replaces what was read, so a link that you removed comes back if the text still has it. Links that you added stay, and so does a state that you set, unless the text has a new one. A duplicate keeps its original if the new text only says that it's closed, or that it's a duplicate and not of what. So to mend a finished issue that was folded by mistake, press **Not a duplicate** and then **Mark finished**.

### Projects

Another project's #12 is a different issue from this one's. Until the page knows your project, the preview asks whenever a paste names one in full. Only JSON that's pasted into an empty tracker settles it without asking. Saved issues and links that name your project then get plain numbers.

An issue that was pasted under both names gets the texts, assignees and labels of both, and is a pull request or yours if either was. It keeps the state of the one that was saved first, unless that's finished or not planned, or was only read from its text and gh's JSON says that the other is open. An edit reads the two texts as one.

### Clearing closed issues

On "All issues", **Clear closed issues** says how many would go, and at one press removes those that are finished, merged, not planned or closed as duplicates. Their texts, your marks on them and the links to and from them go too. The project and the label choice stay, and so does a link that a cleared text gave between two other issues. Pasting a cleared issue brings it back.

A finished or not planned issue stays if links join it to an open issue that you've pasted. The chain may change direction, and may pass through an issue that hasn't been pasted. A duplicate's links count as its survivor's. A duplicate stays while it has something to pass on, which is when:

- it has a link that's in such a chain, or that's between two issues of which neither is finished or not planned. A link to its own survivor, or to another duplicate of that, doesn't count;
- its survivor is open or hasn't been pasted, and it has your mark or a supporter whom the survivor doesn't have itself. The same holds if its chain ends at a duplicate with no known survivor, and that one stays for a link; or
- another duplicate that stays leads through it.

## How a text is read

The reading goes by words and their places, and not by what a sentence means.

### Where an issue begins

An issue begins with `#12 Title` at the start of a line. After `---` or at the top, it can also be `Title #12`, with its state or author below. A title that begins like a sentence, as `#12 should support tabs` does, needs a blank line or `---` above it, and its state or author below.

Such a line starts an issue even if it's indented or in a backtrace, unless it's in a code block or directly under a bare heading such as `Blocked by:`. A bullet keeps it in a list.

Once an issue has a comment heading such as `bo commented on May 4`, such a line only starts a new one after `---`, or if the next line that isn't blank gives a state or an author. An event such as `ana closed this` isn't such a state. Otherwise the line is read as part of the comment, and the preview says how many were kept.

### What's skipped

Fenced code blocks, HTML comments, quotations and struck-out text are skipped. A code block or an HTML comment that's never closed is read as ordinary text, and that goes for each post by itself. In plain text, a post ends at a comment heading, or at a title that has `---` above it or a state or an author below. In JSON, the saved text gets a backslash before the opening line.

### Blockers and fixes

| For | It reads |
|-|-|
| Blockers | blocked by, depends on, waiting on, needs, requires, blocks, and an unticked box such as `- [ ] #3` |
| Fixes | fixed by, resolved by, fixes, closes |
| Fixes, in a pull request's description | also fix, fixed, close, closed, resolve and resolved, directly before an issue that no blocker phrase has, as one does in `Blocked by the fix #3` |

**The issue after a phrase** is `#3`, `ink/well#3` or its address. It has to come before any comma, and "needs" and "requires" only link an issue that comes next. It may follow `this:`, or `this` and up to three words that end in issue, bug, ticket, PR, pull request or one, as in `blocked by this upstream bug: #3`. `Waiting for this since PR #3` and `can't wait for #3` are only mentions.

**A phrase is about the issues that are named just before it,** as in `#2 and #3 block this`, `#2, which blocks #3` and `#2 (duplicate of #3)`. Otherwise it's about this issue, as in `Part of #2 - depends on #3`.

**The words that describe a blocker are ordinary words.** `Depends on the fixes in #2` waits on #2. That goes for any phrase's words between a blocker phrase or "fixed by" and its issue, and anywhere in an item of a list of blockers or fixes. They're still a phrase where they begin the item or a new clause: after "and", "but", "so" and the like, a comma, a dash, a `|`, an opening bracket or an issue, with small words such as "this PR also" in between. A second "depends on #3" or the like always keeps its blocker.

**A sentence's later issues share its phrase** for as long as each comes right after a comma, a semicolon, "and", "&", "plus" or "as well as", and has no phrase of its own. `Blocked by #2 Parser, #3 Lexer` links both, and so does a plain list such as `#2 or PR #3` or `#2 (see #9), #3`. `Blocked by #2; #3 depends on this` and `Blocked by #2, see also #3 and #4` wait only on #2. A phrase isn't shared past a full stop or another phrase, or on to the next line outside a list.

A phrase is only an issue's own if it names an issue or "this", or heads a list, and isn't a remark such as `#3, which blocks #4`. In a plain list it has to follow directly, so `Blocked by #2, #3 | Blocks #4` is all about this issue.

**A pull request's description** runs from below its title to the first comment heading, even the author's own, and leaves out one-line comments such as `@bo: thanks`. In JSON it's the body, as far as any line that's only `bo commented:`.

### Lists

A list takes the phrase of a heading such as `Blocked by:`. So it does under a line that ends in a colon, if the last sentence has a blocker or fix phrase that names no issue, as in `This blocks the following:`. Items may have bullets or numbers, may name several issues as a sentence does, and may go on over indented lines. A heading inside an item is only for the list that's indented under it. An item with a label of its own, such as `- Blocks: #3`, doesn't take its list's phrase.

**"Fixes" and "blocks" can be nouns,** whose lists are only mentioned, apart from unticked boxes. Just before a colon or a list, they're verbs if they begin their clause or have a subject: "this", "it", a word such as PR, bug or patch, or up to three words that begin with "this", "the", "my" or "our". So `The parser blocks:` links its list, and `Related fixes:` and `Export blocks:` don't. Earlier in the sentence, they have to begin their clause, follow a word such as "this", or have an object such as "the following". So `Export blocks the following:` links its list, and `The parser blocks for now:` doesn't.

### Phrases that point the other way

**In `Issues blocked by this: #2, #3`, the named issues are the subject.** So it goes for any blocker or fix phrase that's followed by "this", "this issue", "this task" or the like and then a colon, when it comes right after:

- "these", "the following", or one of issues, PRs, pull requests, bugs, tickets, tasks and things; or
- any of those, or its singular, and then "that" or "which", as in `I opened a PR that fixes this: #2`.

Words such as "are" and "no longer" may come between, and here "fix", "close" and "resolve" count like "fixes". No other sentence is turned round, so `This issue is blocked by this PR: #2` waits on #2.

**`Blocking issues:` lists what this issue waits on.** At the start of a line, "Blocking" and one of those nouns means "Blockers", before a colon or as a heading. Only a bullet, an item's number or `@ana:` may come first. `Blocking:`, `Blocking #2` and `This is blocking issues: #2` mean that this issue blocks.

### Guesses and denials

A phrase is a guess after a word such as "maybe" or "if", or in a question, which reaches back past a comma but not a semicolon. A guessed blocker counts, a guessed fix doesn't, and a guessed duplicate counts once the issue is closed. A guess or a denial in a heading covers its whole list.

`No longer blocked by #3` takes a link back. It reaches along a plain list, as far as a "but" or a new clause, so `not blocked by #2, but by #3` links #3. `This isn't blocked by #2 alone` links #2, and so do `by #2 only` and `by just #2`. A denial after "once", "when", "wish" and the like takes nothing back.

`Please don't close this as a duplicate of #3` is a guess. So is a duplicate phrase inside backticks that open and close on its line, and a denial of one in there says nothing. Backticks change nothing around just the number, or around a blocker or fix phrase.

### Open and closed

A state is `Open` or `Closed` under the title, `State: closed`, `Closed as not planned`, or an event such as `ana reopened this`, however that goes on. The latest counts, even where a text has its issue twice. A last word `Closed` only counts if no state came before.

These give no state, though one that tells of closing the issue as a duplicate counts once it's closed:

- a question, or a closing in a sentence with "by mistake", "by accident" or "accidentally";
- a Markdown heading such as `## Done`, or a word that heads a list, such as `Done:`;
- `Status: done`, "fixed" or "resolved" with a word such as "but", "only" or "still" in the sentence; and
- a line that begins with `State:`, `Status:` or `Closed`, and whose first clause says more than who, when or why. It may have a name after "by" (a handle, one word, capitalized words, or a role such as "the maintainer"), a date, a version, a commit, an issue, or a reason after "as", "because" and the like. That goes by a list of words, so `Closed on request` closes an issue and `Closed by the night shift` doesn't. Add `State: closed` below such a line.

### Duplicates

The phrases are duplicate of, dupe of, superseded by, in favor of, `Duplicates #3`, `Duplicate: #3` and `Dupe: #3`. Only an issue's own text can make it a duplicate.

**An issue that's said to be open isn't folded.** While its last state is open, such a phrase is only a guess. In plain text, a later closing makes it count. So does one on the phrase's own line, as in `Thanks! Closing in favor of #2` or `Duplicate of #2, closing`, but not `I'll close this as a duplicate of #2`. An issue with no state is folded by the phrase alone.

**A closed issue that's called a duplicate is one,** even with no "of" and number. Such words close nothing. There are three ways to say it with "duplicate", and the last two take "dupe" and "dup" too:

- The issue has the label "duplicate", or a line is just `Duplicate` or begins `Duplicate of`.
- The word ends its clause, and stands alone or is said of this issue with no "not" or "if", as in `Resolution: duplicate` or `This is an exact duplicate`. If "see" and one issue follow directly, as in `Duplicate, see #3`, that's the survivor.
- The word comes after "is a", "as a", "like a", "as" or "closed", in a line with no question mark, and with no "not" just before it. It ends the line, or "of", "see", "by" or "closing" comes next. This counts whatever its subject is, and even with "if", as in `Apologies if this is a duplicate.`

With no survivor, the issue needs untangling. `Duplicate rows are gone now` and `Not a duplicate, see #3` leave it finished.

**A denial only takes the survivor away.** After `Closed`, `Duplicate of #2` and `it's not a duplicate of #2`, the issue needs untangling. That ends if the text reopens it after calling it a duplicate, or closes it on a line below the denial, though only opening it again undoes "closed as a duplicate". JSON's own state doesn't count as below the denial, and nor does the state at the top of a closed issue's second copy. Denying a mere guess leaves the issue as it was closed.

**The issues after "duplicates" and a colon are only mentioned,** as in `Known duplicates: #2, #3`, and so are those in a list that it heads, even in unticked boxes. A blocker or fix phrase keeps its own list if it runs on to the colon or points at the list, as in `Depends on two PRs that remove duplicates:`. A line that's only `Duplicates: #2`, with one issue, could mean either, so it's a guess that this issue duplicates #2.

### Supporters

The page reads `Opened by @ana`, `@bo: +1`, `@cy: same here`, `+1 from @di` and `Supporters: ed, flo`, and a "+1" or the like under a comment heading. Other commenters and reactions aren't counted. In a list with commas each part is one person, and in one without, each word is. Names that differ only in case are one person, and `Supporters: none yet` and `Opened by mistake` add nobody.

Without its "@", `di: +1` only counts di outside a post of JSON or a comment with a heading. Inside one it's the writer's vote, as `Windows: +1` is. A one-line comment such as `@ed: thanks` ends a post under `@di:`, but not one under `di commented`.

### Assignees, labels and pull requests

The page reads the lines `Assignees: @bo, @cy` (or `Assignee:`, or `Assigned to`), `Labels: bug, good first issue` and `Type: pull request`, in any case, each with its value on the same line. The last of each kind counts, even in a comment, so `Type: bug` replaces `Type: pull request`. "None" or "no one" assigns nobody.

Commas part the labels, and any assignees that have no "@". `Assigned to` only counts if each of those has one or two words. Such a line may stand between a title and its state or author. A phrase on it is still read, so `Labels: blocked by #2` links #2.

### gh's JSON

Posts are read like any text, but only an issue's own fields and address give its assignees and labels, and say whether it's a pull request. Apart from the label "duplicate", those make no link, supporter or state, and a label may have a comma. They're saved in the text's last line, which begins `> From gh:`. To change them, edit that line, or add one such as `Assignees: @bo` below it.

JSON is saved as text. So in placing its state after a denial, any text is taken for JSON that has a blank line under its title and author, and another above its last `State:`.

An issue that was saved before the page read these fields counts as free until it's pasted or edited again. Old JSON has to be pasted again, since its fields weren't kept. Editing it, or an old text with that layout, adds a `> From gh:` line so that its posts assign nobody. You can delete the line.

## Known limits

Here " / " is a line break.

### Blocked work can be offered

- **A blocker is missed** in `Depends upon #2`, `Needs the fixes in #2`, `Depends on tests and fixes in #2`, `- [ ] Write the parser #2` and `This is blocked / by #2`. So is the second in `Blocked by #2; PR #3` and `Blocked by #2 Parser or #3 Lexer`. These are pointed out as mentions.
- **A blocker is hidden** in an alert such as `> [!IMPORTANT]`, in a Markdown link's own words, or in a GitLab subgroup's address. So it is between two fences that are each left open, or between two code blocks if the first opens on a list item's line.
- **A blocker is taken back** by anyone's denial, whatever that's about, as in `The docs part is not blocked by #2` or `not blocked by #2 by itself`. Denials are also seen in `Ready: no | Blocked by #2`, `Whether we ship it or not depends on #2` and `Using size_t requires #2`, and after `Option<T>`.
- **A link is read backwards** in `Known blocking issues: #2`, `Features blocked by this: #2`, `The following PR fixes this: #2`, `This is a bug that is fixed by this PR: #2`, `Depends on tables, lists and code blocks #2` and `Waiting on CI but the patch fixes #2`. So are unticked boxes under `Issues blocked by this` with no colon.
- **A blocker goes to the wrong issue.** `Parent: #2 | Blocked by: #3` and `Part of #2 · Depends on #3` block #2. `tokio#2` is taken for this project's #2.
- **An open blocker counts as finished** after `I closed this on my laptop and it crashed`, `Closed by watchdog`, `Closed by Windows Defender` or `Status: done, Windows next`, or with `**Done**` under its title. `Reopened on May 4`, `Reopened due to a regression` and `Re-opening this` don't reopen one.
- **A missed title gives its state to the issue above.** That happens with `**#2 Parser**`, `#2. Parser` and `Bug #2: Parser`, and with any title below an empty `Blocked by:`.
- **A wrapped line can replace a saved issue.** Before any comment heading, `This depends on / #2 landing first` gives #2 a new text, without its blockers or supporters. The preview says so.
- **A state can be out of date.** **Mark finished** outlasts a real reopening, since the text was open before too. Saving an issue that was joined from two names can finish it, even with no change.
- **A survivor can lose a duplicate's blockers and supporters.** That happens if you remove a duplicate from the middle of a chain, or if choosing the project joins the duplicate to an open copy of itself.
- **An edit overwrites a newer text from another tab,** if it was open while that was pasted.

### Other wrong answers

- **An issue is folded that isn't a duplicate,** by `I'm in favor of #2`, `Duplicate of: none | Related: #3`, `ana unmarked this as a duplicate of #3` or `Issues superseded by this: #2`. A closed or merged one is folded by `Removes a duplicate of the helper that #3 uses`.
- **Finished work needs untangling** after `The row was treated as a duplicate`, `#9 is a duplicate`, `Duplicate, rename and delete are broken` or `Labels: duplicate-detection`.
- **A link is made up** by `Blocked by: none | Related: #3` and `Blocked by #2; #3 is unrelated`, and for the lists under `Bug fixes:` and `Needs checking for duplicates:`.
- **People are miscounted.** `I don't think we need this`, `I don't have the same problem` and `Do you still need this?` count as votes. `Window opened on the second screen`, `Reported by valgrind`, `Opened by request` and `Supporters: everyone` each add a person. `@cy: +1` in bo's comment counts cy and not bo, though bo may only be answering.
- **A taken task can look free.** "I'm working on this", `bo self-assigned this`, `@ana: assigned to @bo` and a list under `Assignees:` assign nobody. So read a free task's comments before you start.
- **A paste can be cut wrongly.** After a comment, an issue with no `---`, state or author is kept in the comment, and a numbered line of the comment starts an issue if a state or an author follows it. A paste that you closed without adding is joined to the next, even to JSON.
- **Some states are misread.** JSON whose state is `"closed"` in lower case, as `gh api` prints it, is open. A pull request that's pasted as text and only `Closed` is said to have landed.
- **Clearing is forgotten.** If a text that waits on a cleared issue is pasted or saved again, even unchanged, that blocker counts as open until it's pasted too. Reopening an issue doesn't bring back its cleared duplicates' supporters.
- **A link can outlast both of its issues** if you remove them, and then blocks a new issue with the same number.

A browser keeps about 5 MB. Past that the page says that it couldn't save, and works on until it's reloaded. If clearing the closed issues makes enough room, the rest are saved.

## The proofs and tests

### What's proved

These are proved for any issues and links. The proofs don't show that the page never hangs or crashes.

- **Folding.** A duplicate ends up with its original, however long the chain, and nothing else is folded. Duplicates of each other end up under one of them. A survivor has exactly its own and its duplicates' blockers and supporters, apart from links among them. An issue only counts as finished if its survivor was itself finished (folding.stet, board.stet).
- **Changes by hand.** Each changes just what was asked, and is refused just when it makes no sense, such as finishing a closed issue. Closing as a duplicate passes on the supporters, the blockers and whatever waited. An edit counts as a paste (changes.stet, change_spec.stet).
- **Taking.** Only a ready survivor that isn't yours can be taken. It's yours just when it or a duplicate has your mark. Taking and giving up change no status, waiter or supporter, and only giving up, removing and clearing take a mark away (board.stet, change_spec.stet, paste.stet).
- **Clearing.** Every open issue stays, as ready as it was, with the same supporters, and yours just when it was. A finished or not planned issue stays just when links join it to an open one, and if it goes, so do its duplicates. No link that holds something up is lost, nor the original of a duplicate that stays (clearing.stet, clearing_spec.stet).
- **Pasting.** Each issue is stored as it was read, and its earlier text's links go. Unless the paste chooses the project, nothing else changes. A state that you set stays unless the text has a new one. A duplicate's own state never becomes finished, and it keeps its original unless the text opens it or names another (changes.stet, paste.stet).
- **Choosing the project.** Once a tracker has issues, no paste picks it for you. Every saved issue and link stays, apart from what that paste replaces. An issue that's saved under both names gets both texts, exactly the supporters of both, and all their assignees and labels. It's a pull request if either was, and only finished or not planned if both were (renaming.stet, renaming_spec.stet).
- **The ranking.** It has each open survivor whose blockers are all finished or not planned, once, and nothing else. A task's people are exactly the supporters of it and of the issues that wait on it, along any chain that isn't finished or not planned. More people come first, and then more issues held up (board.stet, chains.stet, ranking.stet).
- **The three lists.** Each ranked task is yours, taken, free or hidden by the rules above, and each list keeps the ranking's order. Each task of yours that isn't ready is found once, unless it's finished or not planned (offers.stet, narrowing.stet).
- **An issue's page.** It leads to exactly the ranked tasks that the issue waits on through such a chain, in the ranking's order. Where it says "Finishing it lets #1 start", #1 has no other open blocker (tracing.stet).

### What's only tested

- Of rule 1, it's only tested that a text is read as a duplicate, and what a denial does. Of rule 2, it's finding whose vote a line gives, and of rule 3, finding the links and which way they point.
- Of rules 4 to 6, only the storing is proved.
- Of rule 7, it's proved that the links and each issue's own supporters stay, but a survivor can lose a duplicate by joining.
- Of rule 9, assigning is only tested. Narrowing by labels has no way to change an issue.
- Of rule 10, it's only tested that the ranking keeps its counts and order, and that Undo brings everything back.
- Of rule 11, it's only proved that taking the assignees, labels or type from one line never crashes (details.stet).

Also only tested are cutting a paste into issues, which other duplicates are cleared, which state a joined issue takes, the last tie by number, how an issue's page groups its tasks and cuts them to six, the order of your tasks that aren't ready and the reasons given, which tasks the total is counted over, "Needs untangling", the map, replacing the example, and which change a button asks for. No rule is left to a check at run time.

- A plain model of the rules (rules/model.tests) is compared with the code after each random paste, change by hand, choice of labels and clearing. The trackers have missing issues, duplicates of nothing, circles and ties (rules/drawn.tests).
- Whole trackers are drawn, written out as text or JSON, and pasted over each other. They have to give the model's answers for what was meant (reading/written.tests).
- Texts are drawn for each subject of the reading, and have to read back as they were meant. Letters of several bytes are put at each place in each kind of line (reading/letters.tests).
- The readers for GitHub's pages and JSON were tested on handwritten samples, and not against GitHub.

## The code

| In site/src | |
|-|-|
| rules/ | The tracker, folding, readiness, the ranking, its three lists and clearing, with their claims |
| reading/ | From pasted text to issues and links. paste.stet begins it, thread.stet reads one issue, phrases.stet finds a line's phrases, and history.stet decides the state |
| map/ | What an issue's map shows, and where |
| views/ | The screens and dialogs |
| workspace.stet, navigation.stet | What's saved, with its undo, and which screen is showing |

In reading/, a rule's tests are in one file, such as lists.tests or duplicates.tests, with those that read it back from the page at the end. They share samples.tests, trio.tests, forms.tests and exports.tests.

The page uses Stet's look, icons, avatar, dialog, toasts, tooltips, menus, combobox with its MultiSelect, shortcuts, code_view, data_table, zoomable and undo. It leaves out tree_view, because blockers form a graph in which several issues share one, and panes, because the ranking has a fixed width and goes below the issue on a phone. An issue's text isn't drawn with code_view, because it's prose with links in it.
