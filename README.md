# What is really blocking this

An issue browser that sees through duplicates and chains of blockers. Open a popular bug report, and it leads you to the tasks underneath that can start today, ranked by how many different people are waiting behind them.

It's a web page with no server, and your issues stay in your browser. It's written in Stet, whose pages are experimental. It has only been tried in Chromium.

    stet run --watch    # serves it at http://127.0.0.1:8080
    stet test           # runs the tests, most of the page's in Chromium
    stet prove          # proves the claims
    stet release        # writes the site to site/dist, which works in any folder

## Using it

It opens on a made-up project. Follow the report down its map, take a task or mark it finished, and watch the lists change. On a phone the map opens zoomed in on the issue, so drag it, or press its last button to see it whole. Then press **Paste issues**, or paste anywhere on the page. A preview shows what was read before anything is added.

    #1 Export crashes on large files
    Opened by @ana
    @bo: +1
    Duplicate of #2

    #2 Export runs out of memory
    Blocked by #3 and #4

| For | It reads, among others |
|-|-|
| A new issue | `#12 Title` at the start of a line. After `---` or at the top, `Title #12` with its state or author below. After a comment, see below. A title that begins like a sentence, as `#12 should support tabs` does, needs a blank line or `---` above it, and its state or author below |
| Blockers | blocked by, depends on, waiting on, needs, blocks, and `- [ ] #3` |
| Lists | A list under `Blocked by:`, or under a line that ends in a colon and whose last sentence has a blocker or fix phrase that names no issue, such as `This blocks the following:` |
| Fixes | fixed by, resolved by, fixes, closes |
| Duplicates | duplicate of, dupe of, superseded by, in favor of, `Duplicate: #3`, `Dupe: #3`. For `Duplicate, see #3`, see below |
| The issue after a phrase | `#3`, `ink/well#3` or its address. It may follow `this:`, or `this` and up to three words that end in issue, bug, ticket, PR, pull request or one, as in `blocked by this upstream bug: #3`. `waiting for this since PR #3` is only a mention. For `Issues blocked by this: #3`, see below |
| Fixes, in a pull request's description | also fix, fixed, close, closed, resolve and resolved, directly before an issue |
| Assignees, labels and pull requests | The lines `Assignees: @bo, @cy` (or `Assignee:`, or `Assigned to`), `Labels: bug, good first issue` and `Type: pull request`. The last line of each kind counts, and "none" or "no one" assigns nobody. Case doesn't matter |
| Supporters | `Opened by @ana`, `@bo: +1`, `@cy: same here`, `+1 from @di`, `Supporters: ed, flo`. In a list with commas each part is one person, and in one without, each word is. `@cy: same here` counts cy even inside bo's comment, where bo may only be answering cy. Without its "@", `di: +1` only counts di outside a post of JSON and a comment with a heading. Inside one it's the writer's vote, as `Windows: +1` is, even if di is a person. `Supporters: none yet` and `Opened by mistake` add nobody, by a short list of such words, so `Supporters: everyone` and `Opened by request` still add one |
| State | `Closed` under the title, `State: closed`, `Closed as not planned`, `ana reopened this`. A question changes no state, and a sentence with "by mistake", "by accident" or "accidentally" closes nothing. If it tells of closing or marking the issue as a duplicate, that counts once the issue is closed. A last word `Closed` only counts if no state came before. If a text has an issue twice, the later state counts |

It also takes the JSON from `gh issue list --json` and `gh pr list --json`, one at a time, and the paste dialog has both commands. There, as in text, a closed issue with the label "duplicate" isn't finished. Only its own fields and address give the assignees and labels, and say whether it's a pull request. A post's words never do, and those fields make no other link, supporter or state. They're saved in the text's last line, which begins `> From gh:`. To change them, edit that line, or add one such as `Assignees: @bo` below it.

Fenced code blocks, HTML comments, quotations and struck-out text are skipped. A code block or an HTML comment that's never closed is read as ordinary text. In JSON that goes for each post by itself, and the saved text gets a backslash before the opening line. In plain text, a post ends at a comment heading, or at a title that has `---` above it or a state or an author below. But two fences that are each left open look like one block, which hides all that's between.

"No longer blocked by #3" takes a link back, as far as a "but" or a new clause, so `not blocked by #2, but by #3` links #3. `This isn't blocked by #2 alone` links #2, and so do `by #2 only` and `by just #2`. It goes by those few words, so `not blocked by #2 by itself` takes the link back. A denial after "once", "when", "wish" and the like takes nothing back, and "can't wait for #3" is only a mention. "Please don't close this as a duplicate of #3" is taken as a guess. So is a duplicate phrase inside backticks that open and close on its line, and a denial of one in there says nothing. Backticks around just the number change nothing, and nor do those around a blocker or fix phrase.

A phrase is about the issues that are named just before it, as in `#2 and #3 block this`, `#2, which blocks #3` and `#2 (duplicate of #3)`. Otherwise it's about this issue, as in `Part of #2 - depends on #3`.

**The words that describe a blocker are ordinary words.** `Depends on the fixes in #2`, `Depends on support for code blocks #2` and the item `- Remove duplicates #2` under `Blocked by:` all wait on #2. That goes for any phrase's words between a blocker phrase or "fixed by" and its issue, and anywhere in an item of a list of blockers or fixes. They're still a phrase where they begin the item or a new clause: after "and", "but", "so" and the like, a comma, a dash, a `|`, an opening bracket or an issue, with small words such as "this PR also" in between. A second "depends on #3" or the like always keeps its blocker. The rule goes by position, and not by what's meant:

- `Waiting on CI but the patch fixes #2` waits on #2, and `Depends on tests and fixes in #2` only mentions it.
- A phrase ends at a comma, so `Depends on tables, lists and code blocks #2` is read backwards. "Needs" and "requires" only link an issue that comes next, so `Needs the fixes in #2` is a mention.

**The issues under `Related fixes:` or `I tried these fixes:` are only mentioned,** though an unticked box is a blocker there as anywhere. Before a colon or a list, "fixes" and "blocks" only link if they begin their clause, or have a subject: "this", "it", a word such as PR, bug or patch, or up to three words that begin with "this", "the", "my" or "our". So `Bug fixes:` and `The earlier fixes:` link their lists, and `Export blocks:` doesn't.

**A sentence's later issues can share a blocker or fix phrase.** After the phrase and its issue, the sentence's next issue shares it if it comes right after a comma, a semicolon, "and" or "&", "plus" or "as well as", and has no phrase of its own. So it goes on, until an issue doesn't. `Blocked by #2; #3` and `Blocked by #2 Parser, #3 Lexer` link both, but `Blocked by #2; #3 depends on this` and `Blocked by #2, see also #3 and #4` wait only on #2. It's the same in a list's item. A plain list, such as `#2 or PR #3` or `#2 (see #9), #3`, is linked as well. A denial only reaches along a plain list, so `No longer blocked by #2; #3 is still open` takes back just #2.

The words can't always settle this, so the rule has limits:

- It goes by the joiner, and not by what's meant. `Blocked by #2; #3 is unrelated` links #3. `Blocked by #2; PR #3` and `Blocked by #2 Parser or #3 Lexer` don't, and nor is a phrase shared past a full stop or another phrase, or on to the next line outside a list.
- An issue only has a phrase of its own if that names an issue or "this", or heads a list. A remark such as `#3, which blocks #4` isn't one, so #3 still shares. In a plain list, the phrase has to follow directly, so `Blocked by #2, #3 | Blocks #4` is all about this issue.

A list's items may have bullets, or be numbered `1.` or `1)`. Each may name several issues, as in `- #2, #3`, and may go on over indented lines. The phrase keeps its direction, and a guess or a denial covers the whole list. A heading inside an item is only for the list that's indented under it, and an item with a label of its own, such as `- Blocks: #3`, doesn't take its list's phrase. Where "blocks" or "fixes" isn't about this issue, as in `Code blocks look wrong in these:`, the list isn't linked.

**In `Issues blocked by this: #2, #3`, the named issues are the subject,** and "this" is the issue that it's written in. So it goes for any blocker or fix phrase that's followed by "this" or "this issue" and the like, and then by a colon, with issues after it or in a list below, when the phrase comes right after:

- "these", "the following", or one of issues, PRs, pull requests, bugs, tickets, tasks and things; or
- any of those, or its singular, and then "that" or "which", as in `I opened a PR that fixes this: #2`.

Words such as "are", "also" and "no longer" may come between. Here "fix", "close" and "resolve" count like "fixes", and "this task" and "this thing" like "this issue". Guesses and denials work as usual. **The rule goes by these words alone,** and not by what the sentence means. No other sentence is turned round, so `This issue is blocked by this PR: #2` waits on #2. So a few are read backwards, such as `Features blocked by this: #2` and `The following PR fixes this: #2`, which lack those words, and `This is a bug that is fixed by this PR: #2`, which happens to have them. So are unticked boxes under `Issues blocked by this` with no colon: this issue waits on them. And `Issues superseded by this: #2` folds this issue, and not #2.

**`Blocking issues:` lists what this issue waits on.** At the start of a line, "Blocking" and one of those plurals, or its singular as in `Blocking PR:`, means the same as "Blockers", before a colon or as a heading such as `### Blocking issues`. A bullet, an item's number or `@ana:` may come first, but no other word, so `Known blocking issues: #2` is read backwards. `Blocking:`, `Blocking #2` and `This is blocking issues: #2` mean that this issue blocks.

**`Known duplicates: #2, #3` folds nothing,** in either direction. The issues after "duplicates" and a colon, or in a list that it heads, are only mentioned, even in unticked boxes. A blocker or fix phrase keeps its own list, though, as in `Depends on two PRs that remove duplicates:`. That goes by whether the phrase runs on to the colon or points at the list, so `Needs checking for duplicates:` links its list too, and `Blocked by two PRs, both about duplicates:` doesn't. `Duplicates #2` and `Duplicate of: #2` make this issue the duplicate. The text can't settle a line that's only `Duplicates: #2`, with one issue, so that's taken as a guess: once this issue is closed it's folded into #2, even if the line was meant as a list.

**An issue that's said to be open isn't folded.** While its last state is `Open`, `State: open` or a reopening, `Duplicate of #2` and its like are only a guess, which counts once the issue is closed. In plain text, a later closing does that. So does one on the phrase's own line, as in `Thanks! Closing in favor of #2` or `Duplicate of #2, closing`, but not `I'll close this as a duplicate of #2`. In JSON, OPEN outranks every comment. A text or JSON that gives no state is folded by the phrase alone.

**A line that only looks like a state gives none.** That's a Markdown heading such as `## Done`, a word that heads a list such as `Done:`, and a line that begins with `State:`, `Status:` or `Closed` and goes on about something else, as `State: done loading` and `Closed by the watchdog after 30 s` do. The rule is that the first clause may only say who, when or why. That's a name after "by" (a handle, one word, capitalized words, or a role such as "the maintainer"), a date, a version, a commit or an issue, or a reason after "as", "because" and the like. After `Status: done`, "fixed" or "resolved", a word such as "but", "only" or "still" in the sentence keeps the issue open too. Where such a line tells of closing it as a duplicate, that counts once the issue is closed. It goes by a list of words, so it has limits:

- `Closed by watchdog`, `Closed by Windows Defender` and `Status: done, Windows next` close the issue, and so does `**Done**` directly under the title or its state.
- `Closed by the night shift` and `Closed on request` don't. Add a line `State: closed` below such a one.
- An event such as `ana closed this on …` counts however it goes on.

**A closed issue that's called a duplicate is one,** even with no "of": `Duplicate, see #3`, `This is an exact duplicate` or `Resolution: duplicate`. Such words close nothing, and only count once the issue is closed. If "see" and one issue follow directly on that line, that's the survivor. Otherwise it needs untangling, as after `Duplicate, see #3 and #4` or `Duplicate, please see #3`. The rule is that "duplicate", "dupe" or "dup" ends its clause, and stands alone or is said of this issue, with no "not" or "if". So `Duplicate rows are gone now` and `Not a duplicate, see #3` leave an issue finished, but `Duplicate, rename and delete are broken` doesn't.

**A denial doesn't finish a closed duplicate.** After `Closed`, `Duplicate of #2` and `it's not a duplicate of #2`, the issue is a duplicate with no known survivor, so it needs untangling and goes on blocking. So is one that was only labeled or called a duplicate, with no number. That ends if the text reopens it after calling it a duplicate, or closes it on a line below the denial, though "closed as a duplicate" is only undone by opening it again. Denying a mere guess leaves the issue as it was closed. JSON's own state doesn't come after the denial, and nor does the state at the top of a closed issue's second copy. JSON is saved as text, so any text that has a blank line under its title and author, and another above its last `State:`, is taken for JSON here.

**Once an issue's text has a comment heading** such as `bo commented on May 4`, a line that begins with a number only starts a new issue after `---`, or when the next line that isn't blank gives a state (`Open`, `Closed`, `State: …`) or an author. Otherwise it stays in the text and is read like any other line, and the preview says how many were kept. An event such as `ana closed this` isn't such a state.

The text can't always settle this, so the rule has limits:

- A real issue that follows a comment, with no `---`, state or author, is kept as part of that comment. A comment's line that happens to be followed by a state or an author starts an issue.
- Before any comment heading, a line such as `#2 Parser` starts an issue even in a backtrace or a list, unless it's in a code block or directly under a bare heading such as `Blocked by:`. That goes for an indented line too, and for `#2 resolves this` or `#2 must land first`, which replace #2's text and links. The preview says so. Give it a bullet to keep it in a list.

You can finish, reopen, link, unlink, edit and close issues as duplicates by hand. `/` finds an issue, and Ctrl+Z or ⌘Z undoes up to 30 steps, until a reload or a change in another tab. An edit that you leave by Escape or Back is still there when you edit that issue again, until a reload.

## Finding work that's free

A ready task is **yours** if you've taken it. Otherwise it's **taken** if it has an assignee or is a pull request, and **free** if not. They're listed under "Yours", "Start today" and "Already taken". An issue's page leads to yours, then the free and then the taken, and the map and "All issues" tell them apart. **A comment such as "I'm working on this" assigns nobody,** so read a free task's comments before you start.

- **Taking.** A ready task's page has **I'll take this**, and then **Give it up**. Your mark stays in this browser, and outlasts a reload, pasting again and choosing the project. If your task stops being ready, it stays under "Yours", below the ready ones, and says why. It isn't listed while it's finished or not planned.
- **Duplicates.** Your mark passes to the survivor, and goes back with **Not a duplicate**. Giving up a survivor gives up its duplicates too. A duplicate's assignees and labels don't pass, and nor does being a pull request.
- **Labels.** Above the lists, set any label to "only" or "without". A task shows if it has no "without" label and, if any are set, at least one "only" label. That narrows "Start today", its total and "Already taken", and nothing else. The choice outlasts a reload, and Undo leaves it alone.

The reading has limits:

- Only those three kinds of line are read, each with its value on the same line. `bo self-assigned this`, `@ana: assigned to @bo` and a list under `Assignees:` assign nobody. In plain text a comment's line counts like any other, and any later `Type:` line, such as `Type: bug`, replaces `Type: pull request`.
- Commas part the labels in text, so only JSON can have a label with a comma. Without an "@", each part of a list of assignees is one person, and `Assigned to` only counts if each has one or two words.
- Such a line may stand between a title and its state or author. In plain text, a phrase on it is still read, so `Labels: blocked by #2` links #2.
- A pull request's description is what comes between its title and the first comment heading, apart from one-line comments such as `@bo: thanks`. So `Fix #1` doesn't count in the title, or under the author's own `pat commented` on a copied page. In JSON it's the body, as far as any line that's only `bo commented:`. A verb doesn't take its issue from a blocker phrase, so `Blocked by the fix #3` and `Waiting on a way to fix #3` wait on #3.
- An issue that was saved before the page read any of this counts as free until it's pasted or edited again. Old JSON has to be pasted again, since its fields weren't kept. Editing it adds a `> From gh:` line, so that its posts assign nobody. So does editing an old text that's taken for JSON by its layout, and there you can delete the line.

## Clearing closed issues

On "All issues", **Clear closed issues** says how many would go, and removes them at one press: the issues and pull requests that are finished, merged, not planned or closed as duplicates, whether that was read or set by hand. Their texts, your marks on them and the links to and from them go too. It's one step for Undo, and leaves the project and the label choice alone. Pasting a cleared issue brings it back.

**A finished or not planned issue stays if blocker or fix links join it to an open issue that you've pasted.** The chain may change direction, and may pass through an issue that hasn't been pasted. A duplicate's links count as its survivor's.

**A duplicate stays while it has something to pass on.** That's when:

- it has a link that's in such a chain, or that's between two issues of which neither is finished or not planned. A link to its own survivor, or to another duplicate of that, doesn't count;
- its survivor is open or hasn't been pasted, and it has your mark or a supporter whom the survivor doesn't have itself. The same holds if its chain ends at a duplicate with no known survivor, and that one stays for a link; or
- another duplicate that stays leads through it.

A link that a cleared issue's text gave between two other issues stays. The page doesn't remember what it has cleared, so if you later paste an issue that waits on one of those, that blocker counts as open until it's pasted again. That goes for an edit too, even one that saves the text unchanged. Reopening a finished issue doesn't bring back the supporters of its cleared duplicates.

## The rules

1. **Closing an issue as a duplicate passes its blockers and supporters to the survivor, and never finishes it.** Whatever waited on it now waits on the survivor.
2. **Each supporter counts once per ranking.**
3. **An issue with an open blocker is never offered as ready.** That includes a blocker that its text names in any of the forms above. In each of them, within the limits given there, a link points from the issue that waits to the one that it waits on.
4. **A line that's kept as part of a comment never changes another issue's title, text or supporters.**
5. **Listing an issue's duplicates never folds that issue away, and never moves its supporters.** That's for a list after the word "duplicates", with the one limit above. `Issues superseded by this: #2` still makes this issue the duplicate.
6. **An issue that gh's JSON says is open is never folded or finished by its text.**
7. **A denial alone never turns a duplicate into finished work.** A guess that's denied was never a duplicate.
8. **Choosing the project loses no link and no supporter.**
9. **Each ready task is in exactly one list or counted as hidden, and one that anybody has is never offered as free.**
10. **Taking, assigning and narrowing never finish, block or unblock an issue, or change how many people wait on it.**
11. **Clearing never removes an open issue,** or changes whether it's ready, whose it is or who waits on it.
12. **One Undo brings back all that was cleared, as it was.**
13. **An issue that's closed as a duplicate never counts as finished,** in any of the words above. It only stops blocking once its survivor does.
14. **No pasted text stops the page, whatever letters it has.**
15. **One person's comment counts them once, however many lines it has.** It only counts someone else whom it names in one of the forms above, such as `@cy: +1`.

The brief leaves some things open, and these are the choices made here.

- "Once per ranking" means once in each task's count, however many of its issues or paths a person is behind. Someone who waits behind two tasks counts for both, and once in the total above the ranking.
- A supporter is an issue's author, or someone who says "+1" or the like. Other commenters aren't, and reactions aren't counted. Names that differ only in case are one person.
- A blocker that hasn't been pasted counts as open, and so does a duplicate with no known survivor. Neither is offered, and nor are issues that wait on each other. They're all listed under "Needs untangling".
- An issue that was closed as not planned stops blocking. Nobody waits through such an issue, or through a finished one. An issue doesn't wait on its own duplicate.
- "Fixed by" makes an issue wait for its fix. Once that has landed, the issue is offered with a note that it may only need checking. It isn't closed for you.
- A guessed blocker counts. A guessed duplicate only counts once the issue is closed. Only an issue's own text can make it a duplicate.
- Another project's #12 is a different issue from this one's. Until the page knows your project, the preview asks whenever a paste names one in full. Only JSON that's pasted into an empty tracker settles it without asking. Saved issues and links that name your project then get plain numbers, and an issue that was pasted under both names gets both texts. It keeps the state of the one that was saved first, unless that's finished or not planned, or was only read from its text and gh's JSON says that the other is open. It has the assignees and labels of both, and is a pull request or yours if either was. Once it's edited, the last line of each kind counts.
- Removing an issue removes your mark on it. If your task is folded into an issue that hasn't been pasted, that one is listed under "Yours". Only a survivor's page has the buttons to take it and give it up.
- A saved issue keeps the state and the links that were read when it was pasted, even if its text is now marked with more. Pasting or editing it again replaces what was read from it, so a link that you removed comes back if the text still has it. Links that you added stay, and so does a state that you set, unless the text has a new one. A duplicate keeps its original if the new text only says that it's closed, or that it's a duplicate and not of what. So to mend a finished issue that was folded by mistake, press **Not a duplicate** and then **Mark finished**.
- A tie in the ranking goes to the task that holds up more issues, then to the lower number, and then to this project's issue.

## What's proved, and what's only tested

These are proved for any issues and links. **The proofs begin where the reading ends,** so a text that's misread can still get blocked work offered, or people miscounted. REVIEWS.md has such cases. The proofs don't show that the page never hangs or crashes, either.

Here a *link* is a blocker or a fix, and not a "duplicate of". A *survivor* is the issue at the end of a chain of duplicates, or any issue that isn't a duplicate. Your *mark* is what **I'll take this** puts on an issue.

- **Folding.** A duplicate always ends up with its original, however long the chain, and nothing else is folded away. Issues that are duplicates of each other end up under one of them (folding.stet).
- **Survivors.** A survivor has exactly its own blockers and supporters and those of its duplicates, apart from links among them. An issue only counts as finished if its survivor was itself finished (board.stet).
- **Changes by hand.** Finishing, reopening, closing as a duplicate, linking, unlinking, removing, taking, giving up and clearing each change just what was asked. A change is refused just when it makes no sense, such as finishing a closed issue, and then nothing changes. Editing a text counts as a paste (changes.stet, change_spec.stet).
- **Closing as a duplicate.** The issue's supporters, its blockers and whatever waited on it pass to the survivor. It only counts as finished if that other issue already was (change_spec.stet).
- **Taking.** Only a ready survivor that isn't yours can be taken. A survivor is yours just when it or a duplicate has your mark, and giving it up removes just those marks. Neither changes any issue's status, waiters or supporters. No other change by hand touches a mark, but for removing or clearing its issue. Pasting and choosing the project keep them all (board.stet, change_spec.stet, paste.stet, renaming_spec.stet).
- **Clearing.** Every open issue stays. It's ready just when it was before, has the same supporters, and is yours just when it was. A finished or not planned issue stays just when links join it to an open one, and when it goes, so do its duplicates. No link that holds something up is lost, and nor is the original of a duplicate that stays. Only the cleared issues, their marks and the links that name them go. Which other duplicates go is only tested (clearing.stet, clearing_spec.stet, change_spec.stet).
- **Pasting.** Each issue is stored with the title, text, supporters, assignees, labels and links that were read from it. Unless the paste chooses the project, nothing else that's saved changes, except that the links from a pasted issue's earlier text go. A state that you set stays unless the text has a new one. A duplicate's own state never becomes finished, and it keeps its original unless the text is read as open or names another (changes.stet, paste.stet).
- **Choosing the project.** Once a tracker has issues, reading a paste never picks its project for you. When you pick ink/well, `ink/well#2` becomes `#2`. Every saved issue and link stays, apart from what that paste replaces, and an issue that's saved under one name changes in no other way (renaming.stet, renaming_spec.stet, paste.stet).
- **Joining an issue that's saved under both names.** It has both texts and exactly the supporters of both. It loses no assignee or label, and is a pull request if either was. Its title and state come from one of the two, and it's only finished or not planned if both were. Which state it takes is only tested. If the other was "duplicate of #3", then #3 loses the blockers and supporters that it had from it (renaming.stet, renaming_spec.stet).
- **What's offered.** The ranking has each open survivor whose blockers are all finished or not planned, once, and nothing else (board.stet, ranking.stet).
- **The three lists.** Each ranked task is in exactly one list, or is counted as hidden. It's yours, taken or free by the rule above, so a free one has no assignee, isn't a pull request, and has no mark of yours on it or on a duplicate. It's hidden just when it isn't yours and its own labels don't fit the choice. Each list keeps the ranking's order. Each task of yours that isn't ready is found once, unless it's finished or not planned (offers.stet, narrowing.stet).
- **The order.** A task's people are exactly the supporters of it and of the issues that wait on it, each once. That follows any chain, but stops at an issue that's finished or not planned. Tasks with more people come first, and in a tie, those that hold up more issues (chains.stet, ranking.stet).
- **An issue's page.** It leads to exactly the ranked tasks that the issue waits on through such a chain, in the ranking's order, and to none if it's finished or not planned. Putting yours first and showing the first six are only tested. Where it says "Finishing it lets #1 start", #1 has no other open blocker (tracing.stet).

These rules are proved only in part, or not at all:

- Of rule 3, it's proved that an issue with a link to an open blocker is never offered. Finding the links in a text, and which way they point, is only tested.
- Of rules 4 to 7, only the storing is proved.
- Of rule 8, it's proved that the links and each issue's own supporters stay. A survivor can lose a duplicate by joining, as above.
- Of rule 10, taking is proved, and assigning is only tested. Narrowing by labels has no way to change an issue.
- Of rule 11, "who waits on it" is proved for the issue's supporters and its duplicates'. That the ranking keeps its counts and order is only tested.
- Rule 12 is only tested.
- Of rule 13, it's proved that an issue which is read as a duplicate never finishes anything itself. Reading that from its words is only tested.
- Of rule 14, it's proved that taking the assignees, labels or type from one line never crashes (details.stet). For the rest of the reading and the screens, that's only tested.
- Of rule 15, it's proved that each name counts once. Finding whose vote a line gives is only tested.

The rest is only tested too: cutting a paste into issues, reading text into links, states, names and labels, the last tie by number, the order of your tasks that aren't ready and the reasons given, which tasks the total is counted over, "Needs untangling", the map, saving, undo, replacing the example, which change a button asks for, and all that's on the screen. No rule is left to a check at run time.

- A plain model of the rules (rules/model.tests) is compared with the code after each random paste, paste again and change by hand. The trackers have issues that are missing or not planned, duplicates of nothing, circles and ties. The two have to agree on the ranking's order and people, on the three lists, and on each issue's status and the tasks that it leads to.
- Trackers that are mostly closed are drawn and cleared. The ranking and the people behind each open issue have to stay the same, with nothing left for a second press (rules/drawn.tests).
- Whole trackers of up to six issues are drawn at random, written out as text or JSON, and pasted over each other. They have to give the model's answers for what was meant (reading/written.tests).
- Lists, labels, "this issue" on either side of a phrase, and threads of comments are drawn too, and have to read back as they were meant. A drawn list of duplicates has to change no state, link or supporter.
- So are denials, remarks on other issues, histories of closing and reopening, votes among other talk, and threads with code, hints and struck-out text. So are sentences that share a phrase, mistaken closings, and phrases in backticks.
- A line of assignees is put at each place in drawn texts, and has to change no state, link or supporter. JSON is drawn with posts, labels and logins that look like phrases, and has to give just its own fields (reading/details.tests). Drawn choices of labels are compared with the model.
- Threads that call an issue a duplicate, guess at it, deny it, close it and reopen it are drawn as text and as JSON, and have to end in the state that a plain model gives (reading/duplicates.tests).
- The ways to call an issue a duplicate without "of" are combined, and have to fold it just when it's closed (reading/verdicts.tests). A phrase's own words are put between phrases and their issues, and have to change no link (reading/descriptions.tests). States are followed by who, when and why, and by other matters (reading/lookalikes.tests). Posts with several votes have to count just their writer (reading/voters.tests).
- Letters of several bytes are put at each place in each kind of line, which is then read, marked and read again (reading/letters.tests).

A blocker that's written in words the page doesn't know isn't a link. So each text is shown with what was read marked in it, and a ready task points out the open issues that its text only mentions. The readers for GitHub's pages and JSON were tested on handwritten samples, and not against GitHub.

A browser keeps about 5 MB. Past that the page says that it couldn't save, and works on until it's reloaded. If clearing the closed issues makes enough room, the rest are saved.

## The code

| In site/src | |
|-|-|
| rules/ | The tracker, folding, readiness, the ranking, its three lists and clearing, with their claims |
| reading/ | From pasted text to issues and links |
| map/ | What an issue's map shows, and where |
| views/ | The screens and dialogs |
| workspace.stet, navigation.stet | What's saved, with its undo, and which screen is showing |

It uses Stet's look, icons, avatar, dialog, toasts, tooltips, menus, combobox with its MultiSelect, shortcuts, code_view, data_table, zoomable and undo. It leaves out tree_view, because blockers form a graph in which several issues share one, and panes, because the ranking has a fixed width and goes below the issue on a phone. An issue's text isn't drawn with code_view, because it's prose with links in it.
