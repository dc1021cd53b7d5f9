# Reviews

## 2027-01-09, at 286cd94

I pasted about 80 handwritten texts and exports, and ran 100,000 random texts through the reader and 50,000 random trackers through clearing. In Chromium I tried clearing with Undo, a reload, an edit and a second tab, a 6,000-issue export that's too large to save, chains of 2,000 blockers and 3,000 duplicates, and 64 KB lines. Clearing never changed the ranking, and nothing took over 3 s. All the bugs are in the reading, and each was seen on the page.

" / " is a line break. Where only a line is given, it's the X in `#1 Crash / Opened by @ana / X / --- / #2 Parser / Opened by @bo`.

### Bugs

1. **A blocker is turned round or lost when it's described with a word such as "blocks" or "fixes".** In each of these, #1 should wait on #2, and only #2 should be offered, by rule 3. That's what `Depends on the rewrite in #2` gives.

   | X | What the page did |
   |-|-|
   | `Depends on support for code blocks #2`, or `Blocked by fixes #2` | It offers #1, says "Finishing it lets #2 start", and blocks #2, with no warning |
   | `Depends on the fixes in #2`, or `Depends on the non-blocking IO in #2` | It offers #1, and says that #2 is mentioned "not as a blocker" |
   | `Blocked by: / - Remove duplicates #2` | It folds #1 into #2 as a duplicate |
   | `Blocked by: / - Support code blocks #2` | It says that the two wait on each other, and offers neither |

2. **A comment about using the program finishes an open issue.** Paste `#1 Crash / Opened by @ana / Blocked by #2 / --- / #2 Settings dialog / Open / @cy: I closed this on my laptop and it crashed`. #2 is open, so #1 should be blocked, by rule 3. The page shows #2 as finished and offers #1, with no warning.

3. **A "no" in another field cancels a blocker.** With `Ready: no | Blocked by #2`, #1 should wait on #2, since nothing denies that. The page makes no link and offers #1, without even the note that it mentions #2.

4. **Merged or completed work becomes a duplicate when its text calls something else one.** Paste:

       [{"number":1,"title":"Export","state":"OPEN","body":"Blocked by #7"},
        {"number":7,"title":"Import","state":"MERGED","body":"The second row was treated as a duplicate."},
        {"number":8,"title":"Other","state":"OPEN"}]

   #7 was merged, so #1 should be free. The page says "#7 was closed as a duplicate, but no issue survives it", and doesn't offer #1. It's the same when #7 is CLOSED as COMPLETED, with the comment `#9 is a duplicate.` With the body `Removes a duplicate of the helper that #8 uses`, merged #7 is folded into #8, and #1 waits on #8.

5. **An assignee whose name begins with a letter outside ASCII can crash the paste.** Paste `#1 Crash / Assignee: Émile · Labels: bug`. It should add #1, taken by émile. The reader panics, the page says "Something went wrong.", no dialog opens, and **Paste issues** then opens none either. So it goes for `[{"number":1,"title":"Crash","state":"OPEN","body":"Assignee: Åsa \nIt crashes."}]`, with its space after the name, so one such post keeps a whole export out.

6. **The people waiting are miscounted.** README.md says that a supporter is the author or someone who says "+1" or the like, and that other commenters aren't.
   - `@cy: -1, I don't think we need this / @di: I don't have the same problem / @ed: Do you still need this?` should leave 1 person waiting on #1. The page counts 4.
   - JSON of an issue by ana with the body `Window opened on the second screen. / Reported by valgrind` should count 1. The page counts 3: ana, "window" and "valgrind".
   - JSON of an issue by ana, in which bo comments `@ana: +1`, should count 2. The page leaves bo out.

### For the owner to decide

README.md or a claim allows each of these. I tried them, and each could hurt a user.

- **A wrapped line overwrites a saved issue.** Pasting `#1 Crash / This one depends on / #2 landing first` renames a saved #2 to "landing first", and drops its supporters and blockers. Both are then offered.
- **Blocked work is offered with no warning** after `Known blocking issues: #2`, or when `Blocked by #2` stands between two comments that each leave a fence open. `Features blocked by this: #2` is read backwards too, and `Issues superseded by this: #2` folds the wrong issue.
- **Blocked work is offered with only the note about a mention** after `- [ ] Write the parser #2`, `Depends upon #2` or `This is blocked / by #2`, and after `Blocked by #3; PR #2` once #3 is finished.
- **Anyone's denial takes a blocker back, whatever it's about.** `Blocked by #2 / @cy: The docs part is not blocked by #2` offers #1, with no warning.
- **Choosing the project can unfold a duplicate.** Save `#2 Crash`, and then `ink/well#2 Crash / Opened by @ana / Closed / Duplicate of #3 / Blocked by #4`, with ink/well#3 and ink/well#4 open. Choose ink/well at a later paste. #2 keeps its first state, so #3 loses ana and its blocker, and is offered. Rule 8 reads as if that couldn't happen.
- **Removing a duplicate cuts its chain.** If #1 waits on #4 and duplicates #2, which duplicates #3, then removing #2 offers #3, without #1's supporters.
- **Clearing is forgotten, even by an edit.** Clear `#1 Crash / Blocked by #2 / --- / #2 Same / Closed / Duplicate of #1`, and save #1's text unchanged. #1 goes from free to blocked by an issue that "hasn't been pasted". And a finished issue that's reopened after clearing has lost its duplicates' supporters.
- **`bo self-assigned this` leaves a task free.**

## 2027-01-09, a second look, at a456abc

I looked where the review above didn't. I read about 165 more texts and exports, with attention to where an issue begins, how it's closed and reopened, and templates and Markdown. In Chromium I tried double clicks, an edit that's open while another tab changes the issue, full and damaged storage, odd addresses, a filter that clearing empties, and long names on a phone. 30 random trackers gave the same lists as a model of my own, before and after clearing and a reload. A list of 1,500 parts, 3,000 comments, a 20,000-line log and a circle of 500 each took seconds. All the bugs are in the reading again, and each was seen on the page.

" / " is a line break. Two pastes are used below:

- X is in `#1 Crash / Opened by @ana / X / --- / #2 Parser / Opened by @bo / --- / #3 Lexer / Opened by @cy`.
- Y is in `#1 Crash / Opened by @ana / Blocked by #2 / --- / #2 Parser / Opened by @bo / Y / --- / #3 Lexer / Opened by @cy`.

### Bugs

1. **Closing as a duplicate counts as finishing, in common words.** Let Y be `Closed / @cy: Duplicate, see #3`. By SPEC.md, #2 isn't finished, so #1 should wait, on #3 or on a duplicate with no known survivor. The page shows #2 as finished and offers #1, with no warning, and #3 doesn't get bo. It's the same after `Closed` with `@cy: This is an exact duplicate. See #3`, `Resolution: duplicate` or `Dupe: #3`, and for the first comment in JSON that's CLOSED as COMPLETED.

2. **A plain "depends on" is taken for a denial.** In each of these, #1 should wait on #2, by rule 3, since nothing denies that. The page makes no link and offers #1, without even the note that it mentions #2.
   - X is ``Support for `Option<T>` depends on #2``, or `Using size_t requires #2`.
   - X is `Blocked by #2 / @cy: Whether we ship it or not depends on #2`, where the comment even takes the first line's link back.

3. **An issue's own description finishes it, though it says `Open`.** In each of these, #2 is open, so #1 should be blocked, by rule 3. The page shows #2 as finished and offers #1, with no warning.
   - Y is `Open / ## Done / - [x] Tokens / ## To do / - [ ] Grammar`.
   - Y is `Open / Closed by the watchdog after 30 s`.
   - Y is `Open / It crashes. / Status: done for Linux, Windows still to do`.

4. **A title that's missed gives its state to the issue above.** Paste `#1 Crash / State: open / --- / **#2 Parser** / State: closed / --- / #3 Docs / Blocked by #1`. #1 is open, so #3 should be blocked, and #2 should be added or warned of. The page finishes #1, offers #3, and leaves #2 out, with no warning. It's the same with `#2. Parser` and `Bug #2: Parser`. A well-formed title is missed too, after a field that was left empty: `#1 Crash / State: open / Blocked by: / (blank) / #2 Parser / State: closed / (blank) / #3 Docs / Blocked by #1`.

5. **A blocker is given to the issue that's named in the field before it.** Let X be `Parent: #2 | Blocked by: #3`, or `Part of #2 · Depends on #3`. #1 should wait on #3, as README.md says of `Part of #2 - depends on #3`. The page offers #1 with no note, and blocks #2 in its place.

6. **A blocker between two code blocks that are both closed is hidden.** Let X be the text below. #1 should wait on #2, since that line is in neither block. The page offers #1, with no note.

       1. ```sh
          make
          ```

       Blocked by #2

       ```
       log
       ```

7. **A reopened blocker stays finished.** Let Y be `Closed` and then `Reopened on May 4`, `Reopened due to a regression` or `@cy: Re-opening this`. #1 should be blocked, as it is after `@cy: Reopening this`. The page shows #2 as finished and offers #1, with no warning.

8. **Another project's issue is taken for this one's.** Paste `#1 Crash / Opened by @ana / Blocked by tokio#2 / --- / #2 Parser / Closed`. README.md says that those are different issues, so #1 should wait on one that hasn't been pasted, or at least get a note. The page links this project's finished #2, and offers #1.

9. **An issue that nobody called a duplicate is folded away.**
   - With X as `@cy: I'm in favor of #2`, which is a vote, #1 should be offered. It's folded into #2. With Y as `Closed as completed / @cy: I'm in favor of #3`, #1 should be free, and it waits on #3.
   - With X as `Duplicate of: none | Related: #3`, #1 is folded into #3. Likewise `Blocked by: none | Related: #3` blocks it.
   - With Y as `Closed as completed / Labels: duplicate-detection`, #1 should be free. It stays blocked, by a "duplicate, but of what?".

10. **One person counts several times.** In JSON of an issue by ana, bo's one comment is `Windows: +1 / Linux: +1 / macOS: +1`. By rule 2, that's 2 people. The page counts 4. And with X as `Supporters: none yet`, it counts 2 where only ana waits.

### For the owner to decide

README.md allows each of these, or doesn't say. I tried them, and each could hurt a user.

- **A blocker in one of GitHub's alerts is skipped as a quotation.** With X as `> [!IMPORTANT] / > Blocked by #2`, #1 is offered with no note. So it is when the whole phrase is a Markdown link, as in `[Blocked by #2](https://github.com/ink/well/issues/2)`, or the blocker's address is in a GitLab subgroup.
- **`Blocking issue: #2` and `Blocking PR: #2` mean the opposite of their plurals.** As X, each offers #1 and blocks #2.
- **"Mark finished" outlasts a real reopening.** Finish #2 by hand, and paste `#2 Parser / Open / Opened by @bo / bo closed this as completed / cy reopened this`. It stays finished, and #1 is offered. Nothing says that the text disagrees.
- **An open edit overwrites another tab's newer text.** Open "Edit the text" on #1. In a second tab, paste #1 with a new blocker and a new supporter. Mend the title in the first, and save. Both are lost, and #1 is offered. Only the first tab's Undo brings them back.
- **Saving a joined issue unchanged can finish it.** Save `#2 Parser / Open`, then `ink/well#2 Parser / Closed`, and choose ink/well at a later paste. #2 is open, as README.md says, until its text is saved with no change.
- **A paste that was closed is joined to the next one.** Paste `#1 Crash` on the page, press Close, and paste JSON of a #2 whose body is `Duplicate of #9`. The JSON becomes part of #1's text, so #1 is folded into #9 and #2 is left out. The preview shows that, with no warning.
- **JSON whose state is `"closed"`, in lower case as `gh api` prints it, is offered as open,** with no warning.
- **A pull request that's pasted as text and only `Closed` is said to have landed.** With Y as `Closed / Type: pull request / Fixes #1`, #1 "may only need checking". In JSON, such a one is not planned.
- **`ana unmarked this as a duplicate of #3` folds the issue too,** so it doesn't take the marking back.
- **A removed issue's links outlast both of their ends.** Paste `#1 Crash / --- / #7 Mend / Fixes #1`, and remove both, so that the tracker is empty. A new, unrelated #1 is then blocked.
