# Reviews

## 2027-01-09, at 286cd94

I pasted about 80 handwritten texts and exports, and ran 100,000 random texts through the reader and 50,000 random trackers through clearing. In Chromium I tried clearing with Undo, a reload, an edit and a second tab, a 6,000-issue export that's too large to save, chains of 2,000 blockers and 3,000 duplicates, and 64 KB lines. Clearing never changed the ranking, and nothing took over 3 s. All the bugs are in the reading, and each was seen on the page.

" / " is a line break. Where only a line is given, it's the X in `#1 Crash / Opened by @ana / X / --- / #2 Parser / Opened by @bo`.

### Bugs

1. **A blocker is turned round or lost when it's described with a word such as "blocks" or "fixes".** In each of these, #1 should wait on #2, and only #2 should be offered, by rule 3. That's what `Depends on the rewrite in #2` gives.

   | X | What the page did |
   |-|-|
   | `Depends on support for code blocks #2`, or `Blocked by fixes #2` | It offers #1, says "Finishing it lets #2 start", and blocks #2, with no warning |
   | `Depends on the fixes in #2`, or `Depends on the non-blocking IO in #2` | It offers #1, and says that #2 is mentioned "not as a blocker" |
   | `Blocked by: / - Remove duplicates #2` | It folds #1 into #2 as a duplicate |
   | `Blocked by: / - Support code blocks #2` | It says that the two wait on each other, and offers neither |

2. **A comment about using the program finishes an open issue.** Paste `#1 Crash / Opened by @ana / Blocked by #2 / --- / #2 Settings dialog / Open / @cy: I closed this on my laptop and it crashed`. #2 is open, so #1 should be blocked, by rule 3. The page shows #2 as finished and offers #1, with no warning.

3. **A "no" in another field cancels a blocker.** With `Ready: no | Blocked by #2`, #1 should wait on #2, since nothing denies that. The page makes no link and offers #1, without even the note that it mentions #2.

4. **Merged or completed work becomes a duplicate when its text calls something else one.** Paste:

       [{"number":1,"title":"Export","state":"OPEN","body":"Blocked by #7"},
        {"number":7,"title":"Import","state":"MERGED","body":"The second row was treated as a duplicate."},
        {"number":8,"title":"Other","state":"OPEN"}]

   #7 was merged, so #1 should be free. The page says "#7 was closed as a duplicate, but no issue survives it", and doesn't offer #1. It's the same when #7 is CLOSED as COMPLETED, with the comment `#9 is a duplicate.` With the body `Removes a duplicate of the helper that #8 uses`, merged #7 is folded into #8, and #1 waits on #8.

5. **An assignee whose name begins with a letter outside ASCII can crash the paste.** Paste `#1 Crash / Assignee: Émile · Labels: bug`. It should add #1, taken by émile. The reader panics, the page says "Something went wrong.", no dialog opens, and **Paste issues** then opens none either. So it goes for `[{"number":1,"title":"Crash","state":"OPEN","body":"Assignee: Åsa \nIt crashes."}]`, with its space after the name, so one such post keeps a whole export out.

6. **The people waiting are miscounted.** README.md says that a supporter is the author or someone who says "+1" or the like, and that other commenters aren't.
   - `@cy: -1, I don't think we need this / @di: I don't have the same problem / @ed: Do you still need this?` should leave 1 person waiting on #1. The page counts 4.
   - JSON of an issue by ana with the body `Window opened on the second screen. / Reported by valgrind` should count 1. The page counts 3: ana, "window" and "valgrind".
   - JSON of an issue by ana, in which bo comments `@ana: +1`, should count 2. The page leaves bo out.

### For the owner to decide

README.md or a claim allows each of these. I tried them, and each could hurt a user.

- **A wrapped line overwrites a saved issue.** Pasting `#1 Crash / This one depends on / #2 landing first` renames a saved #2 to "landing first", and drops its supporters and blockers. Both are then offered.
- **Blocked work is offered with no warning** after `Known blocking issues: #2`, or when `Blocked by #2` stands between two comments that each leave a fence open. `Features blocked by this: #2` is read backwards too, and `Issues superseded by this: #2` folds the wrong issue.
- **Blocked work is offered with only the note about a mention** after `- [ ] Write the parser #2`, `Depends upon #2` or `This is blocked / by #2`, and after `Blocked by #3; PR #2` once #3 is finished.
- **Anyone's denial takes a blocker back, whatever it's about.** `Blocked by #2 / @cy: The docs part is not blocked by #2` offers #1, with no warning.
- **Choosing the project can unfold a duplicate.** Save `#2 Crash`, and then `ink/well#2 Crash / Opened by @ana / Closed / Duplicate of #3 / Blocked by #4`, with ink/well#3 and ink/well#4 open. Choose ink/well at a later paste. #2 keeps its first state, so #3 loses ana and its blocker, and is offered. Rule 8 reads as if that couldn't happen.
- **Removing a duplicate cuts its chain.** If #1 waits on #4 and duplicates #2, which duplicates #3, then removing #2 offers #3, without #1's supporters.
- **Clearing is forgotten, even by an edit.** Clear `#1 Crash / Blocked by #2 / --- / #2 Same / Closed / Duplicate of #1`, and save #1's text unchanged. #1 goes from free to blocked by an issue that "hasn't been pasted". And a finished issue that's reopened after clearing has lost its duplicates' supporters.
- **`bo self-assigned this` leaves a task free.**
