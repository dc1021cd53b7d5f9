#482 My notes vanish when I edit on two devices
Closed · opened by @priya
I wrote two pages on the train, opened my laptop at home, and they were gone.
@tomas: +1, lost a whole lecture this way.
@wen: Same here, on Android and Linux.
@amara: me too
+1 from @jonas, @leila, @kofi, @sasha, @noor, @diego and @ingrid
@mira: Sorry, everyone. This is a duplicate of #311.

#467 Phone overwrote my desktop changes
Closed · opened by @felix
@wen: +1
@hana: Same problem after a flight.
@mira: Duplicate of #482

#311 Offline edits overwrite each other
Open · opened by @mira
Labels: bug, sync
The last device to sync wins, and the other one's edits are thrown away.

Blocked by:
- #290 to merge the two versions
- #305 for when they can't be merged
- #298 so that a device can catch up at all

It also depends on #268.
@tomas: +1
@oskar: We need this for our field team.

#268 Give each device its own clock
Closed · opened by @mira

#290 Three-way merge for notes
Open · opened by @mira
Labels: sync
Blocked by #254 and #277.
@oskar: +1

#305 Show conflicting edits side by side
Open · opened by @yuki
Labels: ui, needs design
This depends on #240, since the two sides have to line up.
@amara: +1

#298 Sync stalls after a week offline
Open · opened by @ravi
The log is never compacted, so the download times out.
@kofi: same here
@mira: This will be fixed by #402.

#402 Compact the sync log
Open · opened by @ravi
Type: pull request
Labels: sync
Fix #298. It only lacks a migration and a review.

#254 Paragraphs lose their identity on save
Closed · opened by @elif
@mira: Closed as a duplicate of #240.

#240 Stable ids for paragraphs
Open · opened by @mira
Labels: file format, needs design
Each paragraph should keep one id through edits, moves and syncs.
Blocked by #198.
Blocks #356 and #371.

#198 Version the file format
Closed · opened by @ravi

#277 Fuzz tests for the sync engine
Open · opened by @yuki
Labels: sync, tests
Replay random edits from two devices, and compare the results.

#356 Link to a single paragraph
Open · opened by @bea
Labels: ui
+1 from @priya, @leila, @marco, @elif and @chen

#371 Comments in the margin
Open · opened by @marco
Is this a duplicate of #356?
@mira: No, it's not a duplicate of #356.
+1 from @bea, @noor and @zara

#444 Scrollbars are white in dark mode
Open · opened by @luca
Labels: bug, ui, good first issue
+1 from @sasha, @zara, @theo and @hana

#390 Search ignores accents
Open · opened by @ines
Labels: bug, good first issue
@luca: +1
@diego: Same here, with "café".
@ravi: Fixed by #391. Could someone check?

#391 Fold accents in the search index
Merged · opened by @ravi

#451 Shortcuts for headings
Open · opened by @hana
Assignees: @noor
Labels: ui, good first issue
+1 from @theo, @bea and @marco

#415 Tables are cut off in PDF exports
Open · opened by @theo
Waiting on papermill/core#88 upstream.
@ingrid: +1
@chen: +1

#330 Plugin API
Open · opened by @arjun
We can't settle the API yet. Blocked by #333.
+1 from @felix and @jonas

#333 Sandbox for plugins
Open · opened by @yuki
Depends on #330, as we have to know what to allow.
