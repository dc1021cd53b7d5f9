// The tracker that's on the screen, which is saved in the browser, and all that follows from it.
import json { Json }
import storage
import extra/undo
import ./reading/paste { Paste }
import ./rules/board { Board }
import ./rules/changes { Change }
import ./rules/narrowing { Choice, Setting }
import ./rules/ranking
import ./rules/tracker { Label, Tracker }

data Saved { tracker: Tracker, is_example: Bool = false }
Saved is Json

const example_text: Str = embed "example.txt"

// One task is already mine, so that the first screen has all three lists.
fn example() -> Saved {
  var tracker = Tracker { mine: ["#277"] }
  paste.read(example_text, "").add_to(edit tracker)
  Saved { tracker, is_example: true }
}

// Each step is a whole copy of the tracker, so only so many are kept.
var history = undo.History<Saved>.new(max_steps: 30)

// Undoing past another tab's change would erase it.
live store = storage.slot("tracker", example(), on.outside_change: @history.clear())

// The labels are saved apart, since choosing one isn't a step for Undo to take back.
live chosen_labels = storage.slot("labels", Choice {})

pub live choice = @chosen_labels.value
pub live is_example = @store.value.is_example
pub live board = Board(@store.value.tracker)
pub live tasks = ranking.rank(@board)
pub live can_undo = @history.can_undo()
pub live can_redo = @history.can_redo()

// Returns the board before and after, or none if the change was refused.
pub fn apply(change: Change) -> (Board, Board)? {
  before = try @store.change(saved => {
    earlier = copy saved
    if changes.apply(edit saved.tracker, change) { some(earlier) } else { none }
  })

  @history.record(before)
  (Board(before.tracker), @board)
}

// Once someone has added issues of their own to the example, it's no longer offered for replacing.
pub fn add(pasted: Paste) {
  before = @store.change(saved => {
    earlier = copy saved
    if pasted.entries.any(entry => saved.tracker.issues.get(entry.id)?.title != entry.issue.title) {
      saved.is_example = false
    }

    pasted.add_to(edit saved.tracker)
    earlier
  })

  @history.record(before)
}

pub fn start_over_with(pasted: Paste) {
  var tracker = Tracker {}
  pasted.add_to(edit tracker)
  replace_with(Saved { tracker })
}

pub fn start_over_empty() { replace_with(Saved { tracker: Tracker {} }) }

pub fn start_over_with_example() { replace_with(example()) }

fn replace_with(saved: Saved) {
  @history.record(@store.value)
  @store.set(saved)
}

pub fn set_labels(setting: Setting, labels: [Label]) {
  @chosen_labels.change(choice => choice.set(setting, labels))
}

pub fn clear_labels() { @chosen_labels.set(Choice {}) }

pub fn undo_step() {
  var saved = copy @store.value
  if @history.undo(edit saved) { @store.set(saved) }
}

pub fn redo_step() {
  var saved = copy @store.value
  if @history.redo(edit saved) { @store.set(saved) }
}
