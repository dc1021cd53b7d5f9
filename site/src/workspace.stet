// The tracker that's on the screen, which is saved in the browser, and all that follows from it.
import json { Json }
import storage
import ./reading/paste
import ./rules/board { Board }
import ./rules/ranking
import ./rules/tracker { Tracker }

data Saved { tracker: Tracker, is_example: Bool = false }
Saved is Json

const example_text: Str = embed "example.txt"

fn example() -> Saved {
  var tracker = Tracker {}
  paste.read(example_text, "").add_to(edit tracker)
  Saved { tracker, is_example: true }
}

live store = storage.slot("tracker", example())

pub live is_example = @store.value.is_example
pub live board = Board(@store.value.tracker)
pub live tasks = ranking.rank(@board)
