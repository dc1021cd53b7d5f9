// Three issues by three authors, into which tests put a few lines, and the work that's then
// offered.
import json
import ../rules/board { Board }
import ../rules/ranking
import ../rules/tracker { Tracker }
import ./paste

const lexer = "---\n#3 Lexer\nOpened by @cy"

pub fn in_crash(lines: Str) -> Text {
  "#1 Crash\nOpened by @ana\n{lines}\n---\n#2 Parser\nOpened by @bo\n{lexer}"
}

// The parser blocks the crash here, so its state decides whether that's offered.
pub fn in_blocker(lines: Str) -> Text {
  "#1 Crash\nOpened by @ana\nBlocked by #2\n---\n#2 Parser\nOpened by @bo\n{lines}\n{lexer}"
}

pub fn in_blockers_json(state: Str, reason: Str, comment: Text) -> Text {
  """
    [\{"number": 1, "title": "Crash", "state": "OPEN", "author": \{"login": "ana"}, "body": "Blocked by #2"},
     \{"number": 2, "title": "Parser", "state": "{state}", "stateReason": "{reason}", "author": \{"login": "bo"},
      "comments": [\{"author": \{"login": "cy"}, "body": {json.encode(comment)}}]},
     \{"number": 3, "title": "Lexer", "state": "OPEN", "author": \{"login": "cy"}}]
    """
}

pub fn board_of(text: Str) -> Board {
  var tracker = Tracker {}
  paste.read(text, "").add_to(edit tracker)
  Board(tracker)
}

// Gives the ranking, as in "#2 (2), #3 (1)" where two people wait behind #2.
pub fn offered(text: Str) -> Text {
  ranking.rank(board_of(text)).map(task => "{task.id} ({task.people.size})").join(", ")
}
