// Three issues by three authors, into which tests put a few lines, and the work that's then
// offered.
import ../rules/board { Board }
import ../rules/ranking
import ./exports { Exported, Post, export_of }
import ./samples { tracker_of }

const lexer = "---\n#3 Lexer\nOpened by @cy"

pub fn in_crash(lines: Str) -> Text {
  "#1 Crash\nOpened by @ana\n{lines}\n---\n#2 Parser\nOpened by @bo\n{lexer}"
}

// The parser blocks the crash here, so its state decides whether that's offered.
pub fn in_blocker(lines: Str) -> Text {
  "#1 Crash\nOpened by @ana\nBlocked by #2\n---\n#2 Parser\nOpened by @bo\n{lines}\n{lexer}"
}

// That's the same three as gh's JSON, where the parser has one comment.
pub fn in_exported_blocker(state: Text, reason: Text, comment: Text) -> Text {
  export_of([
    Exported { state: "OPEN", author: "ana", body: "Blocked by #2" },
    Exported {
      number: 2,
      title: "Parser",
      state,
      reason,
      author: "bo",
      comments: [Post { author: "cy", body: comment }],
    },
    Exported { number: 3, title: "Lexer", state: "OPEN", author: "cy" },
  ])
}

pub fn board_of(text: Str) -> Board { Board(tracker_of(text)) }

// Gives the ranking, as in "#2 (2), #3 (1)" where two people wait behind #2.
pub fn offered(text: Str) -> Text {
  ranking.rank(board_of(text)).map(task => "{task.id} ({task.people.size})").join(", ")
}
