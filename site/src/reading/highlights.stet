// Cuts an issue's text into pieces, so that the page can show what it read and where.
import ../rules/board { Board }
import ../rules/tracker { Id }
import ./lines
import ./thread { Mark, Meaning }
import ./tokens { Token }

// `target` is the issue that the piece names.
pub data Piece { text: Text, meaning: Meaning?, target: Id? }

pub data MarkedLine { is_prose: Bool, pieces: List<Piece> }

pub fn mark_up(id: Id, text: Str, home: Str) -> List<MarkedLine> {
  all = lines.split(text)
  var marks = List.filled(all.size, List<Mark>())
  for mark in thread.read(id, text, home).marks { marks[mark.line].push(mark) }

  scope = thread.scope_of(id, home)
  List.filled_by(all.size, at => {
    line = all[at]
    named = tokens.split(line.words, scope).filter(token => token.issue() is not none)
    MarkedLine { is_prose: line.is_prose, pieces: cut(line.text, marks[at], named) }
  })
}

// Returns the open issues that a survivor's text names outside any phrase, and isn't linked to. One
// of them could be a blocker, in words that the page doesn't know.
pub fn loose_ends(board: Board, id: Id) -> List<Id> {
  issue = board.tracker.issues.get(id) else return []
  pieces = mark_up(id, issue.text, board.tracker.home).flat_map(line => line.pieces)
  named = pieces
    .filter(piece => piece.meaning is none | some(:support | :details))
    .filter_map(piece => piece.target)
  Set.of(named.map(other => board.survivor(other))).keys().filter(other => {
    other != id and board.status(other) is :ready | :blocked and not board.waiters.has(id, other)
  })
}

fn cut(line: Str, marks: [Mark], named: [Token]) -> List<Piece> {
  ends = marks.flat_map(mark => [mark.start, mark.end])
    + named.flat_map(token => [token.start, token.end])
  cuts = Set.of(ends + [0, line.size]).keys().sorted()
  List.filled_by(cuts.size - 1, at => {
    start = cuts[at]
    Piece {
      text: line[start..cuts[at + 1]],
      meaning: marks.first_where(mark => mark.start <= start < mark.end)?.meaning,
      target: named.first_where(token => token.start == start)?.issue(),
    }
  })
}

test "the pieces of a line make up the line" (line: Text) {
  text = "#1 Crash\n{line} blocked by #2"
  expect mark_up("#1", text, "").map(marked => marked.pieces.map(piece => piece.text).join(""))
    == text.lines().map(it => Text(it))
}
