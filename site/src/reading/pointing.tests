// A phrase can point at its issue, as in "Blocked by this upstream bug: #2".
import ../rules/board { Board }
import ../rules/tracker { Id, Link }
import ./forms { Opening, Pointer, write_pointer }
import ./samples { Source, Wording, link_to, tracker_saying }
import ./trio { in_crash, offered }

table Spelling | before: Str {
  number       | "#"
  project      | "ink/well#"
  address      | "https://github.com/ink/well/issues/"
}

fn id_of(spelling: Spelling, number: Int) -> Id {
  if spelling == :number { "#{number}" } else { "ink/well#{number}" }
}

test "a phrase gives a link for each issue that it points at, however it does so" (
  opening: Opening,
  wording: Wording,
  names: List<(Pointer, Spelling)>,
  source: Source,
) {
  var written = List<Text>(), meant = List<Link>()
  for at, (pointer, spelling) in names {
    written.push("{write_pointer(pointer)}{spelling.before}{at + 2}")
    meant.push(link_to(id_of(spelling, at + 2), wording))
  }

  said = "{opening.before}{wording.words} {written.join(" and ")}. See this issue: #99"
  expect tracker_saying(said, source).links == meant
}

test "a duplicate's people reach its original, however it's pointed at" (
  pointer: Pointer,
  spelling: Spelling,
  source: Source,
) {
  said = "Supporters: ana\nDuplicate of {write_pointer(pointer)}{spelling.before}2"
  board = Board(tracker_saying(said, source))
  expect board.supporters.has(id_of(spelling, 2), "ana")
}

test "\"this ticket\" points at a blocker, and \"this task\" is this issue after \"Issues\"" {
  expect offered(in_crash("Blocked by this ticket: #2")) == "#2 (2), #3 (1)"
  expect offered(in_crash("Issues blocked by this task: #2")) == "#1 (2), #3 (1)"
}
