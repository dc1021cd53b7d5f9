// Small pieces that several screens use.
import avatar { Avatar }
import ../rules/board { Board }
import ../rules/tracker { Id, Person }

pub fn people_count(count: Int) -> Text { count.with_noun("person", "people") }

pub fn title_of(board: Board, id: Id) -> Text {
  board.tracker.issues.get(id)?.title else "Not pasted yet"
}

// The address leaves off the "#", which would have to be escaped.
pub fn address_of(id: Id) -> Href { "?issue={id.strip_prefix("#") else id}" }

const most_faces = 3

// The faces are decoration, since a count always goes with them.
pub view Faces(people: Set<Person>) {
  <span class="faces" aria-hidden="true">
    for person in people.keys()[..min(people.size, most_faces)] { <Avatar name={person}/> }
    if people.size > most_faces { <span class="more">"+{people.size - most_faces}"</span> }
  </span>
}
