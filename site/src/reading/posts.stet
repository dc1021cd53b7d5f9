// Keeps track of whose post a line is in, so that a "+1" counts for the right person.
import ../rules/tracker { Person }

type Heading =
  | missing
  | handle  // That's "@ana:" by itself. Its post ends at a one-line comment such as "@bo: thanks".
  | commented  // That's "ana commented". Its post goes on past one, which may only be a reply.

// `writer` is none for a bot or a deleted account, and where no heading has come.
pub type Post {
  pub readonly writer: Person? = none,
  heading: Heading = :missing,
  is_in_earlier_copy: Bool = false,
}

pub fn Post.new() -> Post { Post {} }

// Takes in a line that names its speaker. `said` is what it says after that.
pub fn Post.hear(edit self, line: Str, speaker: Person?, said: Str) {
  if said.is_empty() {
    self = Post {
      writer: speaker,
      heading: if line.contains(" commented") { :commented } else { :handle },
    }
  } else if not @is_comment() or line.contains(" commented:") {
    self = Post {}
  }
}

// Below the issue's title again, a bare "+1" is still the last writer's, but "di: +1" is di's.
pub fn Post.begin_copy(edit self) { @is_in_earlier_copy = true }

pub fn Post.is_comment(self) -> Bool { @heading == :commented }

// Whether "Linux: +1" is the writer's vote, and not that of somebody called Linux.
pub fn Post.owns_labeled_votes(self) -> Bool { @heading != :missing and not @is_in_earlier_copy }
