// Keeps track of where a line stands in an issue's text, since the same words can mean different
// things in different places.
import ./github { Ending }
import ./lines
import ./people

pub type Position {
  ending: Ending,
  pub readonly line_number: Int = 0,
  // Nothing but a state, an author and fields such as "Labels:" has come since the title.
  pub readonly is_at_top: Bool = true,
  pub readonly is_markdown_heading: Bool = false,
  is_below_description: Bool = false,
}

pub fn Position.new(take ending: Ending) -> Position { Position { ending } }

pub fn Position.move_to(edit self, line_number: Int) { @line_number = line_number }

// Takes in a line below the title. JSON says who wrote what, so there a line such as "@bo:" doesn't
// begin a comment.
pub fn Position.enter(edit self, line: Str) {
  @is_markdown_heading = lines.is_markdown_heading(line)
  begins_comment = if @is_in_json() {
    github.is_comment_heading(line)
  } else {
    people.is_comment_heading(line)
  }

  if begins_comment { @is_below_description = true }
}

pub fn Position.leave_top(edit self) { @is_at_top = false }

// A text may have its issue more than once. In JSON, a title can only be one that a post quotes.
pub fn Position.begin_copy(edit self) {
  @is_at_top = true
  if not @is_in_json() { @is_below_description = false }
}

pub fn Position.is_in_json(self) -> Bool {
  @ending.gh_line is some(end) and @line_number < end.number
}

pub fn Position.is_at_gh_state(self) -> Bool { @line_number == @ending.state_line }

// Outside JSON, a one-line comment such as "@bo: thanks" isn't part of the description around it.
pub fn Position.is_in_description(self, line: Str) -> Bool {
  not @is_below_description and (@is_in_json() or people.speaker(line.trim()) is none)
}
