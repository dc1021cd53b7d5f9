// The forms in which a list, a label or "this issue" can be written, for tests to draw from.
import ../rules/tracker { Id }

pub type Mood = stated | guessed | denied

pub table Opening  | before: Str {
  bare             | ""
  pronoun          | "this "
  after_a_sentence | "Nothing blocks the release. It "
  after_a_clause   | "It needs thought, and "
}

pub table Bullet | marker: Str {
  dash           | "- "
  star           | "* "
  dot            | "1. "
  bracket        | "2) "
  box            | "- [ ] "
  described      | "- the parser, in "
  wrapped        | "- the parser, which is\n  tracked in "
}

pub table Joiner | between: Str {
  comma          | ", "
  word           | " and "
  ampersand      | " & "
  bracketed      | " (the parser), and "
  described      | " - the parser, "
  loose          | " and the lexer in "
  before_a_break | " and\n   "
  after_a_break  | "\n   and "
}

pub table Aside     | after: Str {
  nothing           | ""
  mention           | " like #99"
  wording           | " for code blocks"
  continued         | "\n  which needs a rewrite"
  continued_mention | "\n  much like #99"
  paragraph         | "\n\n\tIt has two fixes"
  introduction      | ", which fixes the following:\n  a hang"
}

pub data Item { bullet: Bullet, joiners: List<Joiner>, aside: Aside }

// Returns the list, and the issues that it names, which are numbered from 2.
pub fn write_list(items: [Item]) -> (Text, List<Id>) {
  var text = "", named = List<Id>()
  for item in items {
    text.add("\n")
    for before in [item.bullet.marker] + item.joiners.map(joiner => joiner.between) {
      id = "#{named.size + 2}"
      text.add("{before}{id}")
      named.push(id)
    }

    text.add(item.aside.after)
  }

  (text, named)
}

pub table Noun | word: Str {
  issue        | "issue"
  bug          | "bug"
  ticket       | "ticket"
  pr           | "PR"
  pull_request | "pull request"
  one          | "one"
}

pub table Adjective | word: Str {
  upstream          | "upstream"
  hyphenated        | "off-by-one"
  possessive        | "team's"
  accented          | "naïve"
  wording           | "blocking"
}

pub table Gap | text: Str {
  space       | " "
  colon       | ": "
  bold        | "**: "
}

pub type Pointer = plain | colon | described(List<Adjective>, Noun, Gap)

// Returns what's written before an issue's name. At most three words follow "this".
pub fn write_pointer(pointer: Pointer) -> Text {
  match pointer {
    :plain => ""
    :colon => "this: "
    :described(adjectives, noun, gap) => {
      room = if noun == :pull_request { 1 } else { 2 }
      words = adjectives[..min(adjectives.size, room)].map(adjective => "{adjective.word} ")
      "this {words.join("")}{noun.word}{gap.text}"
    }
  }
}

// The issues that follow a colon are on its line, or in a list below.
pub type Naming = inline(more: u8) | listed(first: Item, others: List<Item>)

// Returns what follows the colon, and the issues that it names, which are numbered from 2.
pub fn write_naming(naming: Naming) -> (Text, List<Id>) {
  match naming {
    :inline(more) => {
      named = List.filled_by(Int(more) % 4 + 1, at => "#{at + 2}")
      (" {named.join(", ")}", named)
    }
    :listed(first, others) => write_list([first] + others)
  }
}

// The ways to write a label at the start of a line. One without a colon can only head a list.
pub table Label | before: Str | after: Str {
  plain         | ""          | ":"
  bold          | "**"        | ":**"
  italic        | "_"         | "_:"
  bullet        | "- "        | ":"
  numbered      | "1. "       | ":"
  spoken        | "@jo-ann: " | ":"
  heading       | "### "      | ""
  pictured      | "## 🚧 "    | "\n"
  section       | "## 2) "    | ""
}

// Returns a label with its issues, and those issues.
pub fn write_labeled(words: Str, label: Label, naming: Naming) -> (Text, List<Id>) {
  (names, named) = write_naming(naming)
  after = if naming is :inline(_) and not label.after.has(':') { ":" } else { label.after }
  ("{label.before}{words}{after}{names}", named)
}
