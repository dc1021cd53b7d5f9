// Finds the issues that are named after a wording, as #3 and #4 are in "blocked by #3 and #4". An
// issue is given by its place among the tokens.
import ../rules/tracker { Id }
import ./moods { denial_size }
import ./nouns { fillers }
import ./phrases { Phrase }
import ./sharing
import ./tokens { Token }
import ./wordings { Wording, turned_at, wording_at }

const longest_loose_gap = 14
const most_words_after_this = 3

// `size` is how many tokens it took to name the issues. One that's only called "this" has no place.
pub data Named { issues: List<Id>, places: List<Int>, size: Int }

// Finds the issues that are plainly named `after` a wording. `subject` is the last issue that the
// phrase is about, and `own` is the one that it's written in.
pub fn find(after: [Token], wording: Wording, subject: Id?, own: Id) -> Named {
  if subject is some(id) and means_this(after, id) {
    return Named { issues: [own], places: [], size: 1 }
  }

  at_places(after, joined_places(after, wording))
}

// Reads the issues that a list item names, from its first one on, as they're read after a wording.
pub fn in_item(item: [Token], phrase: Phrase) -> Named {
  wording = Wording { relation: phrase.relation, is_loose: true }
  if phrase.mood == :denied {
    return at_places(item, joined_places(item[..denial_size(item)], wording))
  }

  at_places(item, sharing.places(item, wording, joined_places(item, wording), true))
}

pub fn at_places(after: [Token], take places: List<Int>) -> Named {
  issues = places.filter_map(place => after[place].issue())
  size = (places.last() else -1) + 1
  Named { issues, places, size }
}

// That is how "#3 blocks this" ends. So do "#3 blocks this and PR #4" and "#3 blocks this: #3 has
// to land first", but "#3 blocks this PR #4" is about #4.
fn means_this(after: [Token], subject: Id) -> Bool {
  (id, _) = pointed_at(after) else return after.first()?.word() is some("this" | "it")
  id == subject or after[1].word() is "and" | "or" | "but"
}

// Reads "this: #3" or "this upstream bug #3", and returns the issue and how many tokens that took.
pub fn pointed_at(rest: [Token]) -> (Id, Int)? {
  this = try this_and_words(rest)
  is_pointing = if this.size == 1 { rest[0].is_before_colon } else { nouns.ends_in_pointing(this) }
  if not is_pointing { return none }
  size = this.size + if rest.get(this.size)?.kind is some(:open_bracket) { 1 } else { 0 }
  (try rest.get(size)?.issue(), size + 1)
}

// Measures "this:" or "this upstream bug:".
pub fn this_before_colon(rest: [Token]) -> Int? {
  size = (try (try this_and_words(rest)).find_where(token => token.is_before_colon)) + 1
  this = rest[..size]
  if size == 1 or nouns.ends_in_pointing(this) or nouns.ends_in_singular(this) {
    size
  } else {
    none
  }
}

// Returns the "this" that the tokens begin with, and the few words that follow it.
fn this_and_words(rest: [Token]) -> [Token]? {
  if rest.first()?.word() != "this" { return none }

  var size = 1, word_count = 0
  while rest.get(size) is some(token) and token.kind is :word(_) {
    if token.is_after_space { word_count += 1 }
    if word_count > most_words_after_this or (token.is_after_space and begins_an_aside(token)) {
      break
    }

    size += 1
  }

  rest[..size]
}

fn begins_an_aside(token: Token) -> Bool { token.word() is "since" | "like" | "see" }

// Finds the issues that are plainly listed after a wording.
fn joined_places(after: [Token], wording: Wording) -> List<Int> {
  var places = List<Int>(), next = next_issue(after, wording.is_loose)
  while next is some(place) {
    places.push(place)
    next = if wording.relation == :duplicate_of { none } else { next_joined(after, place, wording) }
  }

  places
}

// Finds the issue that's listed next after the one at `last`.
pub fn next_joined(after: [Token], last: Int, wording: Wording) -> Int? {
  at = last + 1 + try separator_size(after[last + 1..], after[last].is_before_pause)
  at + try next_issue(after[at..], wording.is_loose and after.get(at)?.word() == "the")
}

pub fn next_issue(rest: [Token], is_loose: Bool) -> Int? {
  for at, token in rest {
    if token.issue() is not none { return at }
    if wording_at(rest[at..]) is not none or turned_at(rest, at) is not none { break }
    if pointed_at(rest[at..]) is some((_, size)) { return at + size - 1 }
    if ends_reach(token) { break }
    if not fillers.has(token.word()) and not (is_loose and at < longest_loose_gap) { break }
  }

  none
}

// Whether a wording's issue can't come after this, unless it's pointed at.
pub fn ends_reach(token: Token) -> Bool {
  token.is_break(down_to: :comma) or token.word() is "this" | "it" or begins_an_aside(token)
}

// Measures what may come between the issues of a list, as in "#3 (the parser), and #4" or
// "#3 - the parser, #4".
pub fn separator_size(rest: [Token], is_described: Bool) -> Int? {
  var size = 0
  if is_described {
    size = try rest.find_where(token => token.is_break(down_to: :comma))
  }

  if rest.first()?.word() == "alone" { size = 1 }
  if rest.first()?.kind is some(:open_bracket | :close_bracket) {
    size = (try rest.find_where(token => token.kind == :close_bracket)) + 1
  }

  while rest.get(size) is some(token) and is_joiner(token) { size += 1 }

  size
}

pub fn is_joiner(token: Token) -> Bool {
  token.kind == :comma or token.word() is "and" | "or" | "but" | "also" | "by" | "on"
}
