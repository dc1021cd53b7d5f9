// Finds where a line calls its own issue a duplicate with no phrase, as "Duplicate, see #3" does.
import ../rules/tracker { Id }
import ./nouns { reports }
import ./objects
import ./tokens { Token, after_last_break }
import ./vocabulary { denials, duplicate_words, guesses, has_any, is_between, word_set }
import ./wordings { Wording }

const modifiers =
  word_set("a an another just also indeed exact near complete direct obvious clear known")

const conditions = word_set("if whether unless case")
const closings = word_set("closed closing marked marking resolved resolution reason status state")

// `start` and `end` are its place in the line, from the word "duplicate" to the survivor.
pub data Verdict { survivor: Id?, is_guess: Bool, start: Int, end: Int }

// Of several, it's the first that has a survivor.
pub fn find(words: [Token]) -> Verdict? {
  said = words[(try words.find_where(token => token.is_first))..]
  var found = List<Verdict>()
  for at, token in said {
    if duplicate_words.has(token.word()) and read(said, at) is some(verdict) { found.push(verdict) }
  }

  found.first_where(verdict => verdict.survivor is not none) else found.first()
}

fn read(said: [Token], at: Int) -> Verdict? {
  noun = said[at]
  is_adjective =
    said.get(at + 1) is some(next) and reports.has(next.word()) and not next.is_before_colon
  after = said[at + if is_adjective { 2 } else { 1 }..]
  seen = after_see(after)
  if seen is none and not is_complete(after) { return none }

  sentence = after_last_break(said[..at], down_to: :semicolon)
  clause = after_last_break(sentence, down_to: :conjunction)
  if has_any(clause, denials) or has_any(clause, conditions) { return none }

  // That's "A duplicate of each row is saved".
  if after.first()?.word() == "of" and clause is [only] and only.word() == "a" { return none }
  if not is_about_this(sentence, clause, has_see: seen is not none) { return none }

  survivor = only_issue(seen else [])
  is_question = after.first()?.kind is some(:question_mark)
  Verdict {
    survivor: survivor?.issue(),
    is_guess: is_question or noun.is_in_backticks or has_any(clause, guesses),
    start: noun.start,
    end: survivor?.end else noun.end,
  }
}

// Returns what comes after the "see" that the tokens begin with, but for any punctuation.
fn after_see(rest: [Token]) -> [Token]? {
  next = try rest.find_where(token => token.kind is :word(_) | :issue(_))
  if rest[next].word() == "see" { rest[next + 1..] } else { none }
}

fn only_issue(rest: [Token]) -> Token? {
  at = try objects.next_issue(rest, false)
  if objects.next_joined(rest, at, Wording { relation: :duplicate_of }) is none {
    rest[at]
  } else {
    none
  }
}

// Whether "duplicate" is a whole thought, going by what comes after it. It isn't in "Duplicate rows
// are gone" or "Duplicate: no".
fn is_complete(after: [Token]) -> Bool {
  next = after.first() else return true
  next.kind is :comma | :semicolon | :full_stop | :close_bracket
    or next.word() is "of" | "so" | "because" | "since"
    or next.is_after_divider
    or (next.kind == :open_bracket and after.get(1)?.issue() is not none)
}

// `sentence` and `clause` both end just before the word "duplicate".
fn is_about_this(sentence: [Token], clause: [Token], has_see: Bool) -> Bool {
  names_another = sentence.any(token => token.issue() is not none)
  verb = clause.find_last_where(token => not is_modifier(token.word())) else {
    // A word by itself may be an item of a list, as in "cut, copy, duplicate".
    return not names_another
      and (has_see or clause.size == sentence.size or has_any(sentence, closings))
  }

  if clause.map(token => token.word()) is ["closed" | "closing"] { return not names_another }
  if clause[verb].word() is not "is" | "s" | "was" | "be" | "as" | "like" { return false }
  last = clause[..verb].find_last_where(token => not is_between(token.word()))
    else return not names_another
  match clause[max(0, last - 1)..=last].map(token => token.word()) {
    [.., "this" | "it"] | ["this", _] => true
    [.., subject] if subject == "that" or reports.has(subject) or closings.has(subject) =>
      not names_another
    else => has_see and not names_another
  }
}

fn is_modifier(word: Str) -> Bool {
  modifiers.has(word) or guesses.has(word) or word.ends_with("ly")
}
