// Finds where a line calls its own issue a duplicate with no phrase, as "Duplicate, see #3" does.
// That closes nothing, and only counts once the issue is closed.
//
// To miss a duplicate would count it as finished, while a false one only needs untangling. So there
// are three ways to call an issue one, and a line that fails one can still pass another:
//
// - `as_a_label` takes a line that begins with the word, or lists it as a label.
// - `said_of_this` checks the word's whole clause, and is the only one that's trusted with a
//   survivor.
// - `in_passing` looks at just the words next to it. So it takes "Apologies if this is a
//   duplicate." and "The row was treated as a duplicate", which `said_of_this` refuses.
import ../rules/tracker { Id }
import ./history { Event }
import ./nouns { reports }
import ./objects
import ./tokens { Token, after_last_break, bare_words }
import ./vocabulary { denials, duplicate_words, guesses, has_any, is_between, word_set }
import ./wordings { Wording }

const modifiers =
  word_set("a an another just also indeed exact near complete direct obvious clear known")

const conditions = word_set("if whether unless case")
const closings = word_set("closed closing marked marking resolved resolution reason status state")

pub data Verdict { is_guess: Bool, survivor: Survivor? = none }

// `start` and `end` are its place in the line, from the word "duplicate" to the issue.
pub data Survivor { id: Id, start: Int, end: Int }

pub fn Verdict.event(self) -> Event { :called_duplicate(@survivor?.id, @is_guess) }

// That's "Duplicate", "Duplicate of PROJ-12" or "Labels: bug, duplicate". Such a line stands where
// a state does, so closing.stet asks for it. `words` has its words in lower case.
pub fn as_a_label(line: Str, words: [Str]) -> Verdict? {
  match words {
    ["labels" | "label", ..] if words.has("duplicate") => Verdict {
      is_guess: line.has('?') or has_doubt(words),
    }
    ["duplicate"] | ["duplicate", "of", ..] => Verdict { is_guess: line.has('?') }
    else => none
  }
}

pub fn in_a_sentence(line: Str, words: [Token]) -> Verdict? {
  said_of_this(words) else in_passing(line)
}

fn in_passing(line: Str) -> Verdict? {
  lower = line.lower_ascii()
  words = bare_words(lower)
  at = try words.find_where(word => duplicate_words.has(word))
  before = words[max(0, at - 4)..at]
  if line.has('?') or before.any(word => word is "not" | "t") { return none }
  if words.get(at + 1) is some(next) and next is not "of" | "see" | "by" | "closing" { return none }

  match before {
    [.., "as" | "closing" | "closed"] | [.., "is" | "s" | "as" | "like" | "be", "a"] => Verdict {
      is_guess: has_doubt(words[..at]),
    }
    else => none
  }
}

fn has_doubt(words: [Str]) -> Bool { words.any(word => guesses.has(word) or denials.has(word)) }

// Of several, it's the first that has a survivor.
fn said_of_this(words: [Token]) -> Verdict? {
  said = words[(try words.find_where(token => token.is_first))..]
  var found = List<Verdict>()
  for at, token in said {
    if duplicate_words.has(token.word()) and verdict_at(said, at) is some(verdict) {
      found.push(verdict)
    }
  }

  found.first_where(verdict => verdict.survivor is not none) else found.first()
}

fn verdict_at(said: [Token], at: Int) -> Verdict? {
  noun = said[at]
  is_adjective =
    said.get(at + 1) is some(next) and reports.has(next.word()) and not next.is_before_colon
  after = said[at + if is_adjective { 2 } else { 1 }..]
  seen = after_see(after)
  if seen is none and not is_complete(after) { return none }

  sentence = after_last_break(said[..at], down_to: :semicolon)
  clause = after_last_break(sentence, down_to: :conjunction)
  if has_any(clause, denials) or has_any(clause, conditions) { return none }

  // That's "A duplicate of each row is saved".
  if after.first()?.word() == "of" and clause is [only] and only.word() == "a" { return none }
  if not is_about_this(sentence, clause, has_see: seen is not none) { return none }

  is_question = after.first()?.kind is some(:question_mark)
  Verdict {
    is_guess: is_question or noun.is_in_backticks or has_any(clause, guesses),
    survivor: survivor_in(seen else [], noun.start),
  }
}

// Returns what comes after the "see" that the tokens begin with, but for any punctuation.
fn after_see(rest: [Token]) -> [Token]? {
  next = try rest.find_where(token => token.kind is :word(_) | :issue(_))
  if rest[next].word() == "see" { rest[next + 1..] } else { none }
}

// It has to be the only issue that's listed after the "see".
fn survivor_in(seen: [Token], start: Int) -> Survivor? {
  at = try objects.next_issue(seen, false)
  if objects.next_joined(seen, at, Wording { relation: :duplicate_of }) is not none { return none }
  Survivor { id: try seen[at].issue(), start, end: seen[at].end }
}

// Whether "duplicate" is a whole thought, going by what comes after it. It isn't in "Duplicate rows
// are gone" or "Duplicate: no".
fn is_complete(after: [Token]) -> Bool {
  next = after.first() else return true
  next.kind is :comma | :semicolon | :full_stop | :close_bracket
    or next.word() is "of" | "so" | "because" | "since"
    or next.is_after_divider
    or (next.kind == :open_bracket and after.get(1)?.issue() is not none)
}

// `sentence` and `clause` both end just before the word "duplicate".
fn is_about_this(sentence: [Token], clause: [Token], has_see: Bool) -> Bool {
  names_another = sentence.any(token => token.issue() is not none)
  verb = clause.find_last_where(token => not is_modifier(token.word())) else {
    // A word by itself may be an item of a list, as in "cut, copy, duplicate".
    return not names_another
      and (has_see or clause.size == sentence.size or has_any(sentence, closings))
  }

  if clause.map(token => token.word()) is ["closed" | "closing"] { return not names_another }
  if clause[verb].word() is not "is" | "s" | "was" | "be" | "as" | "like" { return false }
  last = clause[..verb].find_last_where(token => not is_between(token.word()))
    else return not names_another
  match clause[max(0, last - 1)..=last].map(token => token.word()) {
    [.., "this" | "it"] | ["this", _] => true
    [.., subject] if subject == "that" or reports.has(subject) or closings.has(subject) =>
      not names_another
    else => has_see and not names_another
  }
}

fn is_modifier(word: Str) -> Bool {
  modifiers.has(word) or guesses.has(word) or word.ends_with("ly")
}
