// Tells where a phrase's own words, such as "blocks" and "fixes", only describe something, as they
// do in "Depends on the fixes in #2" and "Related fixes:".
import ./nouns
import ./objects
import ./tokens { Token }
import ./vocabulary { determiners, is_between, pointers, word_before, word_set }
import ./wordings { Relation, Wording }

// These may come before the phrase that begins a clause. The "x" is that of a ticked box.
const openers = word_set("this it that which i we s x closed closing marked like in")

const changes = word_set("one patch change commit fix branch")
const most_words_in_subject = 3

// Returns a line's tokens, with those words marked as ordinary. `listed` is the relation of the
// list in whose item the line stands, if it's a list of blockers or fixes.
pub fn mark(take line: List<Token>, listed: Relation? = none) -> List<Token> {
  // That's the phrase whose issue is still to come, and where its description begins.
  var pending: (Relation, Int)? = none, at = 0
  while at < line.size {
    is_next_field = at > 0 and line[at].is_after_divider and not line[at - 1].is_before_pause
    if is_next_field and pending?.1 != at { pending = none }

    (wording, size) = wordings.begun_at(line, at) else {
      if line[at].issue() is not none and pending is some((relation, _)) {
        next = next_description(line, at)
        pending = next.map(start => (relation, start))
        at = next else at
      } else if objects.ends_reach(line[at]) {
        pending = none
      }

      at += 1
      continue
    }

    is_inside = (pending?.0 else listed) is some(outer)
      and not wording.is_turned
      and not stands_apart(line, at, pending?.1)
      and not adds_to(outer, wording, line[at + size..])
    if is_inside or is_noun_at_colon(line, at) {
      line[at].is_ordinary = true
      at += 1
    } else {
      pending = if may_be_described(line, at, wording, size) {
        (wording.relation, at + size)
      } else {
        none
      }

      at += size
    }
  }

  line
}

// In "Bumping dependencies fixes #2" and "The bug that needs a restart blocks #2", the first phrase
// is the one that only describes. "Needs to be closed" isn't about a blocker.
fn may_be_described(line: [Token], at: Int, wording: Wording, size: Int) -> Bool {
  if wording.relation == :duplicate_of { return false }
  if wording.is_loose { return true }
  is_verb = line[at].word() is "needs" | "requires"
    and line.get(at - 1)?.word() is not some("that" | "which" | "what")
    and line.get(at + 1)?.word() is not some("to" | "closing" | "marking")
  wording.relation == :blocked_by and (is_verb or line[at + size - 1].is_before_colon)
}

// Finds the "the" of "#2 and the fixes in #3", where the issue at `at` is #2.
fn next_description(line: [Token], at: Int) -> Int? {
  next = at + 1 + try objects.separator_size(line[at + 1..], line[at].is_before_pause)
  if line.get(next)?.word() == "the" and line[next - 1].word() != "but" { next } else { none }
}

// Whether the word at `at` follows a break, a divider or an issue, but for small words such as
// "this also". What comes first in a phrase's `description` doesn't stand apart from it, unless
// it's another field, as in "Blocked by: Blocks:".
fn stands_apart(line: [Token], at: Int, description: Int?) -> Bool {
  for place in reverse 1..=at {
    (before, token) = (line[place - 1], line[place])
    if place == description {
      return token.is_after_divider
        or (place == at and before.is_before_colon and token.is_before_colon)
    }

    if token.is_first or token.is_after_divider or before.is_break(down_to: :conjunction) {
      return true
    }

    if token.is_after_square_bracket or before.issue() is not none { return true }

    is_subject = line.get(place - 2)?.word() == "this"
      or (pointers.has(before.word()) and token.word() == "are")
    if not is_subject and not is_opener(before) { return false }
  }

  true
}

fn is_opener(token: Token) -> Bool { openers.has(token.word()) or is_between(token.word()) }

// A second phrase of the same kind stays one if it names an issue, and so does a plain "depends
// on". Else a blocker would be lost from "Needs a parser that depends on #3".
fn adds_to(outer: Relation, inner: Wording, after: [Token]) -> Bool {
  is_kept = inner.relation == outer
    or (outer, inner.relation) is (:blocked_by, :fixed_by)
    or (inner.is_loose and inner.relation != :duplicate_of)
  is_kept and objects.next_issue(after, inner.is_loose) is not none
}

// "Fixes" and "blocks" can be nouns, and two rules say when. This one is for the word just before a
// colon or the end of a line, where it has no object to go by. There it's a verb if it begins a
// clause or has a subject such as "this" or "the parser". In "Priority: high Blocks: #2", that's a
// second field.
fn is_noun_at_colon(line: [Token], at: Int) -> Bool {
  token = line[at]
  if token.word() is not "fixes" | "blocks" or token.is_first or token.is_after_divider {
    return false
  }

  if not token.is_before_colon and at < line.size - 1 { return false }

  clause = tokens.after_last_break(line[..at], down_to: :conjunction)
  start = at - clause.size
  last = clause.last() else return false
  if determiners.has(last.word()) or pointers.has(last.word()) or last.word() == "related" {
    return true
  }

  is_in_field = start > 0 and line[start - 1].is_before_colon and not line[start].is_first
  subject = clause[max(0, clause.size - most_words_in_subject)..]
  has_subject = is_opener(last)
    or last.word().ends_with("ly")
    or changes.has(last.word())
    or nouns.ends_in_singular(clause)
    or clause.any(other => other.issue() is not none)
    or subject.any(other => other.word() == "this")
    or (subject.size == clause.size and clause[0].word() is "the" | "my" | "our")
  not has_subject and not is_in_field
}

// The other rule is for such a word anywhere in a sentence that leads into a list, as in "Code
// blocks are cut off in:". It takes an object such as "the following" to show a verb, but fewer
// subjects. So "Export blocks the following:" heads a list, and "The parser blocks for now:"
// doesn't.
pub fn is_noun_in_introduction(clause: [Token], token: Token, after: [Token]) -> Bool {
  token.word() is "blocks" | "block" | "blocking" | "fixes"
    and not determiners.has(after.first()?.word() else "")
    and word_before(clause) is not "" | "this" | "it" | "and" | "but" | "that" | "which" | "issue"
      | "pr" | "one"
}
