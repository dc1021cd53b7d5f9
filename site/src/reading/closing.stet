// Reads the lines that say whether an issue is open, and how it was closed.
import ../rules/tracker { State }
import ./lines
import ./lookalikes
import ./moods
import ./references { Scope }
import ./tokens { Token, bare_words }
import ./vocabulary { denials, duplicate_words, guesses }

const first_stops = ascii_set(",.!?")

const name_bytes =
  ascii_set_where(c => c is 'a'..='z' | '0'..='9' | '@' | '-' | '_' | '.' | '[' | ']')

pub type Event =
  | state(State)
  | reopened
  | called_duplicate(is_guess: Bool)
  | mistaken_closing
  | lookalike  // It only begins like a state, though that's enough to show a title above it.
  | no_state   // gh's JSON gave none.

// A word such as "Closed" by itself only counts where `allows_bare_word`. Further down a copied
// page, it's the badge of some other issue.
pub fn event(line: Str, allows_bare_word: Bool) -> Event? {
  lower = line.lower_ascii()
  end = lower.find_in(first_stops) else lower.size
  if lower.bytes.get(end) == '?' {
    // A question changes nothing, but like any guess at a duplicate, it counts once that's closed.
    return if statement(lower, allows_bare_word)
        is some(:called_duplicate(_) | :state(:duplicate(_))) {
      :called_duplicate(true)
    } else {
      none
    }
  }

  match bare_words(lower[..end]) {
    ["reopened" | "reopening"] | ["reopened" | "reopening", "since" | "because", ..] => :reopened
    else => match try statement(lower, allows_bare_word) {
      _ if only_shows_a_duplicate(lower) => :called_duplicate(true)
      :state(:duplicate(_)) if is_mistaken(lower, allows_bare_word) => :called_duplicate(false)
      :state(:finished | :dropped) if is_mistaken(lower, allows_bare_word) => :mistaken_closing
      :state(:duplicate(_)) if lookalikes.is_one(line) and lower.contains("closed") =>
        :called_duplicate(false)
      :state(_) if lookalikes.is_one(line) => :lookalike
      found => found
    }
  }
}

// That's a line that begins with "`Closing as a duplicate of #3`".
fn only_shows_a_duplicate(line: Str) -> Bool {
  (start, end) = lines.inline_code(line).first() else return false
  bare_words(line[..start]).is_empty()
    and bare_words(line[start..end])
      .any(word => duplicate_words.has(word) or word is "favor" | "favour")
}

// Whether a line only closes the issue once it gets to a sentence with "by mistake" or the like.
fn is_mistaken(line: Str, allows_bare_word: Bool) -> Bool {
  words = tokens.split(line, Scope {})
  sentence = tokens.sentence_at(words, moods.find_mistake(words) else return false)
  earlier = statement(line[..sentence[0].start], allows_bare_word)
  earlier is not some(:state(:finished | :dropped | :duplicate(_)))
}

fn statement(lower: Str, allows_bare_word: Bool) -> Event? {
  words = bare_words(with_a_plain_name(lower))
  match words {
    ["closing", "as", "soon", ..] | ["closing", "this", "as", "soon", ..] => none
    ["state" | "status", ..] if lower.has(':') => state_named(words[1..])
    ["labels" | "label", ..] if words.has("duplicate") => called(lower, words)
    ["reopened" | "reopening"] | ["reopened" | "reopening", "as" | "this" | "by", ..] => :reopened
    [_, "reopened", "this", ..] => :reopened
    // That heads a list of other issues.
    ["closed" | "closing", "as", "duplicates", ..] if words.size == 3 or lower.has(':') => none
    ["closed" | "closing", "as", ..] | ["closed" | "closing", "this", "as", ..] => closed(words)
    [_, "closed", "this"] | [_, "closed", "this", "as" | "on" | "in" | "issue", ..] => closed(words)
    [_]
        | ["not", "planned"]
        | ["closed", "duplicate" | "completed" | "fixed" | "not" | "by" | "in" | "on", ..]
      if allows_bare_word => state_named(words)
    ["duplicate"] | ["duplicate", "of", ..] => called(lower, [])
    else => none
  }
}

// `lead` has the words that could make a guess of it.
fn called(line: Str, lead: [Str]) -> Event {
  :called_duplicate(line.has('?') or lead.any(word => guesses.has(word) or denials.has(word)))
}

// A name such as "mary-jo" or "github-actions bot" would be split into several words.
fn with_a_plain_name(line: Str) -> Text {
  size = line.bytes.skip(0, name_bytes)
  rest = line[size..].strip_prefix(" ") else return line
  deed = rest.strip_prefix("bot ") else rest
  is_event = deed.starts_with("closed this") or deed.starts_with("reopened this")
  if is_event { "someone {deed}" } else { line }
}

// Whether a line gives a state as it stands under a title. An event such as "ana closed this" or
// "Closing as stale" doesn't, since that follows a comment.
pub fn is_badge(line: Str) -> Bool {
  lower = line.lower_ascii()
  words = bare_words(lower)
  is_state = statement(lower, true) is some(:state(_) | :reopened)
  match words {
    ["state", ..] => is_state or lower.starts_with("state:")
    ["status", ..] => is_state
    ["closing", ..] => false
    else => is_state and state_named(words) is not none
  }
}

// Reads a passing remark such as "looks like a dupe of an old one", whatever its subject is.
pub fn called_in_passing(line: Str) -> Event? {
  lower = line.lower_ascii()
  words = bare_words(lower)
  at = try words.find_where(word => duplicate_words.has(word))
  before = words[max(0, at - 4)..at]
  if line.has('?') or before.any(word => word is "not" | "t") { return none }
  if words.get(at + 1) is some(next) and next is not "of" | "see" | "by" | "closing" { return none }

  match before {
    [.., "as" | "closing" | "closed"] | [.., "is" | "s" | "as" | "like" | "be", "a"] =>
      called(line, words[..at])
    else => none
  }
}

// Whether a line with a duplicate phrase at `start` closes the issue too, as "Thanks! Closing in
// favor of #2" and "Duplicate of #2, closing" do. In "Duplicate of #2, closed", it's #2 that is.
pub fn closes_in_passing(line: [Token], start: Int) -> Bool {
  for at, token in line {
    is_verb = token.word() == "closing" or (token.word() == "closed" and token.start < start)
    if not is_verb or not begins_a_deed(line[..at]) or not is_done_now(line[at..]) { continue }
    if moods.find_mistake(tokens.sentence_at(line, at)) is none { return true }
  }

  false
}

// That's "so I'm", and not "it should be".
fn begins_a_deed(before: [Token]) -> Bool {
  lead = before.last_where(token => token.word() is not "i" | "m" | "am" | "we" | "re" | "are")
    else return true
  lead.is_break(down_to: :pause) or lead.word() is "so" | "and"
}

// That's "closing this as", and not "closing the lid" or "closing as soon as".
fn is_done_now(deed: [Token]) -> Bool {
  more = deed[1..].find_where(token => token.word() is not "this" | "it" | "issue" | "one" | "out")
    else return true
  match deed[more + 1..min(more + 3, deed.size)].map(token => token.word()) {
    ["as", "soon"] => false
    ["as" | "since" | "because" | "now", ..] | ["in", "favor" | "favour"] => true
    else => deed[more].is_before_pause or deed[more + 1].kind is :comma | :semicolon | :full_stop
  }
}

fn state_named(words: [Str]) -> Event? {
  match try words.first() {
    "open" => :state(:open)
    "reopened" => :reopened
    "closed" | "closing" | "done" | "fixed" | "merged" | "resolved" | "completed" | "finished"
      | "duplicate" | "wontfix" => closed(words)
    "not" if words.get(1) == "planned" => closed(words)
    "not" if words.get(1) == "given" => :no_state
    else => none
  }
}

// The first reason that's given decides, so "closed as fixed, not a duplicate" is finished.
fn closed(words: [Str]) -> Event {
  :state(words.filter_map(word => reason(word)).first() else :finished)
}

table reason(word: Str) -> State? {
  "duplicate" or "dupe" or "dup" => :duplicate(none)
  "planned" or "wontfix" or "won" or "stale" or "invalid" => :dropped
  "completed" or "fixed"         => :finished
  else                           => none
}

// Reads a heading that ends in "[closed]" or "(closed)", and returns what comes before that too.
pub fn tag(heading: Str) -> (Str, Event)? {
  is_square = heading.ends_with("]")
  if not is_square and not heading.ends_with(")") { return none }
  (before, some(inside)) =
    heading[..heading.size - 1].cut_last(if is_square { '[' } else { '(' }) else return none
  found = try event(inside, true)
  if found == :lookalike { none } else { (before.trim(), found) }
}
