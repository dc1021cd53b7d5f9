// Reads the lines that say whether an issue is open, and how it was closed.
import unicode
import ../rules/tracker { State }

const clause_ends = ascii_set(",.!?")

const name_bytes =
  ascii_set_where(c => c is 'a'..='z' | '0'..='9' | '@' | '-' | '_' | '.' | '[' | ']')

pub type Event = state(State) | reopened | called_duplicate

// A word such as "Closed" by itself only counts where `allows_bare_word`. Further down a copied
// page, it's the badge of some other issue.
pub fn event(line: Str, allows_bare_word: Bool) -> Event? {
  lower = line.lower_ascii()
  end = lower.find_in(clause_ends) else lower.size
  if lower.bytes.get(end) == '?' {
    // A question changes nothing, but like any guess at a duplicate, it counts once that's closed.
    return if statement(lower, allows_bare_word)
        is some(:called_duplicate | :state(:duplicate(_))) {
      :called_duplicate
    } else {
      none
    }
  }

  match words_of(lower[..end]) {
    ["reopened" | "reopening"] | ["reopened" | "reopening", "since" | "because", ..] => :reopened
    else => statement(lower, allows_bare_word)
  }
}

fn statement(lower: Str, allows_bare_word: Bool) -> Event? {
  words = words_of(with_a_plain_name(lower))
  match words {
    ["closing", "as", "soon", ..] | ["closing", "this", "as", "soon", ..] => none
    ["state" | "status", ..] if lower.has(':') => state_named(words[1..])
    ["labels" | "label", ..] if words.has("duplicate") => :called_duplicate
    ["reopened" | "reopening"] | ["reopened" | "reopening", "as" | "this" | "by", ..] => :reopened
    [_, "reopened", "this", ..] => :reopened
    // That heads a list of other issues.
    ["closed" | "closing", "as", "duplicates", ..] if words.size == 3 or lower.has(':') => none
    ["closed" | "closing", "as", ..] | ["closed" | "closing", "this", "as", ..] => closed(words)
    [_, "closed", "this"] | [_, "closed", "this", "as" | "on" | "in" | "issue", ..] => closed(words)
    [_]
        | ["not", "planned"]
        | ["closed", "duplicate" | "completed" | "fixed" | "not" | "by" | "in" | "on", ..]
      if allows_bare_word => state_named(words)
    ["duplicate"] | ["duplicate", "of", ..] => :called_duplicate
    else => none
  }
}

// A name such as "mary-jo" or "github-actions bot" would be split into several words.
fn with_a_plain_name(line: Str) -> Text {
  size = line.bytes.skip(0, name_bytes)
  rest = line[size..].strip_prefix(" ") else return line
  deed = rest.strip_prefix("bot ") else rest
  is_event = deed.starts_with("closed this") or deed.starts_with("reopened this")
  if is_event { "someone {deed}" } else { line }
}

// Whether a line gives a state as it stands under a title. An event such as "ana closed this" or
// "Closing as stale" doesn't, since that follows a comment.
pub fn is_badge(line: Str) -> Bool {
  lower = line.lower_ascii()
  words = words_of(lower)
  is_state = statement(lower, true) is some(:state(_) | :reopened)
  match words {
    ["state", ..] => is_state or lower.starts_with("state:")
    ["status", ..] => is_state
    ["closing", ..] => false
    else => is_state and state_named(words) is not none
  }
}

fn words_of(line: Str) -> List<Str> {
  unicode.split_where(line, c => not unicode.is_word_char(c)).filter(word => not word.is_empty())
}

// Whether a line calls the issue a duplicate in passing, as "looks like a dupe of an old one" does.
pub fn calls_it_a_duplicate(line: Str) -> Bool {
  lower = line.lower_ascii()
  words = words_of(lower)
  at = words.find_where(word => word is "duplicate" | "dupe" | "dup") else return false
  before = words[max(0, at - 4)..at]
  if line.has('?') or before.any(word => word is "not" | "t") { return false }
  if words.get(at + 1) is some(next) and next is not "of" | "see" | "by" | "closing" {
    return false
  }

  before is [.., "as" | "closing" | "closed"] | [.., "is" | "s" | "as" | "like" | "be", "a"]
}

fn state_named(words: [Str]) -> Event? {
  match try words.first() {
    "open" => :state(:open)
    "reopened" => :reopened
    "closed" | "closing" | "done" | "fixed" | "merged" | "resolved" | "completed" | "finished"
      | "duplicate" | "wontfix" => closed(words)
    "not" if words.get(1) == "planned" => closed(words)
    else => none
  }
}

// The first reason that's given decides, so "closed as fixed, not a duplicate" is finished.
fn closed(words: [Str]) -> Event {
  :state(words.filter_map(word => reason(word)).first() else :finished)
}

table reason(word: Str) -> State? {
  "duplicate" or "dupe" or "dup" => :duplicate(none)
  "planned" or "wontfix" or "won" or "stale" or "invalid" => :dropped
  "completed" or "fixed"         => :finished
  else                           => none
}

// Reads a heading that ends in "[closed]" or "(closed)", and returns what comes before that too.
pub fn tag(heading: Str) -> (Str, Event)? {
  is_square = heading.ends_with("]")
  if not is_square and not heading.ends_with(")") { return none }
  (before, some(inside)) =
    heading[..heading.size - 1].cut_last(if is_square { '[' } else { '(' }) else return none
  (before.trim(), try event(inside, true))
}
