// Reads the lines that say whether an issue is open, and how it was closed. history.stet decides
// what they add up to.
import ../rules/tracker { State }
import ./history { Event }
import ./lines
import ./lookalikes
import ./moods
import ./references { Scope }
import ./tokens { Token, bare_words }
import ./verdicts
import ./vocabulary { duplicate_words }

const first_stops = ascii_set(",.!?")

const name_bytes =
  ascii_set_where(c => c is 'a'..='z' | '0'..='9' | '@' | '-' | '_' | '.' | '[' | ']')

// What can keep a line from meaning all that it says.
type Caveat =
  | question
  | backticks                        // It only shows how a duplicate is closed.
  | mistake                          // That's "Closed by mistake".
  | other_matter(says_closed: Bool)  // That's "Closed by the watchdog" or "State: done loading".
  | markdown_heading

data Statement { says: Event, caveat: Caveat? }

const call = Event.called_duplicate(none, is_guess: false)
const guess = Event.called_duplicate(none, is_guess: true)

// A line with a caveat gives no state. But to overlook a duplicate would finish it once it's
// closed, so the line can still call the issue one.
table effect(says: Event, caveat: Caveat?) -> Event? {
  _                       | none                       => says
  _                       | some(:backticks)           => guess
  :called_duplicate(_, _) | some(:question)            => guess
  :called_duplicate(_, _) | _                          => says
  :state(:duplicate(_))   | some(:question)            => guess
  :state(:duplicate(_))   | some(:other_matter(false)) => none
  :state(:duplicate(_))   | _                          => call
  _                       | _                          => none
}

fn Statement.event(self) -> Event? { effect(@says, @caveat) }

pub fn event(line: Str, is_at_top: Bool, is_markdown_heading: Bool = false) -> Event? {
  statement(line, is_at_top, is_markdown_heading)?.event()
}

// That's enough to show a title above the line, even if it gives no state, unless it only asks.
pub fn begins_like_a_state(line: Str) -> Bool {
  statement(line, is_at_top: true) is some(found)
    and (found.event() is not none or found.caveat != Caveat.question)
}

// Reads a title that ends in "[closed]" or "(closed)", and returns what comes before that too.
// "[closed by mistake]" is such a tag, though it has no event.
pub fn tag(title: Str) -> (Str, Event?)? {
  is_square = title.ends_with("]")
  if not is_square and not title.ends_with(")") { return none }
  (before, some(inside)) =
    title[..title.size - 1].cut_last(if is_square { '[' } else { '(' }) else return none
  found = try statement(inside, is_at_top: true)
  if found.event() is none and found.caveat != Caveat.mistake { return none }
  (before.trim(), found.event())
}

// Of several caveats, the first below is the one that counts.
fn statement(line: Str, is_at_top: Bool, is_markdown_heading: Bool = false) -> Statement? {
  lower = line.lower_ascii()
  stop = lower.find_in(first_stops) else lower.size
  is_question = lower.bytes.get(stop) == '?'
  heading: Caveat? = if is_markdown_heading { :markdown_heading } else { none }
  if not is_question and only_reopens(lower[..stop]) {
    return Statement { says: :reopened, caveat: heading }
  }

  says = try at_face_value(lower, is_at_top)
  caveat: Caveat? = match says {
    _ if is_question => :question
    _ if only_shows_a_duplicate(lower) => :backticks
    :state(state) if state != :open and is_mistaken(lower, is_at_top) => :mistake
    :state(_) if lookalikes.is_one(line) => :other_matter(lower.contains("closed"))
    else => heading
  }

  Statement { says, caveat }
}

// That's how "Reopening, since it still crashes" begins. It holds whatever the reason says.
fn only_reopens(opening: Str) -> Bool {
  bare_words(opening) is ["reopened" | "reopening"]
    | ["reopened" | "reopening", "since" | "because", ..]
}

// That's a line that begins with "`Closing as a duplicate of #3`".
fn only_shows_a_duplicate(line: Str) -> Bool {
  (start, end) = lines.inline_code(line).first() else return false
  bare_words(line[..start]).is_empty()
    and bare_words(line[start..end])
      .any(word => duplicate_words.has(word) or word is "favor" | "favour")
}

// Whether a line only closes the issue once it gets to a sentence with "by mistake" or the like.
fn is_mistaken(line: Str, is_at_top: Bool) -> Bool {
  words = tokens.split(line, Scope {})
  sentence = tokens.sentence_at(words, moods.find_mistake(words) else return false)
  earlier = at_face_value(line[..sentence[0].start], is_at_top)
  earlier is not some(:state(:finished | :dropped | :duplicate(_)))
}

// A word such as "Closed" by itself only counts under the title. Further down a copied page, it's
// the badge of some other issue.
fn at_face_value(lower: Str, is_at_top: Bool) -> Event? {
  words = bare_words(with_a_plain_name(lower))
  match words {
    ["closing", "as", "soon", ..] | ["closing", "this", "as", "soon", ..] => none
    ["state" | "status", ..] if lower.has(':') => state_named(words[1..])
    ["duplicate"] if is_at_top => state_named(words)
    _ if verdicts.as_a_label(lower, words) is some(verdict) => verdict.event()
    ["reopened" | "reopening"] | ["reopened" | "reopening", "as" | "this" | "by", ..] => :reopened
    [_, "reopened", "this", ..] => :reopened
    // That heads a list of other issues.
    ["closed" | "closing", "as", "duplicates", ..] if words.size == 3 or lower.has(':') => none
    ["closed" | "closing", "as", ..] | ["closed" | "closing", "this", "as", ..] => closed(words)
    [_, "closed", "this"] | [_, "closed", "this", "as" | "on" | "in" | "issue", ..] => closed(words)
    [_]
        | ["not", "planned"]
        | ["closed", "duplicate" | "completed" | "fixed" | "not" | "by" | "in" | "on", ..]
      if is_at_top => state_named(words)
    else => none
  }
}

// A name such as "mary-jo" or "github-actions bot" would be split into several words.
fn with_a_plain_name(line: Str) -> Text {
  size = line.bytes.skip(0, name_bytes)
  rest = line[size..].strip_prefix(" ") else return line
  deed = rest.strip_prefix("bot ") else rest
  is_event = deed.starts_with("closed this") or deed.starts_with("reopened this")
  if is_event { "someone {deed}" } else { line }
}

// Whether a line gives a state as it stands under a title. An event such as "ana closed this" or
// "Closing as stale" doesn't, since that follows a comment.
pub fn is_badge(line: Str) -> Bool {
  lower = line.lower_ascii()
  words = bare_words(lower)
  is_state = at_face_value(lower, true) is some(:state(_) | :reopened)
  match words {
    ["state", ..] => is_state or lower.starts_with("state:")
    ["status", ..] => is_state
    ["closing", ..] => false
    else => is_state and state_named(words) is not none
  }
}

// Whether a line with a duplicate phrase at `start` closes the issue too, as "Thanks! Closing in
// favor of #2" and "Duplicate of #2, closing" do. In "Duplicate of #2, closed", it's #2 that is.
pub fn closes_in_passing(line: [Token], start: Int) -> Bool {
  for at, token in line {
    is_verb = token.word() == "closing" or (token.word() == "closed" and token.start < start)
    if not is_verb or not begins_a_deed(line[..at]) or not is_done_now(line[at..]) { continue }
    if moods.find_mistake(tokens.sentence_at(line, at)) is none { return true }
  }

  false
}

// That's "so I'm", and not "it should be".
fn begins_a_deed(before: [Token]) -> Bool {
  lead = before.last_where(token => token.word() is not "i" | "m" | "am" | "we" | "re" | "are")
    else return true
  lead.is_break(down_to: :pause) or lead.word() is "so" | "and"
}

// That's "closing this as", and not "closing the lid" or "closing as soon as".
fn is_done_now(deed: [Token]) -> Bool {
  more = deed[1..].find_where(token => token.word() is not "this" | "it" | "issue" | "one" | "out")
    else return true
  match deed[more + 1..min(more + 3, deed.size)].map(token => token.word()) {
    ["as", "soon"] => false
    ["as" | "since" | "because" | "now", ..] | ["in", "favor" | "favour"] => true
    else => deed[more].is_before_pause or deed[more + 1].kind is :comma | :semicolon | :full_stop
  }
}

fn state_named(words: [Str]) -> Event? {
  match try words.first() {
    "open" => :state(:open)
    "reopened" => :reopened
    "closed" | "closing" | "done" | "fixed" | "merged" | "resolved" | "completed" | "finished"
      | "duplicate" | "wontfix" => closed(words)
    "not" if words.get(1) == "planned" => closed(words)
    "not" if words.get(1) == "given" => :no_state
    else => none
  }
}

// The first reason that's given decides, so "closed as fixed, not a duplicate" is finished.
fn closed(words: [Str]) -> Event {
  :state(words.filter_map(word => reason(word)).first() else :finished)
}

table reason(word: Str) -> State? {
  "duplicate" or "dupe" or "dup" => :duplicate(none)
  "planned" or "wontfix" or "won" or "stale" or "invalid" => :dropped
  "completed" or "fixed"         => :finished
  else                           => none
}
