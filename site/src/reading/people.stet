// Reads who is speaking in a line, and whether they're waiting for the issue.
import unicode
import ../rules/tracker { Person }

const agreements = [
  "me too", "same here", "same for me", "same problem", "same issue", "affects me", "also affected",
  "also seeing", "seeing this too", "waiting for this", "waiting on this", "need this",
]

// Reads a handle, with or without its "@" and the punctuation round it. A bot isn't anyone.
pub fn person(word: Str) -> Person? {
  name = unicode.lower(unicode.nfc(unicode.trim_where(word, c => not unicode.is_word_char(c))))
  if name is "" | "someone" | "ghost" | "none" | "nobody" or is_pronoun(name) { return none }
  for c in name.chars {
    if not unicode.is_word_char(c) and c is not '-' | '_' | '.' { return none }
  }

  name
}

fn is_pronoun(word: Str) -> Bool { word is "i" | "we" | "you" | "he" | "she" | "they" }

// That's "ana commented on May 3", or "@ana:" by itself.
pub fn is_comment_heading(line: Str) -> Bool {
  heading = line.cut_text("·").0.trim()
  speaker(heading) is some((_, "")) and not heading.ends_with(".")
}

// Reads "@ana: some words" or "ana commented on May 3", and returns who it is and what they said.
pub fn speaker(line: Str) -> (Person?, Str)? {
  (first, rest) = line.cut(' ')
  if first.starts_with("@") and first.ends_with(":") { return (person(first), rest else "") }

  if labeled_vote(line) is some(vote)
      and first.lower_ascii() is not "edit:" | "update:" | "note:" | "ps:" {
    return (person(first), vote)
  }

  said = try rest?.strip_prefix("commented")
  if said.strip_prefix(":") is some(words) and not is_pronoun(first.lower_ascii()) {
    return (person(first), words.trim())
  }

  // That's "I commented on the old report", or "Nobody commented yet."
  is_sentence = is_pronoun(first.lower_ascii())
    or said.starts_with(" out")
    or said.starts_with(" that ")
    or (said.ends_with(".") and not said.bytes.any(c => c.is_digit()))
  if is_sentence { none } else { (person(first), "") }
}

// Returns the vote of "ana: +1" or "Linux: +1". Without its "@", a name could be any word, so only
// a plain vote counts, and "Note: same here" doesn't.
pub fn labeled_vote(line: Str) -> Str? {
  (first, some(vote)) = line.cut(' ') else return none
  if not first.ends_with(":") or first.starts_with("@") { return none }
  if after_vote(vote) is not none or vote.lower_ascii() == "me too" { vote } else { none }
}

// "Opened by mistake" says how, and not who.
pub fn author(line: Str) -> Person? {
  name = try byline_name(line)
  is_manner = name is "mistake" | "accident" | "error" | "chance" | "default" | "hand" | "email"
  if is_manner and not line.has('@') { none } else { name }
}

// Whether a line stands under a title as its author does.
pub fn is_byline(line: Str) -> Bool { byline_name(line) is not none }

// Reads "Opened by @ana", "Author: ana" or "ana opened this issue".
fn byline_name(line: Str) -> Person? {
  lower = line.lower_ascii()
  match lower.words().list() {
    ["opened" | "reported" | "filed" | "created", "by", name] | ["author:" | "reporter:", name] =>
      person(name)
    ["opened" | "reported" | "filed" | "created", "by", name, ..] | ["by", name, ..]
      if name.starts_with("@") => person(name)
    [name, "opened", "this", "issue", ..] | [name, "opened", "on", ..] => person(name)
    else => none
  }
}

// Returns the people whom some words show to be waiting. `has_speaker` is true for a bot or a
// deleted account too.
pub fn voters(said: Str, speaker: Person?, has_speaker: Bool) -> List<Person> {
  var waiting = listed(said, has_speaker)
  if (waiting.is_empty() or includes_speaker(said))
      and speaker is some(voter)
      and is_agreement(said) {
    waiting.push(voter)
  }

  waiting
}

// Reads "Supporters: ana, bo" or "+1 from @ana and @bo". Where somebody is speaking, as in "+1
// @maintainer please fix this", the people that they name aren't the ones who are waiting.
fn listed(line: Str, has_speaker: Bool) -> List<Person> {
  lower = line.lower_ascii()
  if lower.strip_prefix("supporters:") is some(names) { return people_listed(names) }

  names = after_vote(lower) else return []
  if has_speaker and not names.starts_with(" from ") { return [] }

  all = written_words(names).filter(word => not word.is_empty())
  words = all[..all.find_where(word => word is "cc" | "/cc" | "cc:" | "(cc") else all.size]

  // That's "+1 from me, @maintainer please fix this".
  if words is ["from", "me", ..] and not words.has("and") { return [] }
  handles_among(words)
}

// Whether a vote is the speaker's too, though it may name others.
fn includes_speaker(said: Str) -> Bool {
  written_words(said.lower_ascii()) is [_, "from", "me", ..]
}

// Where a list has commas, each part is one person, such as "Ana Lopez".
fn people_listed(names: Str) -> List<Person> {
  words = written_words(names).filter(word => not word.is_empty())
  end = words.find_where(word => begins_nobody(word)) else words.size
  if end == 0 or not names.has(',') {
    plain = words[..end].filter(word => word != "and").filter_map(word => person(word))
    return plain + handles_among(words[end..])
  }

  parts = names.replace(" and ", ",").replace("&", ",")
  parts.split(',').list().flat_map(part => {
    if part.has('@') { return handles_among(written_words(part)) }
    if begins_nobody(part.trim().cut(' ').0) { return [] }
    name = written_words(part.cut('(').0).filter_map(word => person(word)).join(" ")
    if name.is_empty() { List<Person>() } else { [name] }
  })
}

// That's the first word of "none yet", "no one so far" and their like.
fn begins_nobody(word: Str) -> Bool {
  not word.starts_with("@")
    and unicode.trim_where(word, c => not unicode.is_word_char(c) or c == '_') is "none" | "nobody"
      | "no" | "no-one" | "not" | "n/a" | "tbd"
}

fn handles_among(words: [Str]) -> List<Person> {
  words.filter(word => word.starts_with("@")).filter_map(word => person(word))
}

fn after_vote(line: Str) -> Str? { line.strip_prefix("+1") else line.strip_prefix("👍") }

// Unlike `tokens.bare_words`, these keep their signs, as "@mary-jo" and "+1" have to.
fn written_words(text: Str) -> List<Str> { unicode.split_where(text, c => c is ' ' | ',' | '\t') }

// Whether the speaker says that they're waiting too. A thumb with a number is a count of reactions.
fn is_agreement(said: Str) -> Bool {
  lower = said.lower_ascii()
  if lower.strip_prefix("👍") is some(rest) { return rest.trim().to_int() is none }
  if written_words(lower).any(word => word is "+1" | "+1." | "+1!" | ":+1:") { return true }
  agreements.any(words => says(lower, words))
}

fn says(line: Str, words: Str) -> Bool {
  (before, some(_)) = line.cut_text(words) else return false
  if before.bytes.last() is some('a'..='z') { return false }
  not ["not ", "not the ", "n't ", "n’t "].any(denial => before.ends_with(denial))
}
