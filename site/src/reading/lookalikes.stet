// Tells a state with its who, when or why from a line that only begins like one, as "Closed by the
// watchdog after 30 s" and "State: done loading" do.
import unicode
import ./lines
import ./references { Scope }
import ./tokens { bare_words }
import ./vocabulary { duplicate_words, word_set }

const progress = word_set("done fixed resolved completed finished")

const reservations =
  word_set("but except only still yet far partly partially mostly pending remaining do todo")

// Whatever follows one of these is a reason.
const reason_leads = word_set("as because since due per lack favor favour see thanks")

const roles = word_set("author maintainer maintainers reporter owner team bot admin")
const most_words_in_name = 3

// Apart from names and numbers, a state is said in these words alone.
const state_words = word_set("""
  state status resolution open closed closing done fixed merged resolved completed finished
  not given planned wontfix won t fix stale invalid obsolete inactivity reproducible worksforme
  duplicate dupe dup verified released shipped deployed manually automatically successfully again already
  this issue the a an and by on in into at to of for from via with after
  review triage github release version commit pr pull request branch main master upstream
  next last latest now today yesterday ago am pm utc minute minutes hour hours day days
  week weeks month months year years monday tuesday wednesday thursday friday saturday sunday
  mon tue wed thu fri sat sun january february march april may june july august september
  october november december jan feb mar apr jun jul aug sep sept oct nov dec
  """)

// `line` begins as a state does.
pub fn is_one(line: Str) -> Bool {
  said = unicode.trim_where(line, c => not unicode.is_word_char(c))
  match bare_words(said.lower_ascii()) {
    ["state" | "status", "open", "for" | "to", ..] => false
    ["state" | "status", ..] => {
      (name, value) = said.cut(':')
      goes_on("{name} {value else ""}") or is_only_in_part(said)
    }
    ["duplicate"] => false
    [_] | ["not", "planned"] => lines.ends_in_colon(line)  // That heads a list.
    ["closed" | "closing", ..] => goes_on(said)
    else => false
  }
}

// Whether the first clause has a word that doesn't say who, when or why.
fn goes_on(said: Str) -> Bool {
  words = before_any(said, [",", ";", "(", "|", "!", ". ", ": ", " - ", "–", "—"]).words().list()
  var name_end = 0, previous = ""
  for at, word in words {
    if word.has('@') or tokens.split(word, Scope {}).any(token => token.issue() is not none) {
      return false
    }

    if at < name_end { continue }
    for part in bare_words(word.lower_ascii()) {
      if part == "as" and words.get(at + 1) == "soon" { return true }
      if reason_leads.has(part) or (part == "of" and duplicate_words.has(previous)) { return false }
      if not state_words.has(part) and not is_date_or_version(part) { return true }
      if part == "by" { name_end = at + 1 + name_size(words[at + 1..]) }
      previous = part
    }
  }

  false
}

// Counts the words of "cy", "Ana Lopez" or "the stale bot".
fn name_size(rest: [Str]) -> Int {
  words = rest[..min(rest.size, most_words_in_name)]
  role = words.find_last_where(word => bare_words(word.lower_ascii()).any(part => roles.has(part)))
  if role is some(last) { return last + 1 }
  max(1, words.find_where(word => not is_capitalized(word)) else words.size)
}

fn is_capitalized(word: Str) -> Bool {
  for c in word.chars { return unicode.is_upper(c) }
  false
}

// That's any word with a digit, but for a timing such as "30s".
fn is_date_or_version(word: Str) -> Bool {
  word.bytes.any(c => c.is_digit()) and not word.ends_with("s")
}

// That's "Status: done, except on Windows". An issue that's "closed, but" is closed all the same.
fn is_only_in_part(field: Str) -> Bool {
  words = bare_words(before_any(field, ["|", "!", ". "]).lower_ascii())
  progress.has(words.get(1) else "") and words.any(word => reservations.has(word))
}

fn before_any(text: Str, ends: [Str]) -> Str {
  var before = text
  for end in ends { before = before.cut_text(end).0 }
  before
}
