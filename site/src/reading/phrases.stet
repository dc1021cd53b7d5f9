// Finds phrases such as "blocked by #3 and #4" in one line.
import ../rules/tracker { Id }
import ./moods { denial_size, mood_of, split_denial }
import ./nouns { fillers }
import ./sharing
import ./subjects { subjects_of }
import ./tokens { Token, after_last_break }
import ./vocabulary { determiners, duplicate_words, helpers, is_between, pointers }

pub type Relation = blocked_by | blocks | fixed_by | fixes | duplicate_of

// A phrase is doubted if it's a question or a guess, as in "possible duplicate of #3". One that
// lists duplicates, as "Known duplicates: #3, #4" does, says nothing of this issue, and only
// mentions the others. A mistaken one tells of closing the issue as a duplicate by mistake.
pub type Mood = stated | doubted | denied | mentioned | mistaken

// `subjects` is empty if the phrase is about the issue that it's written in. `objects` is empty if
// it names no issue, as in "Blocked by:" above a list. `start` and `end` are its place in the line.
pub data Phrase {
  relation: Relation,
  mood: Mood,
  subjects: List<Id>,
  objects: List<Id>,
  start: Int,
  end: Int,
  is_label: Bool = false,  // It's a field of its own, as "- Blocks: #3" is, even in another's list.
}

// A loose wording may be some way from its issue, as in "blocked by the rewrite in #3". The others
// are everyday words, which only count when an issue comes next. A turned one has its subject after
// it, so "issues blocked by this: #3" has the relation of "blocks #3".
pub data Wording { relation: Relation, is_loose: Bool = false, is_turned: Bool = false }

table wording(words: Str) -> Wording? {
  "blocked by" or "blocked on" or "blocked until" => Wording { relation: :blocked_by, is_loose: true }
  "depends on" or "depend on" or "dependent on" => Wording { relation: :blocked_by, is_loose: true }
  "waiting on" or "waiting for"              => Wording { relation: :blocked_by, is_loose: true }
  "waits on" or "waits for" or "wait for"    => Wording { relation: :blocked_by, is_loose: true }
  "needs" or "requires" or "blocker"         => Wording { relation: :blocked_by }
  "blockers" or "dependencies" or "prerequisites" => Wording { relation: :blocked_by }
  "blocks" or "block" or "blocking" or "blocker for" => Wording { relation: :blocks }
  "required by" or "required for" or "needed for" => Wording { relation: :blocks }
  "fixed by" or "resolved by"                => Wording { relation: :fixed_by, is_loose: true }
  "fixed in" or "resolved in" or "closed by" => Wording { relation: :fixed_by }
  "fixes" or "closes" or "resolves"          => Wording { relation: :fixes }
  "duplicate of" or "dupe of" or "dup of"    => Wording { relation: :duplicate_of, is_loose: true }
  "duplicates" or "superseded by"            => Wording { relation: :duplicate_of }
  "favor of" or "favour of"                  => Wording { relation: :duplicate_of }
  else                                       => none
}

table converse(relation: Relation) -> Relation? {
  :blocked_by   => :blocks
  :blocks       => :blocked_by
  :fixed_by     => :fixes
  :fixes        => :fixed_by
  :duplicate_of => none
}

const longest_loose_gap = 14
const most_words_after_this = 3

// `own` is the issue that the line is written in.
pub fn find(line: [Token], own: Id) -> List<Phrase> { scan(line, own) }

// Returns the phrase that leads into a list, from the last sentence of a line that ends in a colon.
// Of several that name no issue, it's the one that ends the line or points at the list, or else the
// last that doesn't merely describe something, as in "depends on a patch that fixes the crash:".
pub fn introduction(line: [Token], own: Id) -> Phrase? {
  sentence = after_last_break(line, down_to: :semicolon)
  var open = scan(sentence, own, before_list: true).filter(phrase => phrase.objects.is_empty())
  if open is [.., earlier, listing]
      and listing.mood == :mentioned
      and reaches_colon(sentence, earlier) {
    _ = open.pop()
  }

  last = try open.last()
  if sentence is [.., before, final] and final.end == last.end and not pointers.has(before.word()) {
    return last
  }

  if sentence.last_where(token => pointers.has(token.word())) is some(pointer)
      and open.last_where(phrase => phrase.end <= pointer.start) is some(pointing) {
    return pointing
  }

  open.last_where(phrase => not is_description(sentence, phrase)) else last
}

// Whether a phrase is still going at the colon, as in "Depends on two PRs that remove duplicates:"
// and "Blocked by these, which are duplicates:". In "Needs triage, possible duplicates:" it's over.
fn reaches_colon(sentence: [Token], phrase: Phrase) -> Bool {
  rest = sentence[sentence.partition_point(token => token.start < phrase.end)..]
  pause = rest.find_where(token => token.kind == :comma or token.is_before_pause) else return true
  pause == rest.size - 1 or rest[..=pause].any(token => pointers.has(token.word()))
}

fn is_description(sentence: [Token], phrase: Phrase) -> Bool {
  at = sentence.partition_point(token => token.start < phrase.start)
  word_before(sentence[..at]) is "that" | "which"
}

// `before_list` says that a list follows, so that a wording needn't end the line to head it.
fn scan(line: [Token], own: Id, before_list: Bool = false) -> List<Phrase> {
  var phrases = List<Phrase>(), at = 0, unread = 0
  while at < line.size {
    (found, size) = begun_at(line, at, before_list: before_list) else {
      at += 1
      continue
    }

    (before, after) = (after_last_break(line[unread..at], down_to: :comma), line[at + size..])
    if is_idiom(before, line[at]) {
      at += size
      continue
    }

    named = subjects_of(line[..=at], unread, found.relation)
    about = named.filter_map(token => token.issue())
    is_about_own = about.last() is some(id) and means_this(after, id)
    joined = if is_about_own { List<Int>() } else { joined_places(after, found) }
    (objects, used) = if is_about_own { ([own], 1) } else { issues_at(after, joined) }

    var end = at + size + used

    // A wording with no issue after it only counts as the heading of a list.
    may_head = after.is_empty() or (before_list and found.relation != :duplicate_of)
    is_heading = if found.is_turned {
      before_list
    } else {
      may_head
        and not (before_list and found.relation != :blocked_by and is_noun(before, line[at], after))
    }

    if not objects.is_empty() or is_heading {
      // In "Duplicates: #3 (a dupe of #1)", the remark is about #3.
      is_remark = found.relation == :duplicate_of
        and phrases.last()?.mood is some(:mentioned)
        and is_in_brackets(line[unread..at])
      var mood = if is_remark {
        Mood.mentioned
      } else {
        listing_mood(line[at], after, used) else mood_of(before, line[end..], found.relation)
      }

      if found.relation == :duplicate_of {
        mood = moods.of_duplicate(mood, line, at, size)
      } else if mood == :denied and moods.only_denies_being_alone(after, joined) {
        mood = :stated
      }

      start =
        named.first_where(token => token.start >= line[unread].start)?.start else line[at].start
      phrase = Phrase {
        relation: found.relation,
        mood,
        subjects: about,
        objects,
        start,
        end: line[end - 1].end,
        is_label: found.is_turned or (line[at].is_first and line[at + size - 1].is_before_colon),
      }

      parts = if mood == :denied {
        split_denial(phrase, after)
      } else {
        [shared(phrase, after, found, joined)]
      }

      end = line.partition_point(token => token.end <= parts[parts.size - 1].end)
      phrases.extend(parts)
      if not objects.is_empty() { unread = end }
    }

    // No phrase begins inside the "this blocking bug:" that one points at.
    at = end + if objects.is_empty() { this_before_colon(after) else 0 } else { 0 }
  }

  phrases
}

// Gives a phrase the issues that share it, in place of those that are plainly joined to it.
fn shared(phrase: Phrase, after: [Token], found: Wording, joined: [Int]) -> Phrase {
  if joined.is_empty() { return phrase }
  (objects, used) = issues_at(after, sharing.places(after, found, joined, false))
  Phrase { ..phrase, objects, end: after[used - 1].end }
}

// "Can't wait for #3!" and "Saving makes a duplicate of the row from #3" only look like phrases.
fn is_idiom(before: [Token], token: Token) -> Bool {
  match (token.word(), before[max(0, before.size - 2)..].map(word => word.word())) {
    ("wait", [.., "cannot" | "cant"] | ["can", "t" | "not"]) => true
    ("duplicate", ["make" | "makes" | "create" | "creates" | "adds" | "leaves" | "shows", "a"]) =>
      true
    else => false
  }
}

// Returns the wording of any kind that begins at a place in a line, and how many words it has.
pub fn begun_at(line: [Token], at: Int, before_list: Bool = false) -> (Wording, Int)? {
  turned_at(line, at)
    else blockers_at(line[at..], before_list)
    else wording_at(line[at..])
    else label_at(line, at)
}

// Returns the plain wording that the tokens begin with, and how many words it has.
pub fn wording_at(rest: [Token]) -> (Wording, Int)? {
  if rest.first()?.kind is not some(:word(_)) or rest[0].is_ordinary { return none }
  if rest is [first, second, ..]
      and second.kind is :word(_)
      and wording("{first.word()} {second.word()}") is some(found) {
    return (found, 2)
  }

  (try wording(rest[0].word()), 1)
}

// That's "blocked by this:" in "Issues blocked by this: #3". Its size runs to the colon.
pub fn turned_at(line: [Token], at: Int) -> (Wording, Int)? {
  size = try line[at..min(at + 3, line.size)].find_where(token => token.word() == "this")
  rest = line[at + size..]
  this_size = try this_before_colon(rest)
  words = line[at..at + size].map(token => token.word()).join(" ")
  found = try wording(if words is "fix" | "close" | "resolve" { "fixes" } else { words })
  if not ends_in_subject(line[..at]) { return none }

  // "A PR that fixes this:" often goes on to say how, as in "the same way as #3".
  is_loose = found.relation != :fixes or pointed_at(rest) is not none
  (Wording { relation: try converse(found.relation), is_loose, is_turned: true }, size + this_size)
}

// Whether the words before a phrase stand for issues that are named later, as "these are" and "a PR
// that" do. "This issue is" doesn't.
fn ends_in_subject(before: [Token]) -> Bool {
  last = before.find_last_where(token => token.is_before_pause or not is_between(token.word()))
  subject = before[..=(last else return false)]
  match subject {
    [.., token] if token.is_before_pause => false
    [.., comma, which] if comma.kind == :comma and which.word() == "which" =>
      nouns.ends_in_any(subject[..subject.size - 2])
    [.., token] if token.word() is "that" | "which" =>
      nouns.ends_in_any(subject[..subject.size - 1])
    else => nouns.ends_in_several(subject)
  }
}

// That's "Blocking issues: #3" or "Blocking PR: #3", or the same words as a heading. Elsewhere
// "blocking" is a verb, as in "Blocking issues #3 and #4".
fn blockers_at(rest: [Token], before_list: Bool) -> (Wording, Int)? {
  if not rest[0].is_first or rest[0].word() != "blocking" or rest[0].is_before_pause { return none }
  size = if rest.get(1)?.word() == "pull" { 3 } else { 2 }
  if size > rest.size or not nouns.ends_in_noun(rest[..size]) { return none }
  if not (rest[size - 1].is_before_colon or rest.size == size or before_list) { return none }
  (try wording("blockers"), size)
}

// That's "Duplicate: #3" or "Dupe: #3". Inside a sentence, "the duplicate #3" would mean the
// opposite.
fn label_at(line: [Token], at: Int) -> (Wording, Int)? {
  begins_field = at == 0 or line[at - 1].is_before_pause
  if not begins_field
      or not duplicate_words.has(line[at].word())
      or line.get(at + 1)?.issue() is none {
    return none
  }

  (Wording { relation: :duplicate_of }, 1)
}

fn word_before(before: [Token]) -> Str {
  before.last_where(token => not helpers.has(token.word()))?.word() else ""
}

// "Code blocks are cut off in:" and "Remaining fixes for 2.0:" don't say that this issue comes
// first. A verb begins its clause, or has a subject such as "this" or an object such as "these".
fn is_noun(clause: [Token], token: Token, after: [Token]) -> Bool {
  token.word() is "blocks" | "block" | "blocking" | "fixes"
    and not determiners.has(after.first()?.word() else "")
    and word_before(clause) is not "" | "this" | "it" | "and" | "but" | "that" | "which" | "issue"
      | "pr" | "one"
}

// That is how "#3 blocks this" ends. So do "#3 blocks this and PR #4" and "#3 blocks this: #3 has
// to land first", but "#3 blocks this PR #4" is about #4.
fn means_this(after: [Token], subject: Id) -> Bool {
  (id, _) = pointed_at(after) else return after.first()?.word() is some("this" | "it")
  id == subject or after[1].word() is "and" | "or" | "but"
}

// Reads "this: #3" or "this upstream bug #3", and returns the issue and how many tokens that took.
fn pointed_at(rest: [Token]) -> (Id, Int)? {
  this = try this_and_words(rest)
  is_pointing = if this.size == 1 { rest[0].is_before_colon } else { nouns.ends_in_pointing(this) }
  if not is_pointing { return none }
  size = this.size + if rest.get(this.size)?.kind is some(:open_bracket) { 1 } else { 0 }
  (try rest.get(size)?.issue(), size + 1)
}

// Measures "this:" or "this upstream bug:".
fn this_before_colon(rest: [Token]) -> Int? {
  size = (try (try this_and_words(rest)).find_where(token => token.is_before_colon)) + 1
  this = rest[..size]
  if size == 1 or nouns.ends_in_pointing(this) or nouns.ends_in_singular(this) {
    size
  } else {
    none
  }
}

// Returns the "this" that the tokens begin with, and the few words that follow it.
fn this_and_words(rest: [Token]) -> [Token]? {
  if rest.first()?.word() != "this" { return none }

  var size = 1, word_count = 0
  while rest.get(size) is some(token) and token.kind is :word(_) {
    if token.is_after_space { word_count += 1 }
    if word_count > most_words_after_this or (token.is_after_space and begins_an_aside(token)) {
      break
    }

    size += 1
  }

  rest[..size]
}

fn begins_an_aside(token: Token) -> Bool { token.word() is "since" | "like" | "see" }

// Reads the issues that a list item names, from its first one on, as they're read after a wording.
pub fn joined_issues(item: [Token], phrase: Phrase) -> (List<Id>, Int) {
  found = Wording { relation: phrase.relation, is_loose: true }
  if phrase.mood == :denied {
    return issues_at(item, joined_places(item[..denial_size(item)], found))
  }

  issues_at(item, sharing.places(item, found, joined_places(item, found), true))
}

// Returns the issues at some places, and how many tokens it took to name them.
fn issues_at(after: [Token], places: [Int]) -> (List<Id>, Int) {
  (places.filter_map(place => after[place].issue()), (places.last() else -1) + 1)
}

// Finds the issues that are plainly listed after a wording.
fn joined_places(after: [Token], found: Wording) -> List<Int> {
  var places = List<Int>(), next = next_issue(after, found.is_loose)
  while next is some(place) {
    places.push(place)
    next = if found.relation == :duplicate_of { none } else { next_joined(after, place, found) }
  }

  places
}

// Finds the issue that's listed next after the one at `last`.
pub fn next_joined(after: [Token], last: Int, found: Wording) -> Int? {
  at = last + 1 + try separator_size(after[last + 1..], after[last].is_before_pause)
  at + try next_issue(after[at..], found.is_loose and after.get(at)?.word() == "the")
}

pub fn next_issue(rest: [Token], is_loose: Bool) -> Int? {
  for at, token in rest {
    if token.issue() is not none { return at }
    if wording_at(rest[at..]) is not none or turned_at(rest, at) is not none { break }
    if pointed_at(rest[at..]) is some((_, size)) { return at + size - 1 }
    if ends_reach(token) { break }
    if not fillers.has(token.word()) and not (is_loose and at < longest_loose_gap) { break }
  }

  none
}

// Whether a wording's issue can't come after this, unless it's pointed at.
pub fn ends_reach(token: Token) -> Bool {
  token.is_break(down_to: :comma) or token.word() is "this" | "it" or begins_an_aside(token)
}

// Measures what may come between the issues of a list, as in "#3 (the parser), and #4" or
// "#3 - the parser, #4".
pub fn separator_size(rest: [Token], is_described: Bool) -> Int? {
  var size = 0
  if is_described {
    size = try rest.find_where(token => token.is_break(down_to: :comma))
  }

  if rest.first()?.word() == "alone" { size = 1 }
  if rest.first()?.kind is some(:open_bracket | :close_bracket) {
    size = (try rest.find_where(token => token.kind == :close_bracket)) + 1
  }

  while rest.get(size) is some(token) and is_joiner(token) { size += 1 }

  size
}

pub fn is_joiner(token: Token) -> Bool {
  token.kind == :comma or token.word() is "and" | "or" | "but" | "also" | "by" | "on"
}

// "Duplicates" is a noun before a colon or above a list. But a line that's only "Duplicates: #3"
// could mean either, so that's a guess. It took `used` tokens of `after` to name an issue.
fn listing_mood(token: Token, after: [Token], used: Int) -> Mood? {
  if token.word() != "duplicates" or not (token.is_before_colon or after.is_empty()) { return none }
  is_alone =
    token.is_first and used > 0 and after[used..].all(next => next.is_break(down_to: :semicolon))
  if is_alone { :doubted } else { :mentioned }
}

fn is_in_brackets(before: [Token]) -> Bool {
  bracket = before.last_where(token => token.kind is :open_bracket | :close_bracket)
  bracket?.kind is some(:open_bracket)
}
