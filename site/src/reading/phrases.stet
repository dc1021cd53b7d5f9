// Finds phrases such as "blocked by #3 and #4" in one line.
import ../rules/tracker { Id }
import ./descriptions
import ./moods { Mood }
import ./objects
import ./sharing
import ./subjects { subjects_of }
import ./tokens { Token, after_last_break }
import ./vocabulary { pointers, word_before }
import ./wordings { Relation, Wording }

// `subjects` is empty if the phrase is about the issue that it's written in. `objects` is empty if
// it names no issue, as in "Blocked by:" above a list. `start` and `end` are its place in the line.
pub data Phrase {
  relation: Relation,
  mood: Mood,
  subjects: List<Id>,
  objects: List<Id>,
  start: Int,
  end: Int,
  is_label: Bool = false,  // It's a field of its own, as "- Blocks: #3" is, even in another's list.
}

// A wording at its place in a line, where it's the `size` tokens from `at`. Those before `unread`
// belong to an earlier phrase.
pub data Site { wording: Wording, line: [Token], unread: Int, at: Int, size: Int }

// Returns the words that lead up to the wording.
pub fn Site.clause(self) -> [Token] { after_last_break(@line[@unread..@at], down_to: :comma) }

pub fn Site.after(self) -> [Token] { @line[@at + @size..] }

// `own` is the issue that the line is written in. `before_list` says that a list follows, so that a
// wording needn't end the line to head it.
pub fn find(line: [Token], own: Id, before_list: Bool = false) -> List<Phrase> {
  var phrases = List<Phrase>(), at = 0, unread = 0
  while at < line.size {
    (wording, size) = wordings.begun_at(line, at, before_list: before_list) else {
      at += 1
      continue
    }

    site = Site { wording, line, unread, at, size }
    if wordings.is_idiom(site.clause(), line[at]) {
      at += size
      continue
    }

    follows_listing = phrases.last()?.mood is some(:mentioned)
    found = phrases_at(site, own, before_list, follows_listing)
    if found.last() is some(last) and not last.objects.is_empty() {
      unread = line.partition_point(token => token.end <= last.end)
      at = unread
    } else {
      // No phrase begins inside the "this blocking bug:" that one points at.
      at += size + (objects.this_before_colon(site.after()) else 0)
    }

    phrases.append(found)
  }

  phrases
}

// A wording usually begins one phrase. It begins none if it neither names an issue nor heads a
// list, and two in "not blocked by #2, but by #3".
fn phrases_at(site: Site, own: Id, before_list: Bool, follows_listing: Bool) -> List<Phrase> {
  (line, wording) = (site.line, site.wording)
  before = subjects_of(line[..=site.at], site.unread, wording.relation)
  about = before.filter_map(token => token.issue())
  named = objects.find(site.after(), wording, about.last(), own)
  if named.issues.is_empty() and not is_heading(site, before_list) { return [] }

  (first, last) = (line[site.at], line[site.at + site.size - 1])
  phrase = Phrase {
    relation: wording.relation,
    mood: moods.of_phrase(site, named, follows_listing),
    subjects: about,
    objects: named.issues,
    start: before.first_where(token => token.start >= line[site.unread].start)?.start
      else first.start,
    end: line[site.at + site.size + named.size - 1].end,
    is_label: wording.is_turned or (first.is_first and last.is_before_colon),
  }

  if phrase.mood == :denied { return moods.split_denial(phrase, site.after()) }
  [with_sharers(phrase, site, named.places)]
}

// Whether a wording that names no issue heads a list.
fn is_heading(site: Site, before_list: Bool) -> Bool {
  if site.wording.is_turned { return before_list }
  if not before_list or site.wording.relation == :duplicate_of { return site.after().is_empty() }
  site.wording.relation == :blocked_by
    or not descriptions.is_noun_in_introduction(site.clause(), site.line[site.at], site.after())
}

// Gives a phrase the issues that share it, in place of those that are plainly `joined` to it.
fn with_sharers(phrase: Phrase, site: Site, joined: [Int]) -> Phrase {
  if joined.is_empty() { return phrase }
  after = site.after()
  named = objects.at_places(after, sharing.places(after, site.wording, joined, false))
  Phrase { ..phrase, objects: named.issues, end: after[named.size - 1].end }
}

// Returns the phrase that leads into a list, from the last sentence of a line that ends in a colon.
// Of several that name no issue, it's the one that ends the line or points at the list, or else the
// last that doesn't merely describe something, as in "depends on a patch that fixes the crash:".
pub fn introduction(line: [Token], own: Id) -> Phrase? {
  sentence = after_last_break(line, down_to: :semicolon)
  var open = find(sentence, own, before_list: true).filter(phrase => phrase.objects.is_empty())
  if open is [.., earlier, listing]
      and listing.mood == :mentioned
      and reaches_colon(sentence, earlier) {
    _ = open.pop()
  }

  last = try open.last()
  if sentence is [.., before, final] and final.end == last.end and not pointers.has(before.word()) {
    return last
  }

  if sentence.last_where(token => pointers.has(token.word())) is some(pointer)
      and open.last_where(phrase => phrase.end <= pointer.start) is some(pointing) {
    return pointing
  }

  open.last_where(phrase => not is_description(sentence, phrase)) else last
}

// Whether a phrase is still going at the colon, as in "Depends on two PRs that remove duplicates:"
// and "Blocked by these, which are duplicates:". In "Needs triage, possible duplicates:" it's over.
fn reaches_colon(sentence: [Token], phrase: Phrase) -> Bool {
  rest = sentence[sentence.partition_point(token => token.start < phrase.end)..]
  pause = rest.find_where(token => token.kind == :comma or token.is_before_pause) else return true
  pause == rest.size - 1 or rest[..=pause].any(token => pointers.has(token.word()))
}

fn is_description(sentence: [Token], phrase: Phrase) -> Bool {
  at = sentence.partition_point(token => token.start < phrase.start)
  word_before(sentence[..at]) is "that" | "which"
}
