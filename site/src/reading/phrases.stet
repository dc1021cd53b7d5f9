// Finds phrases such as "blocked by #3 and #4" in one line.
import ../rules/tracker { Id }
import ./moods { denial_size, mood_of, split_denial }
import ./objects { issues_at, joined_places, means_this, this_before_colon }
import ./sharing
import ./subjects { subjects_of }
import ./tokens { Token, after_last_break }
import ./vocabulary { determiners, helpers, pointers }
import ./wordings { Relation, Wording, begun_at, is_idiom }

// A phrase is doubted if it's a question or a guess, as in "possible duplicate of #3". One that
// lists duplicates, as "Known duplicates: #3, #4" does, says nothing of this issue, and only
// mentions the others. A mistaken one tells of closing the issue as a duplicate by mistake.
pub type Mood = stated | doubted | denied | mentioned | mistaken

// `subjects` is empty if the phrase is about the issue that it's written in. `objects` is empty if
// it names no issue, as in "Blocked by:" above a list. `start` and `end` are its place in the line.
pub data Phrase {
  relation: Relation,
  mood: Mood,
  subjects: List<Id>,
  objects: List<Id>,
  start: Int,
  end: Int,
  is_label: Bool = false,  // It's a field of its own, as "- Blocks: #3" is, even in another's list.
}

// `own` is the issue that the line is written in.
pub fn find(line: [Token], own: Id) -> List<Phrase> { scan(line, own) }

// Returns the phrase that leads into a list, from the last sentence of a line that ends in a colon.
// Of several that name no issue, it's the one that ends the line or points at the list, or else the
// last that doesn't merely describe something, as in "depends on a patch that fixes the crash:".
pub fn introduction(line: [Token], own: Id) -> Phrase? {
  sentence = after_last_break(line, down_to: :semicolon)
  var open = scan(sentence, own, before_list: true).filter(phrase => phrase.objects.is_empty())
  if open is [.., earlier, listing]
      and listing.mood == :mentioned
      and reaches_colon(sentence, earlier) {
    _ = open.pop()
  }

  last = try open.last()
  if sentence is [.., before, final] and final.end == last.end and not pointers.has(before.word()) {
    return last
  }

  if sentence.last_where(token => pointers.has(token.word())) is some(pointer)
      and open.last_where(phrase => phrase.end <= pointer.start) is some(pointing) {
    return pointing
  }

  open.last_where(phrase => not is_description(sentence, phrase)) else last
}

// Whether a phrase is still going at the colon, as in "Depends on two PRs that remove duplicates:"
// and "Blocked by these, which are duplicates:". In "Needs triage, possible duplicates:" it's over.
fn reaches_colon(sentence: [Token], phrase: Phrase) -> Bool {
  rest = sentence[sentence.partition_point(token => token.start < phrase.end)..]
  pause = rest.find_where(token => token.kind == :comma or token.is_before_pause) else return true
  pause == rest.size - 1 or rest[..=pause].any(token => pointers.has(token.word()))
}

fn is_description(sentence: [Token], phrase: Phrase) -> Bool {
  at = sentence.partition_point(token => token.start < phrase.start)
  word_before(sentence[..at]) is "that" | "which"
}

// `before_list` says that a list follows, so that a wording needn't end the line to head it.
fn scan(line: [Token], own: Id, before_list: Bool = false) -> List<Phrase> {
  var phrases = List<Phrase>(), at = 0, unread = 0
  while at < line.size {
    (found, size) = begun_at(line, at, before_list: before_list) else {
      at += 1
      continue
    }

    (before, after) = (after_last_break(line[unread..at], down_to: :comma), line[at + size..])
    if is_idiom(before, line[at]) {
      at += size
      continue
    }

    named = subjects_of(line[..=at], unread, found.relation)
    about = named.filter_map(token => token.issue())
    is_about_own = about.last() is some(id) and means_this(after, id)
    joined = if is_about_own { List<Int>() } else { joined_places(after, found) }
    (objects, used) = if is_about_own { ([own], 1) } else { issues_at(after, joined) }

    var end = at + size + used

    // A wording with no issue after it only counts as the heading of a list.
    may_head = after.is_empty() or (before_list and found.relation != :duplicate_of)
    is_heading = if found.is_turned {
      before_list
    } else {
      may_head
        and not (before_list and found.relation != :blocked_by and is_noun(before, line[at], after))
    }

    if not objects.is_empty() or is_heading {
      // In "Duplicates: #3 (a dupe of #1)", the remark is about #3.
      is_remark = found.relation == :duplicate_of
        and phrases.last()?.mood is some(:mentioned)
        and is_in_brackets(line[unread..at])
      var mood = if is_remark {
        Mood.mentioned
      } else {
        listing_mood(line[at], after, used) else mood_of(before, line[end..], found.relation)
      }

      if found.relation == :duplicate_of {
        mood = moods.of_duplicate(mood, line, at, size)
      } else if mood == :denied and moods.only_denies_being_alone(after, joined) {
        mood = :stated
      }

      start =
        named.first_where(token => token.start >= line[unread].start)?.start else line[at].start
      phrase = Phrase {
        relation: found.relation,
        mood,
        subjects: about,
        objects,
        start,
        end: line[end - 1].end,
        is_label: found.is_turned or (line[at].is_first and line[at + size - 1].is_before_colon),
      }

      parts = if mood == :denied {
        split_denial(phrase, after)
      } else {
        [shared(phrase, after, found, joined)]
      }

      end = line.partition_point(token => token.end <= parts[parts.size - 1].end)
      phrases.extend(parts)
      if not objects.is_empty() { unread = end }
    }

    // No phrase begins inside the "this blocking bug:" that one points at.
    at = end + if objects.is_empty() { this_before_colon(after) else 0 } else { 0 }
  }

  phrases
}

// Gives a phrase the issues that share it, in place of those that are plainly joined to it.
fn shared(phrase: Phrase, after: [Token], found: Wording, joined: [Int]) -> Phrase {
  if joined.is_empty() { return phrase }
  (objects, used) = issues_at(after, sharing.places(after, found, joined, false))
  Phrase { ..phrase, objects, end: after[used - 1].end }
}

fn word_before(before: [Token]) -> Str {
  before.last_where(token => not helpers.has(token.word()))?.word() else ""
}

// "Code blocks are cut off in:" and "Remaining fixes for 2.0:" don't say that this issue comes
// first. A verb begins its clause, or has a subject such as "this" or an object such as "these".
fn is_noun(clause: [Token], token: Token, after: [Token]) -> Bool {
  token.word() is "blocks" | "block" | "blocking" | "fixes"
    and not determiners.has(after.first()?.word() else "")
    and word_before(clause) is not "" | "this" | "it" | "and" | "but" | "that" | "which" | "issue"
      | "pr" | "one"
}

// "Duplicates" is a noun before a colon or above a list. But a line that's only "Duplicates: #3"
// could mean either, so that's a guess. It took `used` tokens of `after` to name an issue.
fn listing_mood(token: Token, after: [Token], used: Int) -> Mood? {
  if token.word() != "duplicates" or not (token.is_before_colon or after.is_empty()) { return none }
  is_alone =
    token.is_first and used > 0 and after[used..].all(next => next.is_break(down_to: :semicolon))
  if is_alone { :doubted } else { :mentioned }
}

fn is_in_brackets(before: [Token]) -> Bool {
  bracket = before.last_where(token => token.kind is :open_bracket | :close_bracket)
  bracket?.kind is some(:open_bracket)
}
