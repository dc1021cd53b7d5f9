// Finds what one line says of issues, by its own phrases and by the list that it's in.
import ../rules/tracker { Id }
import ./descriptions
import ./fixing
import ./lines
import ./lists { Lists }
import ./objects
import ./people
import ./phrases { Phrase }
import ./references { Scope }
import ./tokens { Token }

// `item` is what the line says as part of a list, and `phrases` has its own.
pub data Parsed {
  words: List<Token>,
  item: Phrase?,
  phrases: List<Phrase>,
  is_at_a_listed_duplicate: Bool,
}

// Whether one of its own phrases says something of the issues that it names. In a list of
// duplicates, "- #3, closed as a duplicate of #4" is only a remark on #3.
pub fn Parsed.counts(self, phrase: Phrase) -> Bool {
  is_remark = phrase.relation == :duplicate_of
    and @is_at_a_listed_duplicate
    and phrase.start >= (@item?.start else 0)
  not phrase.objects.is_empty() and not is_remark
}

// Returns a title's phrases, but for those that only name the title's own number.
pub fn title(line: Str, own: Id, scope: Scope, edit lists: Lists) -> List<Phrase> {
  words = descriptions.mark(tokens.split(line, scope))
  if lines.ends_in_colon(line) and phrases.introduction(words, own) is some(heading) {
    lists.open(line, words, heading)
  }

  phrases.find(words, own).filter(phrase => phrase.objects.any(object => object != own))
}

pub fn below_title(
  line: Str,
  own: Id,
  scope: Scope,
  edit lists: Lists,
  describes_a_pull_request: Bool,
) -> Parsed {
  unmarked = tokens.split(line, scope)
  lists.enter(line, unmarked)
  words = descriptions.mark(unmarked, listed: lists.link_relation())
  var found = phrases.find(words, own)
  item = lists.read(words, found)
  if describes_a_pull_request { found = fixing.phrases_in(line, words, own, found, item) }

  is_at_a_listed_duplicate = lists.is_at_a_duplicate()
  if list_heading(line, words, own, found) is some(heading) { lists.open(line, words, heading) }
  Parsed { words, item, phrases: found, is_at_a_listed_duplicate }
}

// Returns the phrase that a line passes on to the list below it. `found` has the line's phrases.
fn list_heading(line: Str, words: [Token], own: Id, found: [Phrase]) -> Phrase? {
  // A list can run on to the next line, as after "Blocked by #3 and".
  if found.last() is some(last) and last.relation != :duplicate_of {
    rest = words.filter(token => token.start >= last.end)
    if not rest.is_empty() and rest.all(token => objects.is_joiner(token)) { return last }
  }

  if lines.ends_in_colon(line)
      and not people.is_comment_heading(line)
      and phrases.introduction(words, own) is some(introduction) {
    return introduction
  }

  found.last_where(phrase => phrase.objects.is_empty())
}
