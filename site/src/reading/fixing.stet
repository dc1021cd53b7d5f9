// In a pull request's description, GitHub takes "Fix #1" and its like to mean "Fixes #1".
import ../rules/tracker { Id }
import ./phrases { Phrase }
import ./tokens { Token }

const gap_bytes = ascii_set(" \t:*_`")

// Returns the phrases of a line in such a description. `found` has those that it would have
// elsewhere, and `item` is what it says as part of a list.
pub fn phrases_in(
  line: Str,
  words: [Token],
  own: Id,
  found: [Phrase],
  item: Phrase?,
) -> List<Phrase> {
  changed =
    with_verbs_as_fixes(line, words, found + [item].filter_map(phrase => phrase)) else return found

  // "I closed #5 as a duplicate of #4" still doesn't make this one the duplicate.
  links = phrases.find(changed, own).filter(phrase => phrase.relation != :duplicate_of)
  (links + found.filter(phrase => phrase.relation == :duplicate_of)).sorted_by(
    phrase => phrase.start
  )
}

// Returns the line's words with "fixes" in place of each such verb, or none if it has none. An
// issue that's in a `known` phrase is left to that, so "Blocked by the fix #3" doesn't lose its
// blocker.
fn with_verbs_as_fixes(line: Str, words: [Token], known: [Phrase]) -> List<Token>? {
  var changed: List<Token> = words, has_verb = false
  for at in 1..words.size {
    (verb, next) = (words[at - 1], words[at])
    id = next.issue() else continue
    if verb.word() is "fix" | "fixed" | "close" | "closed" | "resolve" | "resolved"
        and line.bytes.skip(verb.end, gap_bytes) == next.start
        and not known.any(
          phrase => phrase.start <= next.start < phrase.end and phrase.objects.has(id)
        ) {
      (changed[at - 1].kind, has_verb) = (:word("fixes"), true)
    }
  }

  if has_verb { changed } else { none }
}
