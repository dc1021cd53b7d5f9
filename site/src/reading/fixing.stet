// In a pull request's description, GitHub takes "Fix #1" and its like to mean "Fixes #1".
import ./phrases { Phrase }
import ./tokens { Token }

const gap_bytes = ascii_set(" \t:*_`")

// Returns the line's words with "fixes" in place of each such verb, or none if it has none. `known`
// has the phrases that it has anyway, since "Blocked by the fix #3" mustn't lose its blocker.
pub fn with_verbs_as_fixes(line: Str, words: [Token], known: [Phrase]) -> List<Token>? {
  var changed: List<Token> = words, has_verb = false
  for at in 1..words.size {
    (verb, next) = (words[at - 1], words[at])
    id = next.issue() else continue
    if verb.word() is "fix" | "fixed" | "close" | "closed" | "resolve" | "resolved"
        and line.bytes.skip(verb.end, gap_bytes) == next.start
        and not known.any(
          phrase => phrase.start <= next.start < phrase.end and phrase.objects.has(id)
        ) {
      (changed[at - 1].kind, has_verb) = (:word("fixes"), true)
    }
  }

  if has_verb { changed } else { none }
}
