// Knows the words that stand for issues, such as "PRs" and "pull request".
import ./tokens { Token }
import ./vocabulary { word_set }

// Every rule knows these, and each list below adds a few of its own.
const common = "issue pr bug ticket"

// These can be a phrase's subject, as in "Tasks blocked by this".
const singulars = word_set("{common} task thing")
const plurals = word_set("issues prs bugs tickets tasks things")

// After "this", these point at the issue that's named next, as in "Blocked by this one: #3".
const pointing = word_set("{common} one")

// These can be called a duplicate, as in "Duplicate report, see #3".
pub const reports = word_set("{common} report")

// These, and two small words, can come before any issue's number, as in "Needs both PRs #2 and #3".
pub const fillers = word_set("{common} issues prs pull request both the")

pub fn ends_in_singular(words: [Token]) -> Bool { ends_in(words, singulars, "request") }

pub fn ends_in_pointing(words: [Token]) -> Bool { ends_in(words, pointing, "request") }

fn ends_in_plural(words: [Token]) -> Bool { ends_in(words, plurals, "requests") }

pub fn ends_in_noun(words: [Token]) -> Bool { ends_in_singular(words) or ends_in_plural(words) }

// That's a plural, or a word that does for one.
pub fn ends_in_several(words: [Token]) -> Bool {
  ends_in_plural(words) or last_two(words) is (_, "these") | ("the", "following")
}

pub fn ends_in_any(words: [Token]) -> Bool { ends_in_singular(words) or ends_in_several(words) }

// "Pull request" is the one name with two words, and `after_pull` is the second.
fn ends_in(words: [Token], names: Set<Text>, after_pull: Str) -> Bool {
  (before, last) = last_two(words)
  names.has(last) or (before == "pull" and last == after_pull)
}

fn last_two(words: [Token]) -> (Str, Str) {
  (words.get(words.size - 2)?.word() else "", words.last()?.word() else "")
}
