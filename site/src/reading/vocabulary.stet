// The small words that stand round a phrase, and say whom it's about and how surely.
import ./tokens { Token }

pub const denials = word_set("not t no never non isnt doesnt")
pub const duplicate_words = word_set("duplicate dupe dup")

pub const guesses = word_set(
  "possible possibly potential maybe perhaps probably likely might may could think if seems looks"
)

// After one of these, a denial is only looked forward to, as in "once it's not blocked by #3".
pub const hopes = word_set("once when until till soon after unless wish hope hoping hopefully sure")

// These can stand between a subject and its phrase, as in "#3 is no longer blocked by #4".
pub const helpers = word_set(
  "is was are a an be been also still now currently really actually exact exactly longer not t no never non isn isnt does doesn doesnt wasn will would possible possibly probably likely might may could as"
)

// So can these, and a guess, where the subject is a word such as "issues".
const more_helpers = word_set(
  "were weren aren do don did didn have haven has hasn had being get gets got can should must won seem to all both just already yet directly indirectly partly partially potentially"
)

pub const conjunctions = word_set("and but or so because then while though although")
pub const prepositions = word_set("of to for from in by with as since after")
pub const pointers = word_set("following these those below")

pub const determiners =
  word_set("the these those two three four five several some many both all other a an")

pub fn word_set(words: Str) -> Set<Text> { Set.of(words.words().list().map(word => Text(word))) }

pub fn is_between(word: Str) -> Bool {
  helpers.has(word) or more_helpers.has(word) or guesses.has(word)
}

pub fn has_any(tokens: [Token], words: Set<Text>) -> Bool {
  tokens.any(token => words.has(token.word()))
}

// Returns the last word that isn't one of the `helpers`.
pub fn word_before(before: [Token]) -> Str {
  before.last_where(token => not helpers.has(token.word()))?.word() else ""
}
