// Knows the words that stand for issues, such as "PRs" and "pull request".
import ./tokens { Token }

pub fn ends_in_singular(words: [Token]) -> Bool {
  last_two(words) is (_, "issue" | "pr" | "bug" | "ticket" | "task" | "thing") | ("pull", "request")
}

fn ends_in_plural(words: [Token]) -> Bool {
  last_two(words) is (_, "issues" | "prs" | "bugs" | "tickets" | "tasks" | "things")
    | ("pull", "requests")
}

pub fn ends_in_noun(words: [Token]) -> Bool { ends_in_singular(words) or ends_in_plural(words) }

// That's a plural, or a word that does for one.
pub fn ends_in_several(words: [Token]) -> Bool {
  ends_in_plural(words) or last_two(words) is (_, "these") | ("the", "following")
}

pub fn ends_in_any(words: [Token]) -> Bool { ends_in_singular(words) or ends_in_several(words) }

fn last_two(words: [Token]) -> (Str, Str) {
  (words.get(words.size - 2)?.word() else "", words.last()?.word() else "")
}
