// Finds the issues that are named before a phrase, and that it's about.
import ./nouns { fillers }
import ./tokens { Token }
import ./vocabulary { helpers, is_between, prepositions }
import ./wordings { Relation }

// Returns the issues that a phrase is about. `line` ends at the phrase's first word, and what's
// before `unread` belongs to an earlier phrase, so only a remark can be about that.
pub fn subjects_of(line: [Token], unread: Int, relation: Relation) -> List<Token> {
  last = line[..line.size - 1].find_last_where(token => {
    not is_between(token.word())
      and not (relation == :duplicate_of
        and token.word() is "closed" | "marked" | "like" | "in" | "s")
  }) else return []

  if line[last].issue() is none { return remarked_on(line[..=last], relation) }
  if last < unread { return [] }

  // "Part of #2 - needs #3" and "The crash from #2 should be fixed by #3" are about this issue.
  is_adjacent = not line[last].is_before_pause
    and line[last + 1..line.size - 1].all(token => helpers.has(token.word()))
  if not is_adjacent and ends_in_preposition(line[..last]) { return [] }

  // In "Like #2, #3 is blocked", the verb shows that there's only one.
  if line[last + 1..].any(token => token.word().ends_with("s")) { return [line[last]] }
  edge = line[..last].find_last_where(token => {
    token.issue() is none
      and token.kind != :comma
      and token.word() != "and"
      and not fillers.has(token.word())
  })

  line[max(unread, (edge else -1) + 1)..=last].filter(token => token.issue() is not none)
}

// "As well as" only joins.
fn ends_in_preposition(before: [Token]) -> Bool {
  prepositions.has(before.last()?.word() else "") and before.get(before.size - 2)?.word() != "well"
}

// Finds the #2 of "#2, which", "#2 that" or "#2 (". The last two only count before a duplicate,
// since "Fixes #2 (depends on #3)" is about this issue.
fn remarked_on(before: [Token], relation: Relation) -> List<Token> {
  named = match before {
    [.., issue, mark, which] if which.word() == "which" and mark.kind is :comma | :open_bracket =>
      issue
    [.., issue, which] if which.word() == "which" => issue
    [.., issue, opener]
      if relation == :duplicate_of and (opener.word() == "that" or opener.kind == :open_bracket) =>
        issue
    else => return []
  }

  if named.issue() is none { [] } else { [named] }
}
