// Finds the later issues of a sentence that share a blocker or fix phrase, as the lexer does in
// "Blocked by #2 Parser, #3 Lexer". An issue is given by its place among the tokens.
import ./objects
import ./subjects { subjects_of }
import ./tokens { Token }
import ./vocabulary { has_any, pointers }
import ./wordings { Wording }

// `joined` has the issues that are plainly listed. `is_item` says that `after` is a list's item.
pub fn places(after: [Token], wording: Wording, joined: [Int], is_item: Bool) -> List<Int> {
  if joined.is_empty() or wording.relation == :duplicate_of { return joined }

  var all: List<Int> = [joined[0]]
  loop {
    last = all[all.size - 1]
    next = next_sharer(after, last + 1)
      else objects.next_joined(after, last, wording)
      else joined.first_where(place => place > last)
    all.push(next else break)
  }

  end = own_phrase_start(after, all, joined[joined.size - 1], is_item) else after.size
  all.filter(place => place < end)
}

// Finds the sentence's next issue, if it's right after a joiner and no other phrase comes first.
fn next_sharer(line: [Token], from: Int) -> Int? {
  next = from + try line[from..].find_where(
    token => token.issue() is not none or token.is_break(down_to: :sentence)
  )

  if line[next].issue() is none or not ends_in_joiner(line[from..next]) { return none }
  for at in from..next {
    (wording, size) =
      (wordings.turned_at(line, at) else wordings.wording_at(line[at..])) else continue
    has_subject = not subjects_of(line[..=at], from, wording.relation).is_empty()
    if has_object(line[at + size..], wording, has_subject) { return none }
  }

  next
}

fn ends_in_joiner(gap: [Token]) -> Bool {
  words = gap[max(0, gap.size - 3)..].map(token => token.word())
  gap.last()?.kind is some(:comma | :semicolon)
    or words is [.., "and" | "plus"] | ["as", "well", "as"]
}

fn has_object(after: [Token], wording: Wording, has_subject: Bool) -> Bool {
  (has_subject and after.first()?.word() is some("this" | "it"))
    or objects.next_issue(after, wording.is_loose) is not none
}

// Finds where the last of `places` begin a phrase of their own, as in "Blocked by #2, #3 depends on
// this". A remark such as "#3, which blocks #4" isn't one. Losing a blocker is worse than making
// one up, so up to `last_joined` it takes a plain subject: one issue, or two joined by "and".
fn own_phrase_start(line: [Token], places: [Int], last_joined: Int, is_item: Bool) -> Int? {
  [first, .., last] = places else return none
  var at = last + 1
  while wordings.wording_at(line[at..]) is none {
    if (try line.get(at)).word() is "" | "which" | "that" { return none }
    at += 1
  }

  (wording, size) = try wordings.wording_at(line[at..])
  if not has_object(line[at + size..], wording, true) and not heads_a_list(line[at..], size) {
    return none
  }

  // That's "Blocked by #2, #3 | Blocks #4", or an item that's all one subject.
  is_apart = not line[last].is_before_word
    or (at == last + 1 and line[at + size - 1].is_before_colon)
    or (is_item and subjects_of(line[..=at], 0, wording.relation).first() == line[first])
  plain_start = if line[last - 1].word() == "and" { places[places.size - 2] } else { last }
  from = max(first + 1, min(last_joined + 1, if is_apart { line.size } else { plain_start }))

  subject = try subjects_of(line[..=at], from, wording.relation).first()
  from + try line[from..].find(subject)
}

// `rest` begins with a wording of `size` words. One word, as in "#3 Dependencies", may be a title.
fn heads_a_list(rest: [Token], size: Int) -> Bool {
  ends_in_colon = rest[rest.size - 1].is_before_colon
  if rest.size == size { return ends_in_colon or size > 1 }
  ends_in_colon
    and has_any(rest, pointers)
    and not rest.any(token => token.is_break(down_to: :semicolon))
}
