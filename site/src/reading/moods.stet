// Tells statements from guesses and denials, and finds how far a denial reaches.
import ./objects { Named }
import ./phrases { Phrase, Site }
import ./tokens { Token }
import ./vocabulary { denials, guesses, has_any, helpers, hopes }
import ./wordings

// A phrase is doubted if it's a question or a guess, as in "possible duplicate of #3". One that
// lists duplicates, as "Known duplicates: #3, #4" does, says nothing of this issue, and only
// mentions the others. A mistaken one tells of closing the issue as a duplicate by mistake.
pub type Mood = stated | doubted | denied | mentioned | mistaken

// `follows_listing` says that the line's last phrase was a list of duplicates.
pub fn of_phrase(site: Site, named: Named, follows_listing: Bool) -> Mood {
  if site.wording.relation == :duplicate_of { return of_duplicate(site, named, follows_listing) }
  mood = of_clause(site, named)
  if mood == :denied and only_denies_being_alone(site.after(), named.places) {
    :stated
  } else {
    mood
  }
}

// A duplicate phrase is weaker where it's only shown in backticks, or regretted. A denial that's in
// the backticks too says nothing.
fn of_duplicate(site: Site, named: Named, follows_listing: Bool) -> Mood {
  (line, at) = (site.line, site.at)

  // In "Duplicates: #3 (a dupe of #1)", the remark is about #3.
  if follows_listing and is_in_brackets(line[site.unread..at]) { return :mentioned }
  if of_listing(line[at], site.after(), named) is some(mood) { return mood }

  is_shown = line[at..at + site.size].all(token => token.is_in_backticks)
  match of_clause(site, named) {
    :stated if is_shown => :doubted
    :stated if regrets_a_closing(tokens.sentence_at(line, at)) => :mistaken
    :denied
      if is_shown
        and line[..at].last_where(token => denials.has(token.word()))?.is_in_backticks == true =>
          :mentioned
    mood => mood
  }
}

// "Duplicates" is a noun before a colon or above a list. But a line that's only "Duplicates: #3"
// could mean either, so that's a guess.
fn of_listing(token: Token, after: [Token], named: Named) -> Mood? {
  if token.word() != "duplicates" or not (token.is_before_colon or after.is_empty()) { return none }
  is_alone = token.is_first
    and named.size > 0
    and after[named.size..].all(next => next.is_break(down_to: :semicolon))
  if is_alone { :doubted } else { :mentioned }
}

fn is_in_brackets(before: [Token]) -> Bool {
  bracket = before.last_where(token => token.kind is :open_bracket | :close_bracket)
  bracket?.kind is some(:open_bracket)
}

// Only a plain denial takes a link back. "Is this no longer blocked by #3?" doesn't.
fn of_clause(site: Site, named: Named) -> Mood {
  (clause, rest, relation) = (site.clause(), site.after()[named.size..], site.wording.relation)
  if rest.first_where(token => token.is_break(down_to: :semicolon))?.kind is some(:question_mark) {
    return :doubted
  }

  if relation == :duplicate_of
      and has_any(clause, denials)
      and clause.any(token => token.word() == "think") {
    return :denied
  }

  if has_any(clause, guesses) { return :doubted }

  last_other =
    clause.find_last_where(token => token.is_before_pause or not helpers.has(token.word()))
  run = clause[(last_other else -1) + 1..]
  reach = after_last_turn(clause)

  // That's "Please don't close this as a duplicate of #3".
  is_objection = relation == :duplicate_of and has_any(reach, denials)
  if not has_any(run, denials) {
    return if is_objection { :doubted } else { :stated }
  }

  is_future = has_any(reach, hopes) or run.any(token => token.word() is "will" | "would")
  if is_future { :doubted } else { :denied }
}

// Finds "by mistake", "by accident" or "accidentally".
pub fn find_mistake(line: [Token]) -> Int? {
  for at, token in line {
    if token.word() == "accidentally" { return at }
    if token.word() == "by" and line.get(at + 1)?.word() is some("mistake" | "accident") {
      return at
    }
  }

  none
}

// That's "I closed this as a dupe of #3 by mistake", but not "Opened by mistake, dupe of #3".
fn regrets_a_closing(sentence: [Token]) -> Bool {
  find_mistake(sentence) is not none
    and sentence.any(token => token.word() is "close" | "closed" | "closing" | "marked")
}

// A "not" or a "once" only bears on a phrase from this last part of its clause. Unlike a break, a
// turn isn't made by "or" or "then", so "Don't lock or close this as" is all one objection.
fn after_last_turn(clause: [Token]) -> [Token] {
  last_turn = clause.find_last_where(token => {
    token.is_before_pause
      or token.kind == :open_bracket
      or token.word() is "but" | "and" | "so" | "because"
  })

  clause[(last_turn else -1) + 1..]
}

// "This isn't blocked by #2 alone" says that it's blocked by #2. `after` has the tokens that follow
// the wording, and `places` has the issues that are listed among them.
fn only_denies_being_alone(after: [Token], places: [Int]) -> Bool {
  first = places.first() else return false
  if after[0].word() is "just" | "only" | "solely" { return true }

  end = first + denial_size(after[first..])
  last = places.last_where(place => place < end) else return false
  next = after.get(last + 1)?.word() else ""
  next == "alone" or (next == "only" and (after.get(last + 2)?.is_break(down_to: :pause) else true))
}

// Cuts a denial down to the issues that it's about. "Not blocked by #2, but by #3" gives a second
// phrase, which states its link. `after` has the tokens that follow the wording.
pub fn split_denial(phrase: Phrase, after: [Token]) -> List<Phrase> {
  first = after.find_where(token => token.issue() is not none and token.end <= phrase.end)
  rest = after[(first else return [phrase])..]
  reach = rest[..min(denial_size(rest), rest.count(token => token.end <= phrase.end))]
  denied = objects.in_item(reach, phrase)
  denial = Phrase { ..phrase, objects: denied.issues, end: rest[denied.size - 1].end }

  turn = rest[denied.size..]
  gap = turn.find_where(token => not objects.is_joiner(token) and not is_contrast(token))
    else turn.size
  if phrase.relation == :duplicate_of
      or not turn[..gap].any(is_contrast)
      or turn.get(gap)?.issue() is none
      or begins_with_a_subject(turn[gap..]) {
    return [denial]
  }

  stated = objects.in_item(turn[gap..], Phrase { ..phrase, mood: :stated })
  [
    denial,
    Phrase {
      ..phrase,
      mood: :stated,
      objects: stated.issues,
      start: turn[gap].start,
      end: turn[gap + stated.size - 1].end,
    },
  ]
}

// Counts the tokens from a denial's first issue to where it ends, as it does at a contrast or a new
// clause.
pub fn denial_size(rest: [Token]) -> Int {
  var size = 1
  while size < rest.size
      and not is_contrast(rest[size])
      and not begins_with_a_subject(rest[size..]) {
    size += 1
  }

  size
}

fn is_contrast(token: Token) -> Bool { token.word() is "but" | "still" | "only" }

// That's an issue with its own verb, as in "#3 is the last one".
fn begins_with_a_subject(rest: [Token]) -> Bool {
  rest is [subject, verb, ..]
    and subject.issue() is not none
    and (verb.word() is "is" | "are" | "has" | "does" | "still" | "remains"
      or wordings.wording_at(rest[1..]) is not none)
}
