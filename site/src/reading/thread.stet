// Reads one issue's text, with its comments, from top to bottom. A later line can take back an
// earlier one, as "no longer blocked by #3" and "ana reopened this" do.
import ../rules/tracker { Details, Id, Link, Person, State }
import ./details
import ./github
import ./headings
import ./history { History }
import ./lines
import ./lists { Lists }
import ./parsing
import ./people
import ./phrases { Phrase }
import ./position { Position }
import ./posts { Post }
import ./references { Scope }
import ./tokens
import ./wordings { Relation }

pub type Meaning =
  | link(Relation)
  | support
  | state
  | details
  | denial
  | guess
  | about_another  // Only an issue's own text can close it as a duplicate.

// What a part of a line was taken to mean, so that the page can show its reasons.
pub data Mark { line: Int, start: Int, end: Int, meaning: Meaning }

pub data Reading {
  state: State,
  supporters: List<Person>,
  details: Details,
  links: List<Link>,
  marks: List<Mark>,
}

type Reader {
  id: Id,
  scope: Scope,
  described: details.Found,

  // Where it has got to.
  position: Position,
  post: Post = Post(),
  lists: Lists = Lists(),

  // What it has found.
  history: History = History(),
  supporters: Set<Person> = Set(),
  links: List<Link> = [],
  marks: List<Mark> = [],
}
  claim every link in @links { link.read_from == @id }

pub fn scope_of(id: Id, home: Str) -> Scope {
  project = references.project_of(id)
  Scope { home, project: if project.is_empty() { home } else { project } }
}

pub fn read(id: Id, text: Str, home: Str) -> Reading {
  claim every link in result.links { link.read_from == id }

  all = lines.split(text)
  ending = github.ending(text, all)
  var reader = Reader {
    id,
    scope: scope_of(id, home),
    described: details.read(all, ending.gh_line),
    position: Position(ending),
  }

  var is_after_rule = false
  for number, line in all {
    invariant reader.id == id

    reader.position.move_to(number)
    if line.words.is_blank() { continue }
    if number == 0 and tokens.split(line.words, reader.scope).any(token => token.issue() == id) {
      reader.read_title(line.words)
      continue
    }

    reader.read_line(line.words)
    if headings.repeats(line.words, id, Scope { home, project: home }, is_after_rule) {
      reader.begin_copy(line.words)
    }

    is_after_rule = line.words.trim() == "---"
  }

  reader.history.read_last_word(all, reader.position)
  if reader.history.is_folding_held_off() { reader.mark_as_guesses() }

  Reading {
    state: reader.history.state(),
    supporters: reader.supporters.keys(),
    details: reader.described.details,
    links: reader.links,
    marks: reader.marks,
  }
}

fn Reader.read_title(edit self, title: Str) {
  claim @id == old @id

  @begin_copy(title)
  for phrase in parsing.title(title, @id, @scope, edit @lists) { @follow(phrase) }
}

// A text may have its issue more than once, as when it was pasted on two days.
fn Reader.begin_copy(edit self, title: Str) {
  @position.begin_copy()
  @post.begin_copy()
  @history.read_title(title, @position)
}

fn Reader.read_line(edit self, line: Str) {
  claim @id == old @id

  @position.enter(line)
  var meaning: Meaning? = none
  for part in line.split_text("·") { meaning = @read_part(part.trim()) else meaning }
  if meaning is none and not details.is_field(line) and not people.is_byline(line) {
    @position.leave_top()
  }

  if meaning is none and @described.line_numbers.has(@position.line_number) { meaning = :details }

  mark_count = @marks.size
  if not details.only_assigns(line) { @read_phrases(line) }
  if @marks.size == mark_count and meaning is some(found) { @mark(0, line.size, found) }
}

// Reads what part of a line says about people, or about the issue's state.
fn Reader.read_part(edit self, part: Str) -> Meaning? {
  if people.author(part) is some(author) { return @add_supporters([author]) }
  if (@post.owns_labeled_votes() or @position.is_in_json())
      and people.labeled_vote(part) is some(vote) {
    return @add_supporters(people.voters(vote, @post.writer, has_speaker: true))
  }

  signed = people.speaker(part)
  if signed is some((speaker, said)) {
    @position.leave_top()
    @post.hear(part, speaker, said)
  }

  (speaker, said) = signed else (copy @post.writer, part)
  if @history.read_statement(said, @position) { return :state }
  has_speaker = speaker is not none or @post.is_comment()
  @add_supporters(people.voters(said, speaker, has_speaker))
}

fn Reader.add_supporters(edit self, waiting: [Person]) -> Meaning? {
  @supporters.extend(waiting)
  if waiting.is_empty() { none } else { :support }
}

fn Reader.read_phrases(edit self, line: Str) {
  describes_a_pull_request =
    @described.details.is_pull_request and @position.is_in_description(line)
  parsed = parsing.below_title(line, @id, @scope, edit @lists, describes_a_pull_request)
  if parsed.item is some(phrase) { @follow(phrase) }
  for phrase in parsed.phrases {
    if parsed.counts(phrase) { @follow(phrase) }
  }

  @history.read_closing_in_passing(parsed, @position)
  if @history.read_verdict(line, parsed, @position) is some(survivor) {
    @mark(survivor.start, survivor.end, :guess)
  }
}

fn Reader.follow(edit self, phrase: Phrase) {
  meaning = meaning_of(phrase, @id) else return
  @mark(phrase.start, phrase.end, meaning)
  if phrase.relation == :duplicate_of {
    if meaning != :about_another { @history.read_duplicate_phrase(phrase, @position) }
  } else if meaning != :guess {
    @follow_link(phrase)
  }
}

// Returns none for a mere mention. A blocker that's only guessed at is still a link, since it's
// worse to offer work that can't start.
fn meaning_of(phrase: Phrase, own: Id) -> Meaning? {
  match (phrase.relation, phrase.mood) {
    (:duplicate_of, _) if is_about_another(phrase, own) => :about_another
    (:duplicate_of, :mentioned) => none
    (:duplicate_of | :fixed_by | :fixes, :doubted | :mistaken) => :guess
    (_, :denied) => :denial
    (relation, _) => :link(relation)
  }
}

// In "See #2 (duplicate of #2)", it can't be #2 that's meant.
fn is_about_another(duplicate: Phrase, own: Id) -> Bool {
  not subjects_or_own(duplicate, own).has(own) and duplicate.subjects != [duplicate.objects[0]]
}

fn Reader.follow_link(edit self, phrase: Phrase) {
  is_fix = phrase.relation is :fixed_by | :fixes
  pairs = subjects_or_own(phrase, @id)
    .flat_map(subject => phrase.objects.map(object => (subject, object)))
  for (subject, object) in pairs {
    if object == subject { continue }
    (waiter, blocker) = if phrase.relation is :blocks | :fixes {
      (object, subject)
    } else {
      (subject, object)
    }

    link = Link { waiter, blocker, is_fix, read_from: @id }
    @links.retain(other => other != link)
    if phrase.mood != :denied { @links.push(link) }
  }
}

fn subjects_or_own(phrase: Phrase, own: Id) -> List<Id> {
  if phrase.subjects.is_empty() { [own] } else { phrase.subjects }
}

fn Reader.mark(edit self, start: Int, end: Int, meaning: Meaning) {
  @marks.push(Mark { line: @position.line_number, start, end, meaning })
}

// A state further down can show that "Duplicate of #2" was only a guess.
fn Reader.mark_as_guesses(edit self) {
  for edit mark in @marks {
    if mark.meaning == :link(:duplicate_of) { mark.meaning = :guess }
  }
}
