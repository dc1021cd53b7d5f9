// Reads one issue's text, with its comments, from top to bottom. A later line can take back an
// earlier one, as "no longer blocked by #3" and "ana reopened this" do.
import ../rules/tracker { Details, Id, Link, Person, State }
import ./closing
import ./descriptions
import ./details
import ./fixing
import ./github
import ./headings
import ./lines
import ./lists { Lists }
import ./objects
import ./people
import ./phrases { Phrase }
import ./position { Position }
import ./posts { Post }
import ./references { Scope }
import ./tokens { Token }
import ./verdicts { Verdict }
import ./wordings { Relation }

pub type Meaning =
  | link(Relation)
  | support
  | state
  | details
  | denial
  | guess
  | about_another  // Only an issue's own text can close it as a duplicate.

// What a part of a line was taken to mean, so that the page can show its reasons.
pub data Mark { line: Int, start: Int, end: Int, meaning: Meaning }

pub data Reading {
  state: State,
  supporters: List<Person>,
  details: Details,
  links: List<Link>,
  marks: List<Mark>,
}

// Whether the text has called the issue a duplicate, by more than a guess.
type Charge = not_made | made | denied

type Reader {
  id: Id,
  scope: Scope,
  described: details.Found,
  position: Position,
  post: Post = Post(),
  has_state: Bool = false,
  lists: Lists = Lists(),
  closure: State? = none,  // The latest state that the text has given.
  original: Id? = none,
  suspicion: State? = none,  // A guess that it's a duplicate, which counts once it has been closed.
  charge: Charge = :not_made,
  supporters: Set<Person> = Set(),
  links: List<Link> = [],
  marks: List<Mark> = [],
}
  claim every link in @links { link.read_from == @id }

pub fn scope_of(id: Id, home: Str) -> Scope {
  project = references.project_of(id)
  Scope { home, project: if project.is_empty() { home } else { project } }
}

pub fn read(id: Id, text: Str, home: Str) -> Reading {
  claim every link in result.links { link.read_from == id }

  all = lines.split(text)
  ending = github.ending(text, all)
  var reader = Reader {
    id,
    scope: scope_of(id, home),
    described: details.read(all, ending.gh_line),
    position: Position(ending),
  }

  var is_after_rule = false
  for number, line in all {
    invariant reader.id == id

    reader.position.move_to(number)
    if line.words.is_blank() { continue }
    if number == 0 and tokens.split(line.words, reader.scope).any(token => token.issue() == id) {
      reader.read_title(line.words)
      continue
    }

    reader.read_line(line.words)
    if headings.repeats(line.words, id, Scope { home, project: home }, is_after_rule) {
      reader.begin_copy(line.words)
    }

    is_after_rule = line.words.trim() == "---"
  }

  // A copied page has its own state at the top, and may end in the badge of another issue.
  last = all.last_where(line => not line.text.is_blank() and not details.is_field(line.words))
  if not reader.has_state and last?.text.lower_ascii() is some("closed" | "closed.") {
    reader.note(:state(:finished))
  }

  if reader.closure == State.open and reader.original is not none { reader.mark_as_guesses() }

  Reading {
    state: reader.state(),
    supporters: reader.supporters.keys(),
    details: reader.described.details,
    links: reader.links,
    marks: reader.marks,
  }
}

// Nothing folds an issue that's said to be open, and "Closed" never finishes one that its text
// calls a duplicate.
fn Reader.state(self) -> State {
  if @closure == State.open { return :open }
  if @original is some(original) { return :duplicate(original) }
  closure = @closure else return :open
  @suspicion else if @charge == :not_made { closure } else { :duplicate(none) }
}

fn Reader.read_line(edit self, line: Str) {
  claim @id == old @id

  @position.enter(line)
  var meaning: Meaning? = none
  for part in line.split_text("·") { meaning = @read_part(part.trim()) else meaning }
  if meaning is none and not details.is_field(line) and not people.is_byline(line) {
    @position.leave_top()
  }

  if meaning is none and @described.line_numbers.has(@position.line_number) { meaning = :details }

  mark_count = @marks.size
  if not details.only_assigns(line) { @read_links(line) }
  if @marks.size == mark_count and meaning is some(found) { @mark(0, line.size, found) }
}

// A text may have its issue more than once, and each copy gives the state anew.
fn Reader.begin_copy(edit self, title: Str) {
  @position.begin_copy()
  @post.begin_copy()
  @has_state = false
  if closing.tag(title.trim()) is some((_, some(event))) { @note(event) }
}

fn Reader.read_title(edit self, line: Str) {
  claim @id == old @id

  @begin_copy(line)
  words = descriptions.mark(tokens.split(line, @scope))
  for phrase in phrases.find(words, @id) {
    if phrase.objects.any(object => object != @id) { @follow(phrase) }
  }

  if lines.ends_in_colon(line) and phrases.introduction(words, @id) is some(heading) {
    @lists.open(line, words, heading)
  }
}

// Reads what part of a line says about people, or about the issue's state.
fn Reader.read_part(edit self, part: Str) -> Meaning? {
  if people.author(part) is some(author) { return @add_supporters([author]) }
  if (@post.owns_labeled_votes() or @position.is_in_json())
      and people.labeled_vote(part) is some(vote) {
    return @add_supporters(people.voters(vote, @post.writer, has_speaker: true))
  }

  signed = people.speaker(part)
  if signed is some((speaker, said)) {
    @position.leave_top()
    @post.hear(part, speaker, said)
  }

  (speaker, said) = signed else (copy @post.writer, part)
  if closing.event(said, @position.is_at_top, is_markdown_heading: @position.is_markdown_heading)
      is some(event) {
    @note(event)
    return :state
  }

  has_speaker = speaker is not none or @post.is_comment()
  @add_supporters(people.voters(said, speaker, has_speaker))
}

fn Reader.add_supporters(edit self, waiting: [Person]) -> Meaning? {
  @supporters.extend(waiting)
  if waiting.is_empty() { none } else { :support }
}

fn Reader.note(edit self, event: closing.Event) {
  if event is not :called_duplicate(_) { @has_state = true }
  if @charge == :denied and event is :state(:finished | :dropped) and not @only_restates() {
    @charge = :not_made
  }

  match event {
    :state(:open) if @position.is_at_top and @is_closed() => @note(:reopened)
    :state(:finished | :dropped) if @closure is some(:duplicate(_)) => {}
    :state(state) => @closure = state
    :no_state => if @closure != State.open { @closure = none }
    :reopened => (@closure, @original, @suspicion, @charge) = (State.open, none, none, :not_made)
    :called_duplicate(is_guess) => {
      @suspicion = @suspicion else :duplicate(none)
      if not is_guess { @charge = :made }
    }
  }
}

// gh's state doesn't say when the issue was closed, and nor does the top of a closed issue's copy.
fn Reader.only_restates(self) -> Bool {
  @position.is_at_gh_state() or (@position.is_at_top and @is_closed())
}

fn Reader.is_closed(self) -> Bool { (@closure else :open) != :open }

fn Reader.read_links(edit self, line: Str) {
  unmarked = tokens.split(line, @scope)
  @lists.enter(line, unmarked)
  words = descriptions.mark(unmarked, listed: @lists.link_relation())
  var found = phrases.find(words, @id)
  item = @lists.read(words, found)
  if item is some(phrase) { @follow(phrase) }
  if @described.details.is_pull_request and @position.is_in_description(line) {
    found = fixing.phrases_in(line, words, @id, found, item)
  }

  // In a list of duplicates, "- #3, closed as a duplicate" is about #3.
  is_listed = @lists.is_at_a_duplicate()
  for phrase in found {
    is_remark =
      phrase.relation == :duplicate_of and is_listed and phrase.start >= (item?.start else 0)
    if not phrase.objects.is_empty() and not is_remark { @follow(phrase) }
  }

  if @closure == State.open
      and not @position.is_markdown_heading
      and found.last_where(phrase => @is_folded_by(phrase)) is some(folding)
      and closing.closes_in_passing(words, folding.start) {
    @note(:state(:finished))
  }

  if not is_listed
      and found.all(phrase => phrase.relation != :duplicate_of)
      and verdicts.in_a_sentence(line, words) is some(verdict) {
    @follow_verdict(verdict)
  }

  if @list_heading(line, words, found) is some(heading) { @lists.open(line, words, heading) }
}

fn Reader.is_folded_by(self, phrase: Phrase) -> Bool {
  phrase.relation == :duplicate_of
    and phrase.mood == :stated
    and @original is some(original)
    and phrase.objects.has(original)
}

// Returns the phrase that a line passes on to the list below it. `found` has the line's phrases.
fn Reader.list_heading(self, line: Str, words: [Token], found: [Phrase]) -> Phrase? {
  // A list can run on to the next line, as after "Blocked by #3 and".
  if found.last() is some(last) and last.relation != :duplicate_of {
    rest = words.filter(token => token.start >= last.end)
    if not rest.is_empty() and rest.all(token => objects.is_joiner(token)) { return last }
  }

  if lines.ends_in_colon(line)
      and not people.is_comment_heading(line)
      and phrases.introduction(words, @id) is some(introduction) {
    return introduction
  }

  found.last_where(phrase => phrase.objects.is_empty())
}

fn Reader.follow(edit self, phrase: Phrase) {
  meaning = if phrase.relation == :duplicate_of {
    @follow_duplicate(phrase) else return
  } else {
    @follow_link(phrase)
  }

  @mark(phrase.start, phrase.end, meaning)
}

// Returns none for a mere mention, which isn't marked.
fn Reader.follow_duplicate(edit self, phrase: Phrase) -> Meaning? {
  original = phrase.objects[0]

  // In "See #2 (duplicate of #2)", it can't be #2 that's meant.
  if not @subjects_of(phrase).has(@id) and phrase.subjects != [original] { return :about_another }

  match phrase.mood {
    :mentioned => none
    :stated => {
      (@original, @charge) = (copy original, :made)
      :link(:duplicate_of)
    }
    :doubted | :mistaken => {
      @suspicion = :duplicate(original)
      if phrase.mood == :mistaken { @charge = :made }
      :guess
    }
    :denied => {
      @deny(original)
      :denial
    }
  }
}

// Like a guess, it only counts once the issue is closed.
fn Reader.follow_verdict(edit self, verdict: Verdict) {
  @note(:called_duplicate(verdict.is_guess))
  survivor = verdict.survivor else return
  @suspicion = :duplicate(survivor.id)
  @mark(survivor.start, survivor.end, :guess)
}

// A denial takes the survivor away, but it may be only a protest, so it finishes nothing.
fn Reader.deny(edit self, original: Id) {
  is_suspected = @suspicion is some(:duplicate(guess)) and (guess else original) == original
  if is_suspected { @suspicion = none }
  if @original == original or (@original is none and is_suspected) {
    @original = none
    if @charge == :made { @charge = :denied }
  }
}

// A blocker that's only guessed at still counts, since it's worse to offer work that can't start.
fn Reader.follow_link(edit self, phrase: Phrase) -> Meaning {
  is_fix = phrase.relation is :fixed_by | :fixes
  if is_fix and phrase.mood == :doubted { return :guess }

  pairs = @subjects_of(phrase).flat_map(subject => phrase.objects.map(object => (subject, object)))
  for (subject, object) in pairs {
    if object == subject { continue }
    (waiter, blocker) = if phrase.relation is :blocks | :fixes {
      (object, subject)
    } else {
      (subject, object)
    }

    link = Link { waiter, blocker, is_fix, read_from: @id }
    @links.retain(other => other != link)
    if phrase.mood != :denied { @links.push(link) }
  }

  if phrase.mood == :denied { :denial } else { :link(phrase.relation) }
}

fn Reader.subjects_of(self, phrase: Phrase) -> List<Id> {
  if phrase.subjects.is_empty() { [@id] } else { phrase.subjects }
}

fn Reader.mark(edit self, start: Int, end: Int, meaning: Meaning) {
  @marks.push(Mark { line: @position.line_number, start, end, meaning })
}

// A state further down can show that "Duplicate of #2" was only a guess.
fn Reader.mark_as_guesses(edit self) {
  for edit mark in @marks {
    if mark.meaning == :link(:duplicate_of) { mark.meaning = :guess }
  }
}
