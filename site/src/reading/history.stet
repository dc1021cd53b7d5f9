// Decides whether an issue is open, and if not, how it was closed. Each `read_` method is one of
// the ways in which its text can say so. They all hand an event to `note`, and `state` gives the
// answer.
import ../rules/tracker { Id, State }
import ./closing
import ./details
import ./lines { Line }
import ./parsing { Parsed }
import ./phrases { Phrase }
import ./position { Position }
import ./verdicts { Survivor }

pub type Event =
  | state(State)
  | no_state  // gh's JSON gave none.
  | reopened
  | duplicate_of(Id)  // This folds the issue, unless it's said to be open.
  | called_duplicate(original: Id?, is_guess: Bool)  // This only counts once it's closed.
  | not_a_duplicate_of(Id)

// Whether the text has called the issue a duplicate, by more than a guess.
type Charge = not_made | made | denied

pub type History {
  closure: State? = none,   // The latest state that the text has given.
  has_state: Bool = false,  // The latest copy of the issue has given one.
  original: Id? = none,
  suspicion: State? = none,  // The duplicate that it is, once it has been closed.
  charge: Charge = :not_made,
}

pub fn History.new() -> History { History {} }

// Nothing folds an issue that's said to be open, and "Closed" never finishes one that its text
// calls a duplicate.
pub fn History.state(self) -> State {
  if @closure == State.open { return :open }
  if @original is some(original) { return :duplicate(original) }
  closure = @closure else return :open
  @suspicion else if @charge == :not_made { closure } else { :duplicate(none) }
}

// Whether the issue is still open, though a phrase has named its original.
pub fn History.is_folding_held_off(self) -> Bool {
  @closure == State.open and @original is not none
}

// A title begins a copy of the issue, which gives the state anew, and may end in "[closed]".
pub fn History.read_title(edit self, title: Str, position: Position) {
  @has_state = false
  if closing.tag(title.trim()) is some((_, some(event))) { @note(event, position) }
}

// Reads "Closed", "State: open", "ana reopened this" and the like. Returns false for other words.
pub fn History.read_statement(edit self, said: Str, position: Position) -> Bool {
  event = closing.event(said, position.is_at_top, is_markdown_heading: position.is_markdown_heading)
    else return false
  @note(event, position)
  true
}

// Reads a phrase such as "Duplicate of #2" that's about this issue.
pub fn History.read_duplicate_phrase(edit self, phrase: Phrase, position: Position) {
  original = phrase.objects[0]
  event: Event = match phrase.mood {
    :stated => :duplicate_of(original)
    :doubted => :called_duplicate(original, is_guess: true)
    :mistaken => :called_duplicate(original, is_guess: false)
    :denied => :not_a_duplicate_of(original)
    :mentioned => return
  }

  @note(event, position)
}

// "Thanks! Closing in favor of #2" closes an open issue, once its phrase has been read.
pub fn History.read_closing_in_passing(edit self, parsed: Parsed, position: Position) {
  if @is_folding_held_off()
      and not position.is_markdown_heading
      and parsed.phrases.last_where(phrase => @is_folded_by(phrase)) is some(folding)
      and closing.closes_in_passing(parsed.words, folding.start) {
    @note(:state(:finished), position)
  }
}

// Reads "Duplicate, see #3" and its like, in a line that has no duplicate phrase. Returns that #3.
pub fn History.read_verdict(edit self, line: Str, parsed: Parsed, position: Position) -> Survivor? {
  if parsed.is_at_a_listed_duplicate
      or parsed.phrases.any(phrase => phrase.relation == :duplicate_of) {
    return none
  }

  verdict = try verdicts.in_a_sentence(line, parsed.words)
  @note(verdict.event(), position)
  verdict.survivor
}

// A last word "Closed" only counts if no state came before. A copied page has its own state at the
// top, and may end in the badge of another issue.
pub fn History.read_last_word(edit self, all: [Line], position: Position) {
  if @has_state { return }
  last = all.last_where(line => not line.text.is_blank() and not details.is_field(line.words))
  if last?.text.lower_ascii() is some("closed" | "closed.") { @note(:state(:finished), position) }
}

fn History.note(edit self, event: Event, position: Position) {
  match event {
    :state(state) => @note_state(state, position)
    :no_state => {
      @has_state = true
      if @closure != State.open { @closure = none }
    }
    :reopened => @reopen()
    :duplicate_of(original) => (@original, @charge) = (original, :made)
    :called_duplicate(original, is_guess) => {
      if original is not none or @suspicion is none { @suspicion = :duplicate(original) }
      if not is_guess { @charge = :made }
    }
    :not_a_duplicate_of(original) => @deny(original)
  }
}

fn History.note_state(edit self, state: State, position: Position) {
  is_atop_a_closed_copy = position.is_at_top and (@closure else :open) != :open
  if state == :open and is_atop_a_closed_copy { return @reopen() }

  @has_state = true
  if state is :finished | :dropped {
    // Closing it anew settles a denial. But gh's state doesn't say when the issue was closed, and
    // nor does the top of a closed issue's copy.
    is_anew = not position.is_at_gh_state() and not is_atop_a_closed_copy
    if @charge == :denied and is_anew { @charge = :not_made }

    // Only opening it again undoes "closed as a duplicate".
    if @closure is some(:duplicate(_)) { return }
  }

  @closure = state
}

// That forgets all that was said of duplicates.
fn History.reopen(edit self) { self = History { closure: :open, has_state: true } }

// A denial takes the survivor away, but it may be only a protest, so it finishes nothing.
fn History.deny(edit self, original: Id) {
  is_suspected = @suspicion is some(:duplicate(guess)) and (guess else original) == original
  if is_suspected { @suspicion = none }
  if @original == original or (@original is none and is_suspected) {
    @original = none
    if @charge == :made { @charge = :denied }
  }
}

fn History.is_folded_by(self, phrase: Phrase) -> Bool {
  phrase.relation == :duplicate_of
    and phrase.mood == :stated
    and @original is some(original)
    and phrase.objects.has(original)
}
