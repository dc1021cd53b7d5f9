// Draws sentences that go on after a phrase and its issue, and expects the issues that share it.
import ../rules/tracker { Id, Link, State }
import ./samples { Source, link_to, tracker_saying }

// What's said of an issue before the next one's joiner.
table Description | words: Str {
  nothing         | ""
  title           | " Parser"
  place           | " in the parser"
  bracketed       | " (the parser)"
  dashed          | " - the parser"
  commas          | " Lexer, parser and printer"
  long            | " Make the parser accept a tab or a space, or any other blank, behind each of the bullets in v2.1"
  wording         | " Code blocks"
  verb            | " Needs more tests"
  pronoun         | " since it's like this one"
}

table Joiner | words: Str {
  comma      | ", "
  semicolon  | "; "
  word       | " and "
  both       | ", and "
  plus       | " plus "
  as_well    | " as well as "
  stressed   | "; **"
}

// None of these hands a phrase on to the issue after it.
table Break | words: Str {
  see_also  | ", see also "
  see       | "; see "
  similar   | ", and similar to "
  unlike    | ", not "
  sentence  | ". And "
  exclaimed | "! Plus "
  as_well   | " as well, same as "
  line      | "\nAnd "
}

type Form = sentence | item | pointing

data Sentence { form: Form, wording: samples.Wording, more: List<(Description, Joiner)> }

// Returns its text, and the issues that it names, which are numbered from 2.
fn Sentence.write(self, adverb: Str = "") -> (Text, List<Id>) {
  var named: List<Id> = ["#2"]
  var text = match @form {
    :sentence => "It {adverb}{@wording.words} #2"
    :item => "It {adverb}{@wording.words}:\n- #2"
    :pointing => "It {adverb}{@wording.words} this issue: #2"
  }

  for at, (description, joiner) in @more {
    named.push("#{at + 3}")
    text.add("{description.words}{joiner.words}#{at + 3}")
  }

  (text, named)
}

test "each issue right after a joiner shares the phrase, until one doesn't" (
  sentence: Sentence,
  last: Description,
  end: (Break, Joiner)?,
  source: Source,
) {
  (text, named) = sentence.write()
  rest = end.map(((stop, joiner)) => "{stop.words}#9998{joiner.words}#9999") else ""
  expect tracker_saying("{text}{last.words}{rest}", source).links
    == named.map(id => link_to(id, sentence.wording))
}

// `link` is the waiter and the blocker that the phrase gives.
table Own   | words: Str                                     | link: (Str, Str)? {
  waits     | "#9998 depends on this"                        | ("#9998", "#1")
  blocks    | "#9998 still blocks #9999"                     | ("#9999", "#9998")
  stressed  | "`#9998` probably depends on the fix in #9999" | ("#9998", "#9999")
  heading   | "#9998 is blocked by these:\n  - #9999"        | ("#9998", "#9999")
  denied    | "#9998 no longer blocks it"                    | none
  duplicate | "#9998 was closed as a duplicate of #9999"     | none
}

test "an issue with a phrase of its own keeps that, and doesn't share another" (
  sentence: Sentence,
  before: (Description, Joiner),
  own: Own,
  source: Source,
) {
  (text, named) = sentence.write()
  tracker = tracker_saying("{text}{before.0.words}{before.1.words}{own.words}", source)
  var meant = named.map(id => link_to(id, sentence.wording))
  if own.link is some((waiter, blocker)) { meant.push(Link { waiter, blocker, read_from: "#1" }) }

  expect tracker.links == meant
  expect tracker.issues["#1"].state == State.open
}

test "a denial doesn't reach an issue that could only share it by this rule" (
  form: Form,
  wording: samples.Wording,
  source: Source,
) {
  rest = each("; #3", " plus #3", " as well as #3", " Parser, #3 Lexer", " in the parser and #3")
  (denial, _) = Sentence { form, wording, more: [] }.write(adverb: "no longer ")
  expect tracker_saying("It {wording.words} #2 and #3\n{denial}{rest}", source).links
    == [link_to("#3", wording)]
}
