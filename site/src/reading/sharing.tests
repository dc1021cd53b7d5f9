// A sentence's later issues share its phrase, until one doesn't.
import test_tabs
import ../rules/tracker { Id, Link, State }
import ../views/steps { open_with, ranking_on }
import ./samples { Source, link_to, links_of, phrases_of, tracker_saying }
import ./trio { in_crash }

// What's said of an issue before the next one's joiner.
table Description | words: Str {
  nothing         | ""
  title           | " Parser"
  place           | " in the parser"
  bracketed       | " (the parser)"
  dashed          | " - the parser"
  commas          | " Lexer, parser and printer"
  long            | " Make the parser accept a tab or a space, or any other blank, behind each of the bullets in v2.1"
  wording         | " Code blocks"
  verb            | " Needs more tests"
  pronoun         | " since it's like this one"
}

table Joiner | words: Str {
  comma      | ", "
  semicolon  | "; "
  word       | " and "
  both       | ", and "
  plus       | " plus "
  as_well    | " as well as "
  stressed   | "; **"
}

// None of these hands a phrase on to the issue after it.
table Break | words: Str {
  see_also  | ", see also "
  see       | "; see "
  similar   | ", and similar to "
  unlike    | ", not "
  sentence  | ". And "
  exclaimed | "! Plus "
  as_well   | " as well, same as "
  line      | "\nAnd "
}

type Form = sentence | item | pointing

data Sentence { form: Form, wording: samples.Wording, more: List<(Description, Joiner)> }

// Returns its text, and the issues that it names, which are numbered from 2.
fn Sentence.write(self, adverb: Str = "") -> (Text, List<Id>) {
  var named: List<Id> = ["#2"]
  var text = match @form {
    :sentence => "It {adverb}{@wording.words} #2"
    :item => "It {adverb}{@wording.words}:\n- #2"
    :pointing => "It {adverb}{@wording.words} this issue: #2"
  }

  for at, (description, joiner) in @more {
    named.push("#{at + 3}")
    text.add("{description.words}{joiner.words}#{at + 3}")
  }

  (text, named)
}

test "each issue right after a joiner shares the phrase, until one doesn't" (
  sentence: Sentence,
  last: Description,
  end: (Break, Joiner)?,
  source: Source,
) {
  (text, named) = sentence.write()
  rest = end.map(((stop, joiner)) => "{stop.words}#9998{joiner.words}#9999") else ""
  expect tracker_saying("{text}{last.words}{rest}", source).links
    == named.map(id => link_to(id, sentence.wording))
}

// `link` is the waiter and the blocker that the phrase gives.
table Own   | words: Str                                     | link: (Str, Str)? {
  waits     | "#9998 depends on this"                        | ("#9998", "#1")
  blocks    | "#9998 still blocks #9999"                     | ("#9999", "#9998")
  stressed  | "`#9998` probably depends on the fix in #9999" | ("#9998", "#9999")
  heading   | "#9998 is blocked by these:\n  - #9999"        | ("#9998", "#9999")
  denied    | "#9998 no longer blocks it"                    | none
  duplicate | "#9998 was closed as a duplicate of #9999"     | none
}

test "an issue with a phrase of its own keeps that, and doesn't share another" (
  sentence: Sentence,
  before: (Description, Joiner),
  own: Own,
  source: Source,
) {
  (text, named) = sentence.write()
  tracker = tracker_saying("{text}{before.0.words}{before.1.words}{own.words}", source)
  var meant = named.map(id => link_to(id, sentence.wording))
  if own.link is some((waiter, blocker)) { meant.push(Link { waiter, blocker, read_from: "#1" }) }

  expect tracker.links == meant
  expect tracker.issues["#1"].state == State.open
}

test "a denial doesn't reach an issue that could only share it by this rule" (
  form: Form,
  wording: samples.Wording,
  source: Source,
) {
  rest = each("; #3", " plus #3", " as well as #3", " Parser, #3 Lexer", " in the parser and #3")
  (denial, _) = Sentence { form, wording, more: [] }.write(adverb: "no longer ")
  expect tracker_saying("It {wording.words} #2 and #3\n{denial}{rest}", source).links
    == [link_to("#3", wording)]
}

test "an issue shares a phrase unless it's plainly the subject of the next" {
  expect phrases_of("Blocked by #2; #3 and #4 depend on this")
    == "this blocked_by #2; #3 #4 blocked_by #1"
  expect phrases_of("Blocked by #2, #3 and #4 depend on this")
    == "this blocked_by #2; #3 #4 blocked_by #1"
  expect phrases_of("Blocked by #2 and #3, #4 fixed by #5")
    == "this blocked_by #2 #3; #4 fixed_by #5"
  expect phrases_of("Blocked by #2; #3 - duplicate of #4")
    == "this blocked_by #2; #3 duplicate_of #4"
  expect phrases_of("Blocked by #2; #3, which blocks #4") == "this blocked_by #2 #3; #3 blocks #4"
  expect phrases_of("Blocked by #2 Parser, #3 Dependencies").starts_with("this blocked_by #2 #3")
  for gap in [" | Blocks", " · Blocks", " - blocks", " Blocks:", ", blocks"] {
    expect phrases_of("Blocked by #2, #3{gap} #4") == "this blocked_by #2 #3; this blocks #4"
  }
}

test "an issue that a later phrase leads to doesn't share an earlier one" {
  expect phrases_of("Blocks #2 and is waiting on the lexer and #3")
    == "this blocks #2; this blocked_by #3"
  expect phrases_of("Fixes #2, which depends on this; #3") == "this fixes #2; #2 blocked_by #1"
}

test "sharing doesn't change a phrase's mood, and no duplicate is shared" {
  expect phrases_of("Fixes #2; #3?") == "this fixes #2 #3"
  expect phrases_of("Not blocked by #2, but by #3; #4")
    == "this blocked_by #2 (denied); this blocked_by #3 #4"
  expect phrases_of("Duplicate of #2; #3") == "this duplicate_of #2"
}

test "a list goes on past an issue that's only mentioned after a dash or in brackets" {
  expect phrases_of("Blocked by #2 - the parser and similar to #9, #3") == "this blocked_by #2 #3"
  expect phrases_of("Blocked by #2 (see #9), #3") == "this blocked_by #2 #3"
  expect phrases_of("Blocked by #2 - the parser plus #3 like #9, #4") == "this blocked_by #2 #3 #4"
}

test "a phrase is shared until an issue doesn't share it, and a denial isn't shared" {
  expect links_of("Blocked by #2, see also #3 and #4") == ["#1 after #2"]
  expect links_of("Blocked by #2 and #3\nNo longer blocked by #2; #3 is still open")
    == ["#1 after #3"]
  expect links_of("Blocked by #2{each(";", ",", " and")} #3 depends on this")
    == ["#1 after #2", "#3 after #1"]
}

test "an item's issues all stay in its list when they're the subject of a phrase together" {
  expect links_of("- [ ] #2 and #3 depend on #4")
    == ["#1 after #2", "#1 after #3", "#2 after #4", "#3 after #4"]
}

test "an issue waits on a second blocker, even once the first is finished" with test_tabs {
  tab = open_with(
    in_crash(
      each(
        "Blocked by #2; #3",
        "Blocked by #2 as well as #3",
        "Blocked by #2 Parser, #3 Lexer",
        "Blocked by #2 in the parser and #3 in the lexer",
      )
    )
  )
  expect ranking_on(tab) == ["#2: 2", "#3: 2"]
  tab.visit("/?issue=2")
  tab.click("Mark finished")
  expect ranking_on(tab) == ["#3: 2"]
}

test "an issue holds up both of the titled issues that it blocks" with test_tabs {
  expect ranking_on(open_with(in_crash("Blocks #2 Parser, #3 Lexer"))) == ["#1: 3"]
}

test "a second issue with a phrase of its own isn't a blocker" with test_tabs {
  expect ranking_on(open_with(in_crash("Blocked by #2; #3 depends on this"))) == ["#2: 3"]
}
