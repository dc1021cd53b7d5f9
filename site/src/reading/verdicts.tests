// An issue can be called a duplicate without "of" and a number, and that word has other uses too.
import test_tabs { css }
import ../views/steps { answer_on, open_with, ranking_on }
import ./samples { Source, state_of, state_saying }
import ./trio { board_of, in_blocker, in_exported_blocker, offered }

test "a closed issue that's called a duplicate is folded into the one that it says to see" {
  said = each("@cy: Duplicate, see #3", "@cy: This is an exact duplicate. See #3", "Dupe: #3")
  for text in [
    in_blocker("Closed\n{said}"),
    in_exported_blocker("CLOSED", "COMPLETED", said.replace("@cy: ", "")),
    in_exported_blocker("CLOSED", "NOT_PLANNED", said.replace("@cy: ", "")),
  ] {
    expect board_of(text).survivor("#2") == "#3" and offered(text) == "#3 (3)"
  }
}

test "a closed issue whose resolution is \"duplicate\" needs untangling" {
  text = in_blocker("Closed\nResolution: duplicate")
  expect board_of(text).status("#2") == :stray and offered(text) == "#3 (1)"
}

test "calling an issue a duplicate doesn't close it" {
  text =
    each(in_blocker("@cy: Duplicate, see #3"), in_exported_blocker("OPEN", "", "Duplicate, see #3"))
  expect offered(text) == "#2 (2), #3 (1)"
}

test "a closed issue that only has the word \"duplicate\" in it is finished" {
  text = in_blocker("Closed\n@cy: {each("Duplicate rows are gone now", "Not a duplicate, see #3")}")
  expect board_of(text).status("#2") == :finished and offered(text) == "#1 (1), #3 (1)"
}

table Lead   | words: Str {
  nothing    | ""
  spoken     | "@cy: "
  thanking   | "Thanks for the report! "
  after_talk | "Duplicate rows again. "
  this       | "This is a "
  contracted | "Sorry, it's a "
  report     | "I can't reproduce it, but this report was a "
  opinion    | "I think that this one looks like a "
  marking    | "Marking as "
  resolution | "Resolution: "
  bold       | "- **Close reason:** "
}

table Adjective | word: Str {
  nothing       | ""
  exact         | "exact "
  possible      | "possible "
  adverb        | "probably just another "
}

table Noun  | word: Str {
  duplicate | "duplicate"
  stressed  | "**Duplicate**"
  dupe      | "dupe"
  dup       | "dup"
}

table Sequel | words: Str                           | survivor: Str? {
  nothing    | ""                                   | none
  thanks     | ". Thanks anyway"                    | none
  apology    | ", sorry"                            | none
  question   | ". Can you follow the other one?"    | none
  older      | " of an older report"                | none
  field      | " | Priority: low"                   | none
  report     | " report, see #3"                    | "#3"
  reason     | " so I'm done here"                  | none
  number     | " (#3)"                              | none
  further    | ", and for the log see #3"           | none
  two        | ", see #3 and #4"                    | none
  comma      | ", see #3"                           | "#3"
  sentence   | ". See #3 for the rest. Is that OK?" | "#3"
  dash       | " - see issue #3"                    | "#3"
  bracket    | " (see #3)"                          | "#3"
  colon      | ": see ink/lib#3"                    | "ink/lib#3"
}

test "an issue that's called a duplicate is one just when it's closed, and is never finished" (
  adjective: Adjective,
  noun: Noun,
  source: Source,
) {
  for lead in Lead.all {
    for sequel in Sequel.all {
      said = "It crashes.\n{lead.words}{adjective.word}{noun.word}{sequel.words}"
      expect state_saying(said, source, state: "CLOSED")
        == :duplicate(sequel.survivor.map(id => Text(id)))
      expect state_saying(said, source, state: "OPEN") == :open
        and state_saying(said, source) == :open
    }
  }
}

// "NOUN" isn't said of this issue in any of these.
table Talk | line: Str {
  rows     | "NOUN rows are gone now, see #3"
  denied   | "This isn't an exact NOUN. See #3"
  doubted  | "I don't think that this is really an exact NOUN, see #3"
  asked    | "Is this an exact NOUN?"
  answered | "NOUN: no"
  key      | "This is a NOUN key, see #3"
  hyphen   | "This is a NOUN-detection bug"
  verb     | "The menu has cut, copy, NOUN."
  made     | "It creates an exact NOUN. See #3"
  row      | "The second row is an exact NOUN, so I took it out"
  other    | "#4 is an exact NOUN. See #3"
  listed   | "Related:\n- #4 (NOUN, see #3)"
}

test "the word's other uses leave a closed issue finished" (
  talk: Talk,
  noun: Noun,
  source: Source,
) {
  expect state_saying(talk.line.replace("NOUN", noun.word), source, state: "CLOSED") == :finished
}

test "\"Dupe:\" is read like \"Duplicate:\"" (source: Source) {
  (before, after) = (each("", "@cy: ", "- ", "Triage: "), each(" #3", " #3?", " no", ""))
  state = each("", "OPEN", "CLOSED")
  expect state_saying("It crashes.\n{before}Dupe:{after}", source, state: state)
    == state_saying("It crashes.\n{before}Duplicate:{after}", source, state: state)
}

test "a closed issue that's called a duplicate in passing needs untangling, even after \"if\"" {
  text = in_blocker("Closed\nApologies if this is a duplicate.")
  expect board_of(text).status("#2") == :stray and offered(text) == "#3 (1)"
}

test "a closed \"Duplicate ticket\" is folded like a plain duplicate" {
  text = in_blocker("Closed\nDuplicate ticket, see #3")
  expect board_of(text).survivor("#2") == "#3" and offered(text) == "#3 (3)"
}

test "an issue is finished if it only talks about duplicates, or ends in the word" {
  for text in [
    "Closed, fixed by #2",
    "Crashes.\nClosed",
    "Closed\nSaving makes a duplicate of each row",
    "Closed\nIt's not a duplicate",
    "Closed\nThere is a duplicate key",
    "Closed\nSee the duplicate #2",
    "Closed\nSorry if this is a duplicate, I did search",
    "Closed\nA duplicate of each row is saved",
    "Closed\n@dup: thanks",
    "Closed\n@ana: Closed duplicate #2 as well",
  ] {
    expect state_of(text) == :finished
  }
}

test "a closed \"Duplicate, see #3\" is folded, and its words are marked" with test_tabs {
  tab = open_with(in_blocker("Closed\n@cy: Duplicate, see #3"))
  expect ranking_on(tab) == ["#3: 3"]
  tab.visit("/?issue=2")
  expect answer_on(tab)
    == "This is a duplicate of #3, which has no open blocker, and can start today. Finishing it lets #1 start."
  expect tab.texts(css("mark[data-tone=unlinked]")) == ["Duplicate, see", "#3"]
}
