// A guess at a blocker counts, and only a plain denial takes anything back.
import ../rules/tracker { State }
import ./samples {
  Source, Wording, link_to, links_of, phrases_of, state_of, state_saying, tracker_saying,
}
import ./trio { in_crash, offered }

table Denial | words: Str {
  not_       | "not"
  no_longer  | "no longer"
  contracted | "isn’t"
}

// Each of these says that the link holds today.
table Hope   | before: Str {
  once       | "I'll start once this "
  when       | "@bo: Ping me when it "
  until      | "Hold off until this "
  as_soon_as | "As soon as it "
  after      | "Let's talk after this "
  unless     | "Don't merge unless it "
  wish       | "I wish this "
  hope       | "Hopefully it "
  unsure     | "I'm not sure that this "
}

test "a hope that a link will go leaves it there" (
  wording: Wording,
  hope: Hope,
  denial: Denial,
  source: Source,
) {
  said = "It {wording.words} #2\n{hope.before}{denial.words} {wording.words} #2"
  expect tracker_saying(said, source).links == [link_to("#2", wording)]
}

test "being unable to wait neither makes a link nor takes one back" (
  is_blocked: Bool,
  source: Source,
) {
  cheer = each("Can't", "I can’t", "@bo: we really cannot", "cant", "I just can not")
  said = "{if is_blocked { "Blocked by" } else { "See" }} #2\n{cheer} wait for #2!"
  expect tracker_saying(said, source).links
    == if is_blocked { [link_to("#2", :blocked_by)] } else { [] }
}

// The ways to go on from the denied issues to one that isn't. Some say that it's linked.
table Turn  | before: Str       | after: Str         | is_stated: Bool {
  but       | " but "           | ""                 | true
  but_by    | ", but by "       | "."                | true
  but_still | ", but still on " | ""                 | true
  only      | ", only by "      | " now"             | true
  remains   | ", but "          | " remains"         | false
  comma     | ", "              | " is the last one" | false
  and_      | " and "           | " still stands"    | false
}

test "a denial takes back the issues that it names, and no other" (
  wording: Wording,
  denial: Denial,
  more: u8,
  turn: Turn,
  was_linked: Bool,
  source: Source,
) {
  denied = List.filled_by(Int(more) % 3 + 1, at => "#{at + 2}").join(" or ")
  earlier = "It {wording.words} {denied}{if was_linked { " and #9" } else { "" }}"
  said = "{earlier}\nIt {denial.words} {wording.words} {denied}{turn.before}#9{turn.after}"
  expect tracker_saying(said, source).links
    == if was_linked or turn.is_stated { [link_to("#9", wording)] } else { [] }
}

// `objects` is false where the "not" is about something else.
table Lead | words: Str                               | objects: Bool {
  plea     | "Please don't close this as"             | true
  advice   | "@bo: It should not be marked as"        | true
  hedged   | "This is not quite"                      | true
  strict   | "It isn't strictly"                      | true
  unsure   | "Not sure this is"                       | true
  contrast | "I can't reproduce it but it's"          | false
  reason   | "Not worth keeping so I'm closing it as" | false
  comma    | "Not a new bug, just"                    | false
  pause    | "Won't fix here: it's"                   | false
}

test "an issue with no state is folded by a sentence with \"not\" in it, unless that objects" (
  lead: Lead,
  source: Source,
) {
  said = "{lead.words} a {each("duplicate", "dupe")} of #2"
  expect state_saying(said, source) == if lead.objects { State.open } else { :duplicate("#2") }
}

test "a question makes a guess of a phrase past a comma, but not past a semicolon" {
  expect offered(in_crash("Fixes #2; is that right?")) == "#1 (2), #3 (1)"
  expect offered(in_crash("Fixes #2, is that right?")) == "#1 (1), #2 (1), #3 (1)"
}

test "denials and guesses are told apart from statements" {
  expect phrases_of("This isn’t a duplicate of #2") == "this duplicate_of #2 (denied)"
  expect phrases_of("I don't think this is a duplicate of #2") == "this duplicate_of #2 (denied)"
  expect phrases_of("No longer blocked by #2") == "this blocked_by #2 (denied)"
  expect phrases_of("Is this a duplicate of #2?") == "this duplicate_of #2 (doubted)"
  expect phrases_of("Possible dupe of #2") == "this duplicate_of #2 (doubted)"
  expect phrases_of("We can't ship because it depends on #2") == "this blocked_by #2"
  expect phrases_of("Not started, blocked by #2. Any takers?") == "this blocked_by #2"
}

test "a later line can take a link back, and a guess at a blocker counts" {
  expect links_of("Blocked by #2 and #3\n@ana: no longer blocked by #2") == ["#1 after #3"]
  expect links_of("Maybe blocked by #2\nWas this fixed by #3?\nBlocked by #1") == ["#1 after #2"]
}

test "only a plain denial takes a blocker back" {
  for later in [
    "Is this no longer blocked by #2?",
    "Soon this will no longer be blocked by #2",
    "Ready? No - blocked by #2",
    "Can't: blocked by #2",
    "@john-t: blocked by #2",
  ] {
    expect links_of("Blocked by #2\n{later}") == ["#1 after #2"]
  }
}

test "looking forward to a blocker's end doesn't take it back" {
  later = each(
    "@bo: Can't wait for #2!",
    "@bo: I'll start once this is no longer blocked by #2",
    "@bo: I wish this wasn't blocked by #2",
  )
  expect links_of("Blocked by #2\n{later}") == ["#1 after #2"]
}

test "a denial stops short of the issue that still blocks" {
  text = each(
    "No longer blocked by #2, but by #3",
    "Blocked by #2 and #3\nNo longer blocked by #2, #3 is the last one",
    "Blocked by #2 and #3\nNo longer blocked by:\n- #2, but #3 remains",
  )
  expect links_of(text) == ["#1 after #3"]
}

test "an objection to being called a duplicate doesn't fold an open issue" {
  text = each(
    "Please don't close this as a duplicate of #2",
    "This is not quite a duplicate of #2",
    "Not sure this is a duplicate of #2",
  )
  expect state_of(text) == :open
}
