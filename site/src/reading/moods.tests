// Draws sentences that have a "not" in them, and expects only a plain denial to take anything back.
import ../rules/tracker { State }
import ./samples { Source, Wording, link_to, state_saying, tracker_saying }
import ./trio { in_crash, offered }

table Denial | words: Str {
  not_       | "not"
  no_longer  | "no longer"
  contracted | "isn’t"
}

// Each of these says that the link holds today.
table Hope   | before: Str {
  once       | "I'll start once this "
  when       | "@bo: Ping me when it "
  until      | "Hold off until this "
  as_soon_as | "As soon as it "
  after      | "Let's talk after this "
  unless     | "Don't merge unless it "
  wish       | "I wish this "
  hope       | "Hopefully it "
  unsure     | "I'm not sure that this "
}

test "a hope that a link will go leaves it there" (
  wording: Wording,
  hope: Hope,
  denial: Denial,
  source: Source,
) {
  said = "It {wording.words} #2\n{hope.before}{denial.words} {wording.words} #2"
  expect tracker_saying(said, source).links == [link_to("#2", wording)]
}

test "being unable to wait neither makes a link nor takes one back" (
  is_blocked: Bool,
  source: Source,
) {
  cheer = each("Can't", "I can’t", "@bo: we really cannot", "cant", "I just can not")
  said = "{if is_blocked { "Blocked by" } else { "See" }} #2\n{cheer} wait for #2!"
  expect tracker_saying(said, source).links
    == if is_blocked { [link_to("#2", :blocked_by)] } else { [] }
}

// The ways to go on from the denied issues to one that isn't. Some say that it's linked.
table Turn  | before: Str       | after: Str         | is_stated: Bool {
  but       | " but "           | ""                 | true
  but_by    | ", but by "       | "."                | true
  but_still | ", but still on " | ""                 | true
  only      | ", only by "      | " now"             | true
  remains   | ", but "          | " remains"         | false
  comma     | ", "              | " is the last one" | false
  and_      | " and "           | " still stands"    | false
}

test "a denial takes back the issues that it names, and no other" (
  wording: Wording,
  denial: Denial,
  more: u8,
  turn: Turn,
  was_linked: Bool,
  source: Source,
) {
  denied = List.filled_by(Int(more) % 3 + 1, at => "#{at + 2}").join(" or ")
  earlier = "It {wording.words} {denied}{if was_linked { " and #9" } else { "" }}"
  said = "{earlier}\nIt {denial.words} {wording.words} {denied}{turn.before}#9{turn.after}"
  expect tracker_saying(said, source).links
    == if was_linked or turn.is_stated { [link_to("#9", wording)] } else { [] }
}

// `objects` is false where the "not" is about something else.
table Lead | words: Str                               | objects: Bool {
  plea     | "Please don't close this as"             | true
  advice   | "@bo: It should not be marked as"        | true
  hedged   | "This is not quite"                      | true
  strict   | "It isn't strictly"                      | true
  unsure   | "Not sure this is"                       | true
  contrast | "I can't reproduce it but it's"          | false
  reason   | "Not worth keeping so I'm closing it as" | false
  comma    | "Not a new bug, just"                    | false
  pause    | "Won't fix here: it's"                   | false
}

test "an issue with no state is folded by a sentence with \"not\" in it, unless that objects" (
  lead: Lead,
  source: Source,
) {
  said = "{lead.words} a {each("duplicate", "dupe")} of #2"
  expect state_saying(said, source) == if lead.objects { State.open } else { :duplicate("#2") }
}

test "a question makes a guess of a phrase past a comma, but not past a semicolon" {
  expect offered(in_crash("Fixes #2; is that right?")) == "#1 (2), #3 (1)"
  expect offered(in_crash("Fixes #2, is that right?")) == "#1 (1), #2 (1), #3 (1)"
}
