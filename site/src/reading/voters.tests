// Draws threads in which people vote among other talk, and expects just the voters to be counted.
import ../rules/drawn { Name }
import ../rules/tracker { Person }
import ./thread
import ./trio { in_crash, offered }

// None of these is a vote, or begins another comment.
table Talk | line: Str {
  prose    | "It crashes on save."
  reply    | "@zed: thanks"
  pronoun  | "I commented on the old one"
  hearsay  | "Zed commented that it's slow."
  sentence | "Nobody commented yet."
  mention  | "cc @zed"
}

table Vote | line: Str {
  plain    | "+1"
  words    | "Same here, on Linux"
  from_me  | "+1 from me, cc @zed"
  plea     | "+1 from me, @zed please have a look"
  call     | "+1 @zed please have a look"
  edited   | "EDIT: +1"
  updated  | "Update: me too"
}

type Said = talk(Talk) | vote(Vote) | vote_for(Name) | vote_with(Name)

// A comment by nobody is one from a deleted account.
data Comment { author: Name?, lines: List<Said> }

test "the supporters are those who voted, or were voted for" (comments: List<Comment>) {
  var text = "#1 Crash", meant = Set<Person>()
  for comment in comments {
    author = comment.author.map(name => Text(name.name))
    text.add("\n{author else "ghost"} commented on May 4")
    for said in comment.lines {
      text.add(match said {
        :talk(talk) => "\n{talk.line}"
        :vote(vote) => "\n{vote.line}"
        :vote_for(other) => "\n+1 from @{other.name}, /cc @zed"
        :vote_with(other) => "\n+1 from me and @{other.name}"
      })

      if said is :vote_for(other) | :vote_with(other) { meant.add(other.name) }
      if said is :vote(_) | :vote_with(_) and author is some(voter) { meant.add(voter) }
    }
  }

  expect Set.of(thread.read("#1", text, "").supporters) == meant
}

table Listed | written: Str  | person: Str {
  plain      | "ana"         | "ana"
  handle     | "@Bo"         | "bo"
  full_name  | "Cy de Luca"  | "cy de luca"
  hyphenated | "Mary-Jo  Li" | "mary-jo li"
  remarked   | "Ana (again)" | "ana"
  described  | "@di at Acme" | "di"
}

test "a list with commas has one supporter for each of its parts" (
  first: Listed,
  others: List<Listed>,
  last: Listed,
) {
  names = [first] + others
  text = "Supporters: {names.map(name => name.written).join(", ")}{each(", ", ", and ", ", & ")}{last.written}"
  expect thread.read("#1", text, "").supporters
    == Set.of((names + [last]).map(name => Text(name.person))).keys()
}

test "a comment that votes for each platform counts its writer once" {
  export = `
    {"number": 1, "title": "Crash", "state": "OPEN", "author": {"login": "ana"},
     "comments": [{"author": {"login": "bo"}, "body": "Windows: +1\nLinux: +1\nmacOS: +1"}]}
    `
  expect offered(export) == "#1 (2)"

  said = each("bo commented on May 4\nWindows: +1\nLinux: +1", "di: +1", "Supporters: di")
  expect offered(in_crash(said)) == "#1 (2), #2 (1), #3 (1)"
}

test "words that name nobody add nobody" {
  expect offered(in_crash(each("Supporters: none yet", "Opened by mistake")))
    == "#1 (1), #2 (1), #3 (1)"
}
