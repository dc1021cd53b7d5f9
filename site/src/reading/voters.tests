// An issue's supporters are its author and those who vote, whatever talk is among them.
import ../rules/drawn { Name }
import ../rules/tracker { Person }
import ./exports { Exported, Post }
import ./paste
import ./thread
import ./trio { in_crash, offered }

// None of these is a vote, or begins another comment.
table Talk | line: Str {
  prose    | "It crashes on save."
  reply    | "@zed: thanks"
  pronoun  | "I commented on the old one"
  hearsay  | "Zed commented that it's slow."
  sentence | "Nobody commented yet."
  mention  | "cc @zed"
}

table Vote | line: Str {
  plain    | "+1"
  words    | "Same here, on Linux"
  from_me  | "+1 from me, cc @zed"
  plea     | "+1 from me, @zed please have a look"
  call     | "+1 @zed please have a look"
  edited   | "EDIT: +1"
  updated  | "Update: me too"
}

type Said = talk(Talk) | vote(Vote) | vote_for(Name) | vote_with(Name)

// A comment by nobody is one from a deleted account.
data Comment { author: Name?, lines: List<Said> }

test "the supporters are those who voted, or were voted for" (comments: List<Comment>) {
  var text = "#1 Crash", meant = Set<Person>()
  for comment in comments {
    author = comment.author.map(name => Text(name.name))
    text.add("\n{author else "ghost"} commented on May 4")
    for said in comment.lines {
      text.add(match said {
        :talk(talk) => "\n{talk.line}"
        :vote(vote) => "\n{vote.line}"
        :vote_for(other) => "\n+1 from @{other.name}, /cc @zed"
        :vote_with(other) => "\n+1 from me and @{other.name}"
      })

      if said is :vote_for(other) | :vote_with(other) { meant.add(other.name) }
      if said is :vote(_) | :vote_with(_) and author is some(voter) { meant.add(voter) }
    }
  }

  expect Set.of(thread.read("#1", text, "").supporters) == meant
}

table Listed | written: Str  | person: Str {
  plain      | "ana"         | "ana"
  handle     | "@Bo"         | "bo"
  full_name  | "Cy de Luca"  | "cy de luca"
  hyphenated | "Mary-Jo  Li" | "mary-jo li"
  remarked   | "Ana (again)" | "ana"
  described  | "@di at Acme" | "di"
}

test "a list with commas has one supporter for each of its parts" (
  first: Listed,
  others: List<Listed>,
  last: Listed,
) {
  names = [first] + others
  text = "Supporters: {names.map(name => name.written).join(", ")}{each(", ", ", and ", ", & ")}{last.written}"
  expect thread.read("#1", text, "").supporters
    == Set.of((names + [last]).map(name => Text(name.person))).keys()
}

test "a comment that votes for each platform counts its writer once" {
  comment = Post { author: "bo", body: "Windows: +1\nLinux: +1\nmacOS: +1" }
  expect offered(Exported { state: "OPEN", author: "ana", comments: [comment] }.json()) == "#1 (2)"

  said = each("bo commented on May 4\nWindows: +1\nLinux: +1", "di: +1", "Supporters: di")
  expect offered(in_crash(said)) == "#1 (2), #2 (1), #3 (1)"
}

test "words that name nobody add nobody" {
  expect offered(in_crash(each("Supporters: none yet", "Opened by mistake")))
    == "#1 (1), #2 (1), #3 (1)"
}

// What's voted for may be any word, even another person's name.
table Topic | word: Str {
  platform  | "Windows"
  accented  | "Téléphone"
  version   | "v2.1"
  bold      | "**Linux**"
  person    | "ann"
  edit      | "Edit"
}

table Ballot | words: Str {
  plain      | "+1"
  thumb      | "👍"
  me_too     | "me too"
  call       | "+1 @zed please have a look"
}

type Layout = dated | handle | json_comment | json_body
type Line = vote(Topic, Ballot) | talk(Talk)

test "a post counts its writer once if it has a vote, and nobody else, however many lines it has" (
  layout: Layout,
  writer: Name?,
  lines: List<Line>,
) {
  // Nothing shows where a comment under "@bo:" ends, so "@zed: thanks" is taken for the next one.
  said = lines.filter(line => layout != :handle or line != :talk(:reply))
  body = said
    .map(line => match line {
      :vote(topic, ballot) => "{topic.word}: {ballot.words}"
      :talk(talk) => Text(talk.line)
    })
    .join("\n")

  login = writer?.name else "ghost"
  text = match layout {
    :dated => "#1 Crash\n{login} commented on May 4\n{body}"
    :handle => "#1 Crash\n@{login}:\n{body}"
    :json_comment => Exported { comments: [Post { author: login, body }] }.json()
    :json_body => Exported { author: login, body }.json()
  }

  is_waiting = layout == :json_body or said.any(line => line is :vote(_, _))
  expect paste.read(text, "").entries[0].issue.supporters
    == if is_waiting and writer is not none { [Text(login)] } else { [] }
}

test "outside a post, a name before a vote is still a person" {
  above = each("", "@bo: thanks\n", "@bo:\nHello\n@cy: thanks\n", "bo commented\n---\n#1 Crash\n")
  expect thread.read("#1", "#1 Crash\n{above}di: +1", "").supporters == ["di"]
}

test "a list that says there's nobody has only the people that it names" {
  nobody =
    each("none", "None yet", "nobody so far", "no one", "no-one yet", "N/A", "not yet", "TBD")
  for (said, named) in [
    ("Supporters: {nobody}", ""),
    ("Supporters: {nobody}, sorry", ""),
    ("Supporters: _{nobody}_ (but ask around)", ""),
    ("Supporters: {nobody} but @bo", "bo"),
    ("Supporters: ana, {nobody}, bo", "ana bo"),
    ("Supporters: ana and {nobody} else", "ana"),
  ] {
    expect thread.read("#1", said, "").supporters.join(" ") == named
  }
}

test "how an issue was opened isn't who opened it, though it may stand under the title" {
  (verb, how) = (each("Opened", "Filed", "Created"), each("mistake", "accident.", "error", "email"))
  issue = paste.read("Crash #1\n{verb} by {how}\nClosed\nSorry", "").entries[0].issue
  expect issue.supporters.is_empty() and issue.details.author is none and issue.state == :finished
  expect thread.read("#1", "{verb} by @{how}", "").supporters.size == 1
}

test "a one-line comment ends a post under \"@di:\", but not one under \"di commented\"" {
  said = each("di commented on May 4\n@ed: thanks\n+1", "@di:\nHello\n+1")
  expect offered(in_crash(said)) == "#1 (2), #2 (1), #3 (1)"
  expect offered(in_crash("@di:\n@ed: thanks\n+1")) == "#1 (1), #2 (1), #3 (1)"
}

test "the author and those who agree are supporters, each once, and other speakers aren't" {
  text = "Open · opened by @Ana\n@bo: +1\n@cy: blocked by #2\ndi commented on May 3\nOh no.\nSame here\n@ANA: me too\nSupporters: bo, ed"
  expect thread.read("#1", text, "").supporters == ["ana", "bo", "di", "ed"]
}

test "a +1 counts even if its name has no @" {
  expect thread.read("#1", "ana: +1\nbo: Me too\nNote: same here", "").supporters == ["ana", "bo"]
}

test "a comment's +1 is its author's, whoever else it names" {
  comment = each(
    "@cy: thanks\n+1",
    "I commented on the old one\n+1",
    "Ana commented that it's slow.\nSame here",
    "+1 from me, cc @cy",
    "+1\nEdit: +1 again",
  )
  expect thread.read("#1", "bo commented on May 4\n{comment}", "").supporters == ["bo"]
}

test "a supporter with two names is one person" {
  expect thread.read("#1", "Supporters: Ana Lopez, Bo Chen", "").supporters
    == ["ana lopez", "bo chen"]
  expect thread.read("#1", "Supporters: none", "").supporters.is_empty()
}
