// Draws what an issue means to say, writes that in the forms that README.md lists, and expects to
// read the same thing back. No form may leave an issue that waits on an open one in the ranking.
import ../rules/board { Board }
import ../rules/ranking
import ../rules/tracker { Id, Link, Tracker }
import ./paste
import ./samples { Source, Wording, link_to, tracker_saying }
import ./trio

type Mood = stated | guessed | denied

table Opening      | before: Str {
  bare             | ""
  pronoun          | "this "
  after_a_sentence | "Nothing blocks the release. It "
  after_a_clause   | "It needs thought, and "
}

table Ending | after: Str {
  colon      | ":"
  following  | " the following issues:"
  these      | " these:  "
  counted    | " two things:\n"
  fixes      | " the following fixes:"
  explained  | " these, which block the release:"
  bold       | " **the following:**"
  deduping   | " two changes that remove duplicates:"
  duplicated | " these, which are duplicates:"
}

table Bullet | marker: Str {
  dash       | "- "
  star       | "* "
  dot        | "1. "
  bracket    | "2) "
  box        | "- [ ] "
  described  | "- the parser, in "
  wrapped    | "- the parser, which is\n  tracked in "
}

table Joiner     | between: Str {
  comma          | ", "
  word           | " and "
  ampersand      | " & "
  bracketed      | " (the parser), and "
  described      | " - the parser, "
  loose          | " and the lexer in "
  before_a_break | " and\n   "
  after_a_break  | "\n   and "
}

table Aside         | after: Str {
  nothing           | ""
  mention           | " like #99"
  wording           | " for code blocks"
  continued         | "\n  which needs a rewrite"
  continued_mention | "\n  much like #99"
  paragraph         | "\n\n\tIt has two fixes"
  introduction      | ", which fixes the following:\n  a hang"
}

data Item { bullet: Bullet, joiners: List<Joiner>, aside: Aside }

// Returns the list, and the issues that it names, which are numbered from 2.
fn write_list(items: [Item]) -> (Text, List<Id>) {
  var text = "", named = List<Id>()
  for item in items {
    text.add("\n")
    for before in [item.bullet.marker] + item.joiners.map(joiner => joiner.between) {
      id = "#{named.size + 2}"
      text.add("{before}{id}")
      named.push(id)
    }

    text.add(item.aside.after)
  }

  (text, named)
}

test "a list gives a link for each issue that its items name, and no other" (
  opening: Opening,
  mood: Mood,
  wording: Wording,
  ending: Ending,
  items: List<Item>,
  source: Source,
) {
  (list, named) = write_list(items)
  (earlier, adverb) = match mood {
    :stated => ("", "")
    :guessed => ("", "probably ")
    :denied => (named.map(id => "{wording.words} {id}\n").join(""), "no longer ")
  }

  heading = "{opening.before}{adverb}{wording.words}{ending.after}"
  tracker = tracker_saying("{earlier}{heading}{list}\nRelated:\n- #98", source)
  counts = mood == :stated or (mood == :guessed and not wording.is_fix)
  expect tracker.links == if counts { named.map(id => link_to(id, wording)) } else { [] }
}

test "a list gives the same links however it's spaced and stressed" (
  has_heading: Bool,
  items: List<Item>,
  source: Source,
) {
  (space, stress) = (each(" ", "   ", "\t", " \t"), each("", "**", "_", "`"))
  (list, named) =
    write_list(items.map(item => if has_heading { item } else { Item { ..item, bullet: :box } }))
  var said = list.replace("[ ] ", "[ ]{space}{stress}")
  for marker in ["-", "*", "1.", "2)"] { said = said.replace("\n{marker} ", "\n{marker}{space}") }

  expect tracker_saying("{if has_heading { "Blocked by:" } else { "Parts" }}{said}", source).links
    == named.map(id => link_to(id, :blocked_by))
}

test "an issue isn't offered while any one of the blockers that it lists is open" (
  ending: Ending?,
  first: Item,
  others: List<Item>,
  source: Source,
  pick: u8,
) {
  // Unticked boxes need no heading.
  heading = ending.map(it => "Blocked by{it.after}") else "Parts"
  items = ([first] + others).map(item => if ending is none {
    Item { ..item, bullet: :box }
  } else {
    item
  })

  (list, named) = write_list(items)
  open = named[Int(pick) % named.size]

  var tracker = tracker_saying("{heading}{list}", source)
  for id in named {
    paste.read("{id} Task\n{if id == open { "Open" } else { "Closed" }}", "").add_to(edit tracker)
  }

  expect ranking.rank(Board(tracker)).map(task => task.id) == [open]
}

table Noun     | word: Str {
  issue        | "issue"
  bug          | "bug"
  ticket       | "ticket"
  pr           | "PR"
  pull_request | "pull request"
  one          | "one"
}

table Adjective | word: Str {
  upstream      | "upstream"
  hyphenated    | "off-by-one"
  possessive    | "team's"
  accented      | "naïve"
  wording       | "blocking"
}

table Gap | text: Str {
  space   | " "
  colon   | ": "
  bold    | "**: "
}

table Spelling | before: Str {
  number       | "#"
  project      | "ink/well#"
  address      | "https://github.com/ink/well/issues/"
}

type Pointer = plain | colon | described(List<Adjective>, Noun, Gap)

// Returns what's written before an issue's name. At most three words follow "this".
fn write_pointer(pointer: Pointer) -> Text {
  match pointer {
    :plain => ""
    :colon => "this: "
    :described(adjectives, noun, gap) => {
      room = if noun == :pull_request { 1 } else { 2 }
      words = adjectives[..min(adjectives.size, room)].map(adjective => "{adjective.word} ")
      "this {words.join("")}{noun.word}{gap.text}"
    }
  }
}

fn id_of(spelling: Spelling, number: Int) -> Id {
  if spelling == :number { "#{number}" } else { "ink/well#{number}" }
}

test "a phrase gives a link for each issue that it points at, however it does so" (
  opening: Opening,
  wording: Wording,
  names: List<(Pointer, Spelling)>,
  source: Source,
) {
  var written = List<Text>(), meant = List<Link>()
  for at, (pointer, spelling) in names {
    written.push("{write_pointer(pointer)}{spelling.before}{at + 2}")
    meant.push(link_to(id_of(spelling, at + 2), wording))
  }

  said = "{opening.before}{wording.words} {written.join(" and ")}. See this issue: #99"
  expect tracker_saying(said, source).links == meant
}

test "a duplicate's people reach its original, however it's pointed at" (
  pointer: Pointer,
  spelling: Spelling,
  source: Source,
) {
  said = "Supporters: ana\nDuplicate of {write_pointer(pointer)}{spelling.before}2"
  board = Board(tracker_saying(said, source))
  expect board.supporters.has(id_of(spelling, 2), "ana")
}

// These stand for the issues that come after the colon.
table Subject | words: Str {
  these       | "These"
  following   | "The following"
  issues      | "Other issues"
  prs         | "PRs"
  pulls       | "### Open pull requests"
  bugs        | "It's slow. Bugs"
  tickets     | "@bo: Tickets"
  tasks       | "- Sub-tasks"
  things      | "It needs thought, and two things"
  these_that  | "These that"
  bugs_which  | "**Bugs** which"
  issue_that  | "An issue that"
  pr_that     | "I opened a PR that"
  pull_which  | "There's a pull request, which"
  bug_that    | "A bug that"
  ticket_that | "The ticket that"
  task_which  | "One task which"
  thing_that  | "The only thing that"
}

// `is_waiting` says that the verb's subject is the one that waits.
table Verb   | helper: Str | words: Str   | is_waiting: Bool | is_fix: Bool {
  blocked_by | ""          | "blocked by" | true             | false
  waiting_on | "are "      | "waiting on" | true             | false
  depend_on  | "also "     | "depend on"  | true             | false
  needs      | ""          | "needs"      | true             | false
  block      | ""          | "block"      | false            | false
  blocking   | "were "     | "blocking"   | false            | false
  needed_for | "are all "  | "needed for" | false            | false
  fixed_by   | "are "      | "fixed by"   | true             | true
  closed_by  | "get "      | "closed by"  | true             | true
  fixes      | ""          | "fixes"      | false            | true
  fix        | ""          | "fix"        | false            | true
  close      | "should "   | "close"      | false            | true
  resolve    | "do "       | "resolve"    | false            | true
}

table Adverb | words: Str   | mood: Mood {
  nothing    | ""           | :stated
  still      | "still "     | :stated
  probably   | "probably "  | :guessed
  maybe      | "maybe "     | :guessed
  no_longer  | "no longer " | :denied
  contracted | "aren't "    | :denied
}

// The issues that follow a colon are on its line, or in a list below.
type Naming = inline(more: u8) | listed(first: Item, others: List<Item>)

// Returns what follows the colon, and the issues that it names, which are numbered from 2.
fn write_naming(naming: Naming) -> (Text, List<Id>) {
  match naming {
    :inline(more) => {
      named = List.filled_by(Int(more) % 4 + 1, at => "#{at + 2}")
      (" {named.join(", ")}", named)
    }
    :listed(first, others) => write_list([first] + others)
  }
}

fn write_this(words: (List<Adjective>, Noun)?) -> Text {
  (adjectives, noun) = words else return "this:"
  write_pointer(:described(adjectives, noun, :colon)).trim()
}

test "issues that are a phrase's subject are linked as if they'd been written before it" (
  subject: Subject,
  adverb: Adverb,
  verb: Verb,
  this: (List<Adjective>, Noun)?,
  naming: Naming,
  source: Source,
) {
  (names, named) = write_naming(naming)
  meant = named.map(id => {
    (waiter, blocker) = if verb.is_waiting { (id, "#1") } else { ("#1", id) }
    Link { waiter, blocker, is_fix: verb.is_fix, read_from: "#1" }
  })

  // A denial needs links to take back.
  stated = meant.map(link => {
    "So {link.waiter} is {if link.is_fix { "fixed" } else { "blocked" }} by {link.blocker}\n"
  })

  earlier = if adverb.mood == :denied { stated.join("") } else { "" }
  words = "{verb.helper}{adverb.words}{verb.words}"
  said = "{earlier}{subject.words} {words} {write_this(this)}{names}\nRelated:\n- #98"
  counts = adverb.mood == :stated or (adverb.mood == :guessed and not verb.is_fix)
  expect tracker_saying(said, source).links == if counts { meant } else { [] }
}

// Adds the named issues as open ones, and returns what's then offered.
fn offered(take tracker: Tracker, named: [Id]) -> List<Id> {
  for id in named { paste.read("{id} Task", "").add_to(edit tracker) }
  ranking.rank(Board(tracker)).map(task => task.id)
}

test "whichever side of a phrase this issue is on, the blocker is offered and not the blocked" (
  subject: Subject?,
  verb: Verb,
  this: (List<Adjective>, Noun)?,
  naming: Naming,
  source: Source,
) {
  // These don't go with "This issue".
  if subject is none and verb is :blocking | :fix | :close | :resolve { return }

  (names, named) = write_naming(naming)
  said = "{subject?.words else "This issue"} {verb.helper}{verb.words} {write_this(this)}{names}"
  is_crash_waiting = if subject is none { verb.is_waiting } else { not verb.is_waiting }
  expect offered(tracker_saying(said, source), named)
    == if is_crash_waiting { named } else { ["#1"] }
}

table Kind | word: Str {
  issues   | "issues"
  prs      | "PRs"
  pulls    | "Pull Requests"
  bugs     | "bugs"
  tickets  | "tickets"
  tasks    | "tasks"
  things   | "things"
  issue    | "issue"
  pr       | "PR"
  pull     | "pull request"
  bug      | "Bug"
  ticket   | "ticket"
  task     | "task"
}

// The ways to write a label at the start of a line. One without a colon can only head a list.
table Label | before: Str | after: Str {
  plain     | ""          | ":"
  bold      | "**"        | ":**"
  italic    | "_"         | "_:"
  bullet    | "- "        | ":"
  numbered  | "1. "       | ":"
  spoken    | "@jo-ann: " | ":"
  heading   | "### "      | ""
  pictured  | "## 🚧 "    | "\n"
  section   | "## 2) "    | ""
}

// Returns a label with its issues, and those issues.
fn write_labeled(words: Str, label: Label, naming: Naming) -> (Text, List<Id>) {
  (names, named) = write_naming(naming)
  after = if naming is :inline(_) and not label.after.has(':') { ":" } else { label.after }
  ("{label.before}{words}{after}{names}", named)
}

test "\"Blocking issues\" are offered in place of this one, but what it's \"Blocking\" isn't" (
  kind: Kind?,
  label: Label,
  naming: Naming,
  source: Source,
) {
  words = kind.map(it => "Blocking {it.word}") else "Blocking"
  (said, named) = write_labeled(words, label, naming)
  tracker = tracker_saying("{said}\nRelated:\n- #98", source)
  wording = if kind is none { Wording.blocks } else { :blocked_by }
  expect tracker.links == named.map(id => link_to(id, wording))
  expect offered(tracker, named) == if kind is none { ["#1"] } else { named }
}

table Listing | words: Str {
  bare        | "Duplicates"
  known       | "Known duplicates"
  possible    | "Possible duplicates"
  found       | "It needs triage. I found these duplicates"
  closed      | "Closed as duplicates"
}

// What's said of the last issue that's listed.
table Remark | words: Str {
  nothing    | ""
  closed     | " (closed as a duplicate)"
  of_crash   | " (duplicate of #1)"
  of_another | " (a dupe of #97)"
}

table Standing | state: Str | said: Str {
  open         | ""         | "Blocked by #50"
  finished     | "CLOSED"   | "Blocks #50"
  folded       | "CLOSED"   | "Duplicate of #50"
  suspected    | "CLOSED"   | "Possible duplicate of #50"
}

test "listing an issue's duplicates changes no state, link or supporter" (
  standing: Standing,
  listing: Listing,
  label: Label,
  naming: Naming,
  remark: Remark,
  source: Source,
) {
  (list, named) = write_labeled(listing.words, label, naming)

  // README.md gives this limit, and the next test has it.
  if listing == :bare and naming is :inline(_) and named.size == 1 and remark == :nothing { return }

  said = "Supporters: ana\n{standing.said}"
  without = tracker_saying(said, source, state: standing.state)
  tracker = tracker_saying("{said}\n{list}{remark.words}", source, state: standing.state)
  expect tracker.issues.map((id, issue) => (id, issue.state, issue.supporters))
    == without.issues.map((id, issue) => (id, issue.state, issue.supporters))
  expect tracker.links == without.links
}

test "a line that's only \"Duplicates: #2\" moves an issue's people just when it's closed" (
  label: Label,
  is_closed: Bool,
  source: Source,
) {
  (line, _) = write_labeled("Duplicates", label, :inline(0))
  state = if is_closed { "CLOSED" } else { "" }
  board = Board(tracker_saying("Supporters: ana\n{line}", source, state: state))
  expect board.supporters.has(if is_closed { "#2" } else { "#1" }, "ana")
}

// `wording` is what the field means, and is none if its issues are only mentioned.
table Field | label: Str               | wording: Wording? {
  blockers  | "Blocked by"             | :blocked_by
  blocking  | "Blocking issues"        | :blocked_by
  blocks    | "Blocks"                 | :blocks
  waiters   | "Issues blocked by this" | :blocks
  fix       | "A PR that fixes this"   | :fixed_by
  fixed     | "Bugs fixed by this PR"  | :fixes
  copies    | "Duplicates"             | none
}

type Filling = blank | on_its_line | nested | beside

test "each field of a form gives its own links, whatever fields are next to it" (
  fields: List<(Field, Filling)>,
  has_bullets: Bool,
  source: Source,
) {
  var said = "", meant = List<Link>()
  for at, (field, filling) in fields {
    (first, second) = ("#{2 * at + 2}", "#{2 * at + 3}")
    said.add("{if has_bullets { "- " } else { "" }}{field.label}:")
    said.add(match filling {
      :blank => "\n"
      :on_its_line => " {first}, {second}\n"
      :nested => "\n  - {first}\n  - {second}\n"
      :beside => "\n- {first}\n- {second}\n"
    })

    if filling != :blank and field.wording is some(wording) {
      meant.extend([link_to(first, wording), link_to(second, wording)])
    }
  }

  expect tracker_saying(said, source).links == meant
}

test "\"this ticket\" points at a blocker, and \"this task\" is this issue after \"Issues\"" {
  expect trio.offered(trio.in_crash("Blocked by this ticket: #2")) == "#2 (2), #3 (1)"
  expect trio.offered(trio.in_crash("Issues blocked by this task: #2")) == "#1 (2), #3 (1)"
}
