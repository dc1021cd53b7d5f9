// A comment's line that looks like a heading stays in the comment, and changes no other issue.
import ../rules/tracker { Tracker }
import ./paste

table Byline | line: Str {
  dated      | "bo commented on May 4"
  recent     | "@bo commented 3 days ago · edited"
  from_json  | "bo commented:"
  deleted    | "ghost commented on May 4"
  handle     | "@bo:"
}

// Each of these could head an issue.
table Numbered | before: Str | after: Str {
  remark       | ""          | " would help here."
  frame        | ""          | "  0x7f in write ()"
  label        | ""          | ": same cause"
  prefixed     | "PR "       | " touches it"
  markdown     | "## "       | " again"
  indented     | "  "        | " too"
  wording      | ""          | " updates the dependencies"
}

// None of these is what stands under a title, though some look a little like it.
table Talk  | line: Str {
  blank     | ""
  prose     | "Open the file, and it crashes."
  vote      | "+1"
  event     | "ana closed this as completed"
  reopening | "ana reopened this"
  closing   | "Closing as stale"
  duplicate | "Duplicate of #2"
  quotation | "> Closed"
  byline    | "cy commented on May 5"
}

// The ways to start an issue after a comment.
table Start   | above: Str  | below: Str {
  rule        | "---\n"     | ""
  spaced_rule | "\n---\n\n" | ""
  open        | ""          | "\nOpen"
  closed      | "\n"        | "\n\nClosed"
  not_planned | ""          | "\nClosed as not planned"
  state       | ""          | "\nState: in review"
  author      | ""          | "\nOpened by @di"
  both        | ""          | "\nMerged · opened by @di"
}

type Number = Int where 0 <= it <= 3
type Said = numbered(Numbered, Number) | talk(Talk)
data Thread { start: Start, byline: Byline, lines: List<Said> }

fn write_comment(thread: Thread) -> Text {
  lines = thread.lines.map(said => match said {
    :numbered(form, number) => "\n{form.before}#{number}{form.after}"
    :talk(talk) => "\n{talk.line}"
  })

  "{thread.byline.line}{lines.join("")}".trim()
}

test "each comment stays whole in its own issue, and changes no other" (threads: List<Thread>) {
  var tracker = Tracker {}
  paste.read("#1 Parser\nOpened by @ed\n#2 Lexer\nSupporters: flo, gus", "").add_to(edit tracker)
  before = copy tracker.issues

  var text = ""
  for at, thread in threads {
    text.add("{thread.start.above}#{at + 10} Crash{thread.start.below}\n{write_comment(thread)}\n")
  }

  pasted = paste.read(text, "")
  pasted.add_to(edit tracker)

  expect pasted.kept_lines
    == threads.sum(thread => thread.lines.count(said => said is :numbered(_, _)))
  for id, issue in before { expect tracker.issues[id] == issue }
  expect tracker.issues.size == before.size + threads.size
  for at, thread in threads {
    expect tracker.issues["#{at + 10}"].text
      == "#{at + 10} Crash{thread.start.below}\n{write_comment(thread)}"
  }
}

table Title | text: Str {
  noun      | "Parser"
  should    | "should support tabs"
  still     | "still crashes"
  has       | "has no title"
  blocks    | "blocks aren't highlighted"
  needs     | "needs a changelog"
}

test "an issue that's set apart and has a state or an author is read, whatever its title" (
  issues: List<(Title, Start)>,
) {
  var text = "", meant = List<(Text, Text)>()
  for at, (title, start) in issues {
    below = if start.below.is_empty() { "\nOpen" } else { start.below }
    text.add("\n{start.above}#{at + 1} {title.text}{below}\nIt's slow.\n\n#99 is similar\n")
    meant.push(("#{at + 1}", title.text))
  }

  entries = paste.read(text, "").entries
  expect entries.map(entry => (entry.id, entry.issue.title)) == meant
  for entry in entries {
    expect paste.read_again(entry.id, entry.issue.text, "").entries == [entry]
  }
}

test "a line that's kept in a comment is read like any other" {
  pasted = paste.read(
    "#1 Crash\nbo commented on May 4\n#2 would help, but it depends on #3\nBlocked by these:\n#4 Sync",
    "",
  )
  expect pasted.entries.flat_map(entry => entry.links).map(link => "{link.waiter} {link.blocker}")
    == ["#1 #3", "#1 #4"]
}
