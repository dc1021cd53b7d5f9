// A comment's line that looks like a heading stays in the comment, and changes no other issue.
import test_tabs { css, open_tab }
import ../rules/tracker { Tracker }
import ../views/steps { open_with, ranking_on }
import ./paste

table Byline | line: Str {
  dated      | "bo commented on May 4"
  recent     | "@bo commented 3 days ago · edited"
  from_json  | "bo commented:"
  deleted    | "ghost commented on May 4"
  handle     | "@bo:"
}

// Each of these could head an issue.
table Numbered | before: Str | after: Str {
  remark       | ""          | " would help here."
  frame        | ""          | "  0x7f in write ()"
  label        | ""          | ": same cause"
  prefixed     | "PR "       | " touches it"
  markdown     | "## "       | " again"
  indented     | "  "        | " too"
  wording      | ""          | " updates the dependencies"
}

// None of these is what stands under a title, though some look a little like it.
table Talk  | line: Str {
  blank     | ""
  prose     | "Open the file, and it crashes."
  vote      | "+1"
  event     | "ana closed this as completed"
  reopening | "ana reopened this"
  closing   | "Closing as stale"
  duplicate | "Duplicate of #2"
  quotation | "> Closed"
  byline    | "cy commented on May 5"
}

// The ways to start an issue after a comment.
table Start   | above: Str  | below: Str {
  rule        | "---\n"     | ""
  spaced_rule | "\n---\n\n" | ""
  open        | ""          | "\nOpen"
  closed      | "\n"        | "\n\nClosed"
  not_planned | ""          | "\nClosed as not planned"
  state       | ""          | "\nState: in review"
  author      | ""          | "\nOpened by @di"
  both        | ""          | "\nMerged · opened by @di"
}

type Number = Int where 0 <= it <= 3
type Said = numbered(Numbered, Number) | talk(Talk)
data Thread { start: Start, byline: Byline, lines: List<Said> }

fn write_comment(thread: Thread) -> Text {
  lines = thread.lines.map(said => match said {
    :numbered(form, number) => "\n{form.before}#{number}{form.after}"
    :talk(talk) => "\n{talk.line}"
  })

  "{thread.byline.line}{lines.join("")}".trim()
}

test "each comment stays whole in its own issue, and changes no other" (threads: List<Thread>) {
  var tracker = Tracker {}
  paste.read("#1 Parser\nOpened by @ed\n#2 Lexer\nSupporters: flo, gus", "").add_to(edit tracker)
  before = copy tracker.issues

  var text = ""
  for at, thread in threads {
    text.add("{thread.start.above}#{at + 10} Crash{thread.start.below}\n{write_comment(thread)}\n")
  }

  pasted = paste.read(text, "")
  pasted.add_to(edit tracker)

  expect pasted.kept_lines
    == threads.sum(thread => thread.lines.count(said => said is :numbered(_, _)))
  for id, issue in before { expect tracker.issues[id] == issue }
  expect tracker.issues.size == before.size + threads.size
  for at, thread in threads {
    expect tracker.issues["#{at + 10}"].text
      == "#{at + 10} Crash{thread.start.below}\n{write_comment(thread)}"
  }
}

table Title | text: Str {
  noun      | "Parser"
  should    | "should support tabs"
  still     | "still crashes"
  has       | "has no title"
  blocks    | "blocks aren't highlighted"
  needs     | "needs a changelog"
}

test "an issue that's set apart and has a state or an author is read, whatever its title" (
  issues: List<(Title, Start)>,
) {
  var text = "", meant = List<(Text, Text)>()
  for at, (title, start) in issues {
    below = if start.below.is_empty() { "\nOpen" } else { start.below }
    text.add("\n{start.above}#{at + 1} {title.text}{below}\nIt's slow.\n\n#99 is similar\n")
    meant.push(("#{at + 1}", title.text))
  }

  entries = paste.read(text, "").entries
  expect entries.map(entry => (entry.id, entry.issue.title)) == meant
  for entry in entries {
    expect paste.read_again(entry.id, entry.issue.text, "").entries == [entry]
  }
}

test "a line that's kept in a comment is read like any other" {
  pasted = paste.read(
    "#1 Crash\nbo commented on May 4\n#2 would help, but it depends on #3\nBlocked by these:\n#4 Sync",
    "",
  )
  expect pasted.entries.flat_map(entry => entry.links).map(link => "{link.waiter} {link.blocker}")
    == ["#1 #3", "#1 #4"]
}

const numbered_comment = """
  #1 Crash
  Opened by @ana
  bo commented on May 4
  #2 would help here.
  cy commented on May 5
  Blocked by #3
  """

test "a comment that begins with a number leaves that issue alone" with test_tabs {
  tab = open_with("#2 Parser\nOpened by @bo\n+1 from @cy, @di\n#3 Lexer")
  tab.click("Paste issues")
  tab.type("Issue texts", numbered_comment)
  expect tab.texts(css(".entry b")) == ["#1 Crash"]
  expect tab.texts(css(".reading .alert")) == [
    "1 line that looks like a heading was kept as text in a comment. Put --- above one to start a new issue.",
  ]

  tab.click("Add 1 issue")
  expect ranking_on(tab) == ["#2: 3", "#3: 1"]
  expect tab.texts(css(".task .title")) == ["Parser", "Lexer"]
}

test "a rule above a kept line makes it an issue, as the preview says" with test_tabs {
  tab = open_tab("/")
  tab.paste(css("h1"), numbered_comment.replace("#2 would", "---\n#2 would"))
  expect tab.texts(css(".entry b")) == ["#1 Crash", "#2 would help here."]
  expect tab.count(css(".reading .alert")) == 0
}

const backtrace = """
  #1 Crash
  bo commented on May 4
  #0 0x7f in write ()
  #1 0x7a in save ()
  #2 0x7b in main ()
  Blocked by #4
  #4 Sync
  Opened by @di
  cy commented on May 5
  +1
  ---
  #5 Export
  """

test "a backtrace in a comment makes up no issues" with test_tabs {
  tab = open_tab("/")
  tab.click("Paste issues")
  tab.type("Issue texts", backtrace)
  expect tab.texts(css(".entry b")) == ["#1 Crash", "#4 Sync", "#5 Export"]
  expect tab.has_text(css(".reading .alert"), "3 lines that look like headings were kept as text")

  tab.click("Add 3 issues")
  expect ranking_on(tab) == ["#4: 2", "#5: 0"]
}
