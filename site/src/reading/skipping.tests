// Draws threads with code, hints and struck text among their words, and expects just the words to
// be read.
import ../rules/tracker { Id, State }
import ./paste

// Each of these would be read if it weren't skipped.
table Bait  | text: Str {
  blocker   | "Blocked by #99"
  duplicate | "Duplicate of #99"
  state     | "State: closed"
  vote      | "@zed: +1"
  listed    | "Supporters: zed"
}

// "BAIT" is what's to be skipped, and "WORDS" is what's to be read.
table Wrapping | lines: Str {
  backticks    | "```\nBAIT\n```\nWORDS"
  tildes       | "WORDS\n~~~ text\nBAIT\n~~~"
  nested       | "````md\n```\nBAIT\n```\n````\nWORDS"
  mixed        | "~~~\n```\nBAIT\n~~~\nWORDS"
  pasted       | "```\ncy commented on May 1\nBAIT\n```\nWORDS"
  quoted       | "> BAIT\nWORDS"
  hint_before  | "<!-- BAIT --> WORDS"
  hint_after   | "WORDS <!-- BAIT -->"
  hints_around | "<!-- é --> WORDS <!--BAIT--> "
  hint_above   | "<!--\nBAIT\n--> WORDS"
  hint_below   | "WORDS <!-- like this:\nBAIT\n-->"
  struck       | "~~BAIT~~\nWORDS"
  struck_after | "WORDS ~~BAIT~~"
}

table Opener | line: Str {
  backticks  | "```"
  tildes     | "~~~"
  hint       | "<!--"
}

table Start | lines: Str {
  comment   | "bo commented on May 4"
  issue     | "#NUMBER Crash\nOpen"
  ruled     | "---\nCrash #NUMBER\nOpened by @ana"
}

data Post { start: Start, parts: List<(Wrapping, Bait)> }

test "the words of each post are read, and nothing that's skipped, even if one leaves a block open" (
  posts: List<Post>,
  left_open: (u8, Opener)?,
) {
  var text = "#1 Crash", meant = List<(Id, Id)>(), current: Id = "#1"
  for at, post in posts {
    if post.start != :comment { current = "#{at + 2}" }
    text.add("\n{post.start.lines.replace("#NUMBER", current)}")
    for (wrapping, bait) in post.parts {
      // Once a fence is left open, no text shows whether a comment heading is inside a block.
      if wrapping == :pasted and left_open is some((_, :backticks | :tildes)) { continue }

      blocker = "#{meant.size + 1000}"
      text.add("\n{wrapping.lines.replace("BAIT", bait.text).replace("WORDS", "Needs {blocker}")}")
      meant.push((current, blocker))
    }

    if left_open is some((pick, opener)) and Int(pick) % posts.size == at {
      text.add("\n{opener.line}\nboom")
    }
  }

  entries = paste.read(text, "").entries
  expect entries.flat_map(entry => entry.links).map(link => (link.waiter, link.blocker)) == meant
  expect entries.size == 1 + posts.count(post => post.start != :comment)
  expect entries.all(
    entry => entry.issue.state == State.open and not entry.issue.supporters.has("zed")
  )
}
