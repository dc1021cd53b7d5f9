// Code, quotations, hints and struck text are skipped, and the words around them are read.
import ../rules/tracker { Id, Link, State }
import ./exports { Exported }
import ./paste
import ./samples { links_of, state_of }

// Each of these would be read if it weren't skipped.
table Bait  | text: Str {
  blocker   | "Blocked by #99"
  duplicate | "Duplicate of #99"
  state     | "State: closed"
  vote      | "@zed: +1"
  listed    | "Supporters: zed"
}

// "BAIT" is what's to be skipped, and "WORDS" is what's to be read.
table Wrapping | lines: Str {
  backticks    | "```\nBAIT\n```\nWORDS"
  tildes       | "WORDS\n~~~ text\nBAIT\n~~~"
  nested       | "````md\n```\nBAIT\n```\n````\nWORDS"
  mixed        | "~~~\n```\nBAIT\n~~~\nWORDS"
  pasted       | "```\ncy commented on May 1\nBAIT\n```\nWORDS"
  quoted       | "> BAIT\nWORDS"
  hint_before  | "<!-- BAIT --> WORDS"
  hint_after   | "WORDS <!-- BAIT -->"
  hints_around | "<!-- é --> WORDS <!--BAIT--> "
  hint_above   | "<!--\nBAIT\n--> WORDS"
  hint_below   | "WORDS <!-- like this:\nBAIT\n-->"
  struck       | "~~BAIT~~\nWORDS"
  struck_after | "WORDS ~~BAIT~~"
}

table Opener | line: Str {
  backticks  | "```"
  tildes     | "~~~"
  hint       | "<!--"
}

table Start | lines: Str {
  comment   | "bo commented on May 4"
  issue     | "#NUMBER Crash\nOpen"
  ruled     | "---\nCrash #NUMBER\nOpened by @ana"
}

data Post { start: Start, parts: List<(Wrapping, Bait)> }

test "the words of each post are read, and nothing that's skipped, even if one leaves a block open" (
  posts: List<Post>,
  left_open: (u8, Opener)?,
) {
  var text = "#1 Crash", meant = List<(Id, Id)>(), current: Id = "#1"
  for at, post in posts {
    if post.start != :comment { current = "#{at + 2}" }
    text.add("\n{post.start.lines.replace("#NUMBER", current)}")
    for (wrapping, bait) in post.parts {
      // Once a fence is left open, no text shows whether a comment heading is inside a block.
      if wrapping == :pasted and left_open is some((_, :backticks | :tildes)) { continue }

      blocker = "#{meant.size + 1000}"
      text.add("\n{wrapping.lines.replace("BAIT", bait.text).replace("WORDS", "Needs {blocker}")}")
      meant.push((current, blocker))
    }

    if left_open is some((pick, opener)) and Int(pick) % posts.size == at {
      text.add("\n{opener.line}\nboom")
    }
  }

  entries = paste.read(text, "").entries
  expect entries.flat_map(entry => entry.links).map(link => (link.waiter, link.blocker)) == meant
  expect entries.size == 1 + posts.count(post => post.start != :comment)
  expect entries.all(
    entry => entry.issue.state == State.open and not entry.issue.supporters.has("zed")
  )
}

test "code, quotations and template hints are skipped, unless they never end" {
  expect links_of("```\nblocked by #2\n```\n> blocked by #3\n<!-- e.g.\nFixes #4 -->\nNeeds #5")
    == ["#1 after #5"]
  expect links_of("```\nblocked by #2") == ["#1 after #2"]
}

test "a hint in a line hides itself, and nothing else" {
  text = each(
    "<!-- List the blockers --> Blocked by #2",
    "<!-- List\nthe blockers --> Blocked by #2",
    "Blocked by #2 <!-- or: Duplicate of #4 -->",
    "Blocked by: <!-- such as #4 -->\n- #2",
  )
  expect links_of(text) == ["#1 after #2"] and state_of(text) == :open
}

test "a struck-out item doesn't end its list, and a hint that's only spoken of hides nothing" {
  text = each(
    "Blocked by:\n- ~~#3~~\n~~- #4~~\n- #2",
    "Type `<!--`\nNeeds #2\nand then `-->`",
    "Type <!--\n\nNeeds #2\nand then -->",
    "~~~~~~\nNeeds #2\n~~~~~~",
  )
  expect links_of(text) == ["#1 after #2"]
}

test "a state that's struck out doesn't count" {
  expect state_of(each("~~Closed~~\nStill broken", "Open\n~~Status: done~~")) == :open
}

test "a code block may be fenced by tildes, or by more backticks than it quotes" {
  expect state_of(each("~~~\nDuplicate of #3\n~~~", "````\n```\nDuplicate of #3\n```\n````"))
    == :open
}

test "a block that one post in gh's JSON leaves open hides nothing in the next" {
  opener = each("```", "  ```js", "```\nboom```", "```\nlog\n```\n```", "<!--", "<!--\n```")
  comments: List<exports.Post> = [
    exports.Post { author: "bo", body: "+1, but it needs #3" },
    exports.Post { body: "```\nNeeds #8\n```\n<!--\nNeeds #9\n-->\nNeeds #4" },
  ]

  entry = paste.read(Exported { body: "Log:\n{opener}\nNeeds #2", comments }.json(), "").entries[0]
  expect entry.links.map(link => link.blocker) == ["#2", "#3", "#4"]
  expect entry.issue.supporters == ["bo"]
  expect paste.read_again("#1", entry.issue.text, "").entries == [entry]
}

test "a block that's left open in plain text hides no later comment or issue" {
  opener = each("```", "<!--")
  later = "Needs #3\n```\nlog\n```\n<!-- hint -->"
  expect paste.read("#1 Crash\n{opener}\nboom\nbo commented on May 4\n{later}", "").entries[0].links
    == [Link { waiter: "#1", blocker: "#3", read_from: "#1" }]
  expect paste.read("#1 Crash\n{opener}\nboom\n\n#2 Sync\nOpen\n{later}", "").entries
      .map(entry => entry.id)
    == ["#1", "#2"]
}
