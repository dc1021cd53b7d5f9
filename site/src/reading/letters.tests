// Puts letters of several bytes everywhere in what people paste, since a place in a line that's a
// byte out would cut one in two, and stop the page.
import ./exports { Exported }
import ./highlights
import ./paste

// Some of these change their size with their case, and some are blank or join the one before.
const letters = ["É", "日", "🙂", "İ", "ẞ", "\u{301}", "\u{a0}", "\u{2028}", "\u{feff}", "·"]

// There's one for each kind of line that's read.
const samples = [
  "Assignee: bo",
  "- **Assignees:** @bo (Bo), cy",
  "Assigned to bo and cy",
  "Labels: bug, `docs`",
  "Type: pull request\nFix #2",
  "Open · opened by @ana",
  "ana opened this issue",
  "Supporters: ana, Bo Chen",
  "+1 from @di, cc @ed",
  "bo commented on May 4\nLinux: 👍 2",
  "@bo: Can't wait for #2!",
  "Status: done by Ana Lopez, but",
  "Closed by mistake. Sorry?",
  "mary-jo bot closed this",
  "`Closing as a dupe of #2`",
  "Duplicate, see PR #2",
  "Not blocked by #2, but by a/b#3",
  "Needs [it](https://github.com/a/b/issues/2).",
  "Blocked by:\n1) code blocks #2\n  and #3",
  "- [ ] **#2** (dupe of #3)",
  "Issues blocked by this: #2; #3",
  "~~a~~ <!-- b\nc --> d",
  "```js\na\n```",
  "## #2: Sync [closed]",
  "---\nSync #2\nOpen",
  `> From gh: {"labels": ["a"]}`,
]

// Does all that the page does with a text: reads it, shows it, and reads it again for an edit.
fn expect_to_be_read(said: Text) {
  for text in ["#1 Crash\n{said}", Exported { body: said }.json()] {
    entries = paste.read(text, "").entries
    expect entries.first()?.id == "#1"
    for entry in entries {
      shown = highlights.mark_up(entry.id, entry.issue.text, "")
      expect shown.map(line => line.pieces.map(piece => piece.text).join(""))
        == entry.issue.text.lines().map(line => Text(line))
      _ = paste.read_again(entry.id, paste.text_to_edit(entry.issue), "")
    }
  }
}

test "any letter can stand anywhere in any kind of line, whatever space ends it" {
  set_time_limit(120s)
  for sample in samples {
    chars = sample.chars.list().map(c => "{c}")
    for at in 0..=chars.size {
      (before, after) = (chars[..at].join(""), chars[at..].join(""))
      for ending in ["", " ", " \t "] {
        for letter in ["É", "🙂"] {
          expect_to_be_read("{before}{letter}{after}{ending}\nIt crashes.")
        }
      }
    }
  }
}

test "so can any letters in any jumble of those lines" (parts: List<(u8, u8, u8, u8)>) {
  var said = ""
  for (sample, from, size, letter) in parts {
    words = samples[Int(sample) % samples.size].split(' ').list()
    start = Int(from) % words.size
    said.add(words[start..min(words.size, start + Int(size))].join(" "))
    said.add(["", " ", "\n", " · ", "  "][Int(letter) / letters.size % 5])
    said.add(letters[Int(letter) % letters.size])
  }

  expect_to_be_read(said)
}
