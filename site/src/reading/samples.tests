// Ways for tests to have a text read, and to ask what came of it.
import ../rules/tracker { Id, Link, State, Tracker }
import ./exports { Exported, Post }
import ./paste { Entry }
import ./phrases
import ./references { Scope }
import ./thread
import ./tokens

// These read a text as #1's own, so it needs no title, and no line in it starts another issue.
pub fn state_of(text: Str) -> State { thread.read("#1", text, "").state }

pub fn links_of(text: Str) -> List<Text> { in_words(thread.read("#1", text, "").links) }

pub fn in_words(links: [Link]) -> List<Text> {
  links.map(link => "{link.waiter} {if link.is_fix { "fixed by" } else { "after" }} {link.blocker}")
}

// Describes each phrase in a line of issue #1.
pub fn phrases_of(line: Str) -> Text {
  phrases.find(tokens.split(line, Scope {}), "#1")
    .map(phrase => {
      mood = if phrase.mood == :stated { "" } else { " ({phrase.mood.name})" }
      subjects = if phrase.subjects.is_empty() { "this" } else { phrase.subjects.join(" ") }
      "{subjects} {phrase.relation.name} {phrase.objects.join(" ")}{mood}"
    })
    .join("; ")
}

// Reads a paste that has to be one issue, and has to read the same when it's edited.
pub fn entry_of(text: Str) -> Entry {
  pasted = paste.read(text, "")
  [entry] = pasted.entries else panic("it's one issue")
  expect paste.read_again(entry.id, entry.issue.text, pasted.home).entries == [entry]
  entry
}

pub fn tracker_of(text: Str) -> Tracker {
  var tracker = Tracker {}
  paste.read(text, "").add_to(edit tracker)
  tracker
}

// The places where an issue can say something.
pub type Source = text | comment | json_body | json_comment

// Returns a tracker in which #1 says this. It has no state unless it's given one, since an issue
// that's said to be open can't be folded.
pub fn tracker_saying(said: Str, source: Source, state: Str = "") -> Tracker {
  text = match source {
    // Outside a comment, a line that begins with a number and goes on starts another issue.
    :text => "#1 Crash\n{state}\n{said.replace("\n   #", "\n   issue #")}"
    :comment => "#1 Crash\n{state}\nbo commented on May 4\n{said}"
    :json_body => Exported { state, body: said }.json()
    :json_comment => Exported { state, comments: [Post { body: said }] }.json()
  }

  tracker_of(text)
}

pub fn state_saying(said: Str, source: Source, state: Str = "") -> State {
  tracker_saying(said, source, state: state).issues["#1"].state
}

pub table Wording | words: Str    | is_waiting: Bool | is_fix: Bool {
  blocked_by      | "blocked by"  | true             | false
  depends_on      | "depends on"  | true             | false
  waiting_on      | "waiting on"  | true             | false
  needs           | "needs"       | true             | false
  blocks          | "blocks"      | false            | false
  fixed_by        | "fixed by"    | true             | true
  resolved_by     | "resolved by" | true             | true
  fixes           | "fixes"       | false            | true
  closes          | "closes"      | false            | true
}

// Returns the link that #1 makes by a wording.
pub fn link_to(other: Id, wording: Wording) -> Link {
  (waiter, blocker) = if wording.is_waiting { ("#1", other) } else { (other, "#1") }
  Link { waiter, blocker, is_fix: wording.is_fix, read_from: "#1" }
}
