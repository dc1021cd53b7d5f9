// Turns the JSON that `gh issue list --json` prints into the same text that a person might paste.
import json { Node }
import ./closing
import ./details
import ./headings { Section }
import ./lines
import ./references { Reference, Scope }

pub fn looks_like_json(text: Str) -> Bool {
  start = text.trim()
  start.starts_with("\{")
    or (start.strip_prefix("[") is some(rest)
      and (rest.trim().starts_with("\{") or rest.trim() == "]"))
}

pub data Export { sections: List<Section>, home: Text }

// If the home project isn't known and may be guessed, it's the first issue's.
pub fn read(text: Str, known_home: Str, may_guess_home: Bool) -> Export {
  claim if succeeds { may_guess_home or result.home == known_home }

  document = json.parse(text)
  root = document.root()
  var sections = List<Section>(), home = Text(known_home)
  if root.as_list() is some(items) {
    for item in items { sections.push(section(item, edit home, may_guess_home)) }
  } else {
    sections.push(section(root, edit home, may_guess_home))
  }

  Export { sections, home }
}

fn section(issue: Node, edit home: Text, may_guess_home: Bool) -> Section {
  claim may_guess_home or home == old home

  project = references.leading(issue.at("url").as_text() else "")?.project else ""
  if may_guess_home and home.is_empty() { home = copy project }

  id = Scope { home, project: home }.id_of(Reference {
    project,
    number: issue.at("number").int(min: 0),
    size: 0,
  })

  title = issue.at("title").text()
  var text = "{id} {title}\n"
  if login(issue) is some(author) { text.add("Opened by @{author}\n") }
  text.add(paragraph(issue))
  if issue.at("comments").as_list() is some(comments) {
    for comment in comments {
      text.add("\n{login(comment) else "someone"} commented:\n{body(comment)}\n")
    }
  }

  if is_labeled_a_duplicate(issue) { text.add("\nLabels: duplicate") }

  // The state comes last, so that no comment can open or finish the issue. One can still make it a
  // duplicate, unless it's open.
  text.add("\nState: {state(issue)}")
  Section { id, title, text }
}

// Finds the line that holds gh's state. Only the text is saved, so this goes by the layout that
// `section` gives it: a blank line above the posts, and another above the state.
pub fn state_line(text: Str) -> Int? {
  all = text.lines()
  head = all.filter(line => not details.only_assigns(line))
  head_size = if (try head.get(1)).starts_with("Opened by @") { 2 } else { 1 }
  if head.get(head_size) != "" { return none }
  at = try all.find_last_where(line => line.starts_with("State: "))
  if all[..at] is [.., ""] | [.., "", "Labels: duplicate"] { at } else { none }
}

pub fn says_open(text: Str) -> Bool {
  text.lines()[state_line(text) else return false] is "State: open" | "State: reopened"
}

fn paragraph(issue: Node) -> Text {
  if body(issue).is_empty() { "" } else { "\n{body(issue)}\n" }
}

// The posts are joined into one text, where a block that's left open would run on into the next.
fn body(post: Node) -> Text {
  lines.escape_unclosed((post.at("body").as_text() else "").trim())
}

fn is_labeled_a_duplicate(issue: Node) -> Bool {
  for label in issue.at("labels").as_list() else return false {
    name = label.at("name").as_text() else continue
    if closing.event("Labels: {name}", false) is some(:called_duplicate(_)) { return true }
  }

  false
}

fn login(post: Node) -> Text? {
  if post.at("author").at("is_bot").as_bool() == true { return none }
  post.at("author").at("login").as_text().map(name => Text(name))
}

fn state(issue: Node) -> Str {
  is_pull = (issue.at("url").as_text() else "").contains("/pull/")
  match (issue.at("state").as_text() else "", issue.at("stateReason").as_text() else "") {
    ("CLOSED", "DUPLICATE") => "closed as a duplicate"
    ("CLOSED", "NOT_PLANNED") => "closed as not planned"
    ("CLOSED", _) => if is_pull { "closed as not planned" } else { "closed" }
    ("MERGED", _) => "merged"
    (_, "REOPENED") => "reopened"
    ("", _) => "not given"
    else => "open"
  }
}
