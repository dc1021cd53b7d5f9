// Turns the JSON that `gh issue list --json` prints into the same text that a person might paste.
import json { Node }
import ../rules/tracker { Details }
import ./closing
import ./details { GhLine }
import ./headings { Section }
import ./lines { Line }
import ./references { Reference, Scope }

pub fn looks_like_json(text: Str) -> Bool {
  start = text.trim()
  start.starts_with("\{")
    or (start.strip_prefix("[") is some(rest)
      and (rest.trim().starts_with("\{") or rest.trim() == "]"))
}

pub data Export { sections: List<Section>, home: Text }

// If the home project isn't known and may be guessed, it's the first issue's.
pub fn read(text: Str, known_home: Str, may_guess_home: Bool) -> Export {
  claim if succeeds { may_guess_home or result.home == known_home }

  document = json.parse(text)
  root = document.root()
  var sections = List<Section>(), home = Text(known_home)
  if root.as_list() is some(items) {
    for item in items { sections.push(section(item, edit home, may_guess_home)) }
  } else {
    sections.push(section(root, edit home, may_guess_home))
  }

  Export { sections, home }
}

fn section(issue: Node, edit home: Text, may_guess_home: Bool) -> Section {
  claim may_guess_home or home == old home

  project = references.leading(issue.at("url").as_text() else "")?.project else ""
  if may_guess_home and home.is_empty() { home = copy project }

  id = Scope { home, project: home }.id_of(Reference {
    project,
    number: issue.at("number").int(min: 0),
    size: 0,
  })

  title = issue.at("title").text()
  var text = "{id} {title}\n"
  if login(issue) is some(author) { text.add("Opened by @{author}\n") }
  text.add(paragraph(issue))
  if issue.at("comments").as_list() is some(comments) {
    for comment in comments {
      text.add("\n{login(comment) else "someone"} commented:\n{body(comment)}\n")
    }
  }

  if is_labeled_a_duplicate(issue) { text.add("\nLabels: duplicate") }

  // The state comes after the posts, so that no comment can open or finish the issue. One can still
  // make it a duplicate, unless it's open.
  text.add("\nState: {state(issue)}\n{details.write_gh_line(details_of(issue))}")
  Section { id, title, text }
}

// The two lines with which `section` ends a text. They're found apart, since a text can have either
// alone: an old save has no `gh_line`, and an edit can change the layout that shows `state_line`.
pub data Ending { state_line: Int?, gh_line: GhLine? }

pub fn ending(text: Str, all: [Line]) -> Ending {
  Ending { state_line: state_line(text), gh_line: details.find_gh_line(all) }
}

// Finds the line that holds gh's state. Only the text is saved, so this goes by the layout that
// `section` gives it: a blank line above the posts, and another above the state.
fn state_line(text: Str) -> Int? {
  all = text.lines()
  head = all.filter(line => not details.only_assigns(line))
  head_size = if (try head.get(1)).starts_with("Opened by @") { 2 } else { 1 }
  if head.get(head_size) != "" { return none }
  at = try all.find_last_where(line => line.starts_with("State: "))
  if all[..at] is [.., ""] | [.., "", "Labels: duplicate"] { at } else { none }
}

// JSON that was saved before its details were read has no line for them, so a post's words would
// count once it's edited. This gives it one, with all that's still known.
pub fn with_gh_line(text: Str) -> Text {
  at = state_line(text) else return text
  var all = text.lines().map(line => Text(line))
  labels: List<Text> = if all[at - 1] == "Labels: duplicate" { ["duplicate"] } else { [] }
  all.insert(at + 1, details.write_gh_line(Details {
    labels,
    is_pull_request: all[at] == "State: merged",
  }))

  all.join("\n")
}

// Whether a line is one that `section` puts above a comment.
pub fn is_comment_heading(line: Str) -> Bool { line.words().list() is [_, "commented:"] }

pub fn says_open(text: Str) -> Bool {
  text.lines()[state_line(text) else return false] is "State: open" | "State: reopened"
}

fn paragraph(issue: Node) -> Text {
  if body(issue).is_empty() { "" } else { "\n{body(issue)}\n" }
}

// The posts are joined into one text, where a block that's left open would run on into the next.
fn body(post: Node) -> Text {
  lines.escape_unclosed((post.at("body").as_text() else "").trim())
}

fn is_labeled_a_duplicate(issue: Node) -> Bool {
  names_in(issue.at("labels"), "name")
    .any(name => closing.event("Labels: {name}", false) is some(:called_duplicate(_, _)))
}

// A bot isn't a supporter, but it can have a pull request.
fn details_of(issue: Node) -> Details {
  Details {
    author: issue.at("author").at("login").as_text().map(name => Text(name)),
    assignees: names_in(issue.at("assignees"), "login"),
    labels: names_in(issue.at("labels"), "name"),
    is_pull_request: has_pull_address(issue)
      or issue.at("state").as_text() == "MERGED"
      or issue.at("isDraft").has_value(),
  }
}

fn names_in(list: Node, field: Str) -> List<Text> {
  var names = List<Text>()
  for item in list.as_list() else return [] { names.push(item.at(field).as_text() else continue) }
  names
}

// A project may itself be called "pull".
fn has_pull_address(issue: Node) -> Bool {
  parts = (issue.at("url").as_text() else "").split('/').list()
  parts.last_where(part => part is "issues" | "pull") == "pull"
}

fn login(post: Node) -> Text? {
  if post.at("author").at("is_bot").as_bool() == true { return none }
  post.at("author").at("login").as_text().map(name => Text(name))
}

fn state(issue: Node) -> Str {
  match (issue.at("state").as_text() else "", issue.at("stateReason").as_text() else "") {
    ("CLOSED", "DUPLICATE") => "closed as a duplicate"
    ("CLOSED", "NOT_PLANNED") => "closed as not planned"
    ("CLOSED", _) => if has_pull_address(issue) { "closed as not planned" } else { "closed" }
    ("MERGED", _) => "merged"
    (_, "REOPENED") => "reopened"
    ("", _) => "not given"
    else => "open"
  }
}
