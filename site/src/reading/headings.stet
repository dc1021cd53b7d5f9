// Cuts pasted text into issues, at lines such as "#12 Crash on save".
import ../rules/tracker { Id }
import ./closing
import ./details
import ./lines { Line }
import ./people
import ./phrases
import ./references { Scope }
import ./tokens

// `text` begins with the heading.
pub data Section { id: Id, title: Text, text: Text }

// `kept_lines` counts the would-be headings that were kept as part of a comment.
pub data Sections { found: List<Section>, skipped_lines: Int, kept_lines: Int }

// Under "Blocked by:", a line that begins with a number is an item, and not a new issue.
type Place = in_text | after_rule | under_list_heading | in_list

// An issue that's there twice gets both texts, so that neither one's links are lost.
pub fn split(text: Str, scope: Scope) -> Sections {
  claim every later in 0..result.found.size {
    every earlier in 0..later { result.found[earlier].id != result.found[later].id }
  }

  all = lines.split(text)
  var sections = Map<Id, Section>(), current: Id? = none, skipped_lines = 0, place = Place.in_text
  var commented = Set<Id>(), kept_lines = 0

  for at, line in all {
    invariant every id, section in sections { section.id == id }

    may_begin = line.begins_in_prose() and place is :in_text | :after_rule
    may_trail = current is none or place == :after_rule
    is_set_apart = may_trail or all[at - 1].text.is_blank()
    if may_begin and heading(all[at..], scope, may_trail, is_set_apart) is some((id, title)) {
      is_in_comments = place != :after_rule and current is some(own) and commented.has(own)
      if is_in_comments and not has_state_or_author(all[at + 1..]) {
        kept_lines += 1
      } else {
        _ = sections.get_or_insert(id, Section { id, title, text: "" })
        current = id
      }

      place = :in_text
    } else {
      place =
        place_after(if line.is_prose { line.words.trim() } else { line.text.trim() }, place, scope)
    }

    if current is some(id) {
      sections[id].text.add("{line.text}\n")
      if people.is_comment_heading(line.words) { commented.add(id) }
    } else if not line.text.is_blank() {
      skipped_lines += 1
    }
  }

  found = sections.values().map(section => Section { ..section, text: tidy(section.text) })
  Sections { found, skipped_lines, kept_lines }
}

// A comment can begin with a number too, as "#2 would help here" and a backtrace do. There, only
// what comes next shows that a line is a title.
fn has_state_or_author(below: [Line]) -> Bool {
  next = below.first_where(line => is_next(line.text)) else return false
  gives_state_or_author(next.words)
}

// A line such as "Assignees: @bo" may come between a title and its state or author.
fn is_next(line: Str) -> Bool {
  not line.is_blank() and (not details.is_field(line) or closing.begins_like_a_state(line))
}

fn gives_state_or_author(line: Str) -> Bool {
  line.split_text("·").list().any(part => {
    closing.is_badge(part.trim()) or people.is_byline(part.trim())
  })
}

// Finds the next line after `start` that surely begins a comment or an issue.
pub fn end_of_post(lines: [Str], start: Int) -> Int {
  for at in start + 1..lines.size {
    if people.is_comment_heading(lines[at]) { return at }

    is_after_rule = lines[at - 1].trim() == "---"
    if number_first(lines[at], Scope {}) is none
        and not (is_after_rule and number_last(lines[at], Scope {}) is not none) {
      continue
    }

    next = lines[at + 1..].first_where(line => is_next(line)) else ""
    if is_after_rule or gives_state_or_author(next) { return at }
  }

  lines.size
}

fn tidy(text: Str) -> Text { (text.trim().strip_suffix("\n---") else text).trim() }

fn place_after(line: Str, place: Place, scope: Scope) -> Place {
  if details.only_assigns(line) and place != :after_rule { return place }
  if line.is_empty() {
    return if place == :in_list { :in_text } else { place }
  }

  if line == "---" { return :after_rule }
  if place is :under_list_heading | :in_list and references.leading(line) is not none {
    return :in_list
  }

  is_heading = line.ends_with(":") or line.starts_with("#") or line.starts_with("*")
  has_phrase = phrases.find(tokens.split(line, scope), "").any(phrase => phrase.objects.is_empty())
  if has_phrase and (is_heading or line.lower_ascii().ends_with(" by")) {
    :under_list_heading
  } else {
    :in_text
  }
}

// GitHub puts the number after the title. So does many a sentence, so that only counts at the start
// of a paste or after "---", and if the issue's state or author comes next.
fn heading(rest: [Line], scope: Scope, may_trail: Bool, is_set_apart: Bool) -> (Id, Text)? {
  if number_first(rest[0].text, scope) is some(found) { return found }

  // "#2 should support tabs" could be a sentence, but not where it stands like a title and links
  // nothing.
  if is_set_apart
      and numbered_line(rest[0].text, scope) is some(found)
      and not found.1.ends_with(".")
      and has_state_or_author(rest[1..])
      and phrases.find(tokens.split(rest[0].words, scope), "")
        .all(phrase => phrase.objects.is_empty()) {
    return found
  }

  if not may_trail { return none }

  next = (try rest[1..].first_where(line => is_next(line.text))).text
  if not closing.begins_like_a_state(next) and not people.is_byline(next) { return none }
  number_last(rest[0].text, scope)
}

// Whether a line in an issue's text is its heading again, as when a paste has the issue twice.
pub fn repeats(line: Str, id: Id, scope: Scope, is_after_rule: Bool) -> Bool {
  number_first(line, scope)?.0 == id or (is_after_rule and number_last(line, scope)?.0 == id)
}

// Reads the heading of a text that's known to be one issue.
pub fn of_one(text: Str, scope: Scope) -> Section? {
  first = text.trim().cut('\n').0
  (id, title) = try (numbered_line(first, scope) else number_last(first, scope))
  Section { id, title, text: text.trim() }
}

fn number_first(line: Str, scope: Scope) -> (Id, Text)? {
  found = try numbered_line(line, scope)
  if goes_on_with_a_sentence(found.1) { none } else { found }
}

fn numbered_line(line: Str, scope: Scope) -> (Id, Text)? {
  var rest = line.trim()
  for prefix in ["# ", "## ", "### ", "Issue ", "PR "] {
    rest = rest.strip_prefix(prefix) else rest
  }

  reference = try references.leading(rest)
  after = rest[reference.size..]
  if not after.starts_with(" ") and not after.starts_with(":") and not after.starts_with("\t") {
    return none
  }

  var title = after.trim()
  for prefix in [":", "- ", "– ", "— "] { title = (title.strip_prefix(prefix) else title).trim() }
  if title.is_empty() { return none }
  (scope.id_of(reference), without_tag(title))
}

fn goes_on_with_a_sentence(rest: Str) -> Bool {
  rest.cut(' ').0 is "is" | "isn't" | "was" | "has" | "and" | "or" | "also" | "still" | "will"
    | "should" | "might" | "may" | "looks" | "seems" | "blocks" | "fixes" | "needs" | "depends"
    | "duplicates"
}

fn number_last(line: Str, scope: Scope) -> (Id, Text)? {
  (title, some(last)) = line.trim().cut_last(' ') else return none
  reference = try references.leading(last)
  if reference.size == last.size { (scope.id_of(reference), without_tag(title)) } else { none }
}

fn without_tag(title: Str) -> Text { closing.tag(title)?.0 else title }
