// Reads who has an issue, its labels, and whether it's a pull request.
import json
import unicode
import ../rules/tracker { Details, Label, Person }
import ./lines { Line }
import ./people
import ./vocabulary { determiners }

const emphasis = ascii_set("*_")

type Field = assignees(List<Person>) | labels(List<Label>) | kind(is_pull_request: Bool)

// `line_numbers` has the lines that counted, which are the last of each kind.
pub data Found { details: Details, line_numbers: List<Int> }

// gh's line comes after the posts, so it outranks all that they say. Line 0 is the title.
pub fn read(all: [Line], gh_line: GhLine?) -> Found {
  var details = gh_line?.details else Details { author: author_of(all) }
  var assignees_line: Int? = none, labels_line: Int? = none, type_line: Int? = none
  for number in (gh_line?.number else 1)..all.size {
    for part in all[number].words.split_text("·") {
      match field(part) else continue {
        :assignees(names) => (details.assignees, assignees_line) = (names, number)
        :labels(names) => (details.labels, labels_line) = (names, number)
        :kind(is_pull_request) => (details.is_pull_request, type_line) = (is_pull_request, number)
      }
    }
  }

  Found { details, line_numbers: [assignees_line, labels_line, type_line].filter_map(line => line) }
}

// JSON is saved as text, with its own fields on one line. That's a quotation, so a label such as
// "blocked by #2" is never read as a phrase.
const gh_prefix = "> From gh: "

pub data GhLine { number: Int, details: Details }

// A post could have such a line too, so it's the last that counts.
pub fn find_gh_line(all: [Line]) -> GhLine? {
  for number in reverse 1..all.size {
    if read_gh_line(all[number].text) is some(details) { return GhLine { number, details } }
  }

  none
}

// A label mustn't close an HTML comment that a post has opened.
pub fn write_gh_line(details: Details) -> Text {
  "{gh_prefix}{json.encode(details).replace("-->", `--\u003e`)}"
}

fn read_gh_line(line: Str) -> Details? {
  given = try json.try_decode<Details>(try line.strip_prefix(gh_prefix))
  Details {
    ..given,
    author: given.author.map(name => unicode.name_key(name)),
    assignees: tidy(given.assignees),
    labels: tidy(given.labels),
  }
}

fn author_of(all: [Line]) -> Person? {
  for line in all {
    if people.is_comment_heading(line.words) { break }
    for part in line.words.split_text("·") {
      if people.author(part.trim()) is some(author) { return author }
    }
  }

  none
}

// Whether a line could stand between a title and its state. A bare "Labels:" heads a list instead.
pub fn is_field(line: Str) -> Bool {
  line.split_text("·").list().all(part => field(part) is not none)
    and cut(line) is not some(("labels", _, ""))
}

// Whether a line names the assignees and says nothing else. A name is never a phrase.
pub fn only_assigns(line: Str) -> Bool {
  (name, _, value) = cut(line) else return false
  name is "assignees" | "assignee" | "assigned to"
    and not ["#", "://", "·"].any(sign => value.contains(sign))
    and names_in(value)
      .all(words => words.size == 1 or words == ["no", "one"] or words.all(is_handle))
}

fn field(part: Str) -> Field? {
  claim never panics

  (name, has_colon, value) = try cut(part)
  match name {
    "assignees" | "assignee" | "assigned to" =>
      :assignees(try assignees(value, is_sentence: not has_colon))
    "labels" => :labels(labels(value))
    "type" => :kind(plain(value) is "pull request" | "draft pull request" | "pr")
    else => none
  }
}

// Cuts a line into a field's name, whether a colon follows that, and its value. It may have a
// bullet, and the name may be in bold.
fn cut(line: Str) -> (Str, Bool, Str)? {
  item = lines.list_item(line) else line.trim()
  start = item.bytes.skip(0, emphasis)
  name = try ["assignees", "assignee", "assigned to", "labels", "type"].first_where(name => {
    item.bytes[start..min(start + name.size, item.size)].equals_no_case_ascii(name)
  })

  rest = item[item.bytes.skip(start + name.size, emphasis)..]
  if rest.trim().strip_prefix(":") is some(value) {
    return (name, true, value[value.bytes.skip(0, emphasis)..].trim())
  }

  if name == "assigned to" and rest.starts_with(" ") { (name, false, rest.trim()) } else { none }
}

fn labels(value: Str) -> List<Label> {
  if plain(value) is "none" | "none yet" { return [] }
  tidy(value.split(',').list().map(label => Text(unicode.trim_where(label, c => c is ' ' | '`'))))
}

// Gives each name one spelling, and leaves out the repeats.
fn tidy(names: [Text]) -> List<Text> {
  Set.of(names.map(name => unicode.name_key(name)).filter(name => not name.is_empty())).keys()
}

// Returns none for a sentence that names no people, as "Assigned to a variable, it's lost" does.
fn assignees(value: Str, is_sentence: Bool) -> List<Person>? {
  var names = names_in(value)
  if names.any(words => words.any(is_handle)) {
    names.retain(looks_like_a_name)
  } else if is_sentence and not names.all(looks_like_a_name) {
    return none
  }

  tidy(names.flat_map(people_in))
}

// Cuts "@bo, cy and Ana Lopez (away)" into the words of each name.
fn names_in(value: Str) -> List<List<Text>> {
  parts = value.lower_ascii().replace(" and ", ",").replace("&", ",").replace(";", ",")
  parts.split(',').list().map(part => part.cut('(').0.words().list().map(word => Text(word)))
}

fn looks_like_a_name(words: [Text]) -> Bool {
  words.any(is_handle)
    or says_nobody(words)
    or (words.size <= 2 and not words.any(word => word.has('#') or determiners.has(word)))
}

// Unlike a supporter, an assignee may be a bot or a team, since the work is taken all the same.
fn people_in(words: [Text]) -> List<Person> {
  if says_nobody(words) { return [] }
  first = words.find_where(is_handle) else return [plain(words.join(" "))]
  size = words[first..].find_where(word => not is_handle(word)) else words.size - first
  words[first..first + size].map(handle => plain(handle))
}

fn is_handle(word: Text) -> Bool { word.has('@') }

// GitHub's own words are "No one—assign yourself".
fn says_nobody(words: [Text]) -> Bool {
  said = plain(words.join(" ").replace("—", " "))
  not words.any(is_handle)
    and said.words().list() is ["none" | "nobody" | "no-one" | "n/a" | "unassigned", ..]
      | ["no", "one", ..]
}

fn plain(words: Str) -> Text {
  unicode.name_key(unicode.trim_where(words.replace("[bot]", ""), c => not unicode.is_word_char(c)))
}
