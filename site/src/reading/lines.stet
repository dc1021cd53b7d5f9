// Tells an issue's own words from the code, quotations, template hints and struck-out text among
// them.
import ./headings

const blanks = ascii_set(" \t")
const backticks = ascii_set("`")

// `words` is `text` with a space for each byte that's skipped, so that a place in one is the same
// place in the other. `is_prose` is false for code, a quotation, or a line that's all a hint.
pub data Line { text: Str, words: Text, is_prose: Bool }

pub fn Line.begins_in_prose(self) -> Bool { @is_prose and indent(@words) == indent(@text) }

// A block that's never closed is read as ordinary text, since it would hide every blocker after it.
pub fn split(text: Str) -> List<Line> {
  lines = text.lines()
  found = read(lines, code_may_span_posts: true)

  // A fence that's left over may only be so because an earlier one took its partner.
  if found.any(is_unclosed_code) { read(lines, code_may_span_posts: false) } else { found }
}

fn read(lines: [Str], code_may_span_posts: Bool = false) -> List<Line> {
  var found = List<Line>(), code_end = -1, hint_end = -1, post_end = 0
  for at, line in lines {
    fence = if at > max(code_end, hint_end) { fence_of(line) } else { none }
    if at >= post_end
        and (line.contains("<!--") or (fence is not none and not code_may_span_posts)) {
      post_end = headings.end_of_post(lines, at)
    }

    if fence is some(opener) {
      below = lines[at + 1..if code_may_span_posts { lines.size } else { post_end }]
      if below.find_where(other => other.trim().starts_with(opener)) is some(size) {
        code_end = at + size + 1
      }
    }

    if at <= code_end or at < hint_end or (at > hint_end and line.trim().starts_with(">")) {
      found.push(Line { text: line, words: spaces_for(line), is_prose: false })
      continue
    }

    var words = without_hints(line, is_in_one: at == hint_end)
    if words.cut_text("<!--") is (before, some(hint))
        and hint_size(before, lines[at + 1..post_end]) is some(size) {
      hint_end = at + size
      words = "{before}    {spaces_for(hint)}"
    }

    is_prose = line.is_blank() or not words.is_blank()
    found.push(Line { text: line, words: blank_between(words, "~~", "~~"), is_prose })
  }

  found
}

// A longer row of tildes is likelier to be a ruled line than a fence.
fn fence_of(line: Str) -> Str? {
  start = line.trim()
  if start.strip_prefix("~~~") is some(rest) {
    return if rest.has('~') { none } else { "~~~" }
  }

  size = start.bytes.skip(0, backticks)
  if size >= 3 and not start[size..].contains("```") { start[..size] } else { none }
}

// Finds where each piece of code in a line starts and ends. A row of backticks is closed by the
// next row of its own length, and is ordinary text if there's none.
pub fn inline_code(line: Str) -> List<(Int, Int)> {
  var found = List<(Int, Int)>(), from = 0
  while next_backticks(line, from) is some((start, inside)) {
    var closer = next_backticks(line, inside)
    while closer is some((at, end)) and end - at != inside - start {
      closer = next_backticks(line, end)
    }

    from = closer?.1 else inside
    if closer is not none { found.push((start, from)) }
  }

  found
}

fn next_backticks(line: Str, from: Int) -> (Int, Int)? {
  start = from + try line[from..].find('`')
  (start, line.bytes.skip(start, backticks))
}

fn without_hints(line: Str, is_in_one: Bool = false) -> Text {
  if is_in_one and line.cut_text("-->") is (hint, some(rest)) {
    return "{spaces_for(hint)}   {blank_between(rest, "<!--", "-->")}"
  }

  blank_between(line, "<!--", "-->")
}

// Counts the lines of a hint that are below its first. One that begins after some words has to end
// in that paragraph, and isn't a hint if it's escaped or in backticks.
fn hint_size(before: Str, below: [Str]) -> Int? {
  if before.ends_with("\\") or before.bytes.count(c => c == '`') % 2 == 1 { return none }
  last = try below.find_where(
    line => line.contains("-->") or (line.is_blank() and not before.is_blank())
  )
  if below[last].is_blank() { none } else { last + 1 }
}

fn blank_between(line: Str, opener: Str, closer: Str) -> Text {
  var words = "", rest = line
  while rest.cut_text(opener) is (before, some(inside))
      and inside.cut_text(closer) is (_, some(after)) {
    words.add(before)
    words.add(" ".repeat(rest.size - before.size - after.size))
    rest = after
  }

  words + rest
}

fn spaces_for(text: Str) -> Text { " ".repeat(text.size) }

// Puts a backslash before each block that's never closed, so that no text added later can close it.
pub fn escape_unclosed(text: Str) -> Text {
  if not ["```", "~~~", "<!--"].any(opener => text.contains(opener)) { return text }
  all = split(text)
  if not all.any(is_unclosed) { return text }
  all
    .map(line => if is_unclosed(line) { "\\{line.text.trim()}" } else { Text(line.text) })
    .join("\n")
}

fn is_unclosed(line: Line) -> Bool {
  is_unclosed_code(line) or (line.begins_in_prose() and line.words.trim().starts_with("<!--"))
}

fn is_unclosed_code(line: Line) -> Bool {
  line.begins_in_prose() and fence_of(line.text) is not none
}

// Returns what follows a list item's bullet or number, which is nothing if that's struck out.
pub fn list_item(line: Str) -> Str? {
  item = line.trim()
  marker = item[..item.find_in(blanks) else item.size]
  is_number = (marker.strip_suffix(".") else marker.strip_suffix(")"))?.to_int() is not none
  if is_number or marker is "-" | "*" | "+" | "•" { item[marker.size..].trim() } else { none }
}

// `lead` is all that comes before an item's first issue, which may be in bold or the like.
pub fn is_unticked_box(lead: Str) -> Bool {
  list_item(lead)?.strip_prefix("[ ]") is some(rest)
    and rest.trim().bytes.all(c => c is '*' | '_' | '`')
}

pub fn is_markdown_heading(line: Str) -> Bool {
  start = line.trim()
  start.starts_with("#") and start.bytes[..start.find_in(blanks) else start.size].all(c => c == '#')
}

pub fn indent(line: Str) -> Int { line.bytes.skip(0, blanks) }

// The colon may be in bold, as in "**Blocked by these:**".
pub fn ends_in_colon(line: Str) -> Bool {
  (_, some(rest)) = line.trim().cut_last(':') else return false
  rest.bytes.all(c => c is '*' | '_')
}
