// Tells an issue's own words from the code, quotations and template hints among them.

const blanks = ascii_set(" \t")

pub data Line { text: Str, is_prose: Bool }

pub fn split(text: Str) -> List<Line> {
  lines = text.lines()
  var found = List<Line>(), skipped_until = -1
  for at, line in lines {
    if at > skipped_until { skipped_until = at + (block_size(lines[at..]) else 0) - 1 }
    found.push(Line {
      text: line,
      is_prose: at > skipped_until and not line.trim().starts_with(">"),
    })
  }

  found
}

// Measures the code block or HTML comment that the lines begin with. One that's never closed isn't
// taken for a block, since it would hide every blocker after it.
fn block_size(lines: [Str]) -> Int? {
  first = lines[0].trim()
  if first.starts_with("<!--") {
    return (try lines.find_where(line => line.contains("-->"))) + 1
  }

  if not opens_code(first) { return none }
  (try lines[1..].find_where(line => line.trim().starts_with("```"))) + 2
}

fn opens_code(line: Str) -> Bool { line.starts_with("```") and not line[3..].contains("```") }

// Puts a backslash before each block that's never closed, so that no text added later can close it.
pub fn escape_unclosed(text: Str) -> Text {
  if not text.contains("```") and not text.contains("<!--") { return text }
  all = split(text)
  if not all.any(is_unclosed) { return text }
  all
    .map(line => if is_unclosed(line) { "\\{line.text.trim()}" } else { Text(line.text) })
    .join("\n")
}

fn is_unclosed(line: Line) -> Bool {
  line.is_prose and (opens_code(line.text.trim()) or line.text.trim().starts_with("<!--"))
}

// Returns what follows a list item's bullet or number.
pub fn list_item(line: Str) -> Str? {
  (marker, some(rest)) = line.trim().cut(' ') else return none
  is_number = (marker.strip_suffix(".") else marker.strip_suffix(")"))?.to_int() is not none
  if is_number or marker is "-" | "*" | "+" | "•" { rest.trim() } else { none }
}

pub fn indent(line: Str) -> Int { line.bytes.skip(0, blanks) }

// The colon may be in bold, as in "**Blocked by these:**".
pub fn ends_in_colon(line: Str) -> Bool {
  (_, some(rest)) = line.trim().cut_last(':') else return false
  rest.bytes.all(c => c is '*' | '_')
}
