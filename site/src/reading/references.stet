// The ways to name an issue: "#12", "owner/project#12", its address, or a Markdown link to that.
import ../rules/tracker { Id }

const digits = ascii_set("0123456789")

const path_bytes =
  ascii_set_where(c => c is 'a'..='z' | 'A'..='Z' | '0'..='9' | '-' | '_' | '.' | '/')

const address_bytes =
  ascii_set_where(c => c is '!'..='~' and c is not ',' | ')' | '>' | ']' | '*' | '~')

// `project` is empty if the text didn't name one. `size` is how many bytes it took.
pub data Reference { project: Text, number: Int, size: Int }

// `home` is the tracker's own project, if that's known, and `project` is the one whose text is
// being read. Another project's #12 must never be taken for this one's.
pub data Scope { home: Text = "", project: Text = "" }

pub fn Scope.id_of(self, reference: Reference) -> Id {
  project = if reference.project.is_empty() { @project } else { reference.project }
  if project == @home { "#{reference.number}" } else { "{project}#{reference.number}" }
}

pub fn project_of(id: Str) -> Str { id.cut('#').0 }

// Reads the reference that `text` begins with.
pub fn leading(text: Str) -> Reference? {
  if text.starts_with("[") { return markdown_link(text) }
  if text.starts_with("https://") or text.starts_with("http://") { return address(text) }
  numbered(text)
}

fn numbered(text: Str) -> Reference? {
  hash = text.bytes.skip(0, path_bytes)
  if text.bytes.get(hash) != '#' { return none }
  end = text.bytes.skip(hash + 1, digits)

  // That's a color such as #12ab34.
  if text.bytes.get(end) is some('a'..='z' | 'A'..='Z') { return none }
  if hash > 0 and not text[..hash].has('/') { return none }

  project = text[..hash].lower_ascii()
  Reference { project, number: try text[hash + 1..end].parse_digits(10), size: end }
}

fn address(text: Str) -> Reference? {
  whole = text[..text.bytes.skip(0, address_bytes)]
  trimmed = whole.strip_suffix(".") else whole
  parts = trimmed.split('/').list().filter(part => part != "-")
  [_, _, _, owner, name, "issues" | "pull" | "pulls", last, ..] = parts else return none
  number = try last[..last.bytes.skip(0, digits)].parse_digits(10)
  Reference { project: "{owner}/{name}".lower_ascii(), number, size: trimmed.size }
}

fn markdown_link(text: Str) -> Reference? {
  label_end = try text.find(']')
  target = try text[label_end..].strip_prefix("](")
  if not target.starts_with("http") { return none }
  reference = try address(target)
  if not target[reference.size..].starts_with(")") { return none }
  Reference { ..reference, size: label_end + reference.size + 3 }
}
