// Follows the lists in an issue's text from line to line, so that each item gets its heading's
// phrase.
import ./lines
import ./objects
import ./phrases { Phrase }
import ./tokens { Token }
import ./wordings { Relation }

// An unticked box that begins with an issue needs no heading, since that's how a large job lists
// its parts.
const unticked_box = Phrase {
  relation: :blocked_by,
  mood: :stated,
  subjects: [],
  objects: [],
  start: 0,
  end: 0,
}

// A heading is for the items that are indented by at least `depth`. One that's inside an item is
// only for that item's own list, so "- #2, which fixes:" doesn't turn the items after it round. A
// label, such as "- Blocks:", is for the items beside it if nothing is indented under it.
type Heading { phrase: Phrase, depth: Int, is_label: Bool = false, has_items: Bool = false }

// `words` runs from the latest issue that the item has named, and is empty until it names one.
// `depth` is how far a bullet has to be indented to be inside it. `is_new` says that
// the latest line began it.
type Item { phrase: Phrase?, depth: Int, words: List<Token> = [], is_new: Bool = true }

pub type Lists {
  headings: List<Heading>,  // The outermost comes first.
  item: Item?,
  margin: Int,  // A line has to be indented by more than this to continue an item.
}

pub fn Lists.new() -> Lists { Lists { headings: [], item: none, margin: 0 } }

// Moves on to the next line that isn't blank.
pub fn Lists.enter(edit self, line: Str, words: [Token]) {
  indent = lines.indent(line)
  first = words.find_where(word => word.issue() is not none)
  lead = first.map(at => line[..words[at].start].trim())

  if lines.list_item(line) is not none or (lead == "" and not @headings.is_empty()) {
    @begin_item(indent, lines.is_unticked_box(lead else ""))
  } else if indent > @margin and edit @item is some(item) {
    (item.depth, item.is_new) = (min(item.depth, indent), false)
    if edit @headings.last() is some(heading) { heading.is_label = false }
  } else {
    (@headings, @item) = ([], none)
  }
}

// Returns the relation of the list of blockers or fixes that the line is in.
pub fn Lists.link_relation(self) -> Relation? {
  relation = (try (try @item).phrase).relation
  if relation == :duplicate_of { none } else { relation }
}

// Returns what the line says as part of an item. `found` has the line's phrases.
pub fn Lists.read(edit self, words: [Token], found: [Phrase]) -> Phrase? {
  if edit @item is some(item) { item.read(words, found) } else { none }
}

fn Lists.begin_item(edit self, indent: Int, is_box: Bool) {
  @margin = if @headings.is_empty() { indent } else { min(@margin, indent) }
  if edit @headings.last() is some(heading) and heading.is_label {
    (heading.depth, heading.is_label) = (min(heading.depth, indent), false)
  }

  // The only heading there is may have its list beside it, until it has had one under it.
  while @headings.last() is some(last)
      and last.depth > indent
      and (@headings.size > 1 or last.has_items) {
    _ = @headings.pop()
  }

  if edit @headings.last() is some(heading) and heading.depth <= indent { heading.has_items = true }

  if is_box and @headings.all(heading => heading.depth > indent) { @headings.clear() }
  phrase = @headings.last()?.phrase else if is_box { some(unticked_box) } else { none }
  @item = Item { phrase, depth: indent + 1 }
}

fn Item.read(edit self, words: [Token], found: [Phrase]) -> Phrase? {
  first = words.find_where(word => word.issue() is not none)
  if @is_new
      and first is some(at)
      and found.any(own => own.is_label and own.start < words[at].start < own.end) {
    @phrase = none
  }

  earlier = @words.size
  @words.extend(if earlier > 0 { words } else { words[(try first)..] })
  start = words[try first].start
  phrase = try @phrase

  named = objects.in_item(@words, phrase)
  if named.size <= earlier { return none }
  @words.remove_range(0, named.size - 1)
  Phrase { ..phrase, objects: named.issues, start, end: @words[0].end }
}

// Whether the line which was just read is part of an item that names a listed duplicate.
pub fn Lists.is_at_a_duplicate(self) -> Bool {
  @item is some(item) and item.phrase?.mood is some(:mentioned) and not item.words.is_empty()
}

// Notes that the line which was just read heads a list.
pub fn Lists.open(edit self, line: Str, words: [Token], phrase: Phrase) {
  item = @item else {
    (@headings, @margin) = ([Heading { phrase, depth: 0 }], lines.indent(line))
    return
  }

  // "- Blocks" and "- Blocked by these:" are labels, but "- #2 fixes" only describes #2.
  is_whole_line = words.all(word => phrase.start <= word.start < phrase.end)
  is_label = if not lines.ends_in_colon(line) {
    is_whole_line and phrase.subjects.is_empty()
  } else if lines.list_item(line) is none {
    is_whole_line or lines.indent(line) <= @margin
  } else {
    is_whole_line or item.words.is_empty()
  }

  @headings.push(Heading { phrase, depth: item.depth, is_label })
}
