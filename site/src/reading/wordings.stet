// Knows the words that begin a phrase, such as "blocked by", and the relation that each gives.
import ./nouns
import ./objects { pointed_at, this_before_colon }
import ./tokens { Token }
import ./vocabulary { duplicate_words, is_between }

pub type Relation = blocked_by | blocks | fixed_by | fixes | duplicate_of

// A loose wording may be some way from its issue, as in "blocked by the rewrite in #3". The others
// are everyday words, which only count when an issue comes next. A turned one has its subject after
// it, so "issues blocked by this: #3" has the relation of "blocks #3".
pub data Wording { relation: Relation, is_loose: Bool = false, is_turned: Bool = false }

table wording(words: Str) -> Wording? {
  "blocked by" or "blocked on" or "blocked until" => Wording { relation: :blocked_by, is_loose: true }
  "depends on" or "depend on" or "dependent on" => Wording { relation: :blocked_by, is_loose: true }
  "waiting on" or "waiting for"              => Wording { relation: :blocked_by, is_loose: true }
  "waits on" or "waits for" or "wait for"    => Wording { relation: :blocked_by, is_loose: true }
  "needs" or "requires" or "blocker"         => Wording { relation: :blocked_by }
  "blockers" or "dependencies" or "prerequisites" => Wording { relation: :blocked_by }
  "blocks" or "block" or "blocking" or "blocker for" => Wording { relation: :blocks }
  "required by" or "required for" or "needed for" => Wording { relation: :blocks }
  "fixed by" or "resolved by"                => Wording { relation: :fixed_by, is_loose: true }
  "fixed in" or "resolved in" or "closed by" => Wording { relation: :fixed_by }
  "fixes" or "closes" or "resolves"          => Wording { relation: :fixes }
  "duplicate of" or "dupe of" or "dup of"    => Wording { relation: :duplicate_of, is_loose: true }
  "duplicates" or "superseded by"            => Wording { relation: :duplicate_of }
  "favor of" or "favour of"                  => Wording { relation: :duplicate_of }
  else                                       => none
}

table converse(relation: Relation) -> Relation? {
  :blocked_by   => :blocks
  :blocks       => :blocked_by
  :fixed_by     => :fixes
  :fixes        => :fixed_by
  :duplicate_of => none
}

// Returns the wording of any kind that begins at a place in a line, and how many words it has.
pub fn begun_at(line: [Token], at: Int, before_list: Bool = false) -> (Wording, Int)? {
  turned_at(line, at)
    else blockers_at(line[at..], before_list)
    else wording_at(line[at..])
    else label_at(line, at)
}

// Returns the plain wording that the tokens begin with, and how many words it has.
pub fn wording_at(rest: [Token]) -> (Wording, Int)? {
  if rest.first()?.kind is not some(:word(_)) or rest[0].is_ordinary { return none }
  if rest is [first, second, ..]
      and second.kind is :word(_)
      and wording("{first.word()} {second.word()}") is some(found) {
    return (found, 2)
  }

  (try wording(rest[0].word()), 1)
}

// That's "blocked by this:" in "Issues blocked by this: #3". Its size runs to the colon.
pub fn turned_at(line: [Token], at: Int) -> (Wording, Int)? {
  size = try line[at..min(at + 3, line.size)].find_where(token => token.word() == "this")
  rest = line[at + size..]
  this_size = try this_before_colon(rest)
  words = line[at..at + size].map(token => token.word()).join(" ")
  found = try wording(if words is "fix" | "close" | "resolve" { "fixes" } else { words })
  if not ends_in_subject(line[..at]) { return none }

  // "A PR that fixes this:" often goes on to say how, as in "the same way as #3".
  is_loose = found.relation != :fixes or pointed_at(rest) is not none
  (Wording { relation: try converse(found.relation), is_loose, is_turned: true }, size + this_size)
}

// Whether the words before a phrase stand for issues that are named later, as "these are" and "a PR
// that" do. "This issue is" doesn't.
fn ends_in_subject(before: [Token]) -> Bool {
  last = before.find_last_where(token => token.is_before_pause or not is_between(token.word()))
  subject = before[..=(last else return false)]
  match subject {
    [.., token] if token.is_before_pause => false
    [.., comma, which] if comma.kind == :comma and which.word() == "which" =>
      nouns.ends_in_any(subject[..subject.size - 2])
    [.., token] if token.word() is "that" | "which" =>
      nouns.ends_in_any(subject[..subject.size - 1])
    else => nouns.ends_in_several(subject)
  }
}

// That's "Blocking issues: #3" or "Blocking PR: #3", or the same words as a heading. Elsewhere
// "blocking" is a verb, as in "Blocking issues #3 and #4".
fn blockers_at(rest: [Token], before_list: Bool) -> (Wording, Int)? {
  if not rest[0].is_first or rest[0].word() != "blocking" or rest[0].is_before_pause { return none }
  size = if rest.get(1)?.word() == "pull" { 3 } else { 2 }
  if size > rest.size or not nouns.ends_in_noun(rest[..size]) { return none }
  if not (rest[size - 1].is_before_colon or rest.size == size or before_list) { return none }
  (try wording("blockers"), size)
}

// That's "Duplicate: #3" or "Dupe: #3". Inside a sentence, "the duplicate #3" would mean the
// opposite.
fn label_at(line: [Token], at: Int) -> (Wording, Int)? {
  begins_field = at == 0 or line[at - 1].is_before_pause
  if not begins_field
      or not duplicate_words.has(line[at].word())
      or line.get(at + 1)?.issue() is none {
    return none
  }

  (Wording { relation: :duplicate_of }, 1)
}

// "Can't wait for #3!" and "Saving makes a duplicate of the row from #3" only look like phrases.
pub fn is_idiom(before: [Token], token: Token) -> Bool {
  match (token.word(), before[max(0, before.size - 2)..].map(word => word.word())) {
    ("wait", [.., "cannot" | "cant"] | ["can", "t" | "not"]) => true
    ("duplicate", ["make" | "makes" | "create" | "creates" | "adds" | "leaves" | "shows", "a"]) =>
      true
    else => false
  }
}
