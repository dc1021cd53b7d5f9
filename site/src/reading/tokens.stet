// Splits a line into the words, issues and punctuation that phrases are made of.
import unicode
import ../rules/tracker { Id }
import ./lines
import ./people
import ./references { Scope }
import ./vocabulary { conjunctions }

const word_bytes = ascii_set_where(c => c is 'a'..='z' | 'A'..='Z' | '0'..='9')
const padding = ascii_set(" *_")
const spacing = ascii_set(" *_`'")
const dividers = ["|", "·", "•", "\t", " / ", " - ", "–", "—"]

pub type Kind =
  | word(Text)  // It's in lower case. An apostrophe splits a word, so "isn't" is "isn" and "t".
  | issue(Id)
  | comma
  | semicolon
  | open_bracket
  | close_bracket
  | full_stop
  | question_mark

pub data Token {
  kind: Kind,
  start: Int,
  end: Int,
  is_after_space: Bool,    // "off-by-one" is three tokens, and only the first comes after a space.
  is_after_divider: Bool,  // That's a dash, or a sign that parts two fields, such as "|".
  is_after_square_bracket: Bool,
  is_before_pause: Bool,  // A pause is a colon or a dash, as in "No - blocked by #3".
  is_before_colon: Bool,
  is_before_word: Bool,  // A word comes next, with no sign such as "|" in between.
  is_in_backticks: Bool = false,
  // It begins no phrase, as "fixes" doesn't in "Depends on the fixes in #2".
  is_ordinary: Bool = false,
  is_first: Bool = false,  // It starts the line, but for any "@ana:" or an item's number.
}

pub fn Token.word(self) -> Str {
  if @kind is :word(word) { word } else { "" }
}

pub fn Token.issue(self) -> Id? {
  if @kind is :issue(id) { id } else { none }
}

// What can part the words of a line, from the strongest to the weakest. Rules differ in how weak a
// break they stop at, so each names its own.
pub type Break =
  | sentence  // That's a full stop or a question mark.
  | semicolon
  | comma
  | pause        // That's a colon or a dash.
  | conjunction  // That's "and", "but" and the like, or an opening bracket.

// Whether the token is a break of that kind or a stronger one. A pause has no token of its own, so
// the one before it stands for it.
pub fn Token.is_break(self, down_to: Break) -> Bool {
  match @kind {
    :full_stop | :question_mark => true
    :semicolon => down_to != :sentence
    :comma => down_to is :comma | :pause | :conjunction
    _ if @is_before_pause => down_to is :pause | :conjunction
    else => down_to == :conjunction and (@kind == :open_bracket or conjunctions.has(@word()))
  }
}

pub fn after_last_break(words: [Token], down_to: Break) -> [Token] {
  words[(words.find_last_where(token => token.is_break(down_to)) else -1) + 1..]
}

// Returns the sentence that has the token at `at`.
pub fn sentence_at(line: [Token], at: Int) -> [Token] {
  start = at - after_last_break(line[..at], down_to: :sentence).size
  size =
    line[start..].find_where(token => token.is_break(down_to: :sentence)) else line.size - start
  line[start..start + size]
}

// Returns a text's words without any punctuation. Unlike a token, such a word may have any letters,
// and "#3" is only "3".
pub fn bare_words(text: Str) -> List<Str> {
  unicode.split_where(text, c => not unicode.is_word_char(c)).filter(word => not word.is_empty())
}

pub fn split(line: Str, scope: Scope) -> List<Token> {
  var tokens = List<Token>(), start = 0
  while start < line.size {
    if line[start] >= 128 {
      start += 1
      continue
    }

    (kind, size) = leading(line[start..], scope)
    if kind is some(found) {
      gap = line[(tokens.last()?.end else 0)..start]
      tokens.push(Token {
        kind: found,
        start,
        end: start + size,
        is_after_space: gap.bytes.any(c => c.is_space()),
        is_after_divider: gap != " " and dividers.any(divider => gap.contains(divider)),
        is_after_square_bracket: gap.has('['),
        is_before_pause: begins_with_pause(line[start + size..]),
        is_before_colon: line.bytes.get(line.bytes.skip(start + size, padding)) == ':',
        is_before_word: line.bytes.get(line.bytes.skip(start + size, spacing)) is some(c)
          and word_bytes.has(c),
      })
    }

    start += size
  }

  for (from, to) in lines.inline_code(line) {
    inside = tokens.partition_point(token => token.start < from)
    for at in inside..tokens.partition_point(token => token.start < to) {
      tokens[at].is_in_backticks = true
    }
  }

  if edit tokens.get(lead_size(line, tokens)) is some(first) { first.is_first = true }
  tokens
}

// Counts the tokens that come before what a line says.
fn lead_size(line: Str, tokens: [Token]) -> Int {
  start = people.speaker(line.trim()).map(((_, said)) => line.trim_end().size - said.size) else 0
  at = tokens.find_where(token => token.start >= start) else tokens.size
  is_numbered = tokens[at..] is [number, mark, ..]
    and mark.kind is :full_stop | :close_bracket
    and number.word().to_int() is not none
  if is_numbered { at + 2 } else { at }
}

fn begins_with_pause(text: Str) -> Bool {
  [":", " - ", " –", " —", "—"].any(pause => text.starts_with(pause))
}

fn leading(text: Str, scope: Scope) -> (Kind?, Int) {
  if text[0] is not '.' | '/' | '-' | '_' and references.leading(text) is some(reference) {
    return (:issue(scope.id_of(reference)), reference.size)
  }

  // C#9 is a language, though PR#9 is an issue.
  if text[0] is 'C' | 'F' and text[1..].starts_with("#") {
    return (:word(text[..2].lower_ascii()), 2)
  }

  size = text.bytes.skip(0, word_bytes)
  if size > 0 { return (:word(text[..size].lower_ascii()), size) }

  // The dot in "v2.1" doesn't end a sentence.
  is_in_word = text.size > 1 and word_bytes.has(text[1])
  (if is_in_word and text[0] == '.' { none } else { punctuation(text[0]) }, 1)
}

table punctuation(byte: u8) -> Kind? {
  ',' or '&' => :comma
  '('        => :open_bracket
  ')'        => :close_bracket
  ';'        => :semicolon
  '.' or '!' => :full_stop
  '?'        => :question_mark
  else       => none
}
