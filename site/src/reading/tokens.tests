import ./lines

fn issues_in(line: Str, scope: Scope = Scope {}) -> List<Id> {
  split(lines.split(line)[0].words, scope).filter_map(token => token.issue())
}

test "an issue is named by its number, its address or a link" {
  expect issues_in("See #12, (#013) and PR#14.") == ["#12", "#13", "#14"]
  expect issues_in("Ink/Well#3 or https://github.com/ink/well/pull/4#issuecomment-9.")
    == ["ink/well#3", "ink/well#4"]
  expect issues_in("[the #1 rewrite](https://gitlab.com/ink/well/-/issues/5)") == ["ink/well#5"]
}

test "colors, headings and struck text name no issue" {
  expect issues_in("# 12 #12ab34 C#9 ~~#5~~ #99999999999999999999 https://example.com/12")
    .is_empty()
}

test "another project's number is kept apart from this one's" {
  line = "#1 ink/well#2 other/lib#3"
  expect issues_in(line, Scope { home: "ink/well", project: "ink/well" })
    == ["#1", "#2", "other/lib#3"]
  expect issues_in(line, Scope { home: "ink/well", project: "other/lib" })
    == ["other/lib#1", "#2", "other/lib#3"]
  expect issues_in(line, Scope { home: "ink/well" }) == ["#1", "#2", "other/lib#3"]
}

test "the tokens of any line are in order, and can be cut out of it" (line: Text) {
  var end = 0
  for token in split(line, Scope {}) {
    expect end <= token.start and not line[token.start..token.end].is_empty()
    end = token.end
  }
}

test "a break of one kind is a break of every weaker kind too" {
  words = split("a. b; c, d: e and f", Scope {})
  firsts = Break.all.map(weakest => Text(after_last_break(words, weakest)[0].word()))
  expect firsts == ["b", "c", "d", "e", "f"]
}
