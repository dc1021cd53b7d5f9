import ./tracker { Id, Issue }

fn duplicates(pairs: [(Str, Str)]) -> Map<Id, Issue> {
  Map.of(pairs, ((id, original)) => (Text(id), Issue { title: "", state: :duplicate(original) }))
}

test "a chain of duplicates ends at one survivor, in whichever order it was pasted" {
  chain = [("#1", "#2"), ("#2", "#3"), ("#3", "#4")]
  for pairs in [chain[..].map(pair => pair), chain.reversed()] {
    folding = fold(duplicates(pairs))
    for id in ["#1", "#2", "#3", "#4"] { expect folding.survivor(id) == "#4" }
    expect folding.survivor("#5") == "#5"
  }
}

test "issues that are duplicates of each other end up under one of them" {
  folding = fold(duplicates([("#1", "#2"), ("#2", "#1"), ("#3", "#1"), ("#4", "#4")]))
  for id in ["#1", "#2", "#3"] { expect folding.survivor(id) == "#2" }
  expect folding.survivor("#4") == "#4"
}
