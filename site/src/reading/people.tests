test "one person has one spelling" {
  expect ["@Ana", "ana,", "(@ANA)", "@ana."].all(word => person(word) == "ana")
  expect person("@Zoë") == person("zoe\u{308}") and person("@mary-jo") == "mary-jo"
  expect person("renovate[bot]") is none and person("@") is none
}

test "a comment names its speaker" {
  expect speaker("@Ana: me too") == some((some("ana"), "me too"))
  expect speaker("bo commented on May 3") == some((some("bo"), ""))
  expect speaker("I commented out that line") is none
  expect speaker("@ana can you look?") is none
}

test "an issue names its author" {
  for line in [
    "Opened by @ana on May 3",
    "reported by Ana",
    "author:\tana",
    "ana opened this issue today",
  ] {
    expect author(line) == "ana"
  }

  expect author("Reported by users on Windows") is none
  expect author("I opened this issue because it crashed") is none
}

test "a list of supporters is read, but not the people whom a speaker calls on" {
  expect listed("Supporters: ana, @Bo and cy", true) == ["ana", "bo", "cy"]
  expect listed("+1 from @ana and @bo", true) == ["ana", "bo"]
  expect listed("👍 @ana @bo", false) == ["ana", "bo"]
  expect listed("+1 @maintainer please fix", true).is_empty()
}

test "agreeing is told apart from other talk" {
  for said in ["+1", "Big +1!", "👍", "Same here, on Linux", "We need this"] {
    expect is_agreement(said)
  }

  for said in ["n+1 queries", "👍 12", "Not the same issue", "We don't need this", "The name too"] {
    expect not is_agreement(said)
  }
}
