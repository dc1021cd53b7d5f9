import ./trio { board_of, in_blocker, in_blockers_json, offered }

test "a closed issue that's called a duplicate is folded into the one that it says to see" {
  said = each("@cy: Duplicate, see #3", "@cy: This is an exact duplicate. See #3", "Dupe: #3")
  for text in [
    in_blocker("Closed\n{said}"),
    in_blockers_json("CLOSED", "COMPLETED", said.replace("@cy: ", "")),
    in_blockers_json("CLOSED", "NOT_PLANNED", said.replace("@cy: ", "")),
  ] {
    expect board_of(text).survivor("#2") == "#3" and offered(text) == "#3 (3)"
  }
}

test "a closed issue whose resolution is \"duplicate\" needs untangling" {
  text = in_blocker("Closed\nResolution: duplicate")
  expect board_of(text).status("#2") == :stray and offered(text) == "#3 (1)"
}

test "calling an issue a duplicate doesn't close it" {
  text =
    each(in_blocker("@cy: Duplicate, see #3"), in_blockers_json("OPEN", "", "Duplicate, see #3"))
  expect offered(text) == "#2 (2), #3 (1)"
}

test "a closed issue that only has the word \"duplicate\" in it is finished" {
  text = in_blocker("Closed\n@cy: {each("Duplicate rows are gone now", "Not a duplicate, see #3")}")
  expect board_of(text).status("#2") == :finished and offered(text) == "#1 (1), #3 (1)"
}
