import ./trio { board_of, in_crash, offered }

test "an issue waits on its blocker, whatever words describe that" {
  text = in_crash(
    each(
      "Depends on the fixes in #2",
      "Depends on support for code blocks #2",
      "Depends on the non-blocking IO in #2",
      "Depends on the PR that fixes #2",
      "Blocked by:\n- Remove duplicates #2",
      "Blocked by:\n- Support code blocks #2",
      "Blocking issue: #2",
      "Blocking PR: #2",
      "Blocked by #2\nThis isn't blocked by #2 alone",
    )
  )
  expect board_of(text).blockers.has("#1", "#2") and board_of(text).survivor("#1") == "#1"
  expect offered(text) == "#2 (2), #3 (1)"
}

test "such a word is still a phrase where it begins a clause or an item" {
  said = each(
    "Requires Node 20 and fixes #2",
    "Blocked by upstream, blocks #2",
    "Waiting on CI (fixes #2)",
    "Blocked by:\n- Blocks: #2",
    "This fixes:\n- #2",
  )
  expect offered(in_crash(said)) == "#1 (2), #3 (1)"
}

test "a list of some fixes only mentions them" {
  said = each("Related fixes:\n- #2", "I tried these fixes:\n- #2")
  expect offered(in_crash(said)) == "#1 (1), #2 (1), #3 (1)"
}
