test "the ways to close an issue are told apart" {
  for line in [
    "State: CLOSED",
    "ana closed this as completed in #4",
    "Closing as fixed, not a duplicate",
  ] {
    expect event(line, false) == some(:state(:finished))
  }

  for line in ["Closed as not planned", "Status: wontfix", "Closing this as stale"] {
    expect event(line, false) == some(:state(:dropped))
  }

  for line in ["Closed as duplicate", "ana closed this as a duplicate of #4", "State: duplicate"] {
    expect event(line, false) == some(:state(:duplicate(none)))
  }

  expect event("ana reopened this on May 3", false) == some(:reopened)
}

test "a bare word only counts where it's allowed, and everyday talk never does" {
  expect event("Merged", true) == some(:state(:finished))
  expect event("Merged", false) is none
  for line in [
    "I closed this dialog",
    "Closing the lid crashes it",
    "Open the app",
    "Status bar is blank",
  ] {
    expect event(line, true) is none
  }
}

test "a line with a caveat closes nothing, but can still call the issue a duplicate" {
  for (line, is_heading, duplicate) in [
    ("Closed as REASON?", false, guess),
    ("Closed as REASON by mistake", false, call),
    ("Closed by the crew as REASON", false, call),
    ("## Closed as REASON", true, call),
  ] {
    expect event(line.replace("REASON", "fixed"), true, is_markdown_heading: is_heading) is none
    expect event(line.replace("REASON", "a duplicate"), true, is_markdown_heading: is_heading)
      == duplicate
  }
}
