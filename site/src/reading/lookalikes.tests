import ./trio { in_blocker, offered }

test "an open issue isn't finished by its own description" {
  said = each(
    "Open\n## Done\n- [x] Tokens\n## To do\n- [ ] Grammar",
    "Open\nClosed by the watchdog after 30 s",
    "Open\nIt crashes.\nStatus: done for Linux, Windows still to do",
    "State: done loading",
  )
  expect offered(in_blocker(said)) == "#2 (2), #3 (1)"
}

test "a real closing still counts" {
  said = each(
    "Done",
    "Status: Done",
    "State: closed (completed)",
    "Open\nClosed by @cy",
    "Open\nClosed on May 4",
    "Open\ncy closed this",
  )
  expect offered(in_blocker(said)) == "#1 (1), #3 (1)"
}
