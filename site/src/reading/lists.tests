// A list gets the phrase that heads it. No form of one may leave a blocked issue in the ranking.
import ../rules/board { Board }
import ../rules/ranking
import ../rules/tracker { Link }
import ./forms { Mood, Opening, write_list }
import ./paste
import ./samples { Source, Wording, link_to, tracker_saying }

table Ending | after: Str {
  colon      | ":"
  following  | " the following issues:"
  these      | " these:  "
  counted    | " two things:\n"
  fixes      | " the following fixes:"
  explained  | " these, which block the release:"
  bold       | " **the following:**"
  deduping   | " two changes that remove duplicates:"
  duplicated | " these, which are duplicates:"
}

test "a list gives a link for each issue that its items name, and no other" (
  opening: Opening,
  mood: Mood,
  wording: Wording,
  ending: Ending,
  items: List<forms.Item>,
  source: Source,
) {
  (list, named) = write_list(items)
  (earlier, adverb) = match mood {
    :stated => ("", "")
    :guessed => ("", "probably ")
    :denied => (named.map(id => "{wording.words} {id}\n").join(""), "no longer ")
  }

  heading = "{opening.before}{adverb}{wording.words}{ending.after}"
  tracker = tracker_saying("{earlier}{heading}{list}\nRelated:\n- #98", source)
  counts = mood == :stated or (mood == :guessed and not wording.is_fix)
  expect tracker.links == if counts { named.map(id => link_to(id, wording)) } else { [] }
}

test "a list gives the same links however it's spaced and stressed" (
  has_heading: Bool,
  items: List<forms.Item>,
  source: Source,
) {
  (space, stress) = (each(" ", "   ", "\t", " \t"), each("", "**", "_", "`"))
  (list, named) = write_list(items.map(item => if has_heading {
    item
  } else {
    forms.Item { ..item, bullet: :box }
  }))

  var said = list.replace("[ ] ", "[ ]{space}{stress}")
  for marker in ["-", "*", "1.", "2)"] { said = said.replace("\n{marker} ", "\n{marker}{space}") }

  expect tracker_saying("{if has_heading { "Blocked by:" } else { "Parts" }}{said}", source).links
    == named.map(id => link_to(id, :blocked_by))
}

test "an issue isn't offered while any one of the blockers that it lists is open" (
  ending: Ending?,
  first: forms.Item,
  others: List<forms.Item>,
  source: Source,
  pick: u8,
) {
  // Unticked boxes need no heading.
  heading = ending.map(it => "Blocked by{it.after}") else "Parts"
  items = ([first] + others).map(item => if ending is none {
    forms.Item { ..item, bullet: :box }
  } else {
    item
  })

  (list, named) = write_list(items)
  open = named[Int(pick) % named.size]

  var tracker = tracker_saying("{heading}{list}", source)
  for id in named {
    paste.read("{id} Task\n{if id == open { "Open" } else { "Closed" }}", "").add_to(edit tracker)
  }

  expect ranking.rank(Board(tracker)).map(task => task.id) == [open]
}

// `wording` is what the field means, and is none if its issues are only mentioned.
table Field | label: Str               | wording: Wording? {
  blockers  | "Blocked by"             | :blocked_by
  blocking  | "Blocking issues"        | :blocked_by
  blocks    | "Blocks"                 | :blocks
  waiters   | "Issues blocked by this" | :blocks
  fix       | "A PR that fixes this"   | :fixed_by
  fixed     | "Bugs fixed by this PR"  | :fixes
  copies    | "Duplicates"             | none
}

type Filling = blank | on_its_line | nested | beside

test "each field of a form gives its own links, whatever fields are next to it" (
  fields: List<(Field, Filling)>,
  has_bullets: Bool,
  source: Source,
) {
  var said = "", meant = List<Link>()
  for at, (field, filling) in fields {
    (first, second) = ("#{2 * at + 2}", "#{2 * at + 3}")
    said.add("{if has_bullets { "- " } else { "" }}{field.label}:")
    said.add(match filling {
      :blank => "\n"
      :on_its_line => " {first}, {second}\n"
      :nested => "\n  - {first}\n  - {second}\n"
      :beside => "\n- {first}\n- {second}\n"
    })

    if filling != :blank and field.wording is some(wording) {
      meant.extend([link_to(first, wording), link_to(second, wording)])
    }
  }

  expect tracker_saying(said, source).links == meant
}
