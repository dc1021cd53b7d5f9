// Reads all that someone has pasted, so that it can be previewed and then added.
import ../rules/changes
import ../rules/renaming
import ../rules/renaming_spec { is_carried_over, is_renamed, short_link }
import ../rules/tracker { Id, Issue, Link, Tracker }
import ./github
import ./headings { Section }
import ./references { Scope }
import ./thread

pub type Entry {
  pub readonly key id: Id,
  pub readonly issue: Issue,
  pub readonly links: List<Link>,
}
  // Otherwise pasting some other issue again could take the link away.
  claim every link in @links { link.read_from == @id }

pub type Paste {
  pub readonly entries: List<Entry> = [],
  pub readonly home: Text,
  pub readonly skipped_lines: Int = 0,
  pub readonly kept_lines: Int = 0,
  pub readonly problem: Text? = none,
}
  // Otherwise adding the later entry would take the earlier one's links away.
  claim every later in 0..@entries.size {
    every earlier in 0..later { @entries[earlier].id != @entries[later].id }
  }

// Reads what's to be added to a tracker.
pub fn read_for(tracker: Tracker, text: Str) -> Paste {
  // Only a person can say which project the saved numbers belong to. After a wrong guess, another
  // project's #2 would replace this one's.
  claim tracker.issues.is_empty() or result.home == tracker.home

  read(text, tracker.home, may_guess_home: tracker.issues.is_empty())
}

pub fn read(text: Str, home: Str, may_guess_home: Bool = true) -> Paste {
  claim may_guess_home or result.home == home

  if github.looks_like_json(text) {
    export = github.read(text, home, may_guess_home) catch error {
      return Paste { home, problem: "This looks like JSON, but it can't be read: {error}" }
    }

    unique = Map.of(export.sections, section => (section.id, section)).values()
    return Paste { entries: unique.map(section => entry(section, export.home)), home: export.home }
  }

  sections = headings.split(text, Scope { home, project: home })
  Paste {
    entries: sections.found.map(section => entry(section, home)),
    home,
    skipped_lines: sections.skipped_lines,
    kept_lines: sections.kept_lines,
  }
}

pub fn text_to_edit(issue: Issue) -> Text {
  if issue.were_details_read { issue.text } else { github.with_gh_line(issue.text) }
}

// Reads a new text for one issue. No line in it starts another, and it keeps its number.
pub fn read_again(id: Id, text: Str, home: Str) -> Paste {
  if headings.of_one(text, Scope { home, project: home }) is some(section) and section.id == id {
    return Paste { entries: [entry(section, home)], home }
  }

  Paste { home, problem: "The first line has to be {id} and a title." }
}

fn entry(section: Section, home: Str) -> Entry {
  claim result.id == section.id

  reading = thread.read(section.id, section.text, home)
  issue = Issue {
    title: section.title,
    text: section.text,
    state: reading.state,
    state_in_text: reading.state,
    supporters: reading.supporters,
    details: reading.details,
    were_details_read: true,
  }

  Entry { id: section.id, issue, links: reading.links }
}

// The other projects that the paste names. One of them may really be this one, spelled in full.
pub fn Paste.other_projects(self) -> List<Text> {
  linked = @entries.flat_map(entry => entry.links).flat_map(link => [link.waiter, link.blocker])
  ids = @entries.map(entry => entry.id)
    + linked
    + @entries.filter_map(entry => entry.issue.original())
  Set.of(ids.map(id => Text(references.project_of(id))))
    .keys()
    .filter(project => not project.is_empty())
}

pub fn Paste.add_to(self, edit tracker: Tracker) {
  // That's the tracker as it was, unless this is the paste that says which project it is.
  spec before = renaming.with_home(old tracker, @home)

  claim is_renamed(old tracker, before)

  // Each issue is stored as it was read, in the state that was previewed, and no other changes.
  claim every entry in @entries { entry.is_stored(before, tracker) }
  claim every id: Id {
    has_entry(@entries, id) or tracker.issues.get(id) == before.issues.get(id)
  }

  // The links are those that were read, those of the other issues, and those made by hand.
  claim every link: Link {
    tracker.links.has(link) == is_read_or_kept(link, @entries, before.links)
  }

  // So a paste that picks the project loses no other issue's link, and changes no other issue but
  // for shortening and joining.
  claim (old tracker).home == @home or every link in (old tracker).links {
    tracker.links.has(short_link(link, @home))
      or (link.read_from is some(source) and has_entry(@entries, renaming.shorten(source, @home)))
  }

  claim (old tracker).home == @home or every id, _ in (old tracker).issues {
    has_entry(@entries, renaming.shorten(id, @home))
      or is_carried_over(id, (old tracker).issues, tracker.issues, @home)
  }

  claim tracker.home == @home and tracker.mine == before.mine

  tracker = renaming.with_home(tracker, @home)
  for entry in @entries {
    changes.put(edit tracker, entry.id, entry.issue, entry.links)
  }
}

spec fn Entry.is_stored(self, before: Tracker, after: Tracker) -> Bool {
  after.issues.get(@id) == Issue { ..@issue, state: changes.state_after_paste(before, @id, @issue) }
}

spec fn has_entry(entries: [Entry], id: Id) -> Bool {
  any entry in entries { entry.id == id }
}

spec fn is_read_or_kept(link: Link, entries: [Entry], before: [Link]) -> Bool {
  (any entry in entries { entry.links.has(link) })
    or (before.has(link) and every entry in entries { link.read_from != entry.id })
}
