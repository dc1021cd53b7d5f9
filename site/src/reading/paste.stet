// Reads all that someone has pasted, so that it can be previewed and then added.
import ../rules/changes
import ../rules/tracker { Id, Issue, Link, Tracker }
import ./github
import ./headings { Section }
import ./references { Scope }
import ./thread

pub data Entry { key id: Id, issue: Issue, links: List<Link> }

pub data Paste {
  entries: List<Entry> = [],
  home: Text,
  skipped_lines: Int = 0,
  kept_lines: Int = 0,
  problem: Text? = none,
}

pub fn read(text: Str, home: Str) -> Paste {
  if github.looks_like_json(text) {
    export = github.read(text, home) catch error {
      return Paste { home, problem: "This looks like JSON, but it can't be read: {error}" }
    }

    unique = Map.of(export.sections, section => (section.id, section)).values()
    return Paste { entries: unique.map(section => entry(section, export.home)), home: export.home }
  }

  sections = headings.split(text, Scope { home, project: home })
  Paste {
    entries: sections.found.map(section => entry(section, home)),
    home,
    skipped_lines: sections.skipped_lines,
    kept_lines: sections.kept_lines,
  }
}

// Reads a new text for one issue. No line in it starts another, and it keeps its number.
pub fn read_again(id: Id, text: Str, home: Str) -> Paste {
  if headings.of_one(text, Scope { home, project: home }) is some(section) and section.id == id {
    return Paste { entries: [entry(section, home)], home }
  }

  Paste { home, problem: "The first line has to be {id} and a title." }
}

fn entry(section: Section, home: Str) -> Entry {
  reading = thread.read(section.id, section.text, home)
  issue = Issue {
    title: section.title,
    text: section.text,
    state: reading.state,
    state_in_text: reading.state,
    supporters: reading.supporters,
  }

  Entry { id: section.id, issue, links: reading.links }
}

// The other projects that the links name. One of them may really be this one, spelled in full.
pub fn Paste.other_projects(self) -> List<Text> {
  linked = @entries.flat_map(entry => entry.links).flat_map(link => [link.waiter, link.blocker])
  ids = linked + @entries.filter_map(entry => entry.issue.original())
  Set.of(ids.map(id => Text(references.project_of(id))))
    .keys()
    .filter(project => not project.is_empty())
}

pub fn Paste.add_to(self, edit tracker: Tracker) {
  tracker.home = @home
  for entry in @entries {
    changes.put(edit tracker, entry.id, entry.issue, entry.links)
  }
}
