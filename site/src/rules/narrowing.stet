// The labels that I've chosen, to narrow the lists by.
import json { Json }
import ./tracker { Id, Label, Tracker }

pub type Setting = only | without

pub data Choice { settings: Map<Label, Setting> = Map() }
pub Choice is Json

pub fn Choice.labels(self, setting: Setting) -> List<Label> {
  @settings.keys().filter(label => @settings[label] == setting)
}

// Gives a setting to just these labels. One that had the other setting loses that.
pub fn Choice.set(edit self, setting: Setting, labels: [Label]) {
  claim every label: Label {
    @settings.get(label)
      == if labels.has(label) {
        some(setting)
      } else if (old @settings).get(label) == setting {
        none
      } else {
        (old @settings).get(label)
      }
  }

  @settings.retain((_, given) => given != setting)
  for label in labels { @settings[label] = setting }
}

// Whether a task with these labels shows.
pub fn Choice.admits(self, labels: [Label]) -> Bool {
  spec has_any_only = any _, setting in @settings { setting == :only }

  claim result
    == ((every label in labels { @settings.get(label) != Setting.without })
      and (not has_any_only or any label in labels { @settings.get(label) == Setting.only }))

  if labels.any(label => @settings.get(label) == Setting.without) { return false }
  labels.any(label => @settings.has(label)) or @settings.all((_, setting) => setting != :only)
}

// Counts how many of `tasks` have each label that any issue has, with the commonest first.
pub fn label_counts(tracker: Tracker, tasks: [Id]) -> Map<Label, Int> {
  var counts = Map<Label, Int>()
  for _, issue in tracker.issues {
    for label in issue.details.labels { counts[label] = 0 }
  }

  for id in tasks {
    for label in tracker.issues[id].details.labels { counts[label] += 1 }
  }

  Map.of(
    counts.keys().sorted_by(label => (-counts[label], label[..])),
    label => (label, counts[label]),
  )
}
