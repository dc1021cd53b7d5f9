// The fields above the lists, in which a label is set to "only" or "without".
import text_search
import unicode
import widgets/combobox { MultiSelect, Option }
import ../rules/narrowing { Setting }
import ../rules/tracker { Label }
import ../workspace

// `hidden` counts the ready tasks that the choice hides.
pub view LabelChoice(hidden: Int) {
  live counts =
    narrowing.label_counts(workspace.board.tracker, workspace.tasks.map(task => task.id))
  live has_choice = not workspace.choice.settings.is_empty()

  if @has_choice or not @counts.is_empty() {
    <div class="labels" role="group" aria-label="Labels" tabindex="-1">
      <LabelField setting={:only} name="Only" counts={@counts}/>
      <LabelField setting={:without} name="Without" counts={@counts}/>
      <p class="summary">
        <span role="status">
          if @has_choice {
            "{hidden.with_noun("ready task is", "ready tasks are")} hidden."
          }
        </span>
        if @has_choice {
          <button class="link" on.click={workspace.clear_labels()}>"Clear labels"</button>
        }
      </p>
    </div>
  }
}

view LabelField(setting: Setting, name: Str, counts: Map<Label, Int>) {
  var typed = ""

  // What's typed in full comes first, so that Enter takes "ui" and not "build".
  live offered = counts.keys()
    .filter(label => text_search.contains(label, @typed.trim()))
    .sorted_by(label => label != unicode.name_key(@typed))

  <span class="name" aria-hidden="true">{name}</span>
  <MultiSelect
    aria-label="{name} these labels"
    placeholder="Pick a label"
    no_options="No label matches."
    chosen={as_options(workspace.choice.labels(setting))}
    options={as_options(@offered)}
    on.search={@typed = value}
    on.change={workspace.set_labels(setting, value.map(option => option.value))}
  >
    view row(option) {
      <span class="option">
        <span class="label-name">{option.label}</span>
        <small>"{(counts.get(option.value) else 0).with_commas()} ready"</small>
      </span>
    }
  </MultiSelect>
}

fn as_options(labels: [Label]) -> List<Option> {
  labels.map(label => Option { value: label, label })
}
