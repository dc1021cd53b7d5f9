// The dialog in which issues are pasted.
import widgets/dialog
import widgets/toasts
import ../navigation
import ../reading/paste
import ../rules/renaming
import ../rules/tracker { Tracker }
import ../workspace
import ./paste_help { PasteHelp }
import ./paste_preview { PastePreview }

pub var is_open = false

// This outlasts the dialog, so that a stray click outside it loses nothing.
var draft = ""

pub fn open(pasted: Str = "") {
  @is_open = true
  if not pasted.is_blank() {
    @draft = if @draft.is_blank() { pasted } else { "{@draft}\n---\n{pasted}" }
  }
}

pub view PasteDialog() {
  var replaces_example = true
  var chosen_home = ""

  live starts_over = workspace.is_example and @replaces_example
  live tracker = if @starts_over { Tracker {} } else { workspace.board.tracker }
  live first_reading = paste.read_for(@tracker, @draft)
  live projects = if @first_reading.home.is_empty() { @first_reading.other_projects() } else { [] }
  live pasted = if @projects.has(@chosen_home) {
    paste.read(@draft, @chosen_home)
  } else {
    @first_reading
  }

  live renamed = renaming.with_home(@tracker, @pasted.home)
  live count = @pasted.entries.size.with_noun("issue", "issues")

  fn add() {
    first = copy (@pasted.entries.min_by(entry => -entry.issue.supporters.size) else return).id
    (added, message) = (copy @pasted, "Added {@count}.")
    if @starts_over { workspace.start_over_with(added) } else { workspace.add(added) }
    (@draft, @is_open) = ("", false)
    toasts.show(message, kind: :success)
    navigation.open(first)
  }

  <dialog.Dialog class="workbench" aria-labelledby="paste-title" on.close={@is_open = false}>
    <form on.submit={add()}>
      <h2 id="paste-title">"Paste issues"</h2>
      <div class="sides">
        <textarea
          aria-label="Issue texts"
          autofocus
          spellcheck="false"
          placeholder={paste_help.sample}
          value={edit @draft}
        ></textarea>
        <div class="reading">
          if @pasted.problem is some(problem) {
            <p class="alert danger" role="alert">{problem}</p>
          } else if @pasted.entries.is_empty() and not @draft.is_blank() {
            <p class="alert warning" role="alert">
              "No issue was found. Begin each with its number and title."
            </p>
          }
          if not @projects.is_empty() {
            <HomeChoice projects={@projects} chosen={edit @chosen_home}/>
          }
          if @pasted.entries.is_empty() {
            <PasteHelp/>
          } else {
            <PastePreview pasted={@pasted} tracker={@renamed}/>
          }
        </div>
      </div>
      <footer>
        if workspace.is_example {
          <label class="lead">
            <input type="checkbox" checked={edit @replaces_example}/>"Replace the example"
          </label>
        }
        if @draft.is_blank() {
          <button type="button" class="ghost" on.click={@draft = paste_help.sample}>
            "Try a sample"
          </button>
        }
        <button type="button" on.click={@is_open = false}>"Close"</button>
        <button class="primary" disabled={@pasted.entries.is_empty()}>
          if @pasted.entries.is_empty() { "Add issues" } else { "Add {@count}" }
        </button>
      </footer>
    </form>
  </dialog.Dialog>
}

view HomeChoice(projects: [Text], edit chosen: Text) {
  <label>
    "A project is named in full. Which one do plain numbers, such as #12, belong to?"
    <select value={edit @chosen}>
      <option value="">"None of those"</option>
      for project in projects { <option value={project}>{project}</option> }
    </select>
  </label>
}
