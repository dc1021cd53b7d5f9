// The dialog in which one issue's text is corrected, or a missing issue is filled in.
import widgets/dialog
import ../navigation
import ../reading/paste
import ../rules/tracker { Id }
import ../workspace
import ./paste_help { PasteHelp }
import ./paste_preview { PastePreview }

// What's typed outlasts the dialog, so that Escape or Back loses nothing. It's filed under the text
// that it began from, so it never hides a newer one.
var drafts = Map<Text, Text>()

fn keep_draft(original: Text, draft: Text) { @drafts[original] = draft }

fn drop_draft(original: Text) { _ = @drafts.swap_remove(original) }

pub view EditDialog(id: Id, on.close) {
  var original =
    workspace.board.tracker.issues.get(id).map(issue => paste.text_to_edit(issue)) else "{id} "
  var text = @drafts.get(@original) else @original
  live pasted = paste.read_again(id, @text, workspace.board.tracker.home)

  fn save() {
    if @pasted.entries.is_empty() { return }
    navigation.stay_here()
    workspace.add(copy @pasted)
    finish()
  }

  fn finish() {
    drop_draft(copy @original)
    on.close()
  }

  <dialog.AlertDialog class="workbench" aria-labelledby="edit-title" on.close={on.close()}>
    <form on.submit={save()}>
      <h2 id="edit-title">"The text of {id}"</h2>
      <div class="sides">
        <textarea
          aria-label="Issue text"
          autofocus
          spellcheck="false"
          value={@text}
          on.input={
            @text = value
            keep_draft(copy @original, value)
          }
        ></textarea>
        <div class="reading">
          if @pasted.problem is some(problem) {
            <p class="alert warning" role="status">{problem}</p>
            <PasteHelp/>
          } else {
            <PastePreview pasted={@pasted} tracker={workspace.board.tracker}/>
          }
        </div>
      </div>
      <footer>
        <button type="button" on.click={finish()}>"Cancel"</button>
        <button class="primary" disabled={@pasted.entries.is_empty()}>"Save"</button>
      </footer>
    </form>
  </dialog.AlertDialog>
}
