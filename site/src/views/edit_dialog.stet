// The dialog in which one issue's text is corrected, or a missing issue is filled in.
import widgets/dialog
import ../navigation
import ../reading/paste
import ../rules/tracker { Id }
import ../workspace
import ./paste_help { PasteHelp }
import ./paste_preview { PastePreview }

// A click outside doesn't close it, since that would lose what has been typed.
pub view EditDialog(id: Id, on.close) {
  var text = workspace.board.tracker.issues.get(id)?.text else "{id} "
  live pasted = paste.read_again(id, @text, workspace.board.tracker.home)

  fn save() {
    if @pasted.entries.is_empty() { return }
    navigation.stay_here()
    workspace.add(copy @pasted)
    on.close()
  }

  <dialog.AlertDialog class="workbench" aria-labelledby="edit-title" on.close={on.close()}>
    <form on.submit={save()}>
      <h2 id="edit-title">"The text of {id}"</h2>
      <div class="sides">
        <textarea
          aria-label="Issue text"
          autofocus
          spellcheck="false"
          value={edit @text}
        ></textarea>
        <div class="reading">
          if @pasted.problem is some(problem) {
            <p class="alert warning" role="status">{problem}</p>
            <PasteHelp/>
          } else {
            <PastePreview pasted={@pasted} tracker={workspace.board.tracker}/>
          }
        </div>
      </div>
      <footer>
        <button type="button" on.click={on.close()}>"Cancel"</button>
        <button class="primary" disabled={@pasted.entries.is_empty()}>"Save"</button>
      </footer>
    </form>
  </dialog.AlertDialog>
}
