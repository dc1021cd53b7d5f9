// An issue browser that sees through duplicates and chains of blockers.
import site
import widgets/dialog
import widgets/toasts
import widgets/tooltips
import ./navigation
import ./views/all_issues { AllIssues }
import ./views/issue_page { IssuePage }
import ./views/paste_dialog { PasteDialog }
import ./views/snags { Stuck }
import ./views/start_today { StartToday }
import ./views/top_bar { TopBar }
import ./views/welcome { ExampleNotice, NoIssues }
import ./workspace

const config = site.Config { base: "./" }

fn take_paste(event: TextEvent) {
  if event.in_text_field { return }
  event.prevent_default()
  paste_dialog.open(event.text)
}

view Page() {
  <div class="app" on.paste={take_paste(event)} on.keydown={top_bar.press(event)}>
    <TopBar/>
    if workspace.board.tracker.issues.is_empty() { <main><NoIssues/></main> } else { <Browser/> }
    if paste_dialog.is_open { <PasteDialog/> }
    <dialog.ConfirmDialog/>
    <toasts.ToastList/>
    <tooltips.Tooltips/>
  </div>
}

view Browser() {
  <div class="body">
    <main tabindex="-1">
      if workspace.is_example { <ExampleNotice/> }
      if navigation.issue is some(id) { <IssuePage id={id} key={id}/> } else { <AllIssues/> }
    </main>
    <aside id="lists"><StartToday/><Stuck/></aside>
  </div>
}
