// An issue browser that sees through duplicates and chains of blockers.
import site
import widgets/toasts
import ./navigation
import ./views/all_issues { AllIssues }
import ./views/issue_page { IssuePage }
import ./views/paste_dialog { PasteDialog }
import ./views/top_bar { TopBar }
import ./views/start_today { StartToday }
import ./views/snags { Stuck }

const config = site.Config { base: "./" }

fn take_paste(event: TextEvent) {
  if event.in_text_field { return }
  event.prevent_default()
  paste_dialog.open(event.text)
}

view Page() {
  <div class="app" on.paste={take_paste(event)}>
    <TopBar/>
    <div class="body">
      <main>
        if navigation.issue is some(id) { <IssuePage id={id} key={id}/> } else { <AllIssues/> }
      </main>
      <aside><StartToday/><Stuck/></aside>
    </div>
    if paste_dialog.is_open { <PasteDialog/> }
    <toasts.ToastList/>
  </div>
}
