// An issue browser that sees through duplicates and chains of blockers.
import icons { Icon }
import site
import ./navigation
import ./views/issue_page { IssuePage }
import ./views/start_today { StartToday }
import ./views/snags { Stuck }

const config = site.Config { base: "./" }

view Page() {
  <div class="app">
    <header class="top">
      <a class="name" href="?"><Icon name={icons.waypoints}/>"What is really blocking this"</a>
    </header>
    <div class="body">
      <main>
        if navigation.issue is some(id) { <IssuePage id={id} key={id}/> }
      </main>
      <aside><StartToday/><Stuck/></aside>
    </div>
  </div>
}
