// An issue browser that sees through duplicates and chains of blockers.
import icons { Icon }
import site
import ./views/start_today { StartToday }

const config = site.Config { base: "./" }

view Page() {
  <div class="app">
    <header class="top">
      <a class="name" href="?"><Icon name={icons.waypoints}/>"What is really blocking this"</a>
    </header>
    <div class="body">
      <main></main>
      <aside><StartToday/></aside>
    </div>
  </div>
}
