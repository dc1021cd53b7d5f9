// What a newcomer is told.
import icons { Icon }
import ../workspace
import ./paste_dialog

pub view ExampleNotice() {
  <p class="notice">
    "These are made-up issues from a notes app. Follow one down, take a task, mark it finished, or "
    <button class="link" on.click={paste_dialog.open()}>"paste your own"</button>
    "."
  </p>
}

pub view NoIssues() {
  <title>"What is really blocking this"</title>
  <section class="welcome">
    <Icon name={icons.waypoints}/>
    <h1>"What is really blocking this?"</h1>
    <p>
      "Paste some issues. The page reads “blocked by”, “duplicate of” and “fixed by” in them, and leads you to the work that can start today. Nothing leaves this browser."
    </p>
    <div class="row">
      <button class="primary" on.click={paste_dialog.open()}>"Paste your issues"</button>
      <button on.click={workspace.start_over_with_example()}>"Show the example"</button>
    </div>
  </section>
}
