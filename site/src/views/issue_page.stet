// The screen for one issue. A duplicate keeps its own title and text, but all the rest is its
// survivor's.
import ../rules/tracker { Id }
import ../workspace
import ./issue_actions { IssueActions }
import ./issue_map { IssueMap }
import ./issue_text { IssueText }
import ./relations { Relations }
import ./parts { DetailTags, StatusPill, title_of }
import ./verdict { Verdict }
import ./waiting { Waiting }

pub view IssuePage(id: Id) {
  live survivor = workspace.board.survivor(id)

  <title>"{id} {title_of(workspace.board, id)} · What is really blocking this"</title>
  <article>
    <header>
      <p class="kicker">
        if @survivor == id {
          <StatusPill id={id}/>
        } else {
          <span class="pill" data-status="duplicate">"Duplicate"</span>
        }
        <span class="muted">{id}</span>
      </p>
      <IssueActions id={id}/>
      <h1>{title_of(workspace.board, id)}</h1>
      if workspace.board.tracker.issues.get(id) is some(issue) {
        <p class="tags"><DetailTags details={issue.details}/></p>
      }
    </header>
    <Verdict id={id}/>
    <IssueMap id={@survivor}/>
    <div class="details">
      <div class="stack">
        if workspace.board.tracker.issues.get(id) is some(issue) {
          <h2>"What {id} says"</h2>
          <IssueText id={id} text={issue.text} home={workspace.board.tracker.home}/>
        }
        <Relations id={@survivor}/>
      </div>
      if not workspace.board.is_over(id) { <Waiting id={@survivor}/> }
    </div>
  </article>
}
