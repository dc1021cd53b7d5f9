// Lists the people who are waiting for an issue, and shows that each of them counts once.
import avatar { Avatar }
import ../rules/ranking
import ../rules/tracing { Share }
import ../rules/tracker { Id, Person }
import ../workspace
import ./parts { IssueLink, people_count }

pub view Waiting(id: Id) {
  live demand = ranking.demand_for(workspace.board, id)
  live shares = tracing.shares(workspace.board, @demand)
  live repeats = @shares.sum(share => share.repeats.size)

  <section class="waiting stack">
    <h2>"{people_count(@demand.people.size)} waiting"</h2>
    if @shares.is_empty() {
      <p class="muted">"No text names an author or a +1 for this."</p>
    }
    if @repeats > 0 {
      <p class="muted">"A faded name has been counted further up, and counts only once."</p>
    }
    for share in @shares { <Supporters share={share}/> }
  </section>
}

view Supporters(share: Share) {
  <div class="share">
    <IssueLink id={share.id}/>
    <ul>
      for person in share.people { <li class="person"><Name person={person}/></li> }
      for person in share.repeats {
        <li class="repeat" data-tip="Already counted"><Name person={person}/></li>
      }
    </ul>
  </div>
}

view Name(person: Person) {
  <Avatar name={person} aria-hidden="true"/>
  <span class="handle">{person}</span>
}
