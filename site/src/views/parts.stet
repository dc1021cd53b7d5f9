// Small pieces that several screens use.
import avatar { Avatar }
import icons { Icon }
import ../navigation { address_of }
import ../rules/board { Board, Status }
import ../rules/offers { Standing }
import ../rules/tracker { Details, Id, Person }
import ../workspace

pub fn people_count(count: Int) -> Text { count.with_noun("person", "people") }

pub fn title_of(board: Board, id: Id) -> Text {
  board.tracker.issues.get(id)?.title else "Not pasted yet"
}

// Only a ready task is shown as yours, free or taken.
pub fn shown_standing(board: Board, id: Id) -> Standing? {
  if board.status(id) == :ready { offers.standing(board, id) } else { none }
}

pub fn status_label(board: Board, id: Id) -> Str {
  label_for(board.status(id), offers.standing(board, id))
}

table label_for(status: Status, standing: Standing) -> Str {
  :ready    | :yours => "Yours"
  :ready    | :free  => "Free"
  :ready    | :taken => "Taken"
  :blocked  | _      => "Blocked"
  :finished | _      => "Finished"
  :dropped  | _      => "Not planned"
  :missing  | _      => "Not pasted"
  :stray    | _      => "Stray duplicate"
}

pub view StatusPill(id: Id) {
  <span
    class="pill"
    data-status={workspace.board.status(id)}
    data-standing={shown_standing(workspace.board, id)}
  >
    {status_label(workspace.board, id)}
  </span>
}

pub view StatusIcon(id: Id) {
  live status = workspace.board.status(id)
  live standing = shown_standing(workspace.board, id)

  <span class="status-icon" data-status={@status} data-standing={@standing}>
    match @status {
      :ready if @standing == Standing.yours => <Icon name={icons.flag}/>
      :ready if @standing == Standing.taken => <Icon name={icons.user_check}/>
      :ready => <Icon name={icons.circle_play}/>
      :blocked => <Icon name={icons.circle_pause}/>
      :finished => <Icon name={icons.circle_check}/>
      :dropped => <Icon name={icons.circle_slash}/>
      :missing => <Icon name={icons.circle_dashed}/>
      :stray => <Icon name={icons.layers_2}/>
    }
  </span>
}

// An issue's number, which leads to it.
pub view Number(id: Id) {
  <a class="issue-number" href={address_of(id)} data-tip={title_of(workspace.board, id)}>{id}</a>
}

// Writes "#1, #2 and #3".
pub view Numbers(ids: [Id]) {
  for at, id in ids key id {
    if at > 0 {
      if at == ids.size - 1 { " and " } else { ", " }
    }
    <Number id={id}/>
  }
}

pub view IssueName(id: Id) {
  if workspace.board.survivor(id) == id {
    <StatusIcon id={id}/>
  } else {
    <span class="status-icon" data-status="duplicate"><Icon name={icons.layers_2}/></span>
  }
  <span><span class="muted">{id}</span> " {title_of(workspace.board, id)}"</span>
}

pub view IssueLink(id: Id) {
  <a class="issue-link" class.over={workspace.board.is_over(id)} href={address_of(id)}>
    <IssueName id={id}/>
  </a>
}

// Writes "ana, bo and cy".
pub fn in_words(names: [Text]) -> Text {
  [.., _, last] = names else return names.join("")
  "{names[..names.size - 1].join(", ")} and {last}"
}

// Says who else has a survivor, as in "Taken by maya", or "maya has it too" if it's mine.
pub fn who_has(board: Board, id: Id) -> Text? {
  details = offers.details_of(board, id)
  if not offers.has_holder(details) { return none }
  if not board.is_mine(id) { return "Taken by {holder_names(details)}" }
  "{holder_names(details)} {if offers.holders(details).size > 1 { "have" } else { "has" }} it too"
}

pub fn holder_names(details: Details) -> Text {
  names = offers.holders(details)
  if names.is_empty() { "somebody" } else { in_words(names) }
}

pub view DetailTags(details: Details) {
  if details.is_pull_request {
    <span class="tag holder">
      <Icon name={icons.git_pull_request}/>
      if details.author is some(author) { "Pull request by {author}" } else { "Pull request" }
    </span>
  }
  if not details.assignees.is_empty() {
    <span class="tag holder">
      <Icon name={icons.user_check}/>"Assigned to {in_words(details.assignees)}"
    </span>
  }
  for label in details.labels { <span class="tag label">{label}</span> }
}

const most_faces = 3

// The faces are decoration, since a count always goes with them.
pub view Faces(people: Set<Person>) {
  <span class="faces" aria-hidden="true">
    for person in people.keys()[..min(people.size, most_faces)] { <Avatar name={person}/> }
    if people.size > most_faces { <span class="more">"+{people.size - most_faces}"</span> }
  </span>
}
