// A table of every issue, with duplicates folded into their survivors.
import fields
import icons { Icon }
import extra/data_table { DataTable, Query }
import ../navigation { address_of }
import ../rules/board { Board }
import ../rules/clearing
import ../rules/ranking
import ../rules/tracing
import ../rules/tracker { Id }
import ../workspace
import ./issue_actions
import ./parts { IssueName, StatusPill, status_label }

// `duplicates` has their numbers and titles, so that a search for one finds its survivor.
pub data Row { id: Id, title: Text, status: Text, people: Int, blockers: Int, duplicates: Text }
pub Row is fields.Fields

const columns = [
  data_table.column("title", "Issue", also_shows: ["id", "duplicates"]),
  data_table.column("status", "Status", filter: true),
  data_table.column("people", "People waiting", numeric: true, searchable: false),
  data_table.column("blockers", "Open blockers", numeric: true, searchable: false),
]

fn rows_of(board: Board) -> List<Row> {
  var duplicates = Map<Id, List<Text>>()
  for id, issue in board.tracker.issues {
    edit folded = duplicates.get_or_insert(board.survivor(id), [])
    if board.survivor(id) != id { folded.push("{id} {issue.title}") }
  }

  duplicates.map((id, folded) => Row {
    id,
    title: parts.title_of(board, id),
    status: status_label(board, id),
    people: if board.is_over(id) { 0 } else { ranking.demand_for(board, id).people.size },
    blockers: if board.is_over(id) { 0 } else { tracing.open_blockers(board, id).size },
    duplicates: folded.join(" · "),
  })
}

// This outlasts the table, so that Back from an issue finds the same search and order.
var query = Query {}

pub view AllIssues() {
  live rows = rows_of(workspace.board)
  live table = data_table.table(
    @rows,
    row => row.id,
    columns,
    @query,
    default_sort: "-people",
    on.query: @query = value,
  )

  <title>"All issues · What is really blocking this"</title>
  <header class="row"><h1>"All issues"</h1><ClearButton/></header>
  <DataTable table={@table} label="Issues">
    view cell(row, field) {
      match field {
        "title" => {
          <a
            class="row-link issue-link"
            class.over={workspace.board.is_over(row.id)}
            href={address_of(row.id)}
          >
            <IssueName id={row.id}/>
          </a>
          if not row.duplicates.is_empty() {
            <small class="duplicates">"Folded in: {row.duplicates}"</small>
          }
        }
        "status" => <StatusPill id={row.id}/>
        else => "{@table.cell_text(row, field)}"
      }
    }
  </DataTable>
}

view ClearButton() {
  live count = clearing.clearable(workspace.board).size

  <button
    class="small end"
    data-tip="Those that are joined to open work stay"
    disabled={@count == 0}
    on.click={issue_actions.make(:clear_closed)}
  >
    <Icon name={icons.trash_2}/>"Clear closed issues ({@count.with_commas()})"
  </button>
}
