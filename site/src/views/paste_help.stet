// Says what can be pasted.
import extra/code_view

pub const sample = """
  #1 Export crashes on large files
  Opened by @ana
  @bo: +1
  Duplicate of #2

  #2 Export runs out of memory
  Opened by @cy
  Blocked by #3 and #4

  #3 Stream rows to disk
  Opened by @bo

  #4 Upgrade the zip library
  Closed
  """

const gh_fields = "number,title,url,state,labels,assignees,author,body,comments"

// A pull request has no stateReason, and gh refuses to be asked for one.
const issues_command = "gh issue list --state all --limit 300 --json {gh_fields},stateReason"
const pulls_command = "gh pr list --state all --limit 300 --json {gh_fields}"

pub view PasteHelp() {
  <dl>
    <dt>"Each issue"</dt>
    <dd>"begins with a line such as " <code>"#12 Crash on save"</code> "."</dd>
    <dt>"Links"</dt>
    <dd>
      <Examples
        all={[
          "blocked by #3", "depends on #3", "blocks #3", "duplicate of #3", "fixed by #3",
          "fixes #3",
        ]}
      />
    </dd>
    <dt>"People"</dt>
    <dd>
      <Examples all={["Opened by @ana", "@bo: +1", "+1 from @cy, @di", "Supporters: ed, flo"]}/>
    </dd>
    <dt>"Who has it, and its kind"</dt>
    <dd><Examples all={["Assignees: @bo, @cy", "Labels: bug, docs", "Type: pull request"]}/></dd>
    <dt>"State"</dt>
    <dd><Examples all={["State: closed", "Closed as not planned", "Reopened"]}/></dd>
    <dt>"A whole GitHub project"</dt>
    <dd>
      <code_view.Code
        text={issues_command}
        title="Paste what this prints, for its issues"
        line_numbers={false}
        wrap
      />
    </dd>
    <dd>
      <code_view.Code
        text={pulls_command}
        title="Add those, then paste its pull requests"
        line_numbers={false}
        wrap
      />
    </dd>
  </dl>
}

view Examples(all: [Str]) {
  for at, example in all key at { <code>{example}</code> " " }
}
