// Writes issues as gh's JSON, for tests to paste.
import json

// An author of none is a deleted account.
pub data Post { author: Text? = none, body: Text }

// Any other field that's none is left out, as it is when gh isn't asked for it.
pub data Exported {
  number: Int = 1,
  title: Text = "Crash",
  url: Text? = none,
  state: Text? = none,
  reason: Text? = none,
  author: Text? = none,
  body: Text? = none,
  comments: List<Post> = [],
  labels: List<Text> = [],
  assignees: List<Text> = [],
}

pub fn Exported.json(self) -> Text {
  optional = [("url", @url), ("state", @state), ("stateReason", @reason), ("body", @body)]
  object(
    optional.filter_map(((name, value)) => value.map(text => field(name, json.encode(text)))) + [
      field("number", "{@number}"),
      field("title", json.encode(@title)),
      field("author", account(@author)),
      field("comments", list(@comments.map(comment => post(comment)))),
      field("labels", list(@labels.map(label => object([field("name", json.encode(label))])))),
      field("assignees", list(@assignees.map(login => account(login)))),
    ]
  )
}

pub fn export_of(issues: [Exported]) -> Text { list(issues.map(issue => issue.json())) }

// `kind` is "issues" or "pull".
pub fn address_of(number: Int, kind: Str = "issues", project: Str = "ink/well") -> Text {
  "https://github.com/{project}/{kind}/{number}"
}

fn post(comment: Post) -> Text {
  object([field("author", account(comment.author)), field("body", json.encode(comment.body))])
}

fn account(login: Text?) -> Text {
  login.map(name => object([field("login", json.encode(name))])) else "null"
}

fn field(name: Str, value: Str) -> Text { "\"{name}\": {value}" }

fn object(fields: [Text]) -> Text { "\{{fields.join(", ")}}" }

fn list(items: [Text]) -> Text { "[{items.join(",\n")}]" }
