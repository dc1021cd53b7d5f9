// Which screen is showing. That's kept in the query string, so that Back works, and so that the
// page can be served from any folder of a plain file host.
import router
import ./rules/tracing
import ./rules/tracker { Id }
import ./workspace

pub live shows_all = router.query("show") == "all"

pub live issue: Id? = match router.query("issue") {
  _ if @shows_all => none
  some(name) => if name.has('#') { name } else { "#{name}" }
  none => tracing.most_popular(workspace.board)
}

// The address leaves off the "#", which would have to be escaped.
pub fn address_of(id: Id) -> Href { "?issue={id.strip_prefix("#") else id}" }

pub fn open(id: Id) { router.push(address_of(id)) }

// The page opens on the most popular report, and a change could make that a different one.
pub fn stay_here() {
  if router.query("issue") is none and @issue is some(id) { router.replace(address_of(id)) }
}

pub fn open_all() { router.push("?show=all") }

pub fn open_first_screen() { router.push("?") }
