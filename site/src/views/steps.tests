// Steps and questions that several page tests share.
import test_tabs { BrowserTab, css, open_tab }

pub fn paste_issues(tab: BrowserTab, text: Str) {
  tab.click("Paste issues")
  tab.type("Issue texts", text)
  tab.click(css(".workbench .primary"))
}

pub fn open_with(text: Str) -> BrowserTab {
  tab = open_tab("/")
  paste_issues(tab, text)
  tab
}

// Reads the ranking back, as in ["#3: 2"] where two people wait behind #3.
pub fn ranking_on(tab: BrowserTab, within: Str = "aside") -> List<Text> {
  (abouts, counts) =
    (tab.texts(css("{within} .task .about")), tab.texts(css("{within} .task .count b")))
  List.filled_by(abouts.size, at => "{abouts[at].cut(' ').0}: {counts[at]}")
}

// Reads back "Yours", "Start today" and "Already taken", as in "#3: 3 | #4: 4, #5: 1 | ".
pub fn lists_on(tab: BrowserTab) -> Text {
  ["yours", "start-today", "already-taken"]
    .map(heading => ranking_on(tab, "[aria-labelledby={heading}]").join(", "))
    .join(" | ")
}

pub fn leads_on(tab: BrowserTab) -> List<Text> {
  tab.texts(css(".leads small")).map(lead => Text(lead.cut(' ').0))
}

pub fn pick(tab: BrowserTab, button: Str, typed: Str) {
  tab.click(button)
  tab.type("Number or title", typed)
  tab.press("enter")
}

pub fn answer_on(tab: BrowserTab) -> Text { tab.texts(css(".answer")).join("") }

pub fn edit_text(tab: BrowserTab, id: Str) {
  tab.click("More for {id}")
  tab.click("Edit the text")
}

pub const five_issues = """
  #1 Crash
  Opened by @ana
  Supporters: bo, cy
  Blocked by #2, #3 and #4
  ---
  #2 Parser
  Opened by @di
  Assignees: @maya
  Labels: core
  ---
  #3 Lexer
  Opened by @bo
  Labels: Good First Issue, core
  ---
  #4 Events
  Opened by @ed
  Labels: needs design
  ---
  #5 Typo
  Opened by @flo
  Labels: good first issue
  """

pub const at_first = " | #4: 4, #3: 3, #5: 1 | #2: 4"

pub fn press_on(tab: BrowserTab, number: Int, button: Str) {
  tab.visit("/?issue={number}")
  tab.click(button)
}

pub fn total_on(tab: BrowserTab) -> Text {
  tab.texts(css("[aria-labelledby=start-today] .total")).join("")
}
