// Steps and questions that several page tests share.
import test_tabs { BrowserTab, css, open_tab }

pub fn paste_issues(tab: BrowserTab, text: Str) {
  tab.click("Paste issues")
  tab.type("Issue texts", text)
  tab.click(css(".workbench .primary"))
}

pub fn open_with(text: Str) -> BrowserTab {
  tab = open_tab("/")
  paste_issues(tab, text)
  tab
}

// Each issue has an author here, so a ranking also shows whose people reach a task.
pub fn open_three(lines: Str) -> BrowserTab {
  open_with(
    "#1 Crash\nOpened by @ana\n{lines}\n\n---\n#2 Parser\nOpened by @bo\n#3 Lexer\nOpened by @cy"
  )
}

// Reads the ranking back, as in ["#3: 2"] where two people wait behind #3.
pub fn ranking_on(tab: BrowserTab) -> List<Text> {
  (abouts, counts) = (tab.texts(css(".task .about")), tab.texts(css(".task .count b")))
  List.filled_by(abouts.size, at => "{abouts[at].cut(' ').0}: {counts[at]}")
}

pub fn answer_on(tab: BrowserTab) -> Text { tab.texts(css(".answer")).join("") }

pub fn edit_text(tab: BrowserTab, id: Str) {
  tab.click("More for {id}")
  tab.click("Edit the text")
}
