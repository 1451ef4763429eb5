// What the page tests share.
import test_tabs { BrowserTab, css, open_tab }

pub fn open_with(text: Str) -> BrowserTab {
  tab = open_tab("/")
  tab.type("News copy", text)
  tab
}

pub fn kept(tab: BrowserTab) -> List<Text> { tab.texts(css(".line:not(.cut) > p")) }
pub fn dropped(tab: BrowserTab) -> List<Text> { tab.texts(css(".line.cut > p")) }
pub fn phrase(words: Str) -> Text { css(".phrase", text: words) }
