// What the page tests share.
import test_tabs { BrowserTab, css, open_tab }

pub fn open_with(text: Str) -> BrowserTab {
  tab = open_tab("/")
  paste_over(tab, text)
  tab
}

pub fn paste_over(tab: BrowserTab, text: Str) {
  tab.type("News copy", "")
  tab.paste("News copy", text)
}

// At 120 words a minute, which is easy to work out by hand.
pub fn open_timed(text: Str, slot: Str) -> BrowserTab {
  tab = open_with(text)
  tab.type("Slot", slot)
  tab.type("Pace", "120")
  tab.press("enter")
  tab
}

// Five seconds at 80 words a minute, which is room for six words.
pub fn open_tight(text: Str) -> BrowserTab {
  tab = open_timed(text, "0:05")
  tab.type("Pace", "80")
  tab.press("enter")
  tab
}

pub fn kept(tab: BrowserTab) -> List<Text> { tab.texts(css(".line:not(.cut) > p")) }
pub fn dropped(tab: BrowserTab) -> List<Text> { tab.texts(css(".line.cut > p")) }
pub fn figures(tab: BrowserTab) -> List<Text> { tab.texts(css("#runs, #verdict, #summary")) }
pub fn phrase(words: Str) -> Text { css(".phrase", text: words) }
pub fn choice(words: Str) -> Text { css(".choice span", text: words) }
