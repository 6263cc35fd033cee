// Helpers that the tests of the page share.
import test_tabs { BrowserTab, css, open_tab }

pub fn tab_with(text: Str) -> BrowserTab {
  tab = open_tab("/")
  tab.type("Commentary", text)
  tab
}

pub fn tally(tab: BrowserTab) -> List<Text> { tab.texts(css("hgroup > *")) }
