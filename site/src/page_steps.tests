// Steps and questions that the page's tests share.
import test_tabs { BrowserTab, becomes_true, css, open_tab }

pub fn open_planner() -> BrowserTab {
  tab = open_tab("/")
  wait_for_search(tab)
  tab
}

pub fn wait_for_search(tab: BrowserTab) {
  expect becomes_true(5s, () => tab.texts(css(".verdict")) == ["Best at this balance"])
}

pub fn go_all_for(tab: BrowserTab, measure: Str) {
  tab.click("All for {measure}")
  wait_for_search(tab)
}

pub fn figures(tab: BrowserTab) -> List<Text> { tab.texts(css(".choice dd")) }

pub fn percents(tab: BrowserTab) -> List<Text> { tab.texts(css(".corner")) }

pub fn attribute(tab: BrowserTab, selector: Str, name: Str) -> Text {
  tab.attribute(css(selector), name) else panic("{selector} has no {name}")
}
