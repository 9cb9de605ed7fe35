import test_tabs { BrowserTab, css }

pub fn signature(tab: BrowserTab) -> Text { tab.texts(css(".signature")).join("") }

pub fn center_on(tab: BrowserTab, name: Str) {
  tab.type("Find someone", name)
  tab.press("enter")
}
