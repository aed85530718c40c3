import test_tabs { BrowserTab, css, open_tab }

with test_tabs

fn open_drawing() -> BrowserTab {
  tab = open_tab("/")
  tab.click("Blank")
  tab.press_in(css("canvas"), "enter")
  tab
}

fn fingerprint(tab: BrowserTab) -> Text { tab.texts(css("dd"))[4] }

test "a stray click on a stamp doesn't erase a drawing" {
  tab = open_drawing()
  drawn = fingerprint(tab)
  tab.click("Blank")
  expect fingerprint(tab) == drawn
}
