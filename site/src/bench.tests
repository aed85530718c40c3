import test_tabs { BrowserTab, css, open_tab }

with test_tabs

fn open_drawing() -> BrowserTab {
  tab = open_tab("/")
  tab.click("Blank")
  tab.press_in(css("canvas"), "enter")
  tab
}

fn fingerprint(tab: BrowserTab) -> Text { tab.texts(css("dd"))[4] }

test "a stray click on a stamp doesn't erase a drawing" {
  tab = open_drawing()
  drawn = fingerprint(tab)
  tab.click("Blank")
  expect fingerprint(tab) == drawn
}

test "no button or shortcut loses a drawing unless its owner agrees, and nor does a reload" {
  set_time_limit(480s)
  tab = open_drawing()
  drawn = tab.texts(css("dd"))[3]
  tab.press("n")  // Some buttons are disabled until there's been a disturbance.
  for label in tab.texts(css("button")).filter(text => not text.is_empty()) {
    tab.click(label)
    tab.press("escape")
    expect (label, tab.texts(css("dd"))[3]) == (label, drawn)
  }

  for key in "abcdefghijklmnopqrstuvwxyz".chars {
    tab.press("{key}")
    tab.press("escape")
    expect (key, tab.texts(css("dd"))[3]) == (key, drawn)
  }

  tab.reload()
  expect tab.browser_messages() == ["Leave site?"]
}

test "a drawing is erased once its owner agrees, and nothing more is asked" {
  tab = open_drawing()
  tab.click(each("Butterfly", "Play the lecture"))
  tab.click("Erase it")
  erased = fingerprint(tab)
  tab.click("Cat")
  expect not tab.is_visible("Erase it") and fingerprint(tab) != erased

  tab.reload()
  expect tab.browser_messages().is_empty() and fingerprint(tab) == erased
}
