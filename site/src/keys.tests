import test_tabs { css, open_tab, wait }
import ./looking { open_page }

with test_tabs

test "a key that's held down doesn't carry the lever through the start" {
  set_time_limit(480s)
  tab = open_page()
  tab.click("Forward")
  wait(500ms)
  tab.press("k")
  tab.key_down("j")
  for _ in 0..15 {
    tab.key_repeat("j")
    wait(100ms)
  }

  expect tab.texts(css("dd"))[0] == "0" and tab.has_text(css(".caption"), "bit for bit")
}
