// README.md's first run, step by step, with its figures.
import test_tabs { BrowserTab }
import ./looking { caption, readings, trial_rows }
import ./working { open_page, take_back, wait_for_stop }

with test_tabs

fn pull(tab: BrowserTab, button: Str) {
  tab.click(button)
  wait_for_stop(tab)
}

test "the butterfly dissolves, is bitten by one nudge, and comes back whole once that's undone" {
  set_time_limit(30m)
  tab = open_page(has_lecture: true)
  tab.click("Butterfly")
  expect readings(tab) == ("0", "0", "8e1677e2") and tab.is_visible("Play the lecture")

  pull(tab, "Forward")
  expect readings(tab) == ("80", "0", "c49bcd0d")
  tab.press("n")
  expect readings(tab) == ("80", "1", "523e0adb")

  pull(tab, "Backward")
  expect readings(tab) == ("0", "12,584", "881d7e2c")
  expect trial_rows(tab) == ["1 Butterfly 1 0 80 12,584"]

  take_back(tab)
  expect readings(tab) == ("80", "0", "c49bcd0d")
  pull(tab, "Backward")
  expect readings(tab) == ("0", "0", "8e1677e2")
  expect caption(tab) == "All 110,111 particles are back where they began, bit for bit."
}
