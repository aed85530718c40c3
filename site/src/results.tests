import test_tabs { css, open_tab }
import ./looking { trial_rows }

with test_tabs

test "rows are kept through a stamp and the lecture, until Clear or a reload restarts them" {
  set_time_limit(120s)
  tab = open_tab("/")
  tab.press("n")
  expect trial_rows(tab).is_empty() and tab.is_disabled("Clear")
  for key in [".", ","] { tab.press(key) }
  tab.click("Cat")
  for key in [",", "n", "."] { tab.press(key) }
  tab.click("Play the lecture")
  expect trial_rows(tab) == ["1 Butterfly 1 0 0 1", "2 Cat 1 0 1 2"]

  if each(true, false) { tab.click("Clear") } else { tab.reload() }
  expect trial_rows(tab).is_empty()
  for key in ["n", ".", ","] { tab.press(key) }
  expect trial_rows(tab) == ["1 Butterfly 1 0 0 1"]
}

test "the rows can be downloaded" {
  set_time_limit(120s)
  tab = open_tab("/")
  for key in ["n", ".", ","] { tab.press(key) }
  tab.click("Download CSV")
  [file] = tab.downloads() else panic("not one download")
  expect file.name == "trials.csv"
  expect file.text().lines()[1..] == ["1,Butterfly,1,0,0,1"]
}
