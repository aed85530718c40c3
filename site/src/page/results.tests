// The trials' table, their plot and their CSV.
import test_tabs { BrowserTab, css, open_tab, wait }
import ./looking { disturbances, readings, trial_rows }
import ./working { click_at, open_page, run_backward, run_forward, run_trial, take_back }

with test_tabs

test "rows are kept through a stamp and the lecture, until Clear or a reload restarts them" {
  set_time_limit(5m)
  tab = open_tab("/")
  tab.press("n")
  expect trial_rows(tab).is_empty() and tab.is_disabled("Clear")
  for key in [".", ","] { tab.press(key) }
  tab.click("Cat")
  for key in [",", "n", "."] { tab.press(key) }
  tab.click("Play the lecture")
  expect trial_rows(tab) == ["1 Butterfly 1 0 0 1", "2 Cat 1 0 1 2"]

  if each(true, false) { tab.click("Clear") } else { tab.reload() }
  expect trial_rows(tab).is_empty()
  for key in ["n", ".", ","] { tab.press(key) }
  expect trial_rows(tab) == ["1 Butterfly 1 0 0 1"]
}

test "a nudge at the start gets its row on the return, and leaves the turning point alone" {
  set_time_limit(30m)
  tab = open_page()
  tab.press("n")
  wait(500ms)
  expect trial_rows(tab).is_empty()
  run_forward(tab)
  run_backward(tab)
  expect trial_rows(tab) == ["1 Butterfly 1 0 0 1"]

  // Nor does a trip that ends at the start add a row, though the first nudge is still in place.
  for key in ["n", "."] { tab.press(key) }
  for _ in 0..2 { take_back(tab) }
  expect readings(tab) == ("0", "0", "8e1677e2") and tab.value("Turning point") == "80"
  expect trial_rows(tab).size == 1

  tab.click("Wall")
  for _ in 0..2 { click_at(tab, 100, 100) }
  expect disturbances(tab) == "1 disturbance in place. Last: a wall at step 0"
}

test "the rows can be downloaded" {
  set_time_limit(5m)
  tab = open_tab("/")
  for key in ["n", ".", ","] { tab.press(key) }
  tab.click("Download CSV")
  [file] = tab.downloads() else panic("not one download")
  expect file.name == "trials.csv"
  expect file.text().lines()[1..] == ["1,Butterfly,1,0,0,1"]
}

fn center_of_point(tab: BrowserTab, point: Str) -> (Text?, Text?) {
  (tab.attribute(css(point), "cx"), tab.attribute(css(point), "cy"))
}

test "the plot has a point for each row, where its axes say, and the newest stands out" {
  set_time_limit(5m)
  tab = open_tab("/")
  expect tab.count(css("section circle")) == 0
  for key in [",", "n", ".", "z", ",", "z", ".", "n", ".", ","] { tab.press(key) }
  expect trial_rows(tab) == ["1 Butterfly 1 0 1 2", "2 Butterfly 1 0 0 1"]
  expect tab.texts(css(".across text")) == ["0", "1", "Steps from the start"]
  expect tab.texts(css(".up text")) == ["0", "1", "2", "Damaged cells"]
  expect center_of_point(tab, "section circle:not(.newest)") == (some("264"), some("10"))
  expect center_of_point(tab, ".newest") == (some("62"), some("61"))
}

test "the later the nudge, the larger the bite, in the table, the plot and the CSV" {
  set_time_limit(30m)
  tab = open_page()
  for steps in ["20", "40", "160"] {
    tab.type("Turning point", steps)
    run_trial(tab)
    take_back(tab)
  }

  tab.click("Apple")
  expect tab.value("Turning point") == "160"
  expect trial_rows(tab)
    == ["1 Butterfly 1 0 20 42", "2 Butterfly 1 0 40 2,486", "3 Butterfly 1 0 160 50,809"]

  // The axes go to 200 steps and 60,000 cells.
  for (number, x, y) in [(1, "82.2", "111.9"), (2, "102.4", "107.7"), (3, "223.6", "25.6")] {
    point = css("section circle:nth-of-type({number})")
    expect tab.attribute(point, "cx") == x and (tab.attribute(point, "cy") else "").starts_with(y)
  }

  tab.click("Download CSV")
  lines = tab.downloads()[0].text().lines()
  expect lines.size == 4 and lines[3] == "3,Butterfly,1,0,160,50809"
}
