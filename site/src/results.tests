import test_tabs { BrowserTab, css, open_tab }
import ./page/looking { trial_rows }
import ./page/working { enter_turning_point }

with test_tabs

test "rows are kept through a stamp and the lecture, until Clear or a reload restarts them" {
  set_time_limit(120s)
  tab = open_tab("/")
  tab.press("n")
  expect trial_rows(tab).is_empty() and tab.is_disabled("Clear")
  for key in [".", ","] { tab.press(key) }
  tab.click("Cat")
  for key in [",", "n", "."] { tab.press(key) }
  tab.click("Play the lecture")
  expect trial_rows(tab) == ["1 Butterfly 1 0 0 1", "2 Cat 1 0 1 2"]

  if each(true, false) { tab.click("Clear") } else { tab.reload() }
  expect trial_rows(tab).is_empty()
  for key in ["n", ".", ","] { tab.press(key) }
  expect trial_rows(tab) == ["1 Butterfly 1 0 0 1"]
}

test "the rows can be downloaded" {
  set_time_limit(120s)
  tab = open_tab("/")
  for key in ["n", ".", ","] { tab.press(key) }
  tab.click("Download CSV")
  [file] = tab.downloads() else panic("not one download")
  expect file.name == "trials.csv"
  expect file.text().lines()[1..] == ["1,Butterfly,1,0,0,1"]
}

fn center_of_point(tab: BrowserTab, point: Str) -> (Text?, Text?) {
  (tab.attribute(css(point), "cx"), tab.attribute(css(point), "cy"))
}

test "the plot has a point for each row, where its axes say, and the newest stands out" {
  set_time_limit(120s)
  tab = open_tab("/")
  expect tab.count(css("section circle")) == 0
  for key in [",", "n", ".", "z", ",", "z", ".", "n", ".", ","] { tab.press(key) }
  expect trial_rows(tab) == ["1 Butterfly 1 0 1 2", "2 Butterfly 1 0 0 1"]
  expect tab.texts(css(".across text")) == ["0", "1", "Steps from the start"]
  expect tab.texts(css(".up text")) == ["0", "1", "2", "Damaged cells"]
  expect center_of_point(tab, "section circle:not(.newest)") == (some("264"), some("10"))
  expect center_of_point(tab, ".newest") == (some("62"), some("61"))
}

test "with a full table, the box keeps its size beside the plot, and the page fits a phone" {
  set_time_limit(480s)
  tab = open_tab("/")
  tab.resize(1280, 760)
  at_first = tab.bounding_box(css("canvas"))
  for _ in 0..21 {
    for key in ["n", ".", ","] { tab.press(key) }
  }

  enter_turning_point(tab, "abc")
  box = tab.bounding_box(css("canvas"))
  expect trial_rows(tab).size == 20 and box == at_first and (box.width, box.height) == (928, 580)
  aside = tab.bounding_box(css("aside"))
  for target in [css("canvas"), "Time lever", "Take back", css("section > svg")] {
    shown = tab.bounding_box(target)
    expect 0 <= shown.y and shown.y + shown.height <= aside.y + aside.height <= 760
  }

  for width in [1280, 360] {
    tab.resize(width, 760)
    expect not tab.overflows_horizontally(css("html"))
    expect tab.bounding_box(css("table")).width <= tab.bounding_box(css("section")).width
  }
}
