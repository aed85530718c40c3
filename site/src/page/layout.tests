// How the page fits windows of different sizes.
import test_tabs { css, open_tab }
import ./looking { trial_rows }
import ./working { enter_turning_point, open_page, open_window }

with test_tabs

test "the box keeps its shape, and the page fits the window" {
  set_time_limit(30m)
  tab = open_page()
  for (width, height) in [(360, 740), (1024, 700), (1920, 800)] {
    tab.resize(width, height)
    box = tab.bounding_box(css("canvas"))
    expect box.width > F64(width) / 2 and (box.width / box.height - 1.6).abs() < 0.01
    expect not tab.overflows_horizontally(css("html"))
  }
}

test "all five tools are in sight, on a laptop and on a phone" {
  set_time_limit(5m)
  (width, is_phone) = each((1280, false), (360, true))
  tab = open_window(width, 760, has_touch_screen: is_phone)
  labels = tab.texts(css("[aria-label=Tool] button"))
  expect labels == ["Nudge", "Wall", "Eraser", "Pen", "Lens"]
  expect tab.attribute("Eraser", "data-tip") == "Click or drag to rub out a wall"

  var right_edge = 0.0
  for label in labels {
    shown = tab.bounding_box(label)
    expect right_edge <= shown.x and shown.y + shown.height <= 760
    right_edge = shown.x + shown.width
  }

  expect right_edge <= F64(width) and not tab.overflows_horizontally(css("html"))
}

test "with a full table, the box keeps its size beside the plot, and the page fits a phone" {
  set_time_limit(5m)
  tab = open_tab("/")
  tab.resize(1280, 760)
  at_first = tab.bounding_box(css("canvas"))
  for _ in 0..21 {
    for key in ["n", ".", ","] { tab.press(key) }
  }

  enter_turning_point(tab, "abc")
  box = tab.bounding_box(css("canvas"))
  expect trial_rows(tab).size == 20 and box == at_first and (box.width, box.height) == (928, 580)
  aside = tab.bounding_box(css("aside"))
  for target in [css("canvas"), "Time lever", "Take back", css("section > svg")] {
    shown = tab.bounding_box(target)
    expect 0 <= shown.y and shown.y + shown.height <= aside.y + aside.height <= 760
  }

  for width in [1280, 360] {
    tab.resize(width, 760)
    expect not tab.overflows_horizontally(css("html"))
    expect tab.bounding_box(css("table")).width <= tab.bounding_box(css("section")).width
  }
}
