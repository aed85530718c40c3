import test_tabs { css, open_tab }
import ./page/looking { caption, disturbances, readings }
import ./page/working { enter_turning_point, open_window }

with test_tabs

test "the step buttons and their keys take over from the lecturer, and go one step each" {
  set_time_limit(120s)
  tab = open_tab("/")
  tab.click("Step forward")
  expect readings(tab) == ("1", "0", "2003f053") and tab.is_visible("Play the lecture")
  expect caption(tab).contains("Time is standing still")
  tab.click("Step back")
  tab.press(",")
  expect readings(tab) == ("-1", "0", "422f7086")
  tab.click("Forward")
  tab.press(".")
  expect readings(tab) == ("0", "0", "8e1677e2") and tab.value("Time lever") == "0"
}

test "Take back undoes one at a time, and is disabled on the way and when none is left" {
  set_time_limit(120s)
  tab = open_tab("/")
  tab.press("z")
  expect tab.is_disabled("Take back") and tab.is_visible("Let me try")

  for key in ["n", "n", ".", "z"] { tab.press(key) }
  expect tab.is_disabled("Take back") and caption(tab).contains("running to step 0")

  // None of these cancels the trip.
  tab.press("z")
  enter_turning_point(tab, "30")
  tab.click("Lens")
  tab.press_in(css("canvas"), "enter")
  expect tab.is_disabled("Take back") and tab.value("Time lever") == "-3"

  tab.click("Step back")
  tab.focus("Take back")
  tab.key_down("enter")
  tab.key_repeat("enter")
  tab.key_up("enter")
  expect disturbances(tab) == "1 disturbance in place. Last: a nudge at step 0"
  expect caption(tab).contains("You've disturbed the start itself")

  tab.press("z")
  expect readings(tab) == ("0", "0", "8e1677e2") and tab.is_disabled("Take back")
  expect caption(tab).contains("bit for bit")
}

test "all five tools are in sight, on a laptop and on a phone" {
  set_time_limit(480s)
  (width, is_phone) = each((1280, false), (360, true))
  tab = open_window(width, 760, has_touch_screen: is_phone)
  labels = tab.texts(css("[aria-label=Tool] button"))
  expect labels == ["Nudge", "Wall", "Eraser", "Pen", "Lens"]
  expect tab.attribute("Eraser", "data-tip") == "Click or drag to rub out a wall"

  var right_edge = 0.0
  for label in labels {
    shown = tab.bounding_box(label)
    expect right_edge <= shown.x and shown.y + shown.height <= 760
    right_edge = shown.x + shown.width
  }

  expect right_edge <= F64(width) and not tab.overflows_horizontally(css("html"))
}
