// The lecture, and taking over from the lecturer.
import test_tabs { open_tab, wait }
import ./looking {
  caption, damage, disturbances, readings, shows_butterfly, step_shown, trial_rows,
}
import ./working {
  click_at, open_page, point_at, run_backward, run_for, take_back, wait_for_lecturer,
}

with test_tabs

test "the lecture plays by itself until someone takes over, and can be played again" {
  set_time_limit(30m)
  tab = open_page(has_lecture: true)
  run_for(tab, 0s)
  expect shows_butterfly(tab) and caption(tab).contains("Here is a butterfly")
  run_for(tab, 15s)
  expect not shows_butterfly(tab) and caption(tab).contains("an even haze")

  click_at(tab, 100, 100)
  wait(5s)
  expect step_shown(tab) == 360 and caption(tab).contains("You've disturbed")

  tab.click("Play the lecture")
  run_for(tab, 0s)
  expect shows_butterfly(tab) and tab.is_visible("Let me try")
}

test "the step buttons and their keys take over from the lecturer, and go one step each" {
  set_time_limit(5m)
  tab = open_tab("/")
  tab.click("Step forward")
  expect readings(tab) == ("1", "0", "2003f053") and tab.is_visible("Play the lecture")
  expect caption(tab).contains("Time is standing still")
  tab.click("Step back")
  tab.press(",")
  expect readings(tab) == ("-1", "0", "422f7086")
  tab.click("Forward")
  tab.press(".")
  expect readings(tab) == ("0", "0", "8e1677e2") and tab.value("Time lever") == "0"
}

test "the whole lecture adds no row, and Take back takes over from the lecturer" {
  set_time_limit(2h)
  tab = open_page(has_lecture: true)
  wait_for_lecturer(tab, "try it yourself")
  expect trial_rows(tab).is_empty()

  take_back(tab)
  expect (step_shown(tab), damage(tab)) == (200, "0") and tab.is_visible("Play the lecture")
  expect trial_rows(tab).is_empty()
}

test "the eraser takes over from the lecturer, and rubs out the lecturer's wall" {
  set_time_limit(2h)
  tab = open_page(has_lecture: true)
  tab.click("Eraser")
  wait_for_lecturer(tab, "put up a wall")
  expect disturbances(tab) == "1 disturbance in place. Last: a wall at step 56"

  point_at(tab, 76, 96)
  tab.pointer_down()
  point_at(tab, 104, 140)
  tab.pointer_up()
  expect disturbances(tab) == "0 disturbances in place" and tab.is_visible("Play the lecture")
}

test "once someone has taken over, the lecturer's nudge gets its row and can be taken back" {
  set_time_limit(2h)
  tab = open_page(has_lecture: true)
  wait_for_lecturer(tab, "One particle has taken a bite out of the apple")
  tab.click("Let me try")
  expect tab.value("Turning point") == "72" and trial_rows(tab).is_empty()
  for key in [".", ","] { tab.press(key) }
  expect trial_rows(tab) == ["1 Apple 1 0 72 10,186"]

  take_back(tab)
  expect readings(tab) == ("72", "0", "bb293ba1")
  run_backward(tab)
  expect readings(tab) == ("0", "0", "786df5e8")
  expect caption(tab) == "All 110,077 particles are back where they began, bit for bit."
}
