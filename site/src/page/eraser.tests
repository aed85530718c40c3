// The eraser, with the figures that the owner gave for it.
import test_tabs { BrowserTab }
import ./looking { colors_across, disturbances, fingerprint, readings, trial_rows }
import ./working {
  build_the_wall, click_at, drag_across, erase_across, open_at_step_80, open_page, run_backward,
  run_for, run_forward, take_back,
}

with test_tabs

fn shows_any_of_the_wall(tab: BrowserTab) -> Bool {
  run_for(tab, 0s)
  colors_across(tab, 97, 203, 97).any(color => color.is_wall())
}

test "a wall that's erased whole leaves the run untouched" {
  set_time_limit(30m)
  tab = open_at_step_80()
  build_the_wall(tab)
  expect shows_any_of_the_wall(tab)
  erase_across(tab, 100, 200)
  expect not shows_any_of_the_wall(tab) and disturbances(tab) == "0 disturbances in place"
  expect tab.is_disabled("Take back") and fingerprint(tab) == "c49bcd0d"

  run_backward(tab)
  expect readings(tab) == ("0", "0", "8e1677e2") and trial_rows(tab).is_empty()
}

test "a wall with a gap is still one wall" {
  set_time_limit(30m)
  tab = open_at_step_80()
  build_the_wall(tab)
  tab.click("Eraser")
  click_at(tab, 150.5, 97)
  expect disturbances(tab) == "1 disturbance in place. Last: a wall at step 80"

  run_backward(tab)
  expect fingerprint(tab) == "e97de5c9" and trial_rows(tab) == ["1 Butterfly 0 1 80 30,055"]
}

test "Take back removes what's left of a wall that was shortened" {
  set_time_limit(30m)
  tab = open_at_step_80()
  build_the_wall(tab)
  erase_across(tab, 150.5, 210)
  run_backward(tab)
  expect readings(tab) == ("0", "22,151", "2118ea9f")

  take_back(tab)
  expect readings(tab) == ("80", "0", "c49bcd0d") and not shows_any_of_the_wall(tab)
}

test "once a wall is erased, the nudge before it is the last disturbance" {
  set_time_limit(30m)
  tab = open_at_step_80()
  tab.press("n")
  expect fingerprint(tab) == "523e0adb"
  build_the_wall(tab)
  erase_across(tab, 100, 200)
  expect disturbances(tab) == "1 disturbance in place. Last: a nudge at step 80"

  run_backward(tab)
  expect trial_rows(tab) == ["1 Butterfly 1 0 80 12,584"]
}

test "a wall that's erased and built again does just what it would have done" {
  set_time_limit(30m)
  tab = open_at_step_80()
  build_the_wall(tab)
  erase_across(tab, 100, 200)
  build_the_wall(tab)
  expect disturbances(tab) == "1 disturbance in place. Last: a wall at step 80"

  run_backward(tab)
  expect readings(tab) == ("0", "30,057", "0e450f1a")
}

test "the eraser does nothing to the open gas or the rim" {
  set_time_limit(30m)
  tab = open_page()
  for _ in 0..40 { tab.press(".") }
  expect readings(tab) == ("40", "0", "62e3703a")
  erase_across(tab, 100, 200)
  drag_across(tab, 0.5, 319.5, 0.5)
  expect disturbances(tab) == "0 disturbances in place" and tab.value("Turning point") == "80"

  run_forward(tab)
  expect readings(tab) == ("80", "0", "c49bcd0d")
}

test "a wall that's erased at another step isn't counted until the erasure is taken back" {
  set_time_limit(30m)
  tab = open_at_step_80()
  build_the_wall(tab)
  for _ in 0..40 { tab.press(",") }
  expect readings(tab) == ("40", "10,774", "f93ff866")
  erase_across(tab, 100, 200)
  expect disturbances(tab) == "1 disturbance in place. Last: an erasure at step 40"
  run_backward(tab)
  expect fingerprint(tab) == "dd2ef355"

  take_back(tab)
  expect readings(tab) == ("40", "10,774", "f93ff866")
  expect disturbances(tab) == "1 disturbance in place. Last: a wall at step 80"
  run_backward(tab)
  expect fingerprint(tab) == "0e450f1a"
  expect trial_rows(tab) == ["1 Butterfly 0 0 80 30,088", "2 Butterfly 0 1 80 30,057"]
}
