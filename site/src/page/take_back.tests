// Taking disturbances back, and the trips that it takes.
import test_tabs { css, open_tab, wait }
import ./looking {
  caption, damage, disturbances, fingerprint, first_fingerprint, readings, trial_rows,
}
import ./working {
  drag_across, enter_turning_point, open_page, point_at, run_backward, run_forward, run_trial,
  take_back, wait_for_stop,
}

with test_tabs

test "Take back undoes one at a time, and is disabled on the way and when none is left" {
  set_time_limit(5m)
  tab = open_tab("/")
  tab.press("z")
  expect tab.is_disabled("Take back") and tab.is_visible("Let me try")

  for key in ["n", "n", ".", "z"] { tab.press(key) }
  expect tab.is_disabled("Take back") and caption(tab).contains("running to step 0")

  // None of these cancels the trip.
  tab.press("z")
  enter_turning_point(tab, "30")
  tab.click("Lens")
  tab.press_in(css("canvas"), "enter")
  expect tab.is_disabled("Take back") and tab.value("Time lever") == "-3"

  tab.click("Step back")
  tab.focus("Take back")
  tab.key_down("enter")
  tab.key_repeat("enter")
  tab.key_up("enter")
  expect disturbances(tab) == "1 disturbance in place. Last: a nudge at step 0"
  expect caption(tab).contains("You've disturbed the start itself")

  tab.press("z")
  expect readings(tab) == ("0", "0", "8e1677e2") and tab.is_disabled("Take back")
  expect caption(tab).contains("bit for bit")
}

test "a trial gets one row, and once it's taken back the picture returns bit for bit" {
  set_time_limit(30m)
  tab = open_page()
  tab.type("Turning point", "2001")
  run_trial(tab)
  expect damage(tab) == "12,584" and trial_rows(tab) == ["1 Butterfly 1 0 80 12,584"]
  run_forward(tab)
  run_backward(tab)

  tab.click("Take back")
  wait(3s)
  expect 1 < (damage(tab).replace(",", "").to_int() else 0) < 12_584
  expect tab.is_disabled("Take back")
  wait_for_stop(tab)
  expect readings(tab) == ("80", "0", "c49bcd0d")
  expect caption(tab).contains("your turning point")

  run_backward(tab)
  expect readings(tab) == ("0", "0", "8e1677e2") and caption(tab).contains("bit for bit")
  expect trial_rows(tab) == ["1 Butterfly 1 0 80 12,584"]
}

test "two nudges are taken back in turn, with a trial in between" {
  set_time_limit(30m)
  tab = open_page()
  run_forward(tab)
  tab.press("n")
  for _ in 0..40 { tab.press(",") }
  expect readings(tab) == ("40", "2,275", "e9ecbcb7")
  tab.press("n")
  run_backward(tab)
  take_back(tab)
  expect readings(tab) == ("40", "2,275", "e9ecbcb7") and tab.value("Turning point") == "40"

  run_backward(tab)
  take_back(tab)
  expect readings(tab) == ("80", "0", "c49bcd0d") and tab.is_disabled("Take back")
  expect trial_rows(tab) == ["1 Butterfly 2 0 80 12,603", "2 Butterfly 1 0 80 12,584"]
}

test "a trip from the past runs through the start, and adds no row" {
  set_time_limit(30m)
  tab = open_page()
  run_trial(tab)
  tab.type("Turning point", "30")
  run_backward(tab)
  expect readings(tab) == ("-30", "25,941", "9189c6a7")
  tab.press("n")
  expect fingerprint(tab) == "0c9e843f"
  tab.click("Take back")
  expect readings(tab) == ("-30", "25,941", "9189c6a7")

  take_back(tab)
  expect readings(tab) == ("80", "0", "c49bcd0d") and trial_rows(tab).size == 1
}

test "two walls that cross are taken back in turn, and the drawing comes back whole" {
  set_time_limit(30m)
  tab = open_page()
  tab.click("Pen")
  drag_across(tab, 40, 120, 100)
  drawn = readings(tab)
  run_forward(tab)

  // The fingerprint leaves out the ground, so the first wall is known by what it does to the gas.
  tab.click("Wall")
  drag_across(tab, 140, 180, 100)
  for _ in 0..8 { tab.press(",") }
  with_one_wall = readings(tab)
  run_forward(tab)

  point_at(tab, 160, 80)
  tab.pointer_down()
  for y in [95.0, 105.0, 120.0] { point_at(tab, 160, y) }
  tab.pointer_up()
  expect disturbances(tab) == "2 disturbances in place. Last: a wall at step 80"
  run_backward(tab)
  expect trial_rows(tab) == ["1 Drawing 0 2 80 {damage(tab)}"]

  take_back(tab)
  for _ in 0..8 { tab.press(",") }
  expect readings(tab) == with_one_wall
  take_back(tab)
  run_backward(tab)
  expect readings(tab) == drawn and first_fingerprint(tab) == drawn.2
}

test "Hold cancels a trip, and the nudge can still be taken back" {
  set_time_limit(30m)
  tab = open_page()
  run_trial(tab)

  // The key has to work though the button that had the focus is now disabled.
  for is_by_key in [true, false] {
    tab.click("Take back")
    wait(1s)
    if is_by_key { tab.press("k") } else { tab.click("Hold") }
    held = readings(tab)
    wait(500ms)
    expect readings(tab) == held and held.0 != "0"
    expect disturbances(tab) == "1 disturbance in place. Last: a nudge at step 80"
  }

  run_forward(tab)
  expect readings(tab) == ("80", "1", "523e0adb")
  tab.click("Take back")
  expect readings(tab) == ("80", "0", "c49bcd0d")
}

test "a nudge in the past gets its row on the way forward, and is taken back there" {
  set_time_limit(30m)
  tab = open_page()
  run_backward(tab)
  expect readings(tab) == ("-80", "0", "117cb0e0")
  tab.press("n")
  run_forward(tab)
  expect readings(tab) == ("0", "13,533", "ddeba3bb")
  expect trial_rows(tab) == ["1 Butterfly 1 0 80 13,533"]

  take_back(tab)
  expect readings(tab) == ("-80", "0", "117cb0e0")
  run_forward(tab)
  expect readings(tab) == ("0", "0", "8e1677e2") and trial_rows(tab).size == 1
}
