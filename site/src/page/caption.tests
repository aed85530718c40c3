// What the caption says at step 0. hints.tests tries the same words on many more runs.
import test_tabs
import test_tabs
import ./looking { caption, damage, disturbances, fingerprint, readings }
import ./working {
  build_the_wall, click_at, drag_across, enter_turning_point, open_page, run_backward, run_forward,
  take_back,
}

with test_tabs

test "all are said to be back after a round trip with a wall at the start, but not with a nudge" {
  set_time_limit(30m)
  is_wall = each(true, false)
  tab = open_page()
  if is_wall { build_the_wall(tab) } else { tab.press("n") }
  expect caption(tab).starts_with("You've disturbed the start itself")
  run_forward(tab)
  if is_wall { expect readings(tab) == ("80", "29,453", "c53aaa30") }

  run_backward(tab)
  if is_wall {
    expect readings(tab) == ("0", "0", "8e1677e2")
    expect caption(tab) == "All 110,111 particles are back where they began, bit for bit."
  } else {
    expect damage(tab) == "1" and not caption(tab).contains("are back")
  }
}

test "after a late nudge the caption advises Take back, and that restores the picture" {
  set_time_limit(30m)
  tab = open_page()
  enter_turning_point(tab, "200")
  run_forward(tab)
  expect readings(tab) == ("200", "0", "c0a2c9c8")
  tab.press_in("Hold", "n")
  run_backward(tab)
  expect readings(tab) == ("0", "67,075", "bb001e54")
  expect caption(tab).contains("Take back") and not caption(tab).lower_ascii().contains("stamp")

  take_back(tab)
  expect readings(tab) == ("200", "0", "c0a2c9c8")
  run_backward(tab)
  expect readings(tab) == ("0", "0", "8e1677e2")
}

test "the start is said to be disturbed again by a nudge or a wall, but not by trimming" {
  set_time_limit(30m)
  all_back = "All 110,111 particles are back where they began, bit for bit."
  tab = open_page()
  build_the_wall(tab)
  for key in [".", ","] { tab.press(key) }
  expect caption(tab) == all_back

  tab.click("Eraser")
  click_at(tab, 150.5, 97)
  expect caption(tab) == all_back and disturbances(tab).starts_with("1 disturbance in place")
  tab.press("n")
  expect caption(tab).starts_with("You've disturbed the start itself")
  tab.press("z")
  expect caption(tab) == all_back and fingerprint(tab) == "8e1677e2"

  tab.click("Wall")
  drag_across(tab, 100, 200, 150)
  expect caption(tab).starts_with("You've disturbed the start itself")
  expect disturbances(tab).starts_with("2 disturbances in place")
}
