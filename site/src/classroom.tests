// Whole lessons at the page, with the figures that the owner gave for them.
import test_tabs { BrowserTab, css, wait }
import ./page/looking {
  caption, colors_across, damage, disturbances, fingerprint, first_fingerprint, readings,
  step_shown, trial_rows,
}
import ./page/working {
  build_the_wall, click_at, drag_across, enter_turning_point, erase_across, open_at_step_80,
  open_page, point_at, run_backward, run_for, run_forward, run_trial, take_back, wait_for_lecturer,
  wait_for_stop,
}

with test_tabs

test "a trial gets one row, and once it's taken back the picture returns bit for bit" {
  set_time_limit(1500s)
  tab = open_page()
  tab.type("Turning point", "2001")
  run_trial(tab)
  expect damage(tab) == "12,584" and trial_rows(tab) == ["1 Butterfly 1 0 80 12,584"]
  run_forward(tab)
  run_backward(tab)

  tab.click("Take back")
  wait(3s)
  expect 1 < (damage(tab).replace(",", "").to_int() else 0) < 12_584
  expect tab.is_disabled("Take back")
  wait_for_stop(tab)
  expect readings(tab) == ("80", "0", "c49bcd0d")
  expect caption(tab).contains("your turning point")

  run_backward(tab)
  expect readings(tab) == ("0", "0", "8e1677e2") and caption(tab).contains("bit for bit")
  expect trial_rows(tab) == ["1 Butterfly 1 0 80 12,584"]
}

test "the later the nudge, the larger the bite, in the table, the plot and the CSV" {
  set_time_limit(1500s)
  tab = open_page()
  for steps in ["20", "40", "160"] {
    tab.type("Turning point", steps)
    run_trial(tab)
    take_back(tab)
  }

  tab.click("Apple")
  expect tab.value("Turning point") == "160"
  expect trial_rows(tab)
    == ["1 Butterfly 1 0 20 42", "2 Butterfly 1 0 40 2,486", "3 Butterfly 1 0 160 50,809"]

  // The axes go to 200 steps and 60,000 cells.
  for (number, x, y) in [(1, "82.2", "111.9"), (2, "102.4", "107.7"), (3, "223.6", "25.6")] {
    point = css("section circle:nth-of-type({number})")
    expect tab.attribute(point, "cx") == x and (tab.attribute(point, "cy") else "").starts_with(y)
  }

  tab.click("Download CSV")
  lines = tab.downloads()[0].text().lines()
  expect lines.size == 4 and lines[3] == "3,Butterfly,1,0,160,50809"
}

test "two nudges are taken back in turn, with a trial in between" {
  set_time_limit(1500s)
  tab = open_page()
  run_forward(tab)
  tab.press("n")
  for _ in 0..40 { tab.press(",") }
  expect readings(tab) == ("40", "2,275", "e9ecbcb7")
  tab.press("n")
  run_backward(tab)
  take_back(tab)
  expect readings(tab) == ("40", "2,275", "e9ecbcb7") and tab.value("Turning point") == "40"

  run_backward(tab)
  take_back(tab)
  expect readings(tab) == ("80", "0", "c49bcd0d") and tab.is_disabled("Take back")
  expect trial_rows(tab) == ["1 Butterfly 2 0 80 12,603", "2 Butterfly 1 0 80 12,584"]
}

test "a trip from the past runs through the start, and adds no row" {
  set_time_limit(1500s)
  tab = open_page()
  run_trial(tab)
  tab.type("Turning point", "30")
  run_backward(tab)
  expect readings(tab) == ("-30", "25,941", "9189c6a7")
  tab.press("n")
  expect fingerprint(tab) == "0c9e843f"
  tab.click("Take back")
  expect readings(tab) == ("-30", "25,941", "9189c6a7")

  take_back(tab)
  expect readings(tab) == ("80", "0", "c49bcd0d") and trial_rows(tab).size == 1
}

test "two walls that cross are taken back in turn, and the drawing comes back whole" {
  set_time_limit(1500s)
  tab = open_page()
  tab.click("Pen")
  drag_across(tab, 40, 120, 100)
  drawn = readings(tab)
  run_forward(tab)

  // The fingerprint leaves out the ground, so the first wall is known by what it does to the gas.
  tab.click("Wall")
  drag_across(tab, 140, 180, 100)
  for _ in 0..8 { tab.press(",") }
  with_one_wall = readings(tab)
  run_forward(tab)

  point_at(tab, 160, 80)
  tab.pointer_down()
  for y in [95.0, 105.0, 120.0] { point_at(tab, 160, y) }
  tab.pointer_up()
  expect disturbances(tab) == "2 disturbances in place. Last: a wall at step 80"
  run_backward(tab)
  expect trial_rows(tab) == ["1 Drawing 0 2 80 {damage(tab)}"]

  take_back(tab)
  for _ in 0..8 { tab.press(",") }
  expect readings(tab) == with_one_wall
  take_back(tab)
  run_backward(tab)
  expect readings(tab) == drawn and first_fingerprint(tab) == drawn.2
}

test "Hold cancels a trip, and the nudge can still be taken back" {
  set_time_limit(1500s)
  tab = open_page()
  run_trial(tab)

  // The key has to work though the button that had the focus is now disabled.
  for is_by_key in [true, false] {
    tab.click("Take back")
    wait(1s)
    if is_by_key { tab.press("k") } else { tab.click("Hold") }
    held = readings(tab)
    wait(500ms)
    expect readings(tab) == held and held.0 != "0"
    expect disturbances(tab) == "1 disturbance in place. Last: a nudge at step 80"
  }

  run_forward(tab)
  expect readings(tab) == ("80", "1", "523e0adb")
  tab.click("Take back")
  expect readings(tab) == ("80", "0", "c49bcd0d")
}

test "a nudge at the start gets its row on the return, and leaves the turning point alone" {
  set_time_limit(1500s)
  tab = open_page()
  tab.press("n")
  wait(500ms)
  expect trial_rows(tab).is_empty()
  run_forward(tab)
  run_backward(tab)
  expect trial_rows(tab) == ["1 Butterfly 1 0 0 1"]

  // Nor does a trip that ends at the start add a row, though the first nudge is still in place.
  for key in ["n", "."] { tab.press(key) }
  for _ in 0..2 { take_back(tab) }
  expect readings(tab) == ("0", "0", "8e1677e2") and tab.value("Turning point") == "80"
  expect trial_rows(tab).size == 1

  tab.click("Wall")
  for _ in 0..2 { click_at(tab, 100, 100) }
  expect disturbances(tab) == "1 disturbance in place. Last: a wall at step 0"
}

test "the whole lecture adds no row, and Take back takes over from the lecturer" {
  set_time_limit(6000s)
  tab = open_page(has_lecture: true)
  wait_for_lecturer(tab, "try it yourself")
  expect trial_rows(tab).is_empty()

  take_back(tab)
  expect (step_shown(tab), damage(tab)) == (200, "0") and tab.is_visible("Play the lecture")
  expect trial_rows(tab).is_empty()
}

fn shows_any_of_the_wall(tab: BrowserTab) -> Bool {
  run_for(tab, 0s)
  colors_across(tab, 97, 203, 97).any(color => color.is_wall())
}

test "a wall that's erased whole leaves the run untouched" {
  set_time_limit(1500s)
  tab = open_at_step_80()
  build_the_wall(tab)
  expect shows_any_of_the_wall(tab)
  erase_across(tab, 100, 200)
  expect not shows_any_of_the_wall(tab) and disturbances(tab) == "0 disturbances in place"
  expect tab.is_disabled("Take back") and fingerprint(tab) == "c49bcd0d"

  run_backward(tab)
  expect readings(tab) == ("0", "0", "8e1677e2") and trial_rows(tab).is_empty()
}

test "a wall with a gap is still one wall" {
  set_time_limit(1500s)
  tab = open_at_step_80()
  build_the_wall(tab)
  tab.click("Eraser")
  click_at(tab, 150.5, 97)
  expect disturbances(tab) == "1 disturbance in place. Last: a wall at step 80"

  run_backward(tab)
  expect fingerprint(tab) == "e97de5c9" and trial_rows(tab) == ["1 Butterfly 0 1 80 30,055"]
}

test "Take back removes what's left of a wall that was shortened" {
  set_time_limit(1500s)
  tab = open_at_step_80()
  build_the_wall(tab)
  erase_across(tab, 150.5, 210)
  run_backward(tab)
  expect readings(tab) == ("0", "22,151", "2118ea9f")

  take_back(tab)
  expect readings(tab) == ("80", "0", "c49bcd0d") and not shows_any_of_the_wall(tab)
}

test "once a wall is erased, the nudge before it is the last disturbance" {
  set_time_limit(1500s)
  tab = open_at_step_80()
  tab.press("n")
  expect fingerprint(tab) == "523e0adb"
  build_the_wall(tab)
  erase_across(tab, 100, 200)
  expect disturbances(tab) == "1 disturbance in place. Last: a nudge at step 80"

  run_backward(tab)
  expect trial_rows(tab) == ["1 Butterfly 1 0 80 12,584"]
}

test "a wall that's erased and built again does just what it would have done" {
  set_time_limit(1500s)
  tab = open_at_step_80()
  build_the_wall(tab)
  erase_across(tab, 100, 200)
  build_the_wall(tab)
  expect disturbances(tab) == "1 disturbance in place. Last: a wall at step 80"

  run_backward(tab)
  expect readings(tab) == ("0", "30,057", "0e450f1a")
}

test "the eraser does nothing to the open gas or the rim" {
  set_time_limit(1500s)
  tab = open_page()
  for _ in 0..40 { tab.press(".") }
  expect readings(tab) == ("40", "0", "62e3703a")
  erase_across(tab, 100, 200)
  drag_across(tab, 0.5, 319.5, 0.5)
  expect disturbances(tab) == "0 disturbances in place" and tab.value("Turning point") == "80"

  run_forward(tab)
  expect readings(tab) == ("80", "0", "c49bcd0d")
}

test "the eraser takes over from the lecturer, and rubs out the lecturer's wall" {
  set_time_limit(1500s)
  tab = open_page(has_lecture: true)
  tab.click("Eraser")
  wait_for_lecturer(tab, "put up a wall")
  expect disturbances(tab) == "1 disturbance in place. Last: a wall at step 56"

  point_at(tab, 76, 96)
  tab.pointer_down()
  point_at(tab, 104, 140)
  tab.pointer_up()
  expect disturbances(tab) == "0 disturbances in place" and tab.is_visible("Play the lecture")
}

test "all are said to be back after a round trip with a wall at the start, but not with a nudge" {
  set_time_limit(1500s)
  is_wall = each(true, false)
  tab = open_page()
  if is_wall { build_the_wall(tab) } else { tab.press("n") }
  expect caption(tab).starts_with("You've disturbed the start itself")
  run_forward(tab)
  if is_wall { expect readings(tab) == ("80", "29,453", "c53aaa30") }

  run_backward(tab)
  if is_wall {
    expect readings(tab) == ("0", "0", "8e1677e2")
    expect caption(tab) == "All 110,111 particles are back where they began, bit for bit."
  } else {
    expect damage(tab) == "1" and not caption(tab).contains("are back")
  }
}

test "after a late nudge the caption advises Take back, and that restores the picture" {
  set_time_limit(1500s)
  tab = open_page()
  enter_turning_point(tab, "200")
  run_forward(tab)
  expect readings(tab) == ("200", "0", "c0a2c9c8")
  tab.press_in("Hold", "n")
  run_backward(tab)
  expect readings(tab) == ("0", "67,075", "bb001e54")
  expect caption(tab).contains("Take back") and not caption(tab).lower_ascii().contains("stamp")

  take_back(tab)
  expect readings(tab) == ("200", "0", "c0a2c9c8")
  run_backward(tab)
  expect readings(tab) == ("0", "0", "8e1677e2")
}
