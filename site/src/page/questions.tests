// The questions that guard a drawing: before it's erased, and before the pen draws on its damage.
import test_tabs { BrowserTab, css, open_tab, wait }
import ./looking {
  caption, color_near, damage, disturbances, fingerprint, first_fingerprint, readings, step_shown,
  trial_rows,
}
import ./working {
  click_at, drag_across, open_page, open_window, point_at, run_backward, run_for, run_forward,
  run_trial, take_back, wait_for_stop,
}

with test_tabs

fn open_with_drawn_dot() -> BrowserTab {
  tab = open_tab("/")
  tab.click("Blank")
  tab.press_in(css("canvas"), "enter")
  tab
}

fn open_with_drawn_line() -> BrowserTab {
  tab = open_page()
  tab.click("Blank")
  drag_across(tab, 100, 200, 97)
  tab
}

test "a stray click on a stamp doesn't erase a drawing" {
  tab = open_with_drawn_dot()
  drawn = fingerprint(tab)
  tab.click("Blank")
  expect fingerprint(tab) == drawn
}

test "no button or shortcut loses a drawing unless its owner agrees, and nor does a reload" {
  set_time_limit(5m)
  tab = open_with_drawn_dot()
  drawn = first_fingerprint(tab)
  tab.press("n")  // Some buttons are disabled until there's been a disturbance.
  for label in tab.texts(css("button")).filter(text => not text.is_empty()) {
    tab.click(label)
    tab.press("escape")
    expect (label, first_fingerprint(tab)) == (label, drawn)
  }

  for key in "abcdefghijklmnopqrstuvwxyz".chars {
    tab.press("{key}")
    tab.press("escape")
    expect (key, first_fingerprint(tab)) == (key, drawn)
  }

  tab.reload()
  expect tab.browser_messages() == ["Leave site?"]
}

test "a drawing is erased once its owner agrees, and nothing more is asked" {
  tab = open_with_drawn_dot()
  tab.click(each("Butterfly", "Play the lecture"))
  tab.click("Erase it")
  erased = fingerprint(tab)
  tab.click("Cat")
  expect not tab.is_visible("Erase it") and fingerprint(tab) != erased

  tab.reload()
  expect tab.browser_messages().is_empty() and fingerprint(tab) == erased
}

test "a stray click of the pen asks first, and once that's declined the drawing can be had whole" {
  set_time_limit(30m)
  tab = open_with_drawn_line()
  drawn = readings(tab)
  expect caption(tab).starts_with("The picture is only ink")
  run_trial(tab)
  (bitten, rows) = (readings(tab), trial_rows(tab))
  expect bitten.1 != "0" and rows.size == 1

  click_at(tab, 30, 30)
  expect tab.has_text(css("dialog"), "could no longer be taken back")
  tab.click("Don't draw")
  for x in [30.0, 60.0] { point_at(tab, x, 30) }
  expect readings(tab) == bitten and trial_rows(tab) == rows
  expect disturbances(tab) == "1 disturbance in place. Last: a nudge at step 80"

  take_back(tab)
  run_backward(tab)
  expect readings(tab) == drawn
}

test "once it's agreed the pen inks the spot that was pressed, and it never asks about a stamp" {
  set_time_limit(30m)
  tab = open_with_drawn_line()
  run_trial(tab)
  click_at(tab, 30, 30)
  tab.click("Draw anyway")
  point_at(tab, 60, 30)
  run_for(tab, 0s)
  expect color_near(tab, 30, 30).g > 100 and color_near(tab, 45, 30).is_dark()
  expect (step_shown(tab), damage(tab)) == (0, "0")
  expect disturbances(tab) == "0 disturbances in place"

  inked = readings(tab)
  drag_across(tab, 60, 90, 30)
  expect not tab.is_visible("Draw anyway") and readings(tab) != inked

  tab.click("Butterfly")
  tab.click("Erase it")
  run_trial(tab)
  click_at(tab, 30, 30)
  expect not tab.is_visible("Draw anyway") and disturbances(tab) == "0 disturbances in place"
}

const one_nudge = "1 disturbance in place. Last: a nudge at step 0"

test "however a press that asks is made or ended, it answers nothing, and the box still works" {
  set_time_limit(5m)
  tab = open_window(1280, 760, has_touch_screen: true)
  tab.click("Blank")
  for key in ["enter", "n", "enter"] { tab.press_in(css("canvas"), key) }
  nudged = readings(tab)

  // Each press is just where the answer that agrees will appear.
  (box, yes) = (tab.bounding_box(css("canvas")), tab.bounding_box("Draw anyway"))
  (x, y) = (yes.x + 10 - box.x, yes.y + 10 - box.y)
  tab.press("escape")
  for (is_finger, is_dragged) in [
    (true, false), (true, true), (false, false), (false, true), (true, false),
  ] {
    if is_finger {
      tab.finger_down(css("canvas"), x, y)
      if is_dragged { tab.finger_move("Draw anyway", 60, 10) }
      tab.finger_up()
    } else {
      tab.point_at(css("canvas"), x, y)
      tab.pointer_down()
      if is_dragged { tab.point_at("Draw anyway", 60, 10) }
      tab.pointer_up()
    }

    wait(1s)
    expect tab.is_focused("Don't draw")
    tab.click("Don't draw")
    expect readings(tab) == nudged and disturbances(tab) == one_nudge
  }
}

test "the keys ask too, and keep their aim through a no, for the yes that follows" {
  set_time_limit(5m)
  key = each("enter", "space", "shift+right")
  tab = open_with_drawn_dot()
  for move in ["n", "up", "up"] { tab.press(move) }
  nudged = readings(tab)
  tab.press(key)
  tab.press("escape")
  expect readings(tab) == nudged and disturbances(tab) == one_nudge
  expect (tab.attribute(css(".crosshair"), "style") else "").contains("top: 49.0")

  tab.press(key)
  tab.press_in("Draw anyway", "enter")
  expect fingerprint(tab) != nudged.2 and disturbances(tab) == "0 disturbances in place"
}

test "a nudge in the middle of the pen's stroke is asked about, and the stroke ends there" {
  set_time_limit(5m)
  tab = open_with_drawn_dot()
  tab.point_at(css("canvas"), 20, 20)
  tab.pointer_down()
  tab.press("n")
  nudged = readings(tab)
  tab.point_at(css("canvas"), 60, 20)
  expect tab.is_visible("Draw anyway")
  tab.press("escape")
  tab.point_at(css("canvas"), 90, 20)
  tab.pointer_up()
  expect readings(tab) == nudged and disturbances(tab) == one_nudge
  expect not tab.is_visible("Draw anyway")
}

test "a press that asks cancels a trip, though it's declined" {
  set_time_limit(5m)
  tab = open_with_drawn_dot()
  for key in ["n", ".", "z"] { tab.press(key) }
  expect tab.value("Time lever") == "-3"
  tab.press("enter")
  tab.click("Don't draw")
  expect tab.value("Time lever") == "0" and tab.is_enabled("Take back")
  expect disturbances(tab) == one_nudge
}

test "the pen doesn't ask on an undisturbed haze, or once the last disturbance is taken back" {
  set_time_limit(5m)
  tab = open_with_drawn_dot()
  for key in each([".", "."], ["n", "z"]) { tab.press(key) }
  before = fingerprint(tab)
  tab.click("Cyan")
  tab.press_in(css("canvas"), "enter")
  expect not tab.is_visible("Draw anyway") and step_shown(tab) == 0 and fingerprint(tab) != before
}

test "declining the pen leaves the lever running" {
  set_time_limit(30m)
  tab = open_with_drawn_line()
  tab.press("n")
  tab.click("Forward")
  wait(1s)
  click_at(tab, 30, 30)
  tab.click("Don't draw")
  expect tab.value("Time lever") == "2"
  wait_for_stop(tab)
  expect readings(tab) == ("80", "13,396", "e6d0d347") and disturbances(tab) == one_nudge
}

test "the shortcuts do nothing while the pen asks" {
  set_time_limit(30m)
  tab = open_with_drawn_line()
  run_forward(tab)
  expect readings(tab) == ("80", "0", "fab127f0")
  tab.click("Wall")
  drag_across(tab, 100, 200, 120)
  tab.click("Pen")
  click_at(tab, 30, 30)
  expect tab.is_visible("Draw anyway")
  for key in ["z", "n", ".", "escape"] { tab.press(key) }
  expect readings(tab) == ("80", "0", "fab127f0")
  expect disturbances(tab) == "1 disturbance in place. Last: a wall at step 80"
}
