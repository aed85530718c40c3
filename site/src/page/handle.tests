// The lever's handle, by mouse, finger and arrow keys.
import test_tabs { becomes_true, css, wait }
import ./looking { figure, readings, step_shown }
import ./working { Hand, enter_turning_point, open_page }

with test_tabs

fn hold_until_stop(hand: Hand, notch: Int, step: Str) {
  hand.grab(0)
  hand.move_to(notch)
  expect becomes_true(20s, () => figure(hand.tab, "Step") == step)
  wait(1s)
}

fn slide_through(hand: Hand, notches: [Int]) {
  for notch in notches {
    hand.move_to(notch)
    wait(250ms)
  }
}

test "easing the handle back to the middle leaves time where it stopped" {
  set_time_limit(30m)
  tab = open_page()
  hand = Hand { tab, is_finger: each(false, true) }
  for (side, stop) in [(1, ("80", "0", "c49bcd0d")), (-1, ("0", "0", "8e1677e2"))] {
    hold_until_stop(hand, 3 * side, stop.0)
    slide_through(hand, [2 * side, side, 0])
    hand.let_go()
    expect readings(tab) == stop and tab.value("Time lever") == "0"
  }
}

test "a handle that's slid from its stop through the middle runs time back, and no farther out" {
  set_time_limit(30m)
  tab = open_page()
  hand = Hand { tab, is_finger: false }
  hold_until_stop(hand, 3, "80")
  for notch in [2, 1, 0] {
    slide_through(hand, [notch])
    expect step_shown(tab) == 80
  }

  slide_through(hand, [-1, -2, -3])
  wait(6s)
  hand.let_go()
  expect readings(tab) == ("0", "0", "8e1677e2") and tab.value("Time lever") == "0"
  tab.click("Backward")
  expect becomes_true(5s, () => step_shown(tab) < 0)
}

test "wherever a held handle has stopped, time only starts when it's moved away from Hold" {
  set_time_limit(2h)
  tab = open_page()
  hand = Hand { tab, is_finger: each(false, true) }
  enter_turning_point(tab, "1")
  for held in [-3, -2, -1, 1, 2, 3] {
    for notch in -3..=3 {
      tab.click("Blank")
      hand.grab(0)
      hand.move_to(held)
      wait(500ms)
      stop = step_shown(tab)
      expect stop == held.clamp(-1, 1)

      hand.move_to(notch)
      wait(500ms)
      is_on_the_way_in = min(held, 0) <= notch <= max(held, 0)
      way = if is_on_the_way_in { 0 } else { notch.clamp(-1, 1) }
      expect (held, notch, (step_shown(tab) - stop).clamp(-1, 1)) == (held, notch, way)
      hand.let_go()
    }
  }
}

test "easing off before the stop slows time, and a push after easing off starts it again" {
  set_time_limit(30m)
  tab = open_page()
  hand = Hand { tab, is_finger: each(false, true) }
  enter_turning_point(tab, "20")

  // The handle is caught where the button left it.
  tab.click("Forward")
  hand.grab(2)
  wait(1s)
  hand.move_to(1)
  eased_at = step_shown(tab)
  wait(1s)
  expect step_shown(tab) == eased_at + 3

  hand.move_to(3)
  wait(2s)
  hand.move_to(1)
  wait(1s)
  expect step_shown(tab) == 20
  hand.move_to(2)
  wait(1s)
  expect step_shown(tab) > 30
}

test "a handle that's let go at a stop springs back, wherever the pointer is, and pushes afresh" {
  set_time_limit(30m)
  tab = open_page()
  enter_turning_point(tab, "1")
  hand = Hand { tab, is_finger: false }
  hand.grab(0)
  hand.move_to(3)
  wait(1s)
  tab.point_at(css("canvas"), 630, 100)
  hand.let_go()
  expect step_shown(tab) == 1 and tab.value("Time lever") == "0"

  if each(true, false) {
    tab.press("right")
  } else {
    hand.grab(1)
    hand.let_go()
  }

  wait(1s)
  expect step_shown(tab) > 1 and tab.value("Time lever") == "1"
}

test "the arrow keys push the lever from where it has sprung back to" {
  set_time_limit(30m)
  tab = open_page()
  enter_turning_point(tab, "1")
  tab.focus("Time lever")
  for key in ["right", "right"] { tab.press(key) }
  tab.key_down("right")
  wait(1s)
  tab.key_up("right")
  tab.press("left")
  wait(1s)
  expect step_shown(tab) == 0
}
