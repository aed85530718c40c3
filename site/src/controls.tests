import test_tabs { BrowserTab, becomes_true, css, open_tab, wait }
import ./page/looking { caption, disturbances, readings, step_shown }
import ./page/working { Hand, enter_turning_point, open_page, open_window }

with test_tabs

const refusal = "Type a whole number from 1 to 2,000."

test "a turning point that's refused changes nothing, and one that's taken ends the lecture" {
  set_time_limit(120s)
  tab = open_tab("/")
  for typed in ["0", "2001", "-5", "4.5", "abc", ""] {
    enter_turning_point(tab, typed)
    expect tab.is_visible(refusal) and tab.value("Turning point") == "80"
    expect tab.is_visible("Let me try")
  }

  tab.type("Turning point", "2000")
  tab.focus("Hold")
  expect not tab.is_visible(refusal) and tab.value("Turning point") == "2000"
  expect tab.is_visible("Play the lecture")
}

test "a stamp, the lecture and the pen all go back to the last turning point that was typed" {
  set_time_limit(120s)
  tab = open_tab("/")
  enter_turning_point(tab, "160")
  for label in ["Apple", "Play the lecture", "Let me try", "Blank"] {
    tab.click(label)
    expect tab.value("Turning point") == "160"
  }

  tab.press_in(css("canvas"), "enter")
  expect tab.value("Turning point") == "160"
}

test "the step buttons and their keys take over from the lecturer, and go one step each" {
  set_time_limit(120s)
  tab = open_tab("/")
  tab.click("Step forward")
  expect readings(tab) == ("1", "0", "2003f053") and tab.is_visible("Play the lecture")
  expect caption(tab).contains("Time is standing still")
  tab.click("Step back")
  tab.press(",")
  expect readings(tab) == ("-1", "0", "422f7086")
  tab.click("Forward")
  tab.press(".")
  expect readings(tab) == ("0", "0", "8e1677e2") and tab.value("Time lever") == "0"
}

test "a nudge moves the turning point until the next stamp, unless that number is then typed" {
  set_time_limit(120s)
  is_typed = each(true, false)
  tab = open_tab("/")
  for key in [",", ",", "n"] { tab.press(key) }
  expect tab.value("Turning point") == "2"
  if is_typed { enter_turning_point(tab, "2") }
  tab.click("Cat")
  expect tab.value("Turning point") == (if is_typed { "2" } else { "80" })
}

test "Take back undoes one at a time, and is disabled on the way and when none is left" {
  set_time_limit(120s)
  tab = open_tab("/")
  tab.press("z")
  expect tab.is_disabled("Take back") and tab.is_visible("Let me try")

  for key in ["n", "n", ".", "z"] { tab.press(key) }
  expect tab.is_disabled("Take back") and caption(tab).contains("running to step 0")

  // None of these cancels the trip.
  tab.press("z")
  enter_turning_point(tab, "30")
  tab.click("Lens")
  tab.press_in(css("canvas"), "enter")
  expect tab.is_disabled("Take back") and tab.value("Time lever") == "-3"

  tab.click("Step back")
  tab.focus("Take back")
  tab.key_down("enter")
  tab.key_repeat("enter")
  tab.key_up("enter")
  expect disturbances(tab) == "1 disturbance in place. Last: a nudge at step 0"
  expect caption(tab).contains("You've disturbed the start itself")

  tab.press("z")
  expect readings(tab) == ("0", "0", "8e1677e2") and tab.is_disabled("Take back")
  expect caption(tab).contains("bit for bit")
}

test "all five tools are in sight, on a laptop and on a phone" {
  set_time_limit(480s)
  (width, is_phone) = each((1280, false), (360, true))
  tab = open_window(width, 760, has_touch_screen: is_phone)
  labels = tab.texts(css("[aria-label=Tool] button"))
  expect labels == ["Nudge", "Wall", "Eraser", "Pen", "Lens"]
  expect tab.attribute("Eraser", "data-tip") == "Click or drag to rub out a wall"

  var right_edge = 0.0
  for label in labels {
    shown = tab.bounding_box(label)
    expect right_edge <= shown.x and shown.y + shown.height <= 760
    right_edge = shown.x + shown.width
  }

  expect right_edge <= F64(width) and not tab.overflows_horizontally(css("html"))
}

// The lecturer is speaking, and the turning point has been typed but not entered.
fn open_with_typing(typed: Str) -> BrowserTab {
  tab = open_tab("/")
  tab.type("Turning point", typed)
  tab
}

fn read_and_close(tab: BrowserTab) -> (Text, Text, Text) {
  seen = (tab.screen(), tab.value("Turning point"), tab.value("Time lever"))
  tab.close()
  seen
}

test "after typing, every button does what it read, and otherwise as if Enter had come first" {
  set_time_limit(3000s)
  (typed, is_tap) = each(("40", false), ("40", true), ("abc", false))
  tab = open_tab("/")
  labels = tab.texts(css("button:enabled")).filter(label => not label.is_empty())
  tab.close()
  expect labels.has("Let me try")

  for label in labels + ["Cyan", "Mark the damage"] {
    unentered = open_with_typing(typed)
    if is_tap { unentered.tap(label) } else { unentered.click(label) }
    seen = read_and_close(unentered)

    // If Enter has stopped the lecturer, that leaves Let me try with nothing more to do.
    entered = open_with_typing(typed)
    entered.press("enter")
    if entered.is_visible(label) { entered.click(label) }
    expect (label, seen) == (label, read_and_close(entered))
  }
}

test "a press of Let me try that's abandoned doesn't keep the keys from playing the lecture" {
  set_time_limit(480s)
  tab = open_with_typing("40")
  tab.hover("Let me try")
  tab.pointer_down()
  tab.point_at(css("h1"), 5, 5)
  tab.pointer_up()
  tab.press_in("Play the lecture", "enter")
  expect tab.is_visible("Let me try")
}

type Gesture = click | tap | finger_drag

fn make(tab: BrowserTab, gesture: Gesture, target: Str) {
  match gesture {
    :click => tab.click(target)
    :tap => tab.tap(target)
    :finger_drag => {
      size = tab.bounding_box(target)
      tab.finger_down(target, size.width / 4, size.height / 2)
      tab.finger_move(target, size.width - 20, size.height / 2)
      tab.finger_up()
    }
  }
}

// The gas is at step 2, with a wall to erase in the middle of the box, and 01 has been typed. The
// field drops that 0 once it's entered.
fn open_to_use(tool: Tool) -> BrowserTab {
  tab = open_window(1280, 1100, has_touch_screen: true)
  tab.click("Wall")
  for key in ["up", "up", "up", "enter", ".", "."] { tab.press_in(css("canvas"), key) }
  tab.click(tool.label)
  tab.type("Turning point", "01")
  tab
}

// The box and the lever act before the field loses the focus, and a dragged finger never takes it.
test "after typing, a press on anything but a button does as if Enter had come first" {
  set_time_limit(1500s)
  gesture = Gesture.all[each(0..Gesture.all.size)]
  elsewhere: List<(Text, Tool)> = [("Time lever", :nudge), (css(".caption"), :nudge)]
  for (target, tool) in Tool.all.map(tool => (css("canvas"), tool)) + elsewhere {
    unentered = open_to_use(tool)
    make(unentered, gesture, target)
    seen = read_and_close(unentered)

    entered = open_to_use(tool)
    entered.press("enter")
    make(entered, gesture, target)
    expect (target, tool, seen) == (target, tool, read_and_close(entered))
  }
}

test "a click in the field itself doesn't enter what's half typed" {
  set_time_limit(120s)
  tab = open_with_typing("2001")
  tab.click("Turning point")
  expect tab.value("Turning point") == "2001" and not tab.is_visible(refusal)
}

test "wherever a held handle has stopped, time only starts when it's moved away from Hold" {
  set_time_limit(3000s)
  tab = open_page()
  hand = Hand { tab, is_finger: each(false, true) }
  enter_turning_point(tab, "1")
  for held in [-3, -2, -1, 1, 2, 3] {
    for notch in -3..=3 {
      tab.click("Blank")
      hand.grab(0)
      hand.move_to(held)
      wait(500ms)
      stop = step_shown(tab)
      expect stop == held.clamp(-1, 1)

      hand.move_to(notch)
      wait(500ms)
      is_on_the_way_in = min(held, 0) <= notch <= max(held, 0)
      way = if is_on_the_way_in { 0 } else { notch.clamp(-1, 1) }
      expect (held, notch, (step_shown(tab) - stop).clamp(-1, 1)) == (held, notch, way)
      hand.let_go()
    }
  }
}

test "easing off before the stop slows time, and a push after easing off starts it again" {
  set_time_limit(1500s)
  tab = open_page()
  hand = Hand { tab, is_finger: each(false, true) }
  enter_turning_point(tab, "20")

  // The handle is caught where the button left it.
  tab.click("Forward")
  hand.grab(2)
  wait(1s)
  hand.move_to(1)
  eased_at = step_shown(tab)
  wait(1s)
  expect step_shown(tab) == eased_at + 3

  hand.move_to(3)
  wait(2s)
  hand.move_to(1)
  wait(1s)
  expect step_shown(tab) == 20
  hand.move_to(2)
  wait(1s)
  expect step_shown(tab) > 30
}

test "a handle that's let go at a stop springs back, wherever the pointer is, and pushes afresh" {
  set_time_limit(1500s)
  tab = open_page()
  enter_turning_point(tab, "1")
  hand = Hand { tab, is_finger: false }
  hand.grab(0)
  hand.move_to(3)
  wait(1s)
  tab.point_at(css("canvas"), 630, 100)
  hand.let_go()
  expect step_shown(tab) == 1 and tab.value("Time lever") == "0"

  if each(true, false) {
    tab.press("right")
  } else {
    hand.grab(1)
    hand.let_go()
  }

  wait(1s)
  expect step_shown(tab) > 1 and tab.value("Time lever") == "1"
}

test "after typing, a press on the lecturer's lever is a push, as it is after Enter" {
  set_time_limit(1500s)
  (notch, is_finger) = (each(1, 2), each(false, true))
  tab = open_page(has_lecture: true)
  expect becomes_true(10s, () => tab.value("Time lever") == "2")
  tab.type("Turning point", "40")
  hand = Hand { tab, is_finger }
  hand.grab(notch)
  hand.let_go()
  expect tab.value("Time lever") == "{notch}" and tab.is_visible("Play the lecture")
}

test "the arrow keys push the lever from where it has sprung back to" {
  set_time_limit(1500s)
  tab = open_page()
  enter_turning_point(tab, "1")
  tab.focus("Time lever")
  for key in ["right", "right"] { tab.press(key) }
  tab.key_down("right")
  wait(1s)
  tab.key_up("right")
  tab.press("left")
  wait(1s)
  expect step_shown(tab) == 0
}
