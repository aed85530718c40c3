// The turning point's field: what it takes, when that's entered, and what resets it.
import test_tabs { BrowserTab, becomes_true, css, open_tab, wait }
import ../bench { Tool }
import ./looking { damage, disturbances, readings }
import ./working {
  Hand, click_at, enter_turning_point, open_at_step_80, open_page, open_window, run_backward,
  run_forward, wait_for_lecturer,
}

with test_tabs

const refusal = "Type a whole number from 1 to 2,000."

test "a turning point that's refused changes nothing, and one that's taken ends the lecture" {
  set_time_limit(5m)
  tab = open_tab("/")
  for typed in ["0", "2001", "-5", "4.5", "abc", ""] {
    enter_turning_point(tab, typed)
    expect tab.is_visible(refusal) and tab.value("Turning point") == "80"
    expect tab.is_visible("Let me try")
  }

  tab.type("Turning point", "2000")
  tab.focus("Hold")
  expect not tab.is_visible(refusal) and tab.value("Turning point") == "2000"
  expect tab.is_visible("Play the lecture")
}

test "a stamp, the lecture and the pen all go back to the last turning point that was typed" {
  set_time_limit(5m)
  tab = open_tab("/")
  enter_turning_point(tab, "160")
  for label in ["Apple", "Play the lecture", "Let me try", "Blank"] {
    tab.click(label)
    expect tab.value("Turning point") == "160"
  }

  tab.press_in(css("canvas"), "enter")
  expect tab.value("Turning point") == "160"
}

test "a nudge moves the turning point until the next stamp, unless that number is then typed" {
  set_time_limit(5m)
  is_typed = each(true, false)
  tab = open_tab("/")
  for key in [",", ",", "n"] { tab.press(key) }
  expect tab.value("Turning point") == "2"
  if is_typed { enter_turning_point(tab, "2") }
  tab.click("Cat")
  expect tab.value("Turning point") == (if is_typed { "2" } else { "80" })
}

// The lecturer is speaking, and the turning point has been typed but not entered.
fn open_with_typing(typed: Str) -> BrowserTab {
  tab = open_tab("/")
  tab.type("Turning point", typed)
  tab
}

fn read_and_close(tab: BrowserTab) -> (Text, Text, Text) {
  seen = (tab.screen(), tab.value("Turning point"), tab.value("Time lever"))
  tab.close()
  seen
}

test "a click in the field itself doesn't enter what's half typed" {
  set_time_limit(5m)
  tab = open_with_typing("2001")
  tab.click("Turning point")
  expect tab.value("Turning point") == "2001" and not tab.is_visible(refusal)
}

test "after typing, every button does what it read, and otherwise as if Enter had come first" {
  set_time_limit(30m)
  (typed, is_tap) = each(("40", false), ("40", true), ("abc", false))
  tab = open_tab("/")
  labels = tab.texts(css("button:enabled")).filter(label => not label.is_empty())
  tab.close()
  expect labels.has("Let me try")

  for label in labels + ["Cyan", "Mark the damage"] {
    unentered = open_with_typing(typed)
    if is_tap { unentered.tap(label) } else { unentered.click(label) }
    seen = read_and_close(unentered)

    // If Enter has stopped the lecturer, that leaves Let me try with nothing more to do.
    entered = open_with_typing(typed)
    entered.press("enter")
    if entered.is_visible(label) { entered.click(label) }
    expect (label, seen) == (label, read_and_close(entered))
  }
}

test "a press of Let me try that's abandoned doesn't keep the keys from playing the lecture" {
  set_time_limit(5m)
  tab = open_with_typing("40")
  tab.hover("Let me try")
  tab.pointer_down()
  tab.point_at(css("h1"), 5, 5)
  tab.pointer_up()
  tab.press_in("Play the lecture", "enter")
  expect tab.is_visible("Let me try")
}

test "Let me try leaves the gas as it is, though a turning point has just been typed" {
  set_time_limit(2h)
  is_tap = each(false, true)
  tab = open_page(has_lecture: true)
  wait_for_lecturer(tab, "a bite out of the apple")
  tab.type("Turning point", "40")
  if is_tap { tab.tap("Let me try") } else { tab.click("Let me try") }
  for pause in [0s, 10s] {
    wait(pause)
    expect tab.is_visible("Play the lecture") and tab.value("Turning point") == "40"
    expect readings(tab) == ("0", "10,186", "e466fcfc")
    expect disturbances(tab) == "1 disturbance in place. Last: a nudge at step 72"
  }
}

type Gesture = click | tap | finger_drag

fn make(tab: BrowserTab, gesture: Gesture, target: Str) {
  match gesture {
    :click => tab.click(target)
    :tap => tab.tap(target)
    :finger_drag => {
      size = tab.bounding_box(target)
      tab.finger_down(target, size.width / 4, size.height / 2)
      tab.finger_move(target, size.width - 20, size.height / 2)
      tab.finger_up()
    }
  }
}

// The gas is at step 2, with a wall to erase in the middle of the box, and 01 has been typed. The
// field drops that 0 once it's entered.
fn open_to_use(tool: Tool) -> BrowserTab {
  tab = open_window(1280, 1100, has_touch_screen: true)
  tab.click("Wall")
  for key in ["up", "up", "up", "enter", ".", "."] { tab.press_in(css("canvas"), key) }
  tab.click(tool.label)
  tab.type("Turning point", "01")
  tab
}

// The box and the lever act before the field loses the focus, and a dragged finger never takes it.
test "after typing, a press on anything but a button does as if Enter had come first" {
  set_time_limit(30m)
  gesture = Gesture.all[each(0..Gesture.all.size)]
  elsewhere: List<(Text, Tool)> = [("Time lever", :nudge), (css(".caption"), :nudge)]
  for (target, tool) in Tool.all.map(tool => (css("canvas"), tool)) + elsewhere {
    unentered = open_to_use(tool)
    make(unentered, gesture, target)
    seen = read_and_close(unentered)

    entered = open_to_use(tool)
    entered.press("enter")
    make(entered, gesture, target)
    expect (target, tool, seen) == (target, tool, read_and_close(entered))
  }
}

test "after typing, a press on the lecturer's lever is a push, as it is after Enter" {
  set_time_limit(30m)
  (notch, is_finger) = (each(1, 2), each(false, true))
  tab = open_page(has_lecture: true)
  expect becomes_true(10s, () => tab.value("Time lever") == "2")
  tab.type("Turning point", "40")
  hand = Hand { tab, is_finger }
  hand.grab(notch)
  hand.let_go()
  expect tab.value("Time lever") == "{notch}" and tab.is_visible("Play the lecture")
}

test "a nudge becomes the turning point, though another has just been typed" {
  set_time_limit(30m)
  tab = open_at_step_80()
  tab.type("Turning point", "40")
  click_at(tab, 160, 100)
  expect tab.value("Turning point") == "80" and readings(tab) == ("80", "1", "523e0adb")

  run_backward(tab)
  expect damage(tab) == "12,584"
  run_forward(tab)
  expect readings(tab) == ("80", "1", "523e0adb")
  tab.click("Cat")
  expect tab.value("Turning point") == "40"
}

test "a click in the box has what's typed refused, and still nudges" {
  set_time_limit(30m)
  tab = open_at_step_80()
  tab.type("Turning point", "abc")
  click_at(tab, 160, 100)
  expect tab.is_visible(refusal) and tab.value("Turning point") == "80"
  expect readings(tab) == ("80", "1", "523e0adb")
}
