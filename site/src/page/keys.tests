// The shortcuts, and the keys that stand in for the pointer.
import test_tabs { BrowserTab, css, open_tab, wait }
import ../bench
import ../keys { commands }
import ./looking { Color, caption, colors_across, damage, disturbances, figures, step_shown }
import ./working { drag_across, open_page, run_for }

with test_tabs

test "the keys work the lever, and nudge a particle" {
  tab = open_tab("/")
  for (key, notch) in [("l", "1"), ("k", "0"), ("j", "-1"), ("j", "-2"), ("j", "-3"), ("j", "-3")] {
    tab.press(key)
    expect tab.value("Time lever") == notch
  }

  tab.press("n")
  expect damage(tab) == "1"
  tab.press("m")
  expect not tab.is_checked("Mark the damage")
}

test "a key that's held down doesn't carry the lever through the start" {
  set_time_limit(30m)
  tab = open_page()
  tab.click("Forward")
  wait(500ms)
  tab.press("k")
  tab.key_down("j")
  for _ in 0..15 {
    tab.key_repeat("j")
    wait(100ms)
  }

  expect step_shown(tab) == 0 and caption(tab).contains("bit for bit")
}

test "a held key does no more than a press, on any control that moves or nudges the gas" {
  on_controls: List<(Text, Text)> = [
    ("Time lever", "left"),
    ("Time lever", "right"),
    ("Backward", "enter"),
    ("Forward", "enter"),
    ("Step back", "enter"),
    ("Step forward", "enter"),
    (css("canvas"), "enter"),
  ]

  cases = on_controls + commands.map(command => ("Hold", "{command.keys}"))
  (control, key) = cases[each(0..cases.size)]
  tab = open_tab("/")
  tab.focus(control)
  tab.key_down(key)

  // This puts the lever back, as a stop would.
  if key != "k" { tab.press("k") }
  after_press = tab.screen()
  tab.key_repeat(key)
  expect tab.screen() == after_press
}

test "the keyboard reaches the box, and can build a wall in it" {
  tab = open_tab("/")
  tab.press_in("Wall", "enter")
  tab.press_in("Butterfly", "shift+tab")
  expect tab.is_focused(css("canvas"))
  tab.press("shift+right")
  expect caption(tab).contains("You've disturbed")
}

// The figures, and a line of pixels, once a tool has been used.
fn look_after_using(tool: bench.Tool, use_it: fn(BrowserTab)) -> (List<Text>, List<Color>) {
  tab = open_page()
  tab.click(tool.label)
  use_it(tab)
  run_for(tab, 0s)
  seen = (figures(tab), colors_across(tab, 148, 172, 100))
  tab.close()
  seen
}

test "every tool does the same by the keys as by the pointer" {
  set_time_limit(30m)
  tool = bench.Tool.all[each(0..bench.Tool.all.size)]
  by_keys = look_after_using(tool, tab => {
    tab.press_in("Butterfly", "shift+tab")
    for key in ["left", "left", "enter", "shift+right", "shift+right", "shift+right"] {
      tab.press(key)
    }
  })

  expect by_keys == look_after_using(tool, tab => drag_across(tab, 158, 161, 100))
}

test "the arrow keys aim each way, and stop at the edges of the box" {
  (keys, left, top) = each((["left", "down"], 0, 100), (["right", "up"], 100, 0))
  tab = open_tab("/")
  tab.focus(css("canvas"))
  for key in keys {
    tab.key_down(key)
    for _ in 0..45 { tab.key_repeat(key) }
    tab.key_up(key)
  }

  style = tab.attribute(css(".crosshair"), "style") else ""
  expect style.contains("left: {left}%") and style.contains("top: {top}%")
}

test "a wall that's dragged by the keys is one disturbance for as long as Shift is held" {
  set_time_limit(5m)
  tab = open_tab("/")
  expect disturbances(tab) == "0 disturbances in place"
  tab.click("Wall")
  tab.focus(css("canvas"))
  for count in ["1 disturbance", "2 disturbances"] {
    tab.key_down("shift")
    for key in ["right", "right", "down"] { tab.press(key) }
    tab.key_up("shift")
    expect disturbances(tab) == "{count} in place. Last: a wall at step 0"
  }

  for key in [",", "n"] { tab.press(key) }
  expect disturbances(tab) == "3 disturbances in place. Last: a nudge at step -1"
  tab.click("Cat")
  expect disturbances(tab) == "0 disturbances in place"
}

test "the keys erase too, and that's one erasure for as long as Shift is held" {
  set_time_limit(5m)
  tab = open_tab("/")
  tab.click("Wall")
  tab.focus(css("canvas"))
  tab.key_down("shift")
  for _ in 0..12 { tab.press("right") }
  tab.key_up("shift")
  tab.press(".")

  // Leaving the box puts the aim back in its middle, where the wall begins.
  tab.press_in("Eraser", "enter")
  tab.press_in(css("canvas"), "enter")
  expect disturbances(tab) == "2 disturbances in place. Last: an erasure at step 1"
  tab.key_down("shift")
  for _ in 0..3 { tab.press("right") }
  tab.key_up("shift")
  expect disturbances(tab) == "3 disturbances in place. Last: an erasure at step 1"
  tab.press("z")
  expect disturbances(tab) == "2 disturbances in place. Last: an erasure at step 1"
}
