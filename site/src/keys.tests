import test_tabs { css, open_tab, wait }
import ./looking { open_page }

with test_tabs

test "a key that's held down doesn't carry the lever through the start" {
  set_time_limit(480s)
  tab = open_page()
  tab.click("Forward")
  wait(500ms)
  tab.press("k")
  tab.key_down("j")
  for _ in 0..15 {
    tab.key_repeat("j")
    wait(100ms)
  }

  expect tab.texts(css("dd"))[0] == "0" and tab.has_text(css(".caption"), "bit for bit")
}

test "a held key does no more than a press, on any control that moves or nudges the gas" {
  on_lever: List<(Text, Text)> = [
    ("Time lever", "left"),
    ("Time lever", "right"),
    ("Backward", "enter"),
    ("Forward", "enter"),
  ]

  cases = on_lever + commands.map(command => ("Hold", "{command.keys}"))
  (control, key) = cases[each(0..cases.size)]
  tab = open_tab("/")
  tab.focus(control)
  tab.key_down(key)

  // This puts the lever back, as a stop would.
  if key != "k" { tab.press("k") }
  after_press = tab.screen()
  tab.key_repeat(key)
  expect tab.screen() == after_press
}

test "the keyboard reaches the box, and can build a wall in it" {
  tab = open_tab("/")
  tab.press_in("Wall", "enter")
  tab.press_in("Butterfly", "shift+tab")
  expect tab.is_focused(css("canvas"))
  tab.press("shift+right")
  expect tab.has_text(css(".caption"), "You've disturbed")
}
