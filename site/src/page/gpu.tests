// A browser that has no GPU, or loses it.
import test_tabs { open_tab, wait }
import ./looking { shows_butterfly }
import ./working { open_page, run_for }

with test_tabs

test "a browser with no GPU is told why the box is empty" {
  tab = open_tab("/")
  wait(100ms)
  expect tab.is_visible("This page needs WebGPU.")
}

test "the gas still remembers after the browser takes its GPU away" {
  set_time_limit(30m)
  tab = open_page()
  tab.click("Forward")
  wait(2s)
  tab.lose_gpu(missing_for: 1s)
  wait(3s)
  tab.type("Time lever", "-3")
  run_for(tab, 4s)
  expect shows_butterfly(tab)
}
