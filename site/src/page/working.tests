// Helpers that open the page and work its controls. Places in the box are measured in cells.
//
// Time only runs in a tab from `open_page`, which has a GPU. That makes it slow, so use `open_tab`
// or `open_window` wherever single steps will do. README.md says which time limit a test takes.
import test_tabs { BrowserTab, becomes_true, css, open_blank_tab, wait }
import ./looking { caption, pixels_per_cell, readings }

const window_width = 664
const window_height = 1100

// The lecture doesn't start by itself for someone who prefers less motion. Nothing is drawn until
// `run_for`, so a test that reads no pixels is spared compiling the shaders.
pub fn open_page(has_lecture: Bool = false) -> BrowserTab {
  tab = open_blank_tab()
  tab.add_gpu()
  tab.set_reduced_motion(not has_lecture)
  tab.resize(window_width, window_height)
  tab.set_frame_rate(10)
  tab.set_gpu_drawing(false)
  tab.visit("/")
  wait(200ms)  // The page finds its GPU.
  tab
}

pub fn open_at_step_80() -> BrowserTab {
  tab = open_page()
  run_forward(tab)
  expect readings(tab) == ("80", "0", "c49bcd0d")
  tab
}

pub fn open_window(width: Int, height: Int, has_touch_screen: Bool) -> BrowserTab {
  tab = open_blank_tab()
  if has_touch_screen { tab.add_touch_screen() }
  tab.resize(width, height)
  tab.visit("/")
  tab
}

// Drawing in software is slow, so only the two frames that follow the wait are drawn.
pub fn run_for(tab: BrowserTab, time: Duration) {
  wait(time)
  tab.set_gpu_drawing(true)
  wait(200ms)
  tab.set_gpu_drawing(false)
}

// Even with drawing off, Chromium takes three cores to show a page that changes on every frame.
// Minutes of that can keep another test's page from loading in the 30 seconds that it's given, so
// the window is a sliver meanwhile.
pub fn wait_for_lecturer(tab: BrowserTab, words: Str) {
  tab.resize(window_width, 1)
  expect becomes_true(200s, () => caption(tab).contains(words))
  tab.resize(window_width, window_height)
}

pub fn wait_for_stop(tab: BrowserTab) {
  expect becomes_true(20s, () => tab.value("Time lever") == "0")
}

pub fn run_forward(tab: BrowserTab) {
  tab.type("Time lever", "3")
  wait_for_stop(tab)
}

pub fn run_backward(tab: BrowserTab) {
  tab.type("Time lever", "-3")
  wait_for_stop(tab)
}

pub fn take_back(tab: BrowserTab) {
  tab.click("Take back")
  wait_for_stop(tab)
}

// Runs out to the turning point, nudges the middle of the box, and runs back.
pub fn run_trial(tab: BrowserTab) {
  run_forward(tab)
  tab.press("n")
  run_backward(tab)
}

pub fn enter_turning_point(tab: BrowserTab, typed: Str) {
  tab.type("Turning point", typed)
  tab.press("enter")
}

pub fn point_at(tab: BrowserTab, x: F64, y: F64) {
  tab.point_at(css("canvas"), x * pixels_per_cell, y * pixels_per_cell)
}

pub fn click_at(tab: BrowserTab, x: F64, y: F64) {
  point_at(tab, x, y)
  tab.pointer_down()
  tab.pointer_up()
}

pub fn drag_across(tab: BrowserTab, left: F64, right: F64, y: F64) {
  point_at(tab, left, y)
  tab.pointer_down()
  point_at(tab, right, y)
  tab.pointer_up()
}

// "The wall" is the one that the owner's figures are for.
pub fn build_the_wall(tab: BrowserTab) {
  tab.click("Wall")
  drag_across(tab, 100, 200, 97)
}

pub fn erase_across(tab: BrowserTab, left: F64, right: F64) {
  tab.click("Eraser")
  drag_across(tab, left, right, 97)
}

// A hand on the lever's handle, by the mouse or by a finger.
pub data Hand { tab: BrowserTab, is_finger: Bool }

// The handle is 20 pixels wide, and stays within the track.
fn Hand.place_of(self, notch: Int) -> (F64, F64) {
  track = @tab.bounding_box("Time lever")
  (10.0 + (track.width - 20) * F64(notch + 3) / 6, track.height / 2)
}

pub fn Hand.grab(self, notch: Int) {
  (x, y) = @place_of(notch)
  if @is_finger { return @tab.finger_down("Time lever", x, y) }
  @tab.point_at("Time lever", x, y)
  @tab.pointer_down()
}

pub fn Hand.move_to(self, notch: Int) {
  (x, y) = @place_of(notch)
  if @is_finger { @tab.finger_move("Time lever", x, y) } else { @tab.point_at("Time lever", x, y) }
}

pub fn Hand.let_go(self) {
  if @is_finger { @tab.finger_up() } else { @tab.pointer_up() }
}
