// Helpers for tests that open the page and look into the box. Places are measured in cells.
import test_tabs { BrowserTab, css, open_blank_tab, wait }

// The window's width makes the box 640 pixels wide.
const pixels_per_cell = 2.0

pub data Color { r: Int, g: Int, b: Int }

// The lecture doesn't start by itself for someone who prefers less motion.
pub fn open_page(has_lecture: Bool = false) -> BrowserTab {
  tab = open_blank_tab()
  tab.add_gpu()
  tab.set_reduced_motion(not has_lecture)
  tab.resize(664, 1100)
  tab.set_frame_rate(10)
  tab.set_gpu_drawing(false)
  tab.visit("/")
  run_for(tab, 0s)
  tab
}

// Drawing in software is slow, so only the two frames that follow the wait are drawn.
pub fn run_for(tab: BrowserTab, time: Duration) {
  wait(time)
  tab.set_gpu_drawing(true)
  wait(200ms)
  tab.set_gpu_drawing(false)
}

pub fn point_at(tab: BrowserTab, x: F64, y: F64) {
  tab.point_at(css("canvas"), x * pixels_per_cell, y * pixels_per_cell)
}

pub fn click_at(tab: BrowserTab, x: F64, y: F64) {
  point_at(tab, x, y)
  tab.pointer_down()
  tab.pointer_up()
}

pub fn drag_across(tab: BrowserTab, left: F64, right: F64, y: F64) {
  point_at(tab, left, y)
  tab.pointer_down()
  point_at(tab, right, y)
  tab.pointer_up()
}

pub fn color_at(tab: BrowserTab, x: F64, y: F64) -> Color {
  pixel = tab.color_at(css("canvas"), x * pixels_per_cell, y * pixels_per_cell)
  Color { r: pixel.r, g: pixel.g, b: pixel.b }
}

// Every pixel's color along a level line.
pub fn colors_across(tab: BrowserTab, left: F64, right: F64, y: F64) -> List<Color> {
  List.filled_by(
    ((right - left) * pixels_per_cell).to_int_clamped(0, 2000),
    k => color_at(tab, left + F64(k) / pixels_per_cell, y),
  )
}

// The gas is grainy, so this is the average color of a patch that's four cells wide.
pub fn color_near(tab: BrowserTab, x: F64, y: F64) -> Color {
  var r = 0, g = 0, b = 0
  for k in 0..16 {
    (across, down) = (F64(k % 4) - 1.5, F64(k / 4) - 1.5)
    pixel = color_at(tab, x + across, y + down)
    (r, g, b) = (r + pixel.r, g + pixel.g, b + pixel.b)
  }

  Color { r: r / 16, g: g / 16, b: b / 16 }
}

pub fn Color.is_dark(self) -> Bool { @r < 45 and @g < 50 and @b < 80 }

pub fn Color.is_lemon(self) -> Bool { min(@r, @g) > @b + 50 and (@r - @g).abs() < 20 }

pub fn Color.is_cyan(self) -> Bool { min(@g, @b) > @r + 80 and (@b - @g).abs() < 25 }

pub fn Color.is_pink(self) -> Bool { @r > @b > @g + 40 }

pub fn Color.is_white(self) -> Bool { min(@r, min(@g, @b)) > 240 }

pub fn Color.is_fire(self) -> Bool { @r > 220 and @r > @g + 50 and @g > @b }

pub fn Color.is_charred(self) -> Bool { @r > @g and max(@r, @b) < 90 }

pub fn Color.is_wall(self) -> Bool { 168 < @r < 178 and 177 < @g < 187 and 198 < @b < 208 }

// The step, the damaged cells and the fingerprint.
pub fn readings(tab: BrowserTab) -> (Text, Text, Text) {
  shown = tab.texts(css("dd"))
  (shown[0], shown[2], shown[4])
}

pub fn disturbances(tab: BrowserTab) -> Text { tab.texts(css(".disturbances span")).join(". ") }

// An empty table has a single cell, with a sentence in it.
pub fn trial_rows(tab: BrowserTab) -> List<Text> {
  var rows = List<Text>()
  for cells in tab.texts(css("tbody td:not([colspan])")).chunks(6) { rows.push(cells.join(" ")) }
  rows
}

// A hand on the lever's handle, by the mouse or by a finger.
pub data Hand { tab: BrowserTab, is_finger: Bool }

// The handle is 20 pixels wide, and stays within the track.
fn Hand.place_of(self, notch: Int) -> (F64, F64) {
  track = @tab.bounding_box("Time lever")
  (10.0 + (track.width - 20) * F64(notch + 3) / 6, track.height / 2)
}

pub fn Hand.grab(self, notch: Int) {
  (x, y) = @place_of(notch)
  if @is_finger { return @tab.finger_down("Time lever", x, y) }
  @tab.point_at("Time lever", x, y)
  @tab.pointer_down()
}

pub fn Hand.move_to(self, notch: Int) {
  (x, y) = @place_of(notch)
  if @is_finger { @tab.finger_move("Time lever", x, y) } else { @tab.point_at("Time lever", x, y) }
}

pub fn Hand.let_go(self) {
  if @is_finger { @tab.finger_up() } else { @tab.pointer_up() }
}
