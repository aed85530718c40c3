// Helpers that read what the page shows. Places in the box are measured in cells.
import test_tabs { BrowserTab, css }

// One of the figures beside the box, by its label.
pub fn figure(tab: BrowserTab, label: Str) -> Text {
  shown = tab.texts(css("dt, dd"))
  shown[(shown.find(label) else panic("no such figure")) + 1]
}

pub fn figures(tab: BrowserTab) -> List<Text> { tab.texts(css("dd")) }

pub fn step_shown(tab: BrowserTab) -> Int {
  figure(tab, "Step").replace(",", "").to_int() else panic("not a step")
}

pub fn damage(tab: BrowserTab) -> Text { figure(tab, "Damaged cells") }

pub fn fingerprint(tab: BrowserTab) -> Text { figure(tab, "Fingerprint now") }

pub fn first_fingerprint(tab: BrowserTab) -> Text { figure(tab, "Fingerprint at the start") }

// The step, the damaged cells and the fingerprint.
pub fn readings(tab: BrowserTab) -> (Text, Text, Text) {
  (figure(tab, "Step"), damage(tab), fingerprint(tab))
}

pub fn caption(tab: BrowserTab) -> Text { tab.texts(css(".caption"))[0] }

pub fn disturbances(tab: BrowserTab) -> Text { tab.texts(css(".disturbances span")).join(". ") }

// An empty table has a single cell, with a sentence in it.
pub fn trial_rows(tab: BrowserTab) -> List<Text> {
  var rows = List<Text>()
  for cells in tab.texts(css("tbody td:not([colspan])")).chunks(6) { rows.push(cells.join(" ")) }
  rows
}

// The window that `open_page` opens makes the box 640 pixels wide.
pub const pixels_per_cell = 2.0

pub data Color { r: Int, g: Int, b: Int }

pub fn color_at(tab: BrowserTab, x: F64, y: F64) -> Color {
  pixel = tab.color_at(css("canvas"), x * pixels_per_cell, y * pixels_per_cell)
  Color { r: pixel.r, g: pixel.g, b: pixel.b }
}

// Every pixel's color along a level line.
pub fn colors_across(tab: BrowserTab, left: F64, right: F64, y: F64) -> List<Color> {
  List.filled_by(
    ((right - left) * pixels_per_cell).to_int_clamped(0, 2000),
    k => color_at(tab, left + F64(k) / pixels_per_cell, y),
  )
}

// The gas is grainy, so this is the average color of a patch that's four cells wide.
pub fn color_near(tab: BrowserTab, x: F64, y: F64) -> Color {
  var r = 0, g = 0, b = 0
  for k in 0..16 {
    (across, down) = (F64(k % 4) - 1.5, F64(k / 4) - 1.5)
    pixel = color_at(tab, x + across, y + down)
    (r, g, b) = (r + pixel.r, g + pixel.g, b + pixel.b)
  }

  Color { r: r / 16, g: g / 16, b: b / 16 }
}

pub fn Color.is_dark(self) -> Bool { @r < 45 and @g < 50 and @b < 80 }

pub fn Color.is_lemon(self) -> Bool { min(@r, @g) > @b + 50 and (@r - @g).abs() < 20 }

pub fn Color.is_cyan(self) -> Bool { min(@g, @b) > @r + 80 and (@b - @g).abs() < 25 }

pub fn Color.is_pink(self) -> Bool { @r > @b > @g + 40 }

pub fn Color.is_white(self) -> Bool { min(@r, min(@g, @b)) > 240 }

pub fn Color.is_fire(self) -> Bool { @r > 220 and @r > @g + 50 and @g > @b }

pub fn Color.is_charred(self) -> Bool { @r > @g and max(@r, @b) < 90 }

pub fn Color.is_wall(self) -> Bool { 168 < @r < 178 and 177 < @g < 187 and 198 < @b < 208 }

pub fn shows_butterfly(tab: BrowserTab) -> Bool {
  color_near(tab, 160, 120).is_lemon()
    and color_near(tab, 195, 80).is_cyan()
    and color_near(tab, 80, 173).is_pink()
    and color_near(tab, 160, 180).is_dark()
}
