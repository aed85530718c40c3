// What the GPU draws in the box: pictures, walls, the lens and the marks of damage.
import math { tau }
import test_tabs { BrowserTab, css, wait }
import ../cell
import ../lattice
import ../pictures { Picture }
import ./looking { color_at, color_near, colors_across, disturbances, shows_butterfly }
import ./working { click_at, drag_across, open_page, point_at, run_for, run_forward }

with test_tabs

test "the butterfly dissolves into a haze, and comes back when the lever is reversed" {
  set_time_limit(30m)
  tab = open_page()
  run_for(tab, 0s)
  expect shows_butterfly(tab)
  body = color_near(tab, 160, 120)

  tab.type("Time lever", "3")
  run_for(tab, 4s)
  expect not color_near(tab, 160, 120).is_lemon() and not color_near(tab, 160, 180).is_dark()

  tab.click("Backward")
  run_for(tab, 7s)
  expect shows_butterfly(tab) and color_near(tab, 160, 120) == body
  expect tab.value("Time lever") == "0"
}

test "a nudge is ringed, and the butterfly comes back with a bite that has a burning edge" {
  set_time_limit(30m)
  tab = open_page()
  run_forward(tab)
  click_at(tab, 250, 60)
  tab.hover("Backward")
  run_for(tab, 2s)
  expect colors_across(tab, 245, 247, 60).any(color => color.is_white())

  tab.type("Time lever", "-3")
  run_for(tab, 5s)
  expect color_near(tab, 160, 120).is_lemon() and color_near(tab, 80, 173).is_pink()
  expect color_near(tab, 250, 60).is_charred()
  expect colors_across(tab, 188, 203, 30).count(color => color.is_fire()) >= 3

  // The bite is really there. The right wing's yellow spot has gone, and the left's hasn't.
  tab.click("Mark the damage")
  run_for(tab, 0s)
  expect not colors_across(tab, 188, 203, 30).any(color => color.is_fire())
  expect color_near(tab, 62, 45).is_lemon() and not color_near(tab, 258, 45).is_lemon()
}

test "a wall is drawn where it's dragged, and damages the gas beside it" {
  set_time_limit(30m)
  tab = open_page()
  tab.click("Forward")
  wait(3s)
  tab.click("Hold")
  tab.click("Wall")
  drag_across(tab, 60, 100, 60)
  point_at(tab, 140, 60)
  tab.click("Backward")
  run_for(tab, 4s)
  expect colors_across(tab, 70, 80, 60).all(color => color.is_wall())
  expect not colors_across(tab, 110, 115, 60).any(color => color.is_wall())
  expect color_near(tab, 70, 55).is_charred() and shows_butterfly(tab)
}

test "a finger rubs a gap in a wall while time runs, and time runs on" {
  set_time_limit(30m)
  tab = open_page()
  tab.click("Wall")
  drag_across(tab, 40, 120, 60)
  tab.click("Eraser")
  tab.click("Forward")
  wait(1s)
  tab.finger_down(css("canvas"), 140, 120)
  tab.finger_move(css("canvas"), 180, 120)
  tab.finger_up()
  run_for(tab, 0s)
  expect tab.value("Time lever") == "2" and disturbances(tab).contains("Last: an erasure")
  expect not colors_across(tab, 66, 94, 60).any(color => color.is_wall())
  for left in [54.0, 96.0] {
    expect colors_across(tab, left, left + 10, 60).all(color => color.is_wall())
  }
}

test "a line that's drawn with the pen dissolves and comes back too" {
  set_time_limit(30m)
  tab = open_page()
  tab.click("Cyan")
  drag_across(tab, 10, 40, 150)
  tab.type("Time lever", "3")
  run_for(tab, 3s)
  expect not color_near(tab, 25, 150).is_cyan()

  tab.type("Time lever", "-3")
  run_for(tab, 4s)
  expect color_near(tab, 25, 150).is_cyan() and color_near(tab, 25, 170).is_dark()
}

test "a second finger doesn't drag the pen away from the first" {
  set_time_limit(30m)
  tab = open_page()
  tab.click("Cyan")
  tab.finger_down(css("canvas"), 30, 220)
  tab.finger_down(css("canvas"), 30, 380, finger: 2)
  tab.finger_move(css("canvas"), 30, 370, finger: 2)
  run_for(tab, 0s)
  expect color_near(tab, 15, 110).is_cyan() and color_near(tab, 15, 150).is_dark()
}

test "each stamp puts its own picture in the box" {
  set_time_limit(30m)
  tab = open_page()
  for (name, x, y) in [("Apple", 38.0, 72.0), ("Planet", 168.0, 130.0), ("Cat", 226.0, 38.0)] {
    tab.click(name)
    run_for(tab, 0s)
    expect color_near(tab, x, y).is_pink()
  }

  tab.click("Blank")
  run_for(tab, 0s)
  expect color_near(tab, 160, 100).is_dark()
}

// The lens is held over this site, at (160, 187), and magnifies eight times.
const lens_site = 641 * 108 + 160

fn lens_shows_particle(tab: BrowserTab, column: Int, heading: Int, phase: F64) -> Bool {
  angle = F64(heading) / 6.0 * tau
  x = F64(column) + angle.cos() * phase - angle.sin() * 0.24
  y = angle.sin() * phase + angle.cos() * 0.24
  color_at(tab, 160.0 + x * 8.0, 187.0 + y * 8.0).b > 100
}

test "the lens shows just the particles that are there, each on the right of its path" {
  set_time_limit(30m)
  tab = open_page()
  tab.click("Lens")
  click_at(tab, 160, 187)
  run_for(tab, 0s)
  cells = Picture.butterfly.stamped().cells
  for column in -2..=2 {
    for heading in 0..6 {
      is_there = cell.occupancy(cells[lens_site + column], heading) == 1
      expect lens_shows_particle(tab, column, heading, 0) == is_there
    }
  }
}

test "between steps, each particle is drawn partway along its heading" {
  set_time_limit(30m)
  tab = open_page()
  tab.type("Time lever", "1")
  wait(100ms)
  tab.click("Hold")
  point_at(tab, 160, 187)
  run_for(tab, 0s)
  cells = Picture.butterfly.stamped().cells
  for column in -2..=2 {
    for heading in 0..6 {
      if cell.occupancy(cells[lens_site + column], heading) == 0 { continue }
      expect lens_shows_particle(tab, column, heading, 0.3)
    }
  }
}

test "under the lens, a nudge marks its own cell and none of the six around it" {
  set_time_limit(30m)
  tab = open_page()
  click_at(tab, 160, 187)
  run_for(tab, 0s)
  expect color_at(tab, 160, 187).r > 140
  for heading in 0..6 {
    angle = F64(heading) / 6.0 * tau
    expect color_at(tab, 160.0 + angle.cos() * 8.0, 187.0 + angle.sin() * 8.0).is_dark()
  }
}

// A blank box, 80 steps after a nudge. Its gas is all one dim color, so a mark is easy to tell.
fn open_damaged_box() -> BrowserTab {
  tab = open_page()
  tab.click("Blank")
  tab.click("Nudge")
  click_at(tab, 160, 187)
  run_forward(tab)
  wait(6s)  // The nudge's ring would hide some cells, so let it fade.
  tab
}

// Which of that box's cells are damaged, worked out without an Experiment or a Snapshot.
fn expected_damage() -> List<Bool> {
  var undisturbed = Picture.blank.stamped(), nudged = Picture.blank.stamped()
  expect nudged.nudge(lens_site)
  for _ in 0..80 {
    (undisturbed, nudged) = (undisturbed.stepped(:forward), nudged.stepped(:forward))
  }

  List.filled_by(lattice.size, site => nudged.cells[site] != undisturbed.cells[site])
}

fn center_of_site(site: Int) -> (F64, F64) {
  (F64(2 * site % 641) / 2.0, F64(2 * site / 641) * 200.0 / 231.0)
}

test "cell by cell, the box marks just those that differ from the undisturbed run" {
  set_time_limit(30m)
  (tab, is_damaged) = (open_damaged_box(), expected_damage())
  tab.hover("Backward")

  // An even row, an odd row and a diagonal each cross the front, and the gas on both sides of it.
  sites = List.filled_by(150, k => 641 * 90 + 85 + k)
    + List.filled_by(150, k => 641 * 105 + 405 + k)
    + List.filled_by(100, k => lens_site - 321 * k)
  centers = sites.map(center_of_site)
  run_for(tab, 0s)
  with_marks = centers.map(((x, y)) => color_at(tab, x, y))
  tab.click("Mark the damage")
  run_for(tab, 0s)
  bare = centers.map(((x, y)) => color_at(tab, x, y))

  // Whatever the marks look like, showing them mustn't change a sound cell's color at all.
  sound = List.filled_by(sites.size, k => k).filter(k => not is_damaged[sites[k]])
  expect sound.count(k => with_marks[k] != bare[k]) == 0

  // A mark has to be plain to see, so it dims the gas or burns brightly.
  for k, site in sites {
    is_marked = with_marks[k].b < bare[k].b or with_marks[k].r > 242
    expect (site, is_marked) == (site, is_damaged[site])
    expect bare[k].r < bare[k].b
  }

  expect 100 < sites.count(site => is_damaged[site]) < 300
}

test "on the front, the lens marks just the cells that differ from the undisturbed run" {
  set_time_limit(30m)
  (tab, is_damaged) = (open_damaged_box(), expected_damage())
  tab.click("Lens")
  for (lens_x, lens_y) in [(107.0, 165.0), (160.0, 132.0), (208.0, 158.0)] {
    point_at(tab, lens_x, lens_y)
    run_for(tab, 0s)
    var seen = List<Bool>()
    for site in 0..lattice.size {
      (x, y) = center_of_site(site)
      (across, down) = ((x - lens_x) * 8.0, (y - lens_y) * 8.0)
      if across * across + down * down > 30.0 * 30.0 { continue }
      is_marked = color_at(tab, lens_x + across, lens_y + down).r > 140
      expect (site, is_marked) == (site, is_damaged[site])
      seen.push(is_marked)
    }

    expect 5 < seen.count(is_marked => is_marked) < seen.size - 5
  }
}
