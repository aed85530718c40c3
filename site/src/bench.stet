// The page's state, and all that a person can do to it.
import shading { Vec2 }
import ./ink { Ink }
import ./pictures { Picture }
import ./world { Lever, World }

pub table Tool | label: Str | tip: Str {
  nudge        | "Nudge"    | "Click to turn one particle"
  wall         | "Wall"     | "Drag to build a wall"
  pen          | "Pen"      | "Drag to ink the gas, which starts a new run"
}

pub var apparatus = World(:butterfly)
pub var marks_damage = true
pub var tool = Tool.nudge
pub var pen_ink = Ink.lime

// Where the pointer last was, while it's being dragged.
var stroke_end: Vec2? = none

pub fn advance(seconds: F64) { @apparatus.advance(seconds) }

pub fn set_lever(lever: Lever) { @apparatus.lever = lever }

pub fn stamp(picture: Picture) { @apparatus = World(picture) }

pub fn toggle_marks() { @marks_damage = not @marks_damage }

pub fn choose_tool(chosen: Tool) { @tool = chosen }

pub fn choose_ink(ink: Ink) { (@tool, @pen_ink) = (:pen, ink) }

pub fn press(place: Vec2) {
  if @tool == :nudge { @apparatus.nudge(place) }
  @stroke_end = place
  move_to(place)
}

pub fn move_to(place: Vec2) {
  from = @stroke_end else return
  match @tool {
    :nudge => {}
    :wall => @apparatus.build_wall(from, place)
    :pen => @apparatus.draw_line(from, place, @pen_ink)
  }

  @stroke_end = place
}

pub fn release() { @stroke_end = none }
