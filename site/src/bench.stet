// The state that the page's controls share, and all that a person can do to it.
import router
import shading { Vec2 }
import widgets/dialog
import ./cell { Arrow }
import ./experiment { Experiment }
import ./hints { hint }
import ./ink { Ink }
import ./lecture { Lecture }
import ./lever { Lever }
import ./pictures { Picture }
import ./plane
import ./trials { Driver, Trials }
import ./turning_point { parse_turning_point }
import ./world { World }

part questions, typing

pub table Tool | label: Str | tip: Str {
  nudge        | "Nudge"    | "Click to turn one particle"
  wall         | "Wall"     | "Drag to build a wall"
  eraser       | "Eraser"   | "Click or drag to rub out a wall"
  pen          | "Pen"      | "Drag to ink the gas, which starts a new run"
  lens         | "Lens"     | "Point to watch single particles"
}

pub var apparatus = opening_world()
pub var lecture: Lecture? = none
pub var results = Trials()
pub var marks_damage = true
pub var tool = Tool.nudge
pub var pen_ink = Ink.lime

var pointer: Vec2? = none
var is_pressed = false

// Where the keys use a tool. With no pointer in the box, that's its middle.
pub live aim: Vec2 = @pointer else (plane.extent / 2)

pub live caption: Text = @lecture?.words else hint(@apparatus)

// The lens also helps to aim a nudge, but would hide the damage once the gas is moving.
live is_aiming = @tool == :nudge and @apparatus.lever == 0 and @lecture is none
pub live lens_place: Vec2? = if @tool == :lens or @is_aiming { @pointer } else { none }

fn opening_world() -> World { World(:butterfly) }

pub fn advance(seconds: F64) {
  // As time passes, only the lecturer begins a new run. To read `apparatus` counts as a use of its
  // first value, which is why that's listed, and then ruled out by itself.
  claim never uses Experiment.new except [opening_world, Lecture.follow]
  claim opening_world never called

  (from, driver) = (@apparatus.experiment.time, current_driver())
  @apparatus.advance(seconds)
  record_if_due(from, driver)
  if edit @lecture is some(talk) { talk.advance(edit @apparatus, seconds) }
}

fn current_driver() -> Driver {
  if @lecture is not none { return :lecturer }
  if @apparatus.destination is not none { :trip } else { :person }
}

fn record_if_due(from: Int, driver: Driver) {
  if @results.is_row_due(@apparatus, from, driver) { @results.record(@apparatus) }
}

pub fn clear_trials() { @results.clear() }

pub action begin_lecture() {
  skip if running

  if await may_replace_gas() { @lecture = Lecture.begin(edit @apparatus) }
}

// The lecturer steps aside as soon as someone else reaches for the apparatus.
fn take_over() {
  if @lecture.take() is not none { @apparatus.take_from_lecturer() }
}

pub fn set_lever(lever: Lever) {
  claim Experiment.new never called

  take_over()
  @apparatus.set_lever(lever)
}

pub fn step(arrow: Arrow) {
  claim Experiment.new never called

  take_over()
  from = @apparatus.experiment.time
  @apparatus.step(arrow)
  record_if_due(from, :person)
}

pub fn take_back() {
  claim Experiment.new never called

  if not @apparatus.can_take_back() { return }
  take_over()
  @apparatus.take_back()
}

pub action stamp(picture: Picture) {
  skip if running

  if not await may_replace_gas() { return }
  take_over()
  @apparatus = @apparatus.restamped(picture)
  if picture == :blank { @tool = :pen }
}

pub fn toggle_marks() { @marks_damage = not @marks_damage }

pub fn choose_tool(chosen: Tool) { @tool = chosen }

pub fn choose_ink(ink: Ink) { (@tool, @pen_ink) = (:pen, ink) }

fn press(place: Vec2) {
  release()
  put_tool_down(place)
}

fn put_tool_down(place: Vec2) {
  if @tool != :lens { take_over() }
  if @tool == :nudge { @apparatus.nudge(place) }
  (@pointer, @is_pressed) = (place, true)
  move_to(place)
}

pub fn move_to(place: Vec2) {
  from = @pointer else place
  if @is_pressed and @tool == :wall { @apparatus.build_wall(from, place) }
  if @is_pressed and @tool == :eraser { @apparatus.use_eraser(from, place) }
  if @is_pressed and @tool == :pen { draw(from, place) }
  @pointer = place
}

pub fn nudge_by_key() {
  take_over()
  @apparatus.nudge(@aim)
}

pub fn click_by_key() {
  press(@aim)
  release()
}

// A stroke that's dragged by the keys goes on from one arrow to the next, until Shift is released.
pub fn move_by_key(offset: Vec2, is_dragging: Bool) {
  if is_dragging and @tool != :nudge { put_tool_down(@aim) } else { release() }
  move_to((@aim + offset).max(Vec2.zero()).min(plane.extent))
  @is_pressed = false
}

pub fn release() {
  @is_pressed = false
  @apparatus.finish_stroke()
}

pub fn leave() {
  release()
  @pointer = none
}
