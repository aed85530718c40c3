// A turning point that's being typed, and when it's entered.
//
// It's entered by Enter, by leaving the field, and before a press anywhere else takes effect. The
// field's blur comes too late for a press, and never if that's a dragged finger. So the page enters
// it on every press outside the field. Three controls hear a press before the page does, and each
// has a function here for that.
part of bench

// What's half typed is kept apart from the turning point, so that the lecturer can't write over it.
var draft: Text? = none
pub var is_typing_refused = false

live turning_steps = @apparatus.turning_point.steps
pub live turning_point_text: Text = @draft else "{@turning_steps}"

task forget_refusal {
  restart on @turning_steps

  @is_typing_refused = false
}

pub fn type_turning_point(text: Str) { (@draft, @is_typing_refused) = (text, false) }

pub fn enter_typing() {
  typed = parse_turning_point(@draft.take() else return)
  @is_typing_refused = typed is none
  steps = typed else return
  take_over()
  @apparatus.choose_turning_point(steps)
}

// A tool may move the turning point, and so has to come after what was typed.
pub fn press_box(place: Vec2) {
  enter_typing()
  press(place)
}

// Entering can stop the lecturer, and so move the lever. This returns where the handle is after
// that. Since it may have moved from under the pointer, controls.css has a press go by the track
// instead.
pub fn grab_handle() -> Lever {
  enter_typing()
  @apparatus.lever
}

// Entering can stop the lecturer between the press of this button and its click. The click still
// does what the button read when it was pressed.
var was_pressed_in_lecture = false

pub fn press_lecture_button() { @was_pressed_in_lecture = @lecture is not none }

pub fn click_lecture_button(is_by_pointer: Bool) {
  means_stop = @lecture is not none or (is_by_pointer and @was_pressed_in_lecture)
  @was_pressed_in_lecture = false
  if means_stop { take_over() } else { begin_lecture() }
}
