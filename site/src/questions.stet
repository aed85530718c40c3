// The questions that guard a drawing: before it's erased, and before the pen makes its damage last.
part of bench

// A drawing is kept nowhere but in the gas, so its owner is asked before that goes.
fn may_replace_gas() -> Bool {
  if not @apparatus.is_hand_drawn { return true }
  await dialog.confirm(
    "Erase your drawing?",
    accept: "Erase it",
    decline: "Keep it",
    is_destructive: true,
  )
}

task guard_drawing {
  run while @apparatus.is_hand_drawn

  await router.ask_before_leaving("Leave, and lose your drawing?")
}

// Each piece of a stroke is checked, since a key can disturb the gas while the pen is down.
fn draw(from: Vec2, to: Vec2) {
  if @apparatus.is_hand_drawn and @apparatus.experiment.is_touched() {
    release()
    @apparatus.cancel_trip()
    ask_to_draw(from, to)
  } else {
    @apparatus.draw_line(from, to, @pen_ink)
  }
}

action ask_to_draw(from: Vec2, to: Vec2) {
  skip if running

  is_agreed = await dialog.confirm(
    "Draw on your disturbed drawing?",
    detail: "The pen begins a new run, so what's been done to the gas could no longer be taken back.",
    accept: "Draw anyway",
    decline: "Don't draw",
    is_destructive: true,
  )

  if is_agreed { @apparatus.draw_line(from, to, @pen_ink) }
}

// The pen asks in the middle of a press, whose mousedown would then take the focus from the
// question.
pub fn keep_focus_on_question(mousedown: PointerEvent) {
  if ask_to_draw.running { mousedown.prevent_default() }
}

// The end of that touch would click whichever answer had appeared under the finger.
pub fn keep_touch_from_answering(touchend: BasicEvent) {
  if ask_to_draw.running { touchend.prevent_default() }
}

// The box loses the focus to the question, but the keys keep their aim for afterward.
pub fn leave_unless_asking() {
  if not ask_to_draw.running { leave() }
}
