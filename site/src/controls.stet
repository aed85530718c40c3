// The controls under the box.
import icons { Icon }
import ./bench { Tool }
import ./ink { Ink }
import ./lever { Lever, notch_after_slide }
import ./pictures { Picture }
import ./turning_point { parse_turning_point }

// A held key would push time through the lever's stops, or go on taking back.
fn ignore_repeat(event: KeyEvent) {
  if event.repeat and event.key != "Tab" { event.prevent_default() }
}

pub view TimeLever() {
  // Where the handle is, while a pointer has hold of it.
  var held: Lever? = none
  live lever = bench.apparatus.lever
  live handle = @held else @lever

  fn grab(event: PointerEvent) {
    if event.button != 0 { return }
    enter_typing()
    @held = @lever
  }

  fn slide(notch: Lever) {
    bench.set_lever(notch_after_slide(@lever, @handle, notch))
    if @held is not none { @held = notch }
  }

  <div class="lever" role="group" aria-label="Time" on.keydown={ignore_repeat(event)}>
    <input
      type="range"
      aria-label="Time lever"
      min="-3"
      max="3"
      value={@handle}
      on.input={slide(value)}
      on.pointerdown={grab(event)}
      on.pointerup={@held = none}
      on.pointercancel={@held = none}
    />
    <button class="ghost small" aria-pressed={@lever < 0} on.click={bench.set_lever(-2)}>
      <Icon name={icons.rewind}/>"Backward"
    </button>
    <button class="ghost small" aria-pressed={@lever == 0} on.click={bench.set_lever(0)}>
      <Icon name={icons.pause}/>"Hold"
    </button>
    <button class="ghost small" aria-pressed={@lever > 0} on.click={bench.set_lever(2)}>
      "Forward"<Icon name={icons.fast_forward}/>
    </button>
  </div>
}

pub view Steps() {
  <div class="steps" on.keydown={ignore_repeat(event)}>
    <button on.click={bench.step(:backward)}><Icon name={icons.step_back}/>"Step back"</button>
    <button on.click={bench.step(:forward)}>"Step forward"<Icon name={icons.step_forward}/></button>
  </div>
}

pub view TakeBackButton() {
  <button
    disabled={not bench.apparatus.can_take_back()}
    on.click={bench.take_back()}
    on.keydown={ignore_repeat(event)}
  >
    <Icon name={icons.undo_2}/>"Take back"
  </button>
}

// What's half typed is kept apart, so that the lecturer can't write over it.
var draft: Text? = none
var is_refused = false

// The field's blur comes after a press elsewhere, and never if that's a dragged finger. So the page
// calls this for every press, and a control that acts as it's pressed has to call it first.
pub fn enter_typing() {
  chosen = parse_turning_point(@draft.take() else return)
  @is_refused = chosen is none
  bench.choose_turning_point(chosen else return)
}

pub view TurningPointField() {
  live steps = bench.apparatus.turning_point.steps

  task forget_refusal {
    restart on @steps

    @is_refused = false
  }

  // Retyping the number that's shown chooses it too, though the browser calls that no change.
  <div class="turning-point">
    <label>
      "Turning point"
      <input
        inputmode="numeric"
        autocomplete="off"
        aria-describedby="refusal"
        value={@draft else "{@steps}"}
        on.input={(@draft, @is_refused) = (value, false)}
        on.change={enter_typing()}
        on.keydown.enter={enter_typing()}
        on.blur={enter_typing()}
        on.pointerdown={event.stop_propagation()}
      />
    </label>
    <small id="refusal" class="danger" role="alert">
      if @is_refused { "Type a whole number from 1 to 2,000." }
    </small>
  </div>
}

pub view Tools() {
  <div class="tools">
    <div class="segmented" role="group" aria-label="Tool">
      for tool in Tool.all {
        <button
          aria-pressed={bench.tool == tool}
          data-tip={tool.tip}
          on.click={bench.choose_tool(tool)}
        >
          match tool {
            :nudge => <Icon name={icons.pointer}/>
            :wall => <Icon name={icons.brick_wall}/>
            :eraser => <Icon name={icons.eraser}/>
            :pen => <Icon name={icons.pencil}/>
            :lens => <Icon name={icons.search}/>
          }
          "{tool.label}"
        </button>
      }
    </div>
    <div class="inks" role="group" aria-label="Ink">
      for ink in Ink.all {
        <button
          class="plain"
          aria-label={ink.label}
          aria-pressed={bench.tool == :pen and bench.pen_ink == ink}
          style.background-color="rgb({ink.hex >> 16} {(ink.hex >> 8) & 255} {ink.hex & 255})"
          on.click={bench.choose_ink(ink)}
        ></button>
      }
    </div>
  </div>
}

pub view Stamps() {
  <div class="tools">
    <div class="segmented" role="group" aria-labelledby="stamps">
      for picture in Picture.all {
        <button aria-pressed={bench.apparatus.picture == picture} on.click={bench.stamp(picture)}>
          "{picture.label}"
        </button>
      }
    </div>
    <small id="stamps" class="muted">"Stamp a picture into fresh gas"</small>
  </div>
}

pub view MarkSwitch() {
  <label>
    <input
      type="checkbox"
      role="switch"
      checked={bench.marks_damage}
      on.change={bench.toggle_marks()}
    />
    "Mark the damage"
  </label>
}

pub view LectureButton() {
  // A press enters what's been typed, which can stop the lecturer before its click arrives.
  var was_pressed_in_lecture = false

  fn click(event: PointerEvent) {
    is_by_pointer = event.click_count > 0
    means_stop = bench.lecture is not none or (is_by_pointer and @was_pressed_in_lecture)
    @was_pressed_in_lecture = false
    if means_stop { bench.take_over() } else { bench.begin_lecture() }
  }

  <button
    class="primary"
    on.pointerdown={@was_pressed_in_lecture = bench.lecture is not none}
    on.click={click(event)}
  >
    if bench.lecture is none { "Play the lecture" } else { "Let me try" }
  </button>
}
