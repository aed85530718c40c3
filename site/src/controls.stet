// The page's buttons, its lever and its field. Each shows what's on the bench, and passes on what's
// done to it.
import icons { Icon }
import ./bench { Tool }
import ./ink { Ink }
import ./lever { Lever, notch_after_slide }
import ./pictures { Picture }

// A held key would push time through the lever's stops, or go on taking back.
fn ignore_repeat(event: KeyEvent) {
  if event.repeat and event.key != "Tab" { event.prevent_default() }
}

pub view TimeLever() {
  // Where the handle is, while a pointer has hold of it.
  var held: Lever? = none
  live lever = bench.apparatus.lever
  live handle = @held else @lever

  fn grab(event: PointerEvent) {
    if event.button == 0 { @held = bench.grab_handle() }
  }

  fn slide(notch: Lever) {
    bench.set_lever(notch_after_slide(@lever, @handle, notch))
    if @held is not none { @held = notch }
  }

  <div class="lever" role="group" aria-label="Time" on.keydown={ignore_repeat(event)}>
    <input
      type="range"
      aria-label="Time lever"
      min="-3"
      max="3"
      value={@handle}
      on.input={slide(value)}
      on.pointerdown={grab(event)}
      on.pointerup={@held = none}
      on.pointercancel={@held = none}
    />
    <button class="ghost small" aria-pressed={@lever < 0} on.click={bench.set_lever(-2)}>
      <Icon name={icons.rewind}/>"Backward"
    </button>
    <button class="ghost small" aria-pressed={@lever == 0} on.click={bench.set_lever(0)}>
      <Icon name={icons.pause}/>"Hold"
    </button>
    <button class="ghost small" aria-pressed={@lever > 0} on.click={bench.set_lever(2)}>
      "Forward"<Icon name={icons.fast_forward}/>
    </button>
  </div>
}

pub view Steps() {
  <div class="steps" on.keydown={ignore_repeat(event)}>
    <button on.click={bench.step(:backward)}><Icon name={icons.step_back}/>"Step back"</button>
    <button on.click={bench.step(:forward)}>"Step forward"<Icon name={icons.step_forward}/></button>
  </div>
}

pub view TakeBackButton() {
  <button
    disabled={not bench.apparatus.can_take_back()}
    on.click={bench.take_back()}
    on.keydown={ignore_repeat(event)}
  >
    <Icon name={icons.undo_2}/>"Take back"
  </button>
}

pub view TurningPointField() {
  // Retyping the number that's shown chooses it too, though the browser calls that no change.
  <div class="turning-point">
    <label>
      "Turning point"
      <input
        inputmode="numeric"
        autocomplete="off"
        aria-describedby="refusal"
        value={bench.turning_point_text}
        on.input={bench.type_turning_point(value)}
        on.change={bench.enter_typing()}
        on.keydown.enter={bench.enter_typing()}
        on.blur={bench.enter_typing()}
        on.pointerdown={event.stop_propagation()}
      />
    </label>
    <small id="refusal" class="danger" role="alert">
      if bench.is_typing_refused { "Type a whole number from 1 to 2,000." }
    </small>
  </div>
}

pub view Tools() {
  <div class="tools">
    <div class="segmented" role="group" aria-label="Tool">
      for tool in Tool.all {
        <button
          aria-pressed={bench.tool == tool}
          data-tip={tool.tip}
          on.click={bench.choose_tool(tool)}
        >
          match tool {
            :nudge => <Icon name={icons.pointer}/>
            :wall => <Icon name={icons.brick_wall}/>
            :eraser => <Icon name={icons.eraser}/>
            :pen => <Icon name={icons.pencil}/>
            :lens => <Icon name={icons.search}/>
          }
          "{tool.label}"
        </button>
      }
    </div>
    <div class="inks" role="group" aria-label="Ink">
      for ink in Ink.all {
        <button
          class="plain"
          aria-label={ink.label}
          aria-pressed={bench.tool == :pen and bench.pen_ink == ink}
          style.background-color="rgb({ink.hex >> 16} {(ink.hex >> 8) & 255} {ink.hex & 255})"
          on.click={bench.choose_ink(ink)}
        ></button>
      }
    </div>
  </div>
}

pub view Stamps() {
  <div class="tools">
    <div class="segmented" role="group" aria-labelledby="stamps">
      for picture in Picture.all {
        <button aria-pressed={bench.apparatus.picture == picture} on.click={bench.stamp(picture)}>
          "{picture.label}"
        </button>
      }
    </div>
    <small id="stamps" class="muted">"Stamp a picture into fresh gas"</small>
  </div>
}

pub view MarkSwitch() {
  <label>
    <input
      type="checkbox"
      role="switch"
      checked={bench.marks_damage}
      on.change={bench.toggle_marks()}
    />
    "Mark the damage"
  </label>
}

pub view LectureButton() {
  <button
    class="primary"
    on.pointerdown={bench.press_lecture_button()}
    on.click={bench.click_lecture_button(is_by_pointer: event.click_count > 0)}
  >
    if bench.lecture is none { "Play the lecture" } else { "Let me try" }
  </button>
}
