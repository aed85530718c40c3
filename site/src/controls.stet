// The controls under the box.
import icons { Icon }
import ./bench

pub view TimeLever() {
  live lever = bench.apparatus.lever

  <div class="lever" role="group" aria-label="Time">
    <input
      type="range"
      aria-label="Time lever"
      min="-3"
      max="3"
      value={@lever}
      on.input={bench.set_lever(value)}
    />
    <button class="ghost small" aria-pressed={@lever < 0} on.click={bench.set_lever(-2)}>
      <Icon name={icons.rewind}/>"Backward"
    </button>
    <button class="ghost small" aria-pressed={@lever == 0} on.click={bench.set_lever(0)}>
      <Icon name={icons.pause}/>"Hold"
    </button>
    <button class="ghost small" aria-pressed={@lever > 0} on.click={bench.set_lever(2)}>
      "Forward"<Icon name={icons.fast_forward}/>
    </button>
  </div>
}

pub view MarkSwitch() {
  <label>
    <input
      type="checkbox"
      role="switch"
      checked={bench.marks_damage}
      on.change={bench.toggle_marks()}
    />
    "Mark the damage"
  </label>
}
