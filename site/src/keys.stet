// Keyboard shortcuts, which leave the pointer free to hold the lens, and keys that stand in for it.
import shading { vec2 }
import widgets/shortcuts { Command, Listener, Sheet }
import ./bench

pub type Shortcut = backward | hold | forward | step_back | step_forward | nudge | take_back | marks

pub const commands: List<Command<Shortcut>> = [
  Command { id: :backward, label: "Lever back a notch", keys: "j" },
  Command { id: :hold, label: "Hold still", keys: "k" },
  Command { id: :forward, label: "Lever forward a notch", keys: "l" },
  Command { id: :step_back, label: "One step back", keys: "," },
  Command { id: :step_forward, label: "One step forward", keys: "." },
  Command { id: :nudge, label: "Nudge a particle", keys: "n" },
  Command { id: :take_back, label: "Take one back", keys: "z" },
  Command { id: :marks, label: "Show or hide the marks", keys: "m" },
]

var listener = Listener()

pub fn press(event: KeyEvent) {
  shortcut = @listener.press(event, commands) else return

  // A held key would push the lever through its stops, or go on nudging.
  if event.repeat { return }
  match shortcut {
    :backward => bench.set_lever(max(bench.apparatus.lever - 1, -3))
    :hold => bench.set_lever(0)
    :forward => bench.set_lever(min(bench.apparatus.lever + 1, 3))
    :step_back => bench.step(:backward)
    :step_forward => bench.step(:forward)
    :nudge => bench.nudge_by_key()
    :take_back => bench.take_back()
    :marks => bench.toggle_marks()
  }
}

// The keys that work while the box has the focus.
pub fn press_in_box(event: KeyEvent) {
  if event.ctrl or event.alt or event.meta { return }

  // A tap moves by one cell, and a held key crosses the box in a few seconds.
  cells: F32 = if event.repeat { 4 } else { 1 }
  match event.key {
    "ArrowLeft" => bench.move_by_key(vec2(-cells, 0), event.shift)
    "ArrowRight" => bench.move_by_key(vec2(cells, 0), event.shift)
    "ArrowUp" => bench.move_by_key(vec2(0, -cells), event.shift)
    "ArrowDown" => bench.move_by_key(vec2(0, cells), event.shift)
    "Enter" | " " => if not event.repeat { bench.click_by_key() }
    else => return
  }

  event.prevent_default()
}

pub view KeyList() {
  <details class="wide-only">
    <summary>"Keys"</summary>
    <Sheet commands={commands}/>
    <p id="box-keys" class="muted">
      "In the box, the arrow keys aim, Enter uses the tool, and Shift with an arrow drags it."
    </p>
  </details>
}
