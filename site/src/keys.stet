// Keyboard shortcuts, which leave the pointer free to hold the lens.
import widgets/shortcuts { Command, Listener, Sheet }
import ./bench

type Shortcut = backward | hold | forward | nudge | marks

const commands: List<Command<Shortcut>> = [
  Command { id: :backward, label: "Lever back a notch", keys: "j" },
  Command { id: :hold, label: "Hold still", keys: "k" },
  Command { id: :forward, label: "Lever forward a notch", keys: "l" },
  Command { id: :nudge, label: "Nudge a particle", keys: "n" },
  Command { id: :marks, label: "Show or hide the marks", keys: "m" },
]

var listener = Listener()

pub fn press(event: KeyEvent) {
  shortcut = @listener.press(event, commands) else return

  // A held key would push the lever through its stops, or go on nudging.
  if event.repeat { return }
  match shortcut {
    :backward => bench.set_lever(max(bench.apparatus.lever - 1, -3))
    :hold => bench.set_lever(0)
    :forward => bench.set_lever(min(bench.apparatus.lever + 1, 3))
    :nudge => bench.nudge_by_key()
    :marks => bench.toggle_marks()
  }
}

pub view KeyList() {
  <details class="wide-only">
    <summary>"Keys"</summary>
    <Sheet commands={commands}/>
  </details>
}
