// The keyboard.
import widgets/shortcuts { Command }
import ./game

pub type Shortcut = pause | start_over

pub const commands: List<Command<Shortcut>> = [
  Command { id: Shortcut.pause, label: "Pause", keys: "escape" },
  Command { id: Shortcut.start_over, label: "Start over", keys: "r" },
]

var listener = shortcuts.Listener()

pub fn key_down(event: KeyEvent) {
  if game.phase == :menu { return }

  // Space works the valve whichever button has the focus, and holding it down is one press.
  if event.key == " " {
    event.prevent_default()
    if not event.repeat { game.press() }
    return
  }

  // A held Enter would click its button over and over.
  if event.repeat {
    if event.key == "Enter" { event.prevent_default() }
    return
  }

  match @listener.press(event, commands) {
    some(:pause) => game.pause()
    some(:start_over) => game.start_over(:player)
    none => {}
  }
}
