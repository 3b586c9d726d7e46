// The keyboard.
import widgets/shortcuts { Command }
import ./game
import ./modifiers { is_modified_key }
import ./settings

// Space and F aren't shortcuts. Space has to work whichever button has the focus, and F is held.
pub type Shortcut = pause | wind_back | start_over | toggle_sound

pub const commands: List<Command<Shortcut>> = [
  Command { id: Shortcut.pause, label: "Pause", keys: "escape" },
  Command { id: Shortcut.wind_back, label: "Wind back", keys: "z" },
  Command { id: Shortcut.start_over, label: "Start over", keys: "r" },
  Command { id: Shortcut.toggle_sound, label: "Sound on or off", keys: "m" },
]

var listener = shortcuts.Listener()

// Where F is on this keyboard. By the time that it comes up, it may stand for another character.
var hurry_code = ""

pub fn key_up(event: KeyEvent) {
  if event.code == @hurry_code { game.let_go(:key) }

  // Some browsers click the focused button when Space comes up, whatever became of its keydown.
  if event.key == " " and game.phase is :getting_ready(_) | :swimming | :stopping(_) {
    event.prevent_default()
  }
}

// A keydown never leaves a dialog, so the pause and the results call this. Either can appear under
// a held key, whose repeats would close it, or work the button that has just been given the focus.
pub fn dialog_key_down(event: KeyEvent) {
  if event.repeat and event.key is " " | "Enter" | "Escape" { event.prevent_default() }

  // Escape is left to close the dialog.
  if event.repeat or event.key == "Escape" { return }

  // F does nothing here, and the browser mustn't act on it either.
  if shortcuts.keys_of(event) == "f" { event.prevent_default() } else { run_shortcut(event) }
}

// Space works the valve whichever button has the focus, and holding it down is one press.
pub fn space_down(event: KeyEvent) {
  spec is_plain = not (event.ctrl or event.alt or event.meta)
  claim game.press.calls.size == if is_plain and not event.repeat { 1 } else { 0 }

  event.prevent_default()
  if is_modified_key(event) { return }
  if not event.repeat { _ = game.press() }
}

// A key that's still down from an earlier hold doesn't begin another.
pub fn hurry_key_down(event: KeyEvent) {
  spec is_plain = not (event.ctrl or event.alt or event.meta)
  claim game.hurry called == (is_plain and not event.repeat)
  claim never uses game.press

  if is_modified_key(event) { return }
  event.prevent_default()
  if event.repeat { return }
  @hurry_code = event.code
  game.hurry(:key)
}

pub fn key_down(event: KeyEvent) {
  if game.phase == :menu { return }

  // F does nothing with a modifier held, and with Command a Mac wouldn't say when it came up.
  if is_modified_key(event) { game.let_go(:key) }

  if event.key == " " {
    space_down(event)
    return
  }

  if event.key is "f" | "F" {
    hurry_key_down(event)
    return
  }

  // A held Enter would click its button over and over.
  if event.repeat {
    if event.key == "Enter" { event.prevent_default() }
    return
  }

  run_shortcut(event)
}

fn run_shortcut(event: KeyEvent) {
  match @listener.press(event, commands) {
    some(:pause) => game.pause()
    some(:wind_back) => game.wind_back()
    some(:start_over) => game.start_over(:player)
    some(:toggle_sound) => settings.toggle_sound()
    none => {}
  }
}
