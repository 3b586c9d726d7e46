// The keyboard and the pointer.
import widgets/shortcuts { Command }
import ./game { Hold }
import ./settings

pub type Shortcut = hurry | pause | wind_back | start_over | toggle_sound

pub const commands: List<Command<Shortcut>> = [
  Command { id: Shortcut.hurry, label: "Hurry, while it's held", keys: "f" },
  Command { id: Shortcut.pause, label: "Pause", keys: "escape" },
  Command { id: Shortcut.wind_back, label: "Wind back", keys: "z" },
  Command { id: Shortcut.start_over, label: "Start over", keys: "r" },
  Command { id: Shortcut.toggle_sound, label: "Sound on or off", keys: "m" },
]

// Fingers that land within this many milliseconds are one tap.
pub const tap_ms = 100.0

var listener = shortcuts.Listener()

// When the last finger that made a press landed, on the events' own clock.
var tapped_at: F64? = none

// Where F is on this keyboard. By the time that it comes up, it may stand for another character.
var hurry_code = ""

// The sea and the instruments press the valve as a finger or the main button goes down.
pub fn pointer_down(event: PointerEvent) {
  spec is_same_tap = event.touch and old @tapped_at is some(at) and event.time_stamp - at <= 100.0
  spec is_plain = not (event.ctrl or event.alt or event.meta)
  claim game.press.calls.size
    == if event.button == 0 and is_plain and not is_same_tap { 1 } else { 0 }
  claim if event.touch and game.press returned true {
    identical(@tapped_at, some(event.time_stamp))
  }

  if event.button != 0 or event.ctrl or event.alt or event.meta { return }
  if event.touch and @tapped_at is some(at) and event.time_stamp - at <= tap_ms { return }
  if game.press() and event.touch { @tapped_at = event.time_stamp }
}

// A pointer has pressed the valve on its way down, so only a key's click is left for the dial.
pub fn click(event: PointerEvent) {
  spec is_plain = not (event.ctrl or event.alt or event.meta)
  claim game.press.calls.size == if event.click_count == 0 and is_plain { 1 } else { 0 }

  if event.ctrl or event.alt or event.meta { return }
  if event.click_count == 0 { _ = game.press() }
}

// The Hurry button is held from when a finger or the main button goes down on it.
pub fn hurry_pointer_down(event: PointerEvent) {
  spec is_plain = not (event.ctrl or event.alt or event.meta)
  claim game.hurry called == (event.button == 0 and is_plain)

  // It's no press, and doesn't make the next finger part of the same tap.
  claim never uses game.press
  claim identical(@tapped_at, old @tapped_at)

  if event.button != 0 or event.ctrl or event.alt or event.meta { return }
  game.hurry(hold_of(event))
}

// The button goes on hearing a pointer that has slid off it.
pub fn hurry_pointer_move(event: PointerEvent) {
  // If the main button comes up while another stays down, the browser calls that a move.
  is_main_let_go = not event.touch and event.button == 0
  if not is_on_button(event) or is_main_let_go { game.let_go(hold_of(event)) }
}

pub fn hurry_pointer_up(event: PointerEvent) { game.let_go(hold_of(event)) }

fn hold_of(event: PointerEvent) -> Hold {
  if event.touch { :finger(event.id) } else { :mouse_or_pen(event.id) }
}

fn is_on_button(event: PointerEvent) -> Bool {
  0.0 <= event.x <= event.width and 0.0 <= event.y <= event.height
}

pub fn key_up(event: KeyEvent) {
  if event.code == @hurry_code { game.let_go(:key) }

  // Some browsers click the focused button when Space comes up, whatever became of its keydown.
  if event.key == " " and game.phase is :getting_ready(_) | :swimming | :stopping(_) {
    event.prevent_default()
  }
}

// A keydown never leaves a dialog, so the pause and the results call this. Either can appear under
// a held key, whose repeats would close it, or work the button that has just been given the focus.
pub fn dialog_key_down(event: KeyEvent) {
  if event.repeat and event.key is " " | "Enter" | "Escape" { event.prevent_default() }

  // Escape is left to close the dialog.
  if not event.repeat and event.key != "Escape" { run_shortcut(event) }
}

// Space works the valve whichever button has the focus, and holding it down is one press.
pub fn space_down(event: KeyEvent) {
  spec is_plain = not (event.ctrl or event.alt or event.meta)
  claim game.press.calls.size == if is_plain and not event.repeat { 1 } else { 0 }

  event.prevent_default()
  if event.ctrl or event.alt or event.meta { return }
  if not event.repeat { _ = game.press() }
}

// A key that's still down from an earlier hold doesn't begin another.
pub fn hurry_key_down(event: KeyEvent) {
  spec is_plain = not (event.ctrl or event.alt or event.meta)
  claim game.hurry called == (is_plain and not event.repeat)
  claim never uses game.press

  if event.ctrl or event.alt or event.meta { return }
  event.prevent_default()
  if event.repeat { return }
  @hurry_code = event.code
  game.hurry(:key)
}

pub fn key_down(event: KeyEvent) {
  if game.phase == :menu { return }

  // F does nothing with these held, and with Command a Mac wouldn't say when it came up.
  if event.ctrl or event.alt or event.meta { game.let_go(:key) }

  if event.key == " " {
    space_down(event)
    return
  }

  if event.key is "f" | "F" {
    hurry_key_down(event)
    return
  }

  // A held Enter would click its button over and over.
  if event.repeat {
    if event.key == "Enter" { event.prevent_default() }
    return
  }

  run_shortcut(event)
}

fn run_shortcut(event: KeyEvent) {
  match @listener.press(event, commands) {
    some(:pause) => game.pause()
    some(:wind_back) => game.wind_back()
    some(:start_over) => game.start_over(:player)
    some(:toggle_sound) => settings.toggle_sound()
    // F is listed only for the help.
    some(:hurry) | none => {}
  }
}
