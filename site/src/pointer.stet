// Clicks and taps: which of them press the valve, and which work a button.
//
// Fingers that land together are one press. That has two halves, and each notes its own time:
// - They mustn't press twice. That goes by the last finger that pressed, even if it has lifted, so
//   one that made no press, as on Hurry or during "Get ready", never keeps the next from pressing.
// - They mustn't work a button that one of them brushes. That goes by the first of the fingers that
//   are down, wherever it landed, since a browser withholds its clicks beside any finger at all.
import browser
import ./game
import ./modifiers { is_modified_click }

const together_ms = 100.0

// When the last finger that made a press landed. Both times are on the events' own clock.
pub var last_pressed_at: F64? = none

// When the first of the fingers that are down landed.
var first_landed_at = 0.0

// Whether a separate tap has joined it. Then the page makes their clicks until they've all lifted.
var is_joined = false

fn lands_with(earlier: F64, event: PointerEvent) -> Bool {
  event.time_stamp - earlier <= together_ms
}

// The sea and the instruments press the valve as a finger or the main button goes down.
pub fn valve_down(event: PointerEvent) {
  spec is_same_tap =
    event.touch and old @last_pressed_at is some(at) and event.time_stamp - at <= 100.0
  spec is_plain = not (event.ctrl or event.alt or event.meta)
  claim game.press.calls.size
    == if event.button == 0 and is_plain and not is_same_tap { 1 } else { 0 }
  claim if event.touch and game.press returned true {
    identical(@last_pressed_at, some(event.time_stamp))
  }

  if event.button != 0 or is_modified_click(event) { return }
  if event.touch and @last_pressed_at is some(at) and lands_with(at, event) { return }
  if game.press() and event.touch { @last_pressed_at = event.time_stamp }
}

// A pointer has pressed the valve on its way down, so only a key's click is left for the dial.
pub fn dial_click(event: PointerEvent) {
  spec is_plain = not (event.ctrl or event.alt or event.meta)
  claim game.press.calls.size == if event.click_count == 0 and is_plain { 1 } else { 0 }

  if is_modified_click(event) { return }
  if event.click_count == 0 { _ = game.press() }
}

// This hears the whole page, as `finger_lifted` does.
pub fn finger_landed(event: PointerEvent) {
  finger = finger_of(event) else return
  if finger.is_primary {
    @first_landed_at = event.time_stamp
    @is_joined = false
  } else if game.is_finger_holding or not lands_with(@first_landed_at, event) {
    // A finger on Hurry made no press, so one that lands with it is still a tap.
    @is_joined = true
  }
}

// A browser makes no click of a tap while another finger is down, so this makes one. A button then
// needs only its `on.click`.
pub fn finger_lifted(event: PointerEvent) {
  if not @is_joined { return }
  target = finger_of(event)?.target_element else return

  // An element keeps a finger that lands on it. If it has gone, as Hurry does in the pause, the
  // finger lifts from whatever took its place, and that's no tap.
  if not target.has_pointer_capture(event.id) { return }

  // The dial has pressed the valve already, as the finger landed.
  control = target.closest("button:not(.dial), label")?.as<HTMLElement>() else return
  box = control.get_bounding_client_rect()
  if box.left <= event.client_x <= box.right and box.top <= event.client_y <= box.bottom {
    await control.click()
  }
}

fn finger_of(event: PointerEvent) -> browser.PointerEvent? {
  if event.touch { browser.event_of(event.handle)?.as<browser.PointerEvent>() } else { none }
}
