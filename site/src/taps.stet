// A browser makes no click of a tap while another finger is down, so this makes one. It hears the
// whole page, and a button needs only its `on.click`.
import browser
import ./game
import ./keys { tap_ms }

// When the first of the fingers that are down landed, on the events' own clock.
var first_landed = 0.0

// Whether it has been joined by another. Then none gets a click until they've all lifted.
var is_joined = false

pub fn pointer_down(event: PointerEvent) {
  finger = finger_of(event) else return
  if finger.is_primary {
    @first_landed = event.time_stamp
    @is_joined = false
  } else if game.is_finger_holding or event.time_stamp - @first_landed > tap_ms {
    // Otherwise they landed together as one press, which mustn't work a button that it brushes.
    @is_joined = true
  }
}

pub fn pointer_up(event: PointerEvent) {
  if not @is_joined { return }
  target = finger_of(event)?.target_element else return

  // An element keeps a finger that lands on it. If it has gone, as Hurry does in the pause, the
  // finger lifts from whatever took its place, and that's no tap.
  if not target.has_pointer_capture(event.id) { return }

  // The dial has pressed the valve already, as the finger landed.
  control = target.closest("button:not(.dial), label")?.as<HTMLElement>() else return
  box = control.get_bounding_client_rect()
  if box.left <= event.client_x <= box.right and box.top <= event.client_y <= box.bottom {
    await control.click()
  }
}

fn finger_of(event: PointerEvent) -> browser.PointerEvent? {
  if event.touch { browser.event_of(event.handle)?.as<browser.PointerEvent>() } else { none }
}
