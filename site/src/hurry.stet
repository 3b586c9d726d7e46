// The Hurry button, and the holds that pointers have on it. F's hold is in keys.stet.
import icons { Icon }
import ./game { Hold }
import ./modifiers { is_modified_click }
import ./pointer

// It never takes the focus, since the keyboard has F. A long touch mustn't open a menu.
pub view HurryButton(...button) {
  <button
    tabindex="-1"
    aria-keyshortcuts="F"
    aria-pressed={game.is_hurrying}
    on.pointerdown={pointer_down(event)}
    on.pointermove={pointer_move(event)}
    on.pointerup={pointer_up(event)}
    on.pointercancel={pointer_up(event)}
    on.mousedown={event.prevent_default()}
    on.contextmenu={event.prevent_default()}
    ...
  >
    <Icon name={icons.fast_forward}/>
    "Hurry"
  </button>
}

// The button is held from when a finger or the main button goes down on it.
pub fn pointer_down(event: PointerEvent) {
  spec is_plain = not (event.ctrl or event.alt or event.meta)
  claim game.hurry called == (event.button == 0 and is_plain)

  // It's no press, and doesn't make the next finger part of the same tap.
  claim never uses game.press
  claim identical(pointer.last_pressed_at, old pointer.last_pressed_at)

  if event.button != 0 or is_modified_click(event) { return }
  game.hurry(hold_of(event))
}

// The button goes on hearing a pointer that has slid off it.
fn pointer_move(event: PointerEvent) {
  // If the main button comes up while another stays down, the browser calls that a move.
  is_main_let_go = not event.touch and event.button == 0
  if not is_on_button(event) or is_main_let_go { game.let_go(hold_of(event)) }
}

fn pointer_up(event: PointerEvent) { game.let_go(hold_of(event)) }

fn hold_of(event: PointerEvent) -> Hold {
  if event.touch { :finger(event.id) } else { :mouse_or_pen(event.id) }
}

fn is_on_button(event: PointerEvent) -> Bool {
  0.0 <= event.x <= event.width and 0.0 <= event.y <= event.height
}
