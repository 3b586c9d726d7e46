// The player's choices, which the browser keeps.
import json { Json }
import storage

data Settings { has_sound: Bool = true, is_slow: Bool = false }
Settings is Json

live saved = storage.slot("nautilus-settings", Settings {})

pub live has_sound = @saved.value.has_sound
pub live is_slow = @saved.value.is_slow

pub fn toggle_sound() { @saved.change(it => it.has_sound = not it.has_sound) }

pub view Switches() {
  <label>
    <input type="checkbox" role="switch" checked={@has_sound} on.change={toggle_sound()}/>
    "Sound"
  </label>
  <label>
    <input
      type="checkbox"
      role="switch"
      checked={@is_slow}
      on.change={@saved.change(it => it.is_slow = not it.is_slow)}
    />
    "Slow clockwork, with more time to press"
  </label>
}
