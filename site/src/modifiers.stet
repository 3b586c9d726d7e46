// With Ctrl, Alt or Command held, a key or a click is meant for the browser, and is neither a press
// nor a hold. Shift makes no difference.

pub fn is_modified_key(event: KeyEvent) -> Bool { event.ctrl or event.alt or event.meta }

pub fn is_modified_click(event: PointerEvent) -> Bool { event.ctrl or event.alt or event.meta }
