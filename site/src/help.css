.help-button { border: 1px solid var(--edge); background: var(--glass); color: var(--cream); text-shadow: none }

.help { width: min(50rem, 100vw - 20px); max-width: none; text-shadow: none }
h2 { outline: none }
p { color: var(--cream); font-size: 0.95rem; line-height: 1.5 }

.legend { display: grid; gap: 7px; padding: 12px 14px; border-radius: 12px; background: #12486388; list-style: none }
.legend li { display: flex; align-items: center; gap: 12px; margin: 0 }

.line, .cross, .marker, .wake { flex: none; width: 44px }
.present { border-top: 4px dotted #fff }
.pressed { border-top: 4px solid var(--valve) }
.later { border-top: 2px solid #fff8 }
.catching { border-top: 4px solid var(--gold) }
.wake { height: 14px; border-radius: 7px; background: radial-gradient(circle, #8dffc8 4.5px, #8dffc842 5.5px) }
.ring { flex: none; width: 22px; height: 22px; margin: 0 11px; border: 2px solid #ffe6a6; border-radius: 50% }
.marker { height: 26px; color: #f0cfe8 }

/* Two columns leave room for the button on a laptop. */
@media (min-width: 700px) {
  .keys { display: block; columns: 2; column-gap: 32px }
  .keys > * { break-inside: avoid }
}

/* A phone has no keys to list. */
@media (pointer: coarse) {
  .keys { display: none }
}
