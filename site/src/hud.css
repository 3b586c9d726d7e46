/* How the parts look. Their places, and any size that depends on the screen, are in layout.css. */

/* A press goes through all of this to the sea, except on a button. */
.hud, .message, #lane { pointer-events: none }

.plaque {
  border: 1px solid var(--edge);
  border-radius: 14px;
  background: var(--glass);
}

h1 { margin: 0; line-height: 1.25 }

.pearls { display: flex; margin: 4px 0 2px }

.pearl { border: 1.5px solid #fbf3df88; border-radius: 50% }

.pearl.caught {
  border: 0;
  background: radial-gradient(circle at 35% 30%, #fff 25%, #f0cfe8 60%, #b98fc9);
  box-shadow: 0 0 8px #fff9;
}

.pearl.missed {
  border-color: var(--valve);
  background: linear-gradient(135deg, transparent 42%, var(--valve) 42% 58%, transparent 58%);
}

.counts { display: flex }
dt { color: var(--brass); font-size: 0.75rem }
dd { margin: 0; font-size: 1.05rem; font-weight: 700; font-variant-numeric: tabular-nums; white-space: nowrap }
dd small { font-size: 0.75rem; font-weight: 400 }

.round {
  place-items: center;
  width: 44px;
  height: 44px;
  padding: 0;
  border: 1px solid var(--edge);
  border-radius: 50%;
  background: var(--glass);
  color: var(--cream);
  cursor: pointer;
  pointer-events: auto;
}

.back, .hurry {
  display: flex;
  align-items: center;
  gap: 2px 8px;
  min-height: 44px;
  border: 1px solid var(--edge);
  border-radius: 14px;
  background: var(--glass);
  color: var(--cream);
  font-weight: 700;
  text-align: center;
  cursor: pointer;
}

.back { touch-action: manipulation }

/* A finger that slides isn't taken for a scroll. */
.hurry { touch-action: none }

.back.urgent, .hurry[aria-pressed="true"] { border-color: #4a2a12; background: var(--gold); color: var(--ink); box-shadow: 0 0 22px #ffe07a99 }
.back:focus-visible { outline: 2px solid var(--cream); outline-offset: 2px }

.message { display: grid; justify-items: center }

.message p {
  margin: 0;
  border: 1px solid var(--edge);
  border-radius: 22px;
  background: var(--glass);
  text-align: center;
}

.message .urgent { background: var(--gold); color: var(--ink); font-weight: 800 }
