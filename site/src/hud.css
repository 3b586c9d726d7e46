/* A press goes through all of this to the sea, except on a button. */
.hud, .message, #lane { pointer-events: none }

#lane { position: absolute; inset: 0 calc(100% - var(--lane-right)) 0 var(--lane-left) }

.hud { position: relative; margin: 14px 16px 0; display: flex; align-items: start; gap: 8px }

/* The title gives way, so that the buttons always fit. */
.plaque {
  min-width: 0;
  margin: 0;
  padding: 8px 14px;
  border: 1px solid var(--edge);
  border-radius: 14px;
  background: var(--glass);
}

h1 { margin: 0; font-size: 1.1rem; line-height: 1.25 }

.pearls { display: flex; gap: 5px; margin: 4px 0 2px }

.pearl { width: 14px; height: 14px; border: 1.5px solid #fbf3df88; border-radius: 50% }

.pearl.caught {
  border: 0;
  background: radial-gradient(circle at 35% 30%, #fff 25%, #f0cfe8 60%, #b98fc9);
  box-shadow: 0 0 8px #fff9;
}

.pearl.missed {
  border-color: var(--valve);
  background: linear-gradient(135deg, transparent 42%, var(--valve) 42% 58%, transparent 58%);
}

.counts { display: flex; flex: none; gap: 16px; margin-left: auto }
dt { color: var(--brass); font-size: 0.75rem }
dd { margin: 0; font-size: 1.05rem; font-weight: 700; font-variant-numeric: tabular-nums; white-space: nowrap }
dd small { font-size: 0.75rem; font-weight: 400 }

.round {
  display: grid;
  flex: none;
  place-items: center;
  width: 44px;
  height: 44px;
  padding: 0;
  border: 1px solid var(--edge);
  border-radius: 50%;
  background: var(--glass);
  color: var(--cream);
  cursor: pointer;
  pointer-events: auto;
}

.back, .hurry {
  position: absolute;
  display: flex;
  align-items: center;
  gap: 2px 8px;
  min-height: 44px;
  padding: 6px 14px;
  border: 1px solid var(--edge);
  border-radius: 14px;
  background: var(--glass);
  color: var(--cream);
  font-size: 0.9rem;
  font-weight: 700;
  text-align: center;
  cursor: pointer;
}

.back { top: 82px; left: 16px; touch-action: manipulation }

/* This leaves the right edge to the marker. A finger that slides isn't taken for a scroll. */
.hurry { right: 24px; bottom: 20px; touch-action: none }

.back.urgent, .hurry[aria-pressed="true"] { border-color: #4a2a12; background: var(--gold); color: var(--ink); box-shadow: 0 0 22px #ffe07a99 }
.back:focus-visible { outline: 2px solid var(--cream); outline-offset: 2px }

.message { position: absolute; inset: auto 136px 20px var(--lane-right); display: grid; justify-items: center }

.message p {
  margin: 0;
  padding: 9px 20px;
  border: 1px solid var(--edge);
  border-radius: 22px;
  background: var(--glass);
  font-size: 1.05rem;
  text-align: center;
}

.message .urgent { background: var(--gold); color: var(--ink); font-weight: 800 }

@media (min-width: 1800px) {
  .message { right: var(--lane-right) }
}

@media (max-width: 900px) {
  .message { right: 108px }
}

@media (orientation: landscape) {
  .title { max-width: calc(var(--lane-left) - 16px) }
}

@media (max-width: 560px), (max-width: 900px) and (orientation: landscape) {
  .title { padding: 6px 10px }
  h1 { font-size: 0.85rem }
  .pearls { gap: 3px }
  .pearl { width: 11px; height: 11px }
}

@media (max-width: 560px) {
  .hud { margin: 10px 8px 0; gap: 5px }
  .plaque { padding: 6px 10px }
  .counts { gap: 10px }
  .sound { display: none }
}

@media (max-width: 380px) {
  .plaque { padding: 6px 7px }
  .pearls { gap: 2px }
  .pearl { width: 10px; height: 10px }
  .counts { gap: 7px }
}

/* A wider button would cover the shell. */
@media (max-width: 900px), (max-height: 560px), (orientation: portrait) {
  .back, .hurry { flex-direction: column; width: 76px; padding: 6px 3px; font-size: 0.8rem; line-height: 1.15; white-space: normal }
}

@media (orientation: portrait) {
  /* They're beside the dial, and in front of the instruments' box, where a tap would be a press. */
  .back, .hurry { z-index: 1; top: auto; bottom: 58px; max-width: calc(50vw - var(--dial) / 2 - 11px) }
  .back { left: 6px }
  .hurry { right: 6px }

  /* The message keeps room for two lines, so that the sea doesn't jump as its words change. It
     leaves the right edge to the marker of a shallow pearl. */
  .message { position: relative; inset: auto; align-items: start; min-height: calc(2.4 * 0.9rem + 14px); margin: 4px 24px 0 }
  .message p { line-height: 1.2 }

  /* The lane is what's left between the message and the instruments. */
  #lane { position: relative; inset: auto; flex: 1 }
}

@media (max-width: 700px), (orientation: portrait) {
  .message p { padding: 6px 14px; font-size: 0.9rem }
}
