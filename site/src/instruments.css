/* How the parts look. Their places, and any size that depends on the screen, are in layout.css. */

.instruments { width: max-content; display: grid; justify-items: center }

.dial {
  padding: 0;
  border: 5px solid var(--brass);
  border-radius: 50%;
  overflow: hidden;
  background: radial-gradient(circle at 50% 35%, #17506a, #071c2c 75%);
  box-shadow: 0 0 0 2px #4a2a12, 0 10px 34px #000a, inset 0 0 0 2px #4a2a12;
  cursor: pointer;
  touch-action: none;
}

.dial:focus-visible { outline: 2px solid var(--cream); outline-offset: 4px }

canvas { display: block; width: 100%; height: 100% }

.order {
  z-index: 1;
  width: 6.2em;
  margin: -14px 0 0;
  padding: 3px 0;
  border: 2px solid #4a2a12;
  border-radius: 99px;
  background: var(--valve);
  color: #2a0906;
  font-size: 1rem;
  font-weight: 800;
  text-align: center;
  font-variant-numeric: tabular-nums;
}

.gauges { gap: 6px; margin: 6px 0 0 }

.gauges div {
  display: flex;
  justify-content: space-between;
  align-items: baseline;
  width: 6.6rem;
  padding: 3px 10px;
  border: 1px solid var(--edge);
  border-radius: 99px;
  background: var(--glass);
  white-space: nowrap;
}

dt { color: var(--brass); font-size: 0.75rem }
dd { margin: 0; font-size: 0.85rem; font-weight: 700; font-variant-numeric: tabular-nums }
