.menu {
  position: absolute;
  inset: 0;
  display: flex;
  flex-direction: column;
  justify-content: space-between;
  gap: 16px;
  padding: clamp(14px, 4vh, 36px) clamp(14px, 3vw, 40px) clamp(14px, 3vh, 26px);
  overflow-y: auto;
  background: linear-gradient(#061826b0, transparent 36%, transparent 68%, #061826d0);
}

header {
  display: flex;
  flex-wrap: wrap;
  align-items: start;
  justify-content: space-between;
  gap: 8px 40px;
  text-shadow: 0 2px 12px #061826cc;
}

h1 {
  margin: 0;
  color: var(--cream);
  font-size: clamp(2.4rem, min(12vh, 16vw), 6rem);
  font-weight: 700;
  line-height: 0.95;
  letter-spacing: 0;
}

h1 small {
  display: block;
  margin-bottom: 4px;
  color: var(--gold);
  font-size: 0.28em;
  letter-spacing: 0.3em;
  text-transform: uppercase;
}

.pitch p { max-width: 27rem; margin: 0 0 10px; font-size: clamp(0.9rem, min(2.4vh, 3.8vw), 1.1rem); line-height: 1.45 }

nav { display: grid; grid-template-columns: repeat(6, 1fr); gap: 12px }

.reef {
  position: relative;
  display: grid;
  grid-template-columns: 1fr;
  align-content: space-between;
  gap: 2px;
  padding: 14px 14px 12px;
  border: 1px solid var(--edge);
  border-radius: 14px;
  background: linear-gradient(160deg, var(--tint), #061826 130%);
  color: var(--cream);
  text-align: left;
  cursor: pointer;
  transition: translate 0.15s, border-color 0.15s;
}

.reef-lagoon { --tint: #11788a }
.reef-kelp { --tint: #22704f }
.reef-arches { --tint: #77468f }
.reef-vents { --tint: #8f3f26 }
.reef-grotto { --tint: #1b2a6b }
.reef-uncharted { --tint: #1a5aa8 }

.reef:hover { translate: 0 -4px; border-color: var(--brass) }
.reef.suggested { border-color: var(--gold); box-shadow: 0 0 22px #ffe07a55 }
.reef:focus-visible { outline: 2px solid var(--gold); outline-offset: 2px }
.reef strong { font: 700 1.15rem var(--font-heading) }
.reef small { color: #fbf3dfdd; font-size: 0.8rem }

.flag {
  position: absolute;
  top: -12px;
  left: 12px;
  padding: 1px 10px;
  border-radius: 99px;
  background: var(--gold);
  color: var(--ink);
  font-size: 0.78rem;
  font-weight: 800;
}

.best { display: flex; align-items: center; justify-content: space-between; margin-top: 8px; font-size: 0.8rem }
.best [role="img"] { display: flex; gap: 2px }

@media (max-width: 1080px) {
  nav { grid-template-columns: repeat(3, 1fr) }
}

@media (max-width: 560px) {
  nav { grid-template-columns: repeat(2, 1fr); gap: 9px }
  .reef { padding: 11px 11px 9px }
  .reef strong { font-size: 1rem }
}

@media (max-height: 480px) {
  .reef { display: flex; flex-wrap: wrap; align-items: center; justify-content: space-between; padding: 11px 12px 8px }
  .reef strong { font-size: 1rem }
  .reef small, .tally { display: none }
  .best { margin: 0 }
}
