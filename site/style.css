@import "stet/look";

@palette { color: #e2b25a; gray: cool }

:root {
  --brass: #e2b25a;
  --cream: #fbf3df;
  --valve: #ff6b5e;
  --gold: #ffe07a;
  --ink: #061826;
  --glass: #061826d9;
  --edge: #e2b25a55;
  --font-heading: "Iowan Old Style", "Palatino Linotype", Palatino, Georgia, serif;
  --dial: clamp(130px, 33vh, 300px);
  background: var(--ink);
}

main {
  position: fixed;
  inset: 0;
  overflow: hidden;
  color: var(--cream);
  user-select: none;
  -webkit-user-select: none;
  -webkit-tap-highlight-color: transparent;
}

#sea { position: absolute; inset: 0; width: 100%; height: 100%; touch-action: none }

.advice {
  position: absolute;
  left: 50%;
  bottom: 22px;
  translate: -50%;
  margin: 0;
  padding: 9px 20px;
  border: 1px solid var(--edge);
  border-radius: 99px;
  background: var(--glass);
  font-size: 1.05rem;
  text-align: center;
}
