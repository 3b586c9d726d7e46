@import "stet/look";

@palette { color: #e2b25a; gray: cool }

:root {
  --brass: #e2b25a;
  --cream: #fbf3df;
  --valve: #ff6b5e;
  --gold: #ffe07a;
  --ink: #061826;
  --glass: #061826d9;
  --edge: #e2b25a55;
  --font-heading: "Iowan Old Style", "Palatino Linotype", Palatino, Georgia, serif;
  --dial: clamp(130px, 33vh, 300px);
  background: var(--ink);
}

main {
  position: fixed;
  inset: 0;
  overflow: hidden;
  color: var(--cream);
  user-select: none;
  -webkit-user-select: none;
  -webkit-tap-highlight-color: transparent;
}

#sea { position: absolute; inset: 0; width: 100%; height: 100%; touch-action: none }

.star { color: #fbf3df66 }
.star.earned { color: var(--gold); fill: var(--gold) }

dialog {
  border: 1px solid var(--brass);
  border-radius: 18px;
  background: linear-gradient(#0f3047, var(--ink));
  color: var(--cream);
}

dialog h2 { font-size: 1.7rem }
dialog footer { flex-wrap: wrap }
dialog::backdrop { background: #06182666 }
