@import "stet/look";
@import "./layout.css";

@palette { color: #e2b25a; gray: cool }

:root {
  --brass: #e2b25a;
  --cream: #fbf3df;
  --valve: #ff6b5e;
  --gold: #ffe07a;
  --ink: #061826;
  --glass: #061826d9;
  --edge: #e2b25a55;
  --font-heading: "Iowan Old Style", "Palatino Linotype", Palatino, Georgia, serif;
  background: var(--ink);
}

main {
  position: fixed;
  inset: 0;
  overflow: hidden;
  color: var(--cream);
  user-select: none;
  -webkit-user-select: none;
  -webkit-tap-highlight-color: transparent;
}

#sea { position: absolute; inset: 0; width: 100%; height: 100%; touch-action: none }

.star { color: #fbf3df66 }
.star.earned { color: var(--gold); fill: var(--gold) }

dialog {
  border: 1px solid var(--brass);
  border-radius: 18px;
  background: linear-gradient(#0f3047, var(--ink));
  color: var(--cream);
}

dialog h2 { font: 700 1.8rem/1.15 var(--font-heading); letter-spacing: 0 }
dialog button:not(.primary) { border: 1px solid var(--edge); background: #12486355; color: var(--cream) }
dialog button:not(.primary):hover { background: #124863 }
dialog kbd { border-color: var(--edge); color: var(--gold) }
dialog footer { flex-wrap: wrap }
dialog::backdrop { background: #06182666 }
