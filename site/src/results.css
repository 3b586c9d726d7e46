.results { width: min(36rem, 100vw - 20px); max-width: none }

hgroup p { color: var(--cream) }

figure { margin: 0 }
canvas { display: block; width: 100%; height: clamp(70px, 21vh, 160px); border-radius: 10px }

figcaption { display: flex; flex-wrap: wrap; gap: 0 18px; margin-top: 6px; font-size: 0.8rem }
figcaption span::before { content: ""; display: inline-block; width: 20px; margin-right: 6px; vertical-align: middle }
.yours::before { border-top: 3px solid var(--valve) }
.pilots::before { border-top: 3px dotted var(--gold) }
figcaption :is(.caught, .missed)::before { box-sizing: border-box; width: 12px; height: 12px; border: 1.5px solid #fff; border-radius: 50% }
.caught::before { background: #fff }

ul { display: grid; gap: 8px; margin: 14px 0 0; padding: 14px 0 0; border-top: 1px solid var(--edge); list-style: none }
li { display: flex; align-items: center; gap: 10px; margin: 0; color: #fbf3dfaa }
li.earned { color: var(--cream); font-weight: 600 }
li small { margin-left: auto; font-weight: 400; white-space: nowrap }

@media (max-width: 560px), (max-height: 640px) {
  .results { padding: 14px; font-size: 0.85rem }
  .results h2 { font-size: 1.3rem }
  canvas { height: clamp(70px, 16vh, 160px) }
  ul { gap: 5px; margin-top: 8px; padding-top: 8px }
  footer :global(button) { flex: auto; padding-inline: 10px }
}
