/* Where everything goes during a dive, and every size that depends on the screen. How the parts
   look is in src/hud.css and src/instruments.css, which set nothing that's set here.

   The layout has one job: to leave #lane clear, since the camera keeps the shell inside it.

   A screen gets part 1, and then part 2 or part 3, and part 4 only sizes the header. The first
   rules of a part suit a phone, and each query after them changes only what it must. */

/* 1. Every screen. */

main { display: flex; flex-direction: column }

.hud { position: relative; display: flex; align-items: start }
.counts, .round { flex: none }
.counts { margin: 0 0 0 auto }

/* The title gives way, so that the buttons always fit. */
.plaque { min-width: 0 }

/* The icon is above the words, since a wider button would cover the shell. */
.back, .hurry {
  position: absolute;
  flex-direction: column;
  width: 76px;
  padding: 6px 3px;
  font-size: 0.8rem;
  line-height: 1.15;
  white-space: normal;
}

.message p { padding: 6px 14px; font-size: 0.9rem }

.dial { width: var(--dial); height: var(--dial) }
.gauges { display: flex }

/* 2. An upright screen is one column: the header, the message, the lane and the instruments. The
   lane takes whatever height is left. */

@media (orientation: portrait) {
  main { --dial: min(27vh, 60vw) }

  /* It keeps room for two lines, so that the sea doesn't jump as its words change. Its margins
     leave the right edge to the marker of a shallow pearl. */
  .message { position: relative; align-items: start; min-height: calc(2.4 * 0.9rem + 14px); margin: 4px 24px 0 }
  .message p { line-height: 1.2 }

  #lane { position: relative; flex: 1 }

  .instruments { position: relative; align-self: center; margin: 6px 0 10px }

  /* They're beside the dial, and in front of the instruments' box, where a tap would be a press. */
  .back, .hurry { z-index: 1; bottom: 58px; max-width: calc(50vw - var(--dial) / 2 - 11px) }
  .back { left: 6px }
  .hurry { right: 6px }
}

/* 3. On a wide screen the lane runs from top to bottom. The title, the way back and the instruments
   are left of it, and the counts, the message and Hurry are right of it. */

@media (orientation: landscape) {
  main {
    --dial: clamp(130px, min(33vh, 21vw), 300px);
    --lane-left: calc(var(--dial) + 24px);
    --lane-right: max(var(--lane-left) + 17vw, 37vw);

    /* Hurry leaves the right edge to the marker, and the message stops short of Hurry. */
    --hurry-right: 24px;
    --room-for-hurry: 84px; /* That's the narrow button's 76px, and a gap. */
    --message-right: calc(var(--hurry-right) + var(--room-for-hurry));
  }

  .title { max-width: calc(var(--lane-left) - 16px) }
  .back { top: 82px; left: 16px }
  .instruments { position: absolute; left: 18px; bottom: 16px }

  /* Side by side, they'd reach into the lane. */
  .gauges { flex-direction: column }

  #lane { position: absolute; inset: 0 calc(100% - var(--lane-right)) 0 var(--lane-left) }

  .message { position: absolute; inset: auto var(--message-right) 20px var(--lane-right) }
  .hurry { right: var(--hurry-right); bottom: 20px }

  /* A phone on its side has no height for the gauges. */
  @media (height <= 480px) {
    .instruments { left: 10px; bottom: 8px }
    .gauges { display: none }
  }

  @media (width > 700px) {
    .message p { padding: 9px 20px; font-size: 1.05rem }
  }

  /* From here the lane starts far enough in for the gauges to be side by side. */
  @media (width > 900px) {
    main {
      --lane-left: max(var(--dial) + 24px, 236px);
      --room-for-hurry: 112px; /* That's about 90px of wide button, and a gap. */
    }

    .gauges { flex-direction: row }

    /* If it's tall enough too, each button is one wide line, set as Stet's look would have it. */
    @media (height > 560px) {
      .back, .hurry {
        flex-direction: row;
        width: auto;
        padding: 6px 14px;
        font-size: 0.9rem;
        line-height: revert-layer;
        white-space: revert-layer;
      }
    }
  }

  /* From here the message can be centered on the screen, and still have over 460px of room. */
  @media (width >= 1800px) {
    main { --message-right: var(--lane-right) }
  }
}

/* 4. The header's sizes, from the narrowest screen to the widest. */

.hud { margin: 10px 8px 0; gap: 5px }
.plaque { padding: 6px 7px }
.title h1 { font-size: 0.85rem }
.pearls { gap: 2px }
.pearl { width: 10px; height: 10px }
.counts { gap: 7px }
.round { display: grid }
.round.sound { display: none }

@media (width > 380px) {
  .plaque { padding: 6px 10px }
  .pearls { gap: 3px }
  .pearl { width: 11px; height: 11px }
  .counts { gap: 10px }
}

@media (width > 560px) {
  .hud { margin: 14px 16px 0; gap: 8px }
  .counts { padding: 8px 14px; gap: 16px }
  .round.sound { display: grid }
}

/* On a wide screen the title has to fit left of the lane, so it stays small for longer. */
@media (width > 560px) and (orientation: portrait), (width > 900px) {
  .title { padding: 8px 14px }
  .title h1 { font-size: 1.1rem }
  .pearls { gap: 5px }
  .pearl { width: 14px; height: 14px }
}
