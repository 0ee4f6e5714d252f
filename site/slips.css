/* The slips of vellum that lie over the walk. stage.css says where each one goes.
   A slip's smaller forms are at the end of its own rule. Where two apply, the later one wins. */

.slip {
  padding: 0.7rem 1rem;
  border: 1px solid #a8935f;
  border-radius: var(--radius);
  background: var(--vellum);
  box-shadow: 0 3px 14px #2a1f0c40;

  @media (max-width: 560px) { padding-inline: 0.7rem }
}

.banner {
  max-width: 36rem;
  margin-inline: auto;
  pointer-events: auto;
  padding-bottom: 0.3rem;

  .clause { font-size: 1.3rem; font-style: italic; line-height: 1.25 }
  .clause::first-letter { color: var(--rubric); font-size: 1.3em; font-weight: bold }
  .next-clause { margin-top: 0.15rem; color: var(--faded-ink); font-style: italic; line-height: 1.25 }
  .advice { margin-top: 0.3rem; color: #35652a; font-size: 0.95rem; line-height: 1.3 }
  .row { --gap: 0 }
  .progress { color: var(--faded-ink); font-size: 0.85rem }

  /* A phone. */
  @media (max-width: 560px) {
    .clause { font-size: 1.1rem }
    button { padding-inline: 0.35rem }
  }

  /* A small phone, where these take the place of a phone's sizes. */
  @media (max-width: 360px) {
    padding-top: 0.4rem;

    .clause { font-size: 1rem; line-height: 1.15 }
    .advice, .next-clause { font-size: 0.88rem; line-height: 1.2 }
    button { padding-inline: 0.2rem; font-size: 0.8rem }
    .progress { font-size: 0.75rem }
  }

  /* A phone on its side, which is too wide for either of those. */
  @media (max-height: 480px) and (min-width: 561px) {
    .clause { font-size: 1.05rem }
    button { padding-inline: 0.25rem; font-size: 0.8rem }
  }
}

.prompt {
  display: flex;
  align-items: center;
  justify-content: space-between;
  gap: 1rem;

  /* Beside the sketch map there may be little room. */
  @container underfoot (max-width: 28rem) { flex-direction: column; align-items: stretch; gap: 0.4rem }
}

.close-look {
  display: grid;
  grid-template-columns: 4.6rem 1fr auto;
  align-items: center;
  gap: 0.4rem 0.9rem;

  h2 { font-size: 1.1rem }
  p { line-height: 1.3 }
  .remark { color: var(--woad); font-size: 0.9rem; font-style: italic }

  /* With little room, the words and the button go below the picture and the title. */
  @container underfoot (max-width: 28rem) {
    grid-template-columns: 2.2rem 1fr;
    gap: 0.2rem 0.5rem;
    padding-block: 0.5rem;
    font-size: 0.88rem;

    > div { display: contents }
    h2 { font-size: 1rem; line-height: 1.1 }
    p { line-height: 1.2 }
    :is(p, button) { grid-column: 1 / -1 }
    button { margin-top: 0.2rem }
  }

  /* A phone on its side has little room too. It keeps the rest of that form, but has no picture. */
  @media (max-height: 480px) and (min-width: 561px) {
    grid-template-columns: 1fr;
    font-size: 0.9rem;

    .vignette { display: none }
  }
}

.app .sketch {
  display: grid;
  place-items: center;
  padding: 0;
  contain: strict;

  &:not(.folded) > :not(.drawing) { position: absolute; top: 0.15rem; color: var(--faded-ink); font-size: 0.7rem; line-height: 1 }
  &:not(.folded) > :last-child { right: 0.15rem; width: 0.8rem; height: 0.8rem }
  .north { left: 0.2rem; font-weight: bold }

  /* A mark at the edge of the frame spills into the margin. */
  .drawing { width: 86%; height: 86%; overflow: visible }
  .symbol { scale: var(--hundredth) }
  .ring, .track, .walked { vector-effect: non-scaling-stroke }
  .ring { fill: #dde3b2; stroke: var(--faded-ink); stroke-dasharray: 1 3 }
  .church, .seen { fill: var(--faded-ink) }
  .mark { fill: var(--woad) }
  text { fill: #fff; font-size: 8px; font-weight: bold; text-anchor: middle }
  .here { fill: var(--rubric); stroke: var(--vellum); stroke-width: 0.8 }
  .track { stroke-width: 1.2; opacity: 0.5 }
  .walked { stroke-width: 2 }
}
