/* The close view, and what lies over it. */

.close-view {
  /* A bigger window shows about the same ground, larger. close_view.stet does the same sum. */
  --yard: calc((100cqw + 100cqh) / 1100);
  position: absolute;
  inset: 0;
  z-index: -1;
  container-type: size;
  cursor: pointer;
  touch-action: none;
  user-select: none;
  -webkit-user-select: none;
}

/* The stage may be taller than the close view, so it's the stage that frames the land. */
.stage.walk {
  isolation: isolate;
  overflow: clip;

  &::before { content: ""; position: absolute; inset: 0; box-shadow: inset 0 0 70px #4a361845; pointer-events: none }
}

.land, .figure { position: absolute; left: 50%; top: 50% }
.land { aspect-ratio: 1; outline: 5px double var(--faded-ink); will-change: transform }
.land > svg { position: absolute; width: 100%; height: 100%; contain: strict; pointer-events: none }

.figure {
  width: calc(105 * var(--yard));
  translate: round(-50%, 1px) round(-50%, 1px);
  contain: paint;
  will-change: scale;

  &.westward { scale: -1 1 }
  .coat { fill: #2f5fae }
  .ribbon { stroke: #c3362a; stroke-width: 1.5 }
  .leg { transform-origin: 0 -10px }
  .wand { transform-origin: 1px -21px }
}

@media (prefers-reduced-motion: no-preference) {
  .figure .wand { animation: swing 0.2s 3 ease-in }
  .walking .leg { animation: stride 0.18s infinite alternate ease-in-out }
  .walking .leg.other { animation-direction: alternate-reverse }
  .walking .picture { animation: bob 0.18s infinite ease-in-out }
}

@keyframes stride { from { rotate: -32deg } to { rotate: 32deg } }
@keyframes swing { 70% { rotate: 62deg } }
@keyframes bob { 50% { translate: 0 -1px } }

.haze { fill: #efe6cc; fill-opacity: 0.5; fill-rule: evenodd }
.sight { fill: none; stroke: #fffdf3; stroke-width: 3; stroke-dasharray: 0 8; stroke-linecap: round }
.walked { fill: none; stroke: var(--woad); stroke-linejoin: round; stroke-linecap: round }
.overlay .walked { stroke-width: 2.5; stroke-dasharray: 7 6; opacity: 0.7 }

.pin {
  translate: 31px -24px;

  circle { fill: var(--woad); stroke: #fffdf3; stroke-width: 1.5 }
  text { fill: #fff; font-size: 11px; font-weight: bold; text-anchor: middle }
}

@media (prefers-reduced-motion: no-preference) {
  .overlay .pin { animation: stamp 0.45s ease-out }
}

@keyframes stamp { from { scale: 4; opacity: 0 } 60% { scale: 0.85; opacity: 1 } }

.slip {
  padding: 0.7rem 1rem;
  border: 1px solid #a8935f;
  border-radius: var(--radius);
  background: var(--vellum);
  box-shadow: 0 3px 14px #2a1f0c40;
}

.overhead, .underfoot { position: absolute; left: 0.6rem; right: 0.6rem; margin-inline: auto }

.overhead { top: 0.6rem; pointer-events: none }

.stage { --sketch: clamp(6rem, 30vmin, 12rem) }

.app .sketch {
  position: absolute;
  right: 0.6rem;
  bottom: 0.6rem;
  display: grid;
  place-items: center;
  width: var(--sketch);
  height: var(--sketch);
  padding: 0;
  contain: strict;

  &.folded { width: 2.4rem; height: 2.4rem }
  &:not(.folded) > :not(.drawing) { position: absolute; top: 0.15rem; color: var(--faded-ink); font-size: 0.7rem; line-height: 1 }
  &:not(.folded) > :last-child { right: 0.15rem; width: 0.8rem; height: 0.8rem }
  .north { left: 0.2rem; font-weight: bold }

  /* A mark at the edge of the frame spills into the margin. */
  .drawing { width: 86%; height: 86%; overflow: visible }
  .symbol { scale: var(--hundredth) }
  .ring, .track, .walked { vector-effect: non-scaling-stroke }
  .ring { fill: #dde3b2; stroke: var(--faded-ink); stroke-dasharray: 1 3 }
  .church, .seen { fill: var(--faded-ink) }
  .mark { fill: var(--woad) }
  text { fill: #fff; font-size: 8px; font-weight: bold; text-anchor: middle }
  .here { fill: var(--rubric); stroke: var(--vellum); stroke-width: 0.8 }
  .track { stroke-width: 1.2; opacity: 0.5 }
  .walked { stroke-width: 2 }
}

.banner {
  max-width: 36rem;
  margin-inline: auto;
  pointer-events: auto;
  padding-bottom: 0.3rem;

  .clause { font-size: 1.3rem; font-style: italic; line-height: 1.25 }
  .clause::first-letter { color: var(--rubric); font-size: 1.3em; font-weight: bold }
  .next-clause { margin-top: 0.15rem; color: var(--faded-ink); font-style: italic; line-height: 1.25 }
  .advice { margin-top: 0.3rem; color: #35652a; font-size: 0.95rem; line-height: 1.3 }
  .row { --gap: 0 }
  .progress { color: var(--faded-ink); font-size: 0.85rem }
}

/* This keeps clear of the sketch map's corner, so that folding the map frees the land there. */
.underfoot { right: max(var(--sketch) + 1rem, 50% - 19rem); bottom: 0.6rem; max-width: 38rem; margin-right: 0; container: underfoot / inline-size }
.prompt { display: flex; align-items: center; justify-content: space-between; gap: 1rem }

.close-look {
  display: grid;
  grid-template-columns: 4.6rem 1fr auto;
  align-items: center;
  gap: 0.4rem 0.9rem;

  h2 { font-size: 1.1rem }
  p { line-height: 1.3 }
  .remark { color: var(--woad); font-size: 0.9rem; font-style: italic }
}

.vignette { width: 100%; border-radius: 22%; background: #dde3b2 }

/* The first of a pair shows how the thing used to look. Its water stays blue, or it looks like a road. */
.vignette:has(+ .vignette) {
  background: #ffe9bc;

  .picture > :not(.water, .ripple) { filter: sepia(0.75) }
}

@media (max-width: 560px) {
  .slip { padding-inline: 0.7rem }
  .banner .clause { font-size: 1.1rem }
  .banner button { padding-inline: 0.35rem }
}

@media (max-width: 360px) {
  .banner { padding-top: 0.4rem }
  .banner .clause { font-size: 1rem; line-height: 1.15 }
  .banner .advice, .banner .next-clause { font-size: 0.88rem; line-height: 1.2 }
  .banner button { padding-inline: 0.2rem; font-size: 0.8rem }
  .banner .progress { font-size: 0.75rem }
}

/* Upright, she stands on the line between two rows. Each is half of the usual stage, and grows if
   its slip would come too near. A thing is beside her at up to 52 yards, and its picture reaches
   another 50 north or 30 south. */
@media (orientation: portrait) and (width < 900px) {
  .stage.walk {
    --half: calc(var(--stage-height) / 2);
    --yard: calc((100vw + var(--stage-height)) / 1100);
    display: grid;
    grid-template: repeat(2, minmax(var(--half), auto)) / 100%;
    height: auto;
  }

  .close-view { grid-row: 2; top: calc(-1 * var(--half)); height: var(--stage-height) }
  .overhead, .underfoot { position: relative; inset: auto }
  .overhead { margin: 0.6rem 0.6rem calc(105 * var(--yard)) }

  .underfoot {
    place-self: end;
    width: calc(100% - var(--sketch) - 1.6rem);
    margin: calc(85 * var(--yard)) calc(var(--sketch) + 1rem) 0.6rem 0;
  }
}

/* Beside the sketch map there may be little room. */
@container underfoot (max-width: 28rem) {
  .prompt { flex-direction: column; align-items: stretch; gap: 0.4rem }
  .close-look { grid-template-columns: 2.2rem 1fr; gap: 0.2rem 0.5rem; padding-block: 0.5rem; font-size: 0.88rem }
  .close-look > div { display: contents }
  .close-look h2 { font-size: 1rem; line-height: 1.1 }
  .close-look p { line-height: 1.2 }
  .close-look :is(p, button) { grid-column: 1 / -1 }
  .close-look button { margin-top: 0.2rem }
}

/* A phone on its side has no room above or below the walker, so the slips go on either side. */
@media (max-height: 480px) and (min-width: 561px) {
  .overhead { right: 58% }
  .app .sketch { --sketch: 6rem; top: 0.6rem }
  .banner .clause { font-size: 1.05rem }
  .banner button { padding-inline: 0.25rem; font-size: 0.8rem }
  .underfoot { left: 60%; right: 0.6rem }
  .close-look { grid-template-columns: 1fr; font-size: 0.9rem }
  .close-look .vignette { display: none }
}
