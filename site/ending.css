/* The two circuits, and the reckoning beside them. */

.survey {
  display: grid;
  grid-template: minmax(0, 1fr) auto / minmax(0, 1fr);

  .walked { stroke-width: 5.5 }
  .pin { scale: 1.7 }
  .track { stroke-width: 3.5; stroke-dasharray: 0 9 }

  footer {
    display: flex;
    flex-wrap: wrap;
    align-items: center;
    justify-content: center;
    gap: 0.3rem 2rem;
    padding: 5px 1rem;
    border-block: 1px solid #a8935f;
    background: var(--vellum);
    font-size: 0.9rem;
  }

  /* The zoom buttons go in a gap at the start of the footer, where they can't hide a marker. */
  .zoomable-buttons { inset: calc(100% + 6px) auto auto 1rem }
  footer::before { content: ""; width: 104px; height: 32px; margin-right: -1.4rem }
}

.tap-shield { position: fixed; inset: var(--masthead) 0 0; z-index: 2 }

.true-bounds { fill: none; stroke: #d2402a; stroke-opacity: 0.5; stroke-width: 24; stroke-linejoin: round }

.true-name {
  fill: #86200f;
  stroke: var(--vellum);
  stroke-width: 0.27em;
  stroke-linejoin: round;
  paint-order: stroke;
  font-size: 26px;
  font-style: italic;
  font-weight: bold;
  text-anchor: middle;
}

/* On a phone a label keeps its size on the screen, which is a share of the map's 2040 yards. */
@media (max-width: 560px), (max-height: 480px) {
  .true-name { font-size: max(26px, 2040px / var(--labels-across, 26) / var(--zoom)); translate: 0 calc(0.7em - 18px) }
  .distant .true-name tspan { display: none }
}

@media (max-width: 350px), (max-height: 480px) {
  .true-name { --labels-across: 20 }
}

@media (prefers-reduced-motion: no-preference) {
  .survey .walked { animation: trace-out 1.6s ease-in-out backwards }
  .true-bounds { animation: trace-out 2s 1s ease-in-out backwards }
}

@keyframes trace-out { from { stroke-dasharray: 0 1 } to { stroke-dasharray: 1 1 } }

.key {
  display: flex;
  flex: 9 1 9rem;
  flex-wrap: wrap;
  justify-content: center;
  max-width: max-content;
  gap: 0 0.8rem;
  margin: 0;
  padding: 0;
  font-size: 0.85rem;
  list-style: none;

  li { display: flex; align-items: center; gap: 0.3rem; margin: 0 }
  li::before { content: ""; width: 1.2rem }
  .true::before { border-top: 9px solid #d2402a80 }
  .hers::before { border-top: 3px solid var(--woad) }
  .steps::before { border-top: 3px dotted #4a3618b0 }
}

.centuries {
  display: flex;
  flex: 1 1 19rem;
  align-items: center;
  gap: 0.6rem;

  input { flex: 1; min-width: 0 }
  b { width: 3rem }
}

.tally {
  display: grid;
  grid-template-columns: repeat(3, 1fr);
  gap: 0.5rem;
  margin: 0.9rem 0;
  text-align: center;

  &:has(> :nth-child(4)) { grid-template-columns: repeat(2, 1fr) }
  div { display: flex; flex-direction: column-reverse; justify-content: start }
  dd { margin: 0; color: var(--rubric); font-size: 1.45rem; font-weight: bold; white-space: nowrap }
  dt { color: var(--faded-ink); font-size: 0.82rem; line-height: 1.15 }
}

.onward { justify-content: center }

.answers {
  li { align-items: center; gap: 0.3rem; padding-inline: 0; font-size: 0.92rem; line-height: 1.2 }
  li > div { margin-left: 0.4rem }
  .vignette { flex: none; width: 3.1rem }
  .was-hole { margin-block: 0.1rem; font-style: italic }
  .badge { background: #43341f; color: #f0e4c4; font-size: 0.75rem; font-style: normal }
  .outcome { color: var(--rubric); font-style: italic }
  .outcome.found { color: #35652a }
}
