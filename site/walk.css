/* The close view, and what lies over it. */

.stage { position: relative; min-width: 0; height: 100dvh; background: #d9cba5 }

.close-view {
  /* A bigger window shows about the same ground, larger. close_view.stet does the same sum. */
  --yard: calc((100cqw + 100cqh) / 1100);
  position: absolute;
  inset: 0;
  container-type: size;
  overflow: clip;
  cursor: pointer;
  touch-action: none;
  user-select: none;
  -webkit-user-select: none;

  &::after { content: ""; position: absolute; inset: 0; box-shadow: inset 0 0 70px #4a361845 }
}

.land, .figure { position: absolute; left: 50%; top: 50% }
.land { aspect-ratio: 1; outline: 5px double var(--faded-ink); will-change: translate }
.land > svg { position: absolute; width: 100%; height: 100% }

.figure {
  width: calc(105 * var(--yard));
  translate: -50% -50%;

  &.westward { scale: -1 1 }
  .coat { fill: #2f5fae }
  .ribbon { stroke: #c3362a; stroke-width: 1.5 }
  .leg { transform-origin: 0 -10px }
  .wand { transform-origin: 1px -21px }
}

@media (prefers-reduced-motion: no-preference) {
  .walking .leg { animation: stride 0.18s infinite alternate ease-in-out }
  .walking .leg.other { animation-direction: alternate-reverse }
  .walking .picture { animation: bob 0.18s infinite ease-in-out }
}

@keyframes stride { from { rotate: -32deg } to { rotate: 32deg } }
@keyframes bob { 50% { translate: 0 -1px } }
