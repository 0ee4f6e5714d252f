/* The close view: the land, the walker and her marks. stage.css gives it its size, and `--yard`. */

.close-view { cursor: pointer; touch-action: none; user-select: none; -webkit-user-select: none }

.land, .figure { position: absolute; left: 50%; top: 50% }
.land { aspect-ratio: 1; outline: 5px double var(--faded-ink); will-change: transform }
.land > svg { position: absolute; width: 100%; height: 100%; contain: strict; pointer-events: none }

.figure {
  width: calc(105 * var(--yard));
  translate: round(-50%, 1px) round(-50%, 1px);
  contain: paint;
  will-change: scale;

  &.westward { scale: -1 1 }
  .coat { fill: #2f5fae }
  .ribbon { stroke: #c3362a; stroke-width: 1.5 }
  .leg { transform-origin: 0 -10px }
  .wand { transform-origin: 1px -21px }
}

@media (prefers-reduced-motion: no-preference) {
  .figure .wand { animation: swing 0.2s 3 ease-in }
  .walking .leg { animation: stride 0.18s infinite alternate ease-in-out }
  .walking .leg.other { animation-direction: alternate-reverse }
  .walking .picture { animation: bob 0.18s infinite ease-in-out }
}

@keyframes stride { from { rotate: -32deg } to { rotate: 32deg } }
@keyframes swing { 70% { rotate: 62deg } }
@keyframes bob { 50% { translate: 0 -1px } }

.sight { fill: none; stroke: #fffdf3; stroke-width: 3; stroke-dasharray: 0 8; stroke-linecap: round }
.overlay .walked { stroke-width: 2.5; stroke-dasharray: 7 6; opacity: 0.7 }

@media (prefers-reduced-motion: no-preference) {
  .overlay .pin { animation: stamp 0.45s ease-out }
}

@keyframes stamp { from { scale: 4; opacity: 0 } 60% { scale: 0.85; opacity: 1 } }
