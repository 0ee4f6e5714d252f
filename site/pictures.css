/* A picture is outlined in ink, and each of its shapes names what it's made of. */
.picture {
  fill: none;
  stroke: var(--ink);
  stroke-width: 1.1;
  stroke-linecap: round;
  stroke-linejoin: round;

  .plaster { fill: #fbf5e2 }
  .thatch { fill: #d6ae5c }
  .brick { fill: #b9634a }
  .slate { fill: #77808c }
  .stone { fill: #c5c1b2 }
  .dark_fill { fill: #3f3426 }
  .leaf { fill: #74a04e }
  .dark_leaf { fill: #416b45 }
  .silver_leaf { fill: #bcd0a0 }
  .blossom { fill: #fffaf3 }
  .turf { fill: #9dbd66 }
  .bark { fill: #8d6742 }
  .sawn { fill: #e5c892 }
  .old_stone { fill: #9b9c97 }
  .water { fill: #93c3cf; stroke: #54808a }
  .mud { fill: #7d6648 }
  .shine { fill: #9cc06a; stroke: none }
  .pole { stroke-width: 2 }
  .timber { stroke: #6e4e2f; stroke-width: 2.6 }
  .green_line { stroke: #416b35; stroke-width: 1.3 }
  .ripple { stroke: #f0faf8; stroke-width: 1.3 }
  .red_dots { stroke: #c3362a; stroke-width: 4 }
  .white_dots { stroke: #fffaf3; stroke-width: 3.4 }
  .brown_dots { stroke: #6b4523; stroke-width: 3.2 }
}

.vignette { width: 100%; border-radius: 22%; background: #dde3b2 }

/* The first of a pair shows how the thing used to look. Its water stays blue, or it looks like a road. */
.vignette:has(+ .vignette) {
  background: #ffe9bc;

  .picture > :not(.water, .ripple) { filter: sepia(0.75) }
}
