/* The map's inks and washes. Every length here is in yards. */

.trimmed { clip-path: url(#map-edge) }

.cover-wood { fill: #7f9d62 }
.cover-heath { fill: #c4b897 }
.cover-meadow { fill: #b5d09c }
.cover-pasture { fill: #bccd87 }
.cover-ley { fill: #a9c17c }
.cover-wheat { fill: #e8d084 }
.cover-barley { fill: #dcd9a0 }
.cover-plough { fill: #cfb088 }
.texture-heath { fill: url(#heath) }
.texture-meadow { fill: url(#meadow) }
.texture-pasture { fill: url(#pasture) }
.texture-ley { fill: url(#ley) }
.texture-wheat { fill: url(#wheat) }
.texture-barley { fill: url(#barley) }
.texture-plough { fill: url(#plough) }
.texture { fill: none; stroke: #4b4a1e47; stroke-width: 0.9; stroke-linecap: round }
.buttercups { stroke: #fbf0a0; stroke-width: 2.6; stroke-linecap: round }
.heather { stroke: #a584a0; stroke-width: 3; stroke-linecap: round }
.mown { fill: #ffffff1c }
.tree-trunks { fill: #4d4a2c }
.tree-crowns { fill: #53774a; stroke: #3d5a38; stroke-width: 2; paint-order: stroke }
.tree-light { fill: #6d9258 }
.fleeces { fill: #fbf8ec; stroke: #8d8a68; stroke-width: 0.6 }
.faces { fill: #4a4234 }

.hedges, .ways { fill: none; stroke-linecap: round; stroke-linejoin: round }
.hedge-line { stroke: #5f7f48; stroke-width: 4 }
.hedge-bushes, .hedge-light { stroke-dasharray: 0 6 1 9 0 5 0 14 2 7 }
.hedge-bushes { stroke: #5f7f48; stroke-width: 8.5 }
.hedge-light { stroke: #86a55f; stroke-width: 4; translate: -1px -1.3px }

.brook-meadow { stroke: #b5d09c; stroke-width: 74 }
.brook-bank { stroke: #54808a; stroke-width: 17 }
.brook { stroke: #93c3cf; stroke-width: 14.5 }
.brook-glint { stroke: #e3f3f1; stroke-width: 1.2; stroke-dasharray: 9 17 4 23 }
.lane-verge { stroke: #9db673; stroke-width: 30 }
.lane-edge { stroke: #94805a; stroke-width: 17 }
.lane { stroke: #f0e3bf; stroke-width: 15 }
.ditch-bank { stroke: #b3ac72; stroke-width: 19 }
.ditch-slope { stroke: #6b6238; stroke-width: 16; stroke-dasharray: 1 4; stroke-linecap: butt }
.ditch-bed { stroke: #665d38; stroke-width: 4.5 }
.path-verge { stroke: #ece6bb; stroke-width: 12 }
.path-tread { stroke: #8b6a40; stroke-width: 2; stroke-dasharray: 7 6 }

.way-name, .field-name, .village-name {
  fill: var(--ink);
  stroke: #f5ecd4b0;
  stroke-width: 2.5;
  stroke-linejoin: round;
  paint-order: stroke;
  text-anchor: middle;
}
.way-name { font-size: 10px; font-style: italic; letter-spacing: 0.6px }
.way-name.wet { fill: #1f5568; letter-spacing: 1.2px }
.village-name { font-size: 19px; font-variant: small-caps; letter-spacing: 2px }

/* The pale ground under a feature sets it apart from mere scenery. */
.clearing { fill: #fdf6dc; fill-opacity: 0.55 }
.field-name { font-size: 11.5px; font-weight: bold; font-variant: small-caps; letter-spacing: 0.4px }
.faded { filter: url(#fading) }

/* What the close view, the sketch map and the last map draw over the land. Each adds its own sizes. */
.haze { fill: #efe6cc; fill-opacity: 0.5; fill-rule: evenodd }
.track { fill: none; stroke: #4a3618; stroke-linecap: round; stroke-linejoin: round; opacity: 0.7 }
.walked { fill: none; stroke: var(--woad); stroke-linejoin: round; stroke-linecap: round }

.pin {
  translate: 31px -24px;

  circle { fill: var(--woad); stroke: #fffdf3; stroke-width: 1.5 }
  text { fill: #fff; font-size: 11px; font-weight: bold; text-anchor: middle }
}
