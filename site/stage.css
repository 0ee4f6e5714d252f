/* The stage, which holds either map: its size, and where things go on it during the walk.
   slips.css has what's inside the slips. */

/* In a narrow window the sheet goes below the stage, and its heading shows at the window's foot. */
.stage {
  --stage-height: calc(100svh - var(--masthead) - 3rem);
  position: relative;
  min-width: 0;
  height: var(--stage-height);
  min-height: 17rem;
  background: #d9cba5;
  outline: none;
}

@media (max-width: 899px) {
  .stage.survey { max-height: calc(100vw + 4.7rem) }
}

/* In a wide one they're side by side, and fill it. */
@media (min-width: 900px) {
  .app > main { display: grid; grid-template: calc(100dvh - var(--masthead)) / 1fr 23rem }
  .stage { height: auto }
  .sheet { overflow-y: auto }
}

/* The size of a yard on the screen. `--view-span` is the close view's width plus its height, which
   it measures for itself. The slips are outside it, so an upright stage works that out for them.
   `--yards-spanned` comes from close_view.stet, which needs it for the pointer. */
.stage.walk, .close-view { --yard: calc(var(--view-span) / var(--yards-spanned)) }

/* The walk has three arrangements. The second and the third each override the first, and no window
   gets both of them. */

/* 1. Usually the close view fills the stage. The banner lies overhead, and a close look or a prompt
   lies underfoot, beside the sketch map. */
.stage.walk {
  --sketch: clamp(6rem, 30vmin, 12rem);
  isolation: isolate;
  overflow: clip;

  /* The stage may be taller than the close view, so it's the stage that frames the land. */
  &::before { content: ""; position: absolute; inset: 0; box-shadow: inset 0 0 70px #4a361845; pointer-events: none }
}

.close-view { --view-span: calc(100cqw + 100cqh); position: absolute; inset: 0; z-index: -1; container-type: size }
.overhead { position: absolute; inset: 0.6rem 0.6rem auto; margin-inline: auto; pointer-events: none }

/* This keeps clear of the sketch map's corner, so that folding the map frees the land there. */
.underfoot {
  position: absolute;
  inset: auto max(var(--sketch) + 1rem, 50% - 19rem) 0.6rem 0.6rem;
  max-width: 38rem;
  margin-inline: auto 0;
  container: underfoot / inline-size;
}

.app .sketch {
  position: absolute;
  right: 0.6rem;
  bottom: 0.6rem;
  width: var(--sketch);
  height: var(--sketch);

  &.folded { width: 2.4rem; height: 2.4rem }
}

/* 2. Upright, she stands on the line between two rows. Each is half of the usual stage, and grows
   if its slip would come too near. A thing is beside her at up to 52 yards, and its picture reaches
   another 50 north or 30 south. */
@media (orientation: portrait) and (width < 900px) {
  .stage.walk {
    --half: calc(var(--stage-height) / 2);
    --view-span: calc(100vw + var(--stage-height));
    display: grid;
    grid-template: repeat(2, minmax(var(--half), auto)) / 100%;
    height: auto;
  }

  .close-view { grid-row: 2; top: calc(-1 * var(--half)); height: var(--stage-height) }
  .overhead, .underfoot { position: relative; inset: auto }
  .overhead { margin: 0.6rem 0.6rem calc(105 * var(--yard)) }

  .underfoot {
    place-self: end;
    width: calc(100% - var(--sketch) - 1.6rem);
    margin: calc(85 * var(--yard)) calc(var(--sketch) + 1rem) 0.6rem 0;
  }
}

/* 3. A phone on its side has no room above or below the walker, so the slips go on either side.
   slips.css has this same query. */
@media (max-height: 480px) and (min-width: 561px) {
  .overhead { right: 58% }
  .underfoot { left: 60%; right: 0.6rem }
  .app .sketch { --sketch: 6rem; top: 0.6rem }
}
