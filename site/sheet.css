/* The sheet of vellum beside the map. */

.sheet {
  padding: 1rem 1.1rem 1.5rem;
  border-left: 1px solid #a8935f;
  background: var(--vellum);
  box-shadow: inset 0 0 60px #b9985a38;

  > h2 { font-size: 1.4rem; line-height: 1.2; text-align: center }
}

.old-english { color: var(--rubric); font-size: 0.95rem; letter-spacing: 0.08em; text-align: center }
.grant { color: var(--faded-ink); font-size: 0.9rem; font-style: italic; text-align: center }
.spared { color: var(--rubric); font-size: 0.9rem; font-style: italic; text-align: center }

.clauses {
  margin: 0.7rem 0 0;
  padding: 0.6rem 0 0;
  border-top: 3px double #b9a272;
  list-style: none;

  li { display: flex; gap: 0.6rem; margin: 0; padding: 0.28rem 0.4rem; border-radius: var(--radius); line-height: 1.3 }
  li[aria-current] { background: #e9d7a6; box-shadow: inset 3px 0 var(--rubric) }
  .beaten .words { color: var(--faded-ink) }
  .beaten .numeral { background: var(--woad); color: #fff }
  .gloss { color: var(--woad); font-size: 0.88rem; font-style: italic }
}

/* A gnawed gap with a stained edge, through which the dark of the desk shows. */
.hole {
  position: relative;
  isolation: isolate;
  padding: 0.1em 1.1em;
  color: #f0e4c4;
  font-size: 0.8em;
  font-style: italic;
  white-space: nowrap;

  &::before, &::after {
    content: "";
    position: absolute;
    z-index: -1;
    clip-path: polygon(
      0 52%, 3% 38%, 2% 22%, 7% 20%, 10% 5%, 15% 13%, 21% 0, 27% 11%, 33% 6%, 38% 16%, 45% 3%, 52% 9%,
      57% 0, 64% 14%, 71% 5%, 77% 12%, 84% 1%, 88% 16%, 94% 14%, 95% 33%, 100% 45%, 97% 60%, 98% 78%,
      92% 81%, 88% 97%, 82% 88%, 75% 100%, 68% 87%, 61% 94%, 55% 86%, 48% 100%, 41% 90%, 35% 97%,
      28% 85%, 21% 98%, 15% 87%, 9% 93%, 7% 76%, 2% 71%
    );
  }

  &::before { inset: -0.24em 0; background: #c5a465 }
  &::after { inset: -0.1em 0.2em; background: #43341f }
}

/* Someone has patched the hole with newer vellum, and written on it in another ink. */
.later-hand {
  padding-inline: 0.25em;
  outline: 1px dashed #b9a272;
  background: #fffaea;
  color: #1f5560;
  font: italic 0.92em "Segoe Print", "Bradley Hand", cursive;
  text-decoration: none;
  box-decoration-break: clone;
}

.numeral {
  flex: none;
  width: 1.35rem;
  height: 1.35rem;
  border-radius: 50%;
  color: var(--rubric);
  font-size: 0.8rem;
  font-weight: bold;
  line-height: 1.35rem;
  text-align: center;
}

.look-around {
  margin-top: 0.6rem;
  border-color: #b9a272;
  font-size: 0.92rem;

  ul { margin: 0; padding: 0; list-style: none }
  button { padding-block: 0.15rem; text-align: start; white-space: normal }
}

.give-up { display: flex; margin: 0.5rem auto 0; color: var(--faded-ink) }
