/* The sheet of vellum beside the map. */

.sheet {
  padding: 1rem 1.1rem 1.5rem;
  border-left: 1px solid #a8935f;
  background: var(--vellum);
  box-shadow: inset 0 0 60px #b9985a38;

  > h2 { font-size: 1.4rem; line-height: 1.2; text-align: center }
}

.old-english { color: var(--rubric); font-size: 0.95rem; letter-spacing: 0.08em; text-align: center }
.grant { color: var(--faded-ink); font-size: 0.9rem; font-style: italic; text-align: center }

.clauses {
  margin: 0.7rem 0 0;
  padding: 0.6rem 0 0;
  border-top: 3px double #b9a272;
  list-style: none;

  li { display: flex; gap: 0.6rem; margin: 0; padding: 0.28rem 0.4rem; border-radius: var(--radius); line-height: 1.3 }
  li[aria-current] { background: #e9d7a6; box-shadow: inset 3px 0 var(--rubric) }
  .beaten .words { color: var(--faded-ink) }
  .beaten .numeral { background: var(--woad); color: #fff }
  .gloss { color: var(--woad); font-size: 0.88rem; font-style: italic }
}

.numeral {
  flex: none;
  width: 1.35rem;
  height: 1.35rem;
  border-radius: 50%;
  color: var(--rubric);
  font-size: 0.8rem;
  font-weight: bold;
  line-height: 1.35rem;
  text-align: center;
}

.look-around {
  margin-top: 0.6rem;
  border-color: #b9a272;
  font-size: 0.92rem;

  ul { margin: 0; padding: 0; list-style: none }
  button { padding-block: 0.15rem; text-align: start; white-space: normal }
}

.give-up { display: flex; margin: 0.5rem auto 0; color: var(--faded-ink) }
