@import "stet/look";
@import "./map.css";
@import "./pictures.css";
@import "./stage.css";
@import "./walk.css";
@import "./slips.css";
@import "./sheet.css";
@import "./ending.css";

@palette { color: #9c2f1f; gray: warm }

:root {
  --font-sans: "Iowan Old Style", "Palatino Linotype", Palatino, "Book Antiqua", Georgia, "Liberation Serif", serif;
  --font-heading: var(--font-sans);
  --font-size: 17px;
  --radius: 5px;
  --ink: #372d1f;
  --faded-ink: #6a5b42;
  --vellum: #f5ecd4;
  --rubric: #9c2f1f;
  --woad: #1f4585;
}

body { background: var(--vellum) }
.app { color: var(--ink); --masthead: 2.9rem; --border: #d5c49b; --secondary: #e6d7ae; --muted-foreground: var(--faded-ink) }
.app :is(h1, h2, p) { margin: 0 }

.app dialog { border: 1px solid #a8935f; background: var(--vellum); color: var(--ink) }
.app fieldset .row { --gap: 1.5rem }

.masthead {
  display: flex;
  align-items: center;
  gap: 0.25rem;
  height: var(--masthead);
  padding: 0 0.5rem 0 1rem;
  background: #2f3a26;
  color: var(--vellum);

  h1 { flex: 1; font-size: 1.2rem; font-variant: small-caps; letter-spacing: 0.05em; white-space: nowrap }
  button { color: inherit }
  button:hover { background: #ffffff22 }
}

.welcome {
  width: 36rem;

  h2 { color: var(--rubric); font-size: 1.7rem; font-variant: small-caps; text-align: center }
  h2 ~ p { margin-block: 0.6rem; color: inherit; line-height: 1.35 }
  .example { padding-left: 0.8rem; border-left: 3px solid #b9a272; font-style: italic }

  /* The button has the focus, so a small screen would otherwise open at the foot of the dialog. */
  > button { position: sticky; bottom: 0; display: flex; margin: 0.9rem auto 0 }
}

.changes {
  display: grid;
  grid-template-columns: repeat(3, 1fr);
  gap: 0.9rem;

  figure { display: grid; grid-template-columns: 1fr 1fr; align-content: start; gap: 0.2rem; margin: 0 }
  figcaption { grid-column: 1 / -1; color: var(--faded-ink); font-size: 0.82rem; font-style: italic; line-height: 1.15; text-align: center }
}
