@import "stet/look";
@import "./map.css";
@import "./pictures.css";
@import "./walk.css";

@palette { color: #9c2f1f; gray: warm }

:root {
  --font-sans: "Iowan Old Style", "Palatino Linotype", Palatino, "Book Antiqua", Georgia, "Liberation Serif", serif;
  --font-heading: var(--font-sans);
  --font-size: 17px;
  --radius: 5px;
  --ink: #372d1f;
  --faded-ink: #6a5b42;
  --vellum: #f5ecd4;
  --rubric: #9c2f1f;
  --woad: #1f4585;
}
