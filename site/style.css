@import "stet/look";

@palette { color: #1d5a50; gray: warm }

:root {
  --night: #142e2b;
  --brass: #e0b354;
  --cream: #f4ecd8;
  --paper: #fffbf0;
  --ink: #2a2420;
  --faded: #6c6152;
  --rule: #d9ccb0;
  --red-ink: #b02a1c;
  --green-ink: #23703f;
  --highlight: #fdeea8;

  --radius: 4px;
  --font-sans: Futura, "Avenir Next", "Century Gothic", "Liberation Sans", sans-serif;
  --font-heading: "Iowan Old Style", "Palatino Linotype", Palatino, "Liberation Serif", serif;
  --font-typed: "Courier Prime", "Courier New", "Liberation Mono", monospace;

  /* How much of the window's top the picture and the toolbar are pinned over. These set their
     heights too, so whatever keeps clear of them can rely on that. */
  --picture-above: 0px;
  --toolbar-above: 0px;
  scroll-padding-top: var(--picture-above);
}

.game { display: grid; grid-template-columns: minmax(0, 9fr) minmax(0, 11fr); align-items: start; padding: 0; color: var(--ink); background: var(--cream) }

:where(.game) :where(h1, h2, h3, p) { margin: 0 }

@media (max-width: 56rem) and (orientation: portrait) {
  .game { display: block }
  :root { --picture-above: 50svh }
}

@media (orientation: landscape) {
  :root { --toolbar-above: calc(var(--control-height) + 0.8rem) }
}

/* The tally takes a line of its own, over the buttons. */
@media (max-width: 48rem) and (orientation: landscape) {
  :root { --toolbar-above: calc(var(--control-height) + 1.8rem) }
}
