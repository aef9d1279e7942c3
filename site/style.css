@import "stet/look";

@palette { color: #7a4a24; gray: warm }

:root {
  --font-sans: "Iowan Old Style", "Palatino Linotype", Palatino, Georgia, "Liberation Serif", serif;
  --font-heading: var(--font-sans);
  --font-size: 15px;
  --radius: 4px;

  --ink: #33271f;
  --paper: #f7f0dc;
  --rule: #cdbb94;
}

html, body { height: 100%; margin: 0; overflow: hidden; }

main {
  display: grid;
  grid-template: 100% / minmax(0, 1fr) 320px;
  height: 100dvh;
  color: var(--ink);
  background: var(--paper);
}

aside { overflow-y: auto; padding: 14px 16px; border-left: 4px double var(--ink); }

h1 { font-size: 1.45rem; }

@media (max-aspect-ratio: 1/1) {
  main { grid-template: min(92vw, 60dvh) minmax(0, 1fr) / 100%; }
  aside { border-left: 0; border-top: 4px double var(--ink); }
}
