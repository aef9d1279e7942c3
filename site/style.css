@import "stet/look";

@palette { color: #7a4a24; gray: warm }

:root {
  --font-sans: "Iowan Old Style", "Palatino Linotype", Palatino, Georgia, "Liberation Serif", serif;
  --font-heading: var(--font-sans);
  --font-size: 15px;
  --radius: 4px;

  --ink: #33271f;
  --paper: #f7f0dc;
  --rule: #cdbb94;
}

/* The page has three layouts. Only this file says which a window gets, and it tells the rest through these variables. */

/* In the first, the desk is beside the map, and scrolls within itself. */
:root {
  --page-scrolls: no;
  --map-touch-action: none;
  --desk-overflow: auto;
  --desk-prop: "";
  --desk-edges: 0 0 0 4px;
}

html, body { height: 100%; margin: 0; overflow: hidden; }

main {
  display: grid;
  grid-template: 100% / minmax(0, 1fr) 320px;
  height: 100dvh;
  color: var(--ink);
  background: var(--paper);
}

/* In the second, it's below the map. The towns' names need a map that's 248 pixels wide, and it's 266 high if the window is. */
@media (max-aspect-ratio: 1/1), (max-width: 567px) {
  :root { --desk-edges: 4px 0 0; }
  main { grid-template: clamp(266px, 60dvh, 92vw) minmax(0, 1fr) / 100%; }
}

/* Where that would leave the desk under 150 pixels, the whole page scrolls instead. The map can then fill the window, so the wheel and a finger have to be able to get past it. */
@media (max-width: 567px) and (height < 416px) {
  :root {
    --page-scrolls: yes;
    --map-touch-action: pan-y;
    --desk-overflow: visible;
    --desk-prop: none;
  }

  html, body { height: auto; overflow: visible; }
  main { grid-template-rows: min(266px, 100svh) auto; height: auto; }
}

[data-gauge="narrow"] { --gauge: #1d8a5f; }
[data-gauge="standard"] { --gauge: #cf4630; }
[data-gauge="broad"] { --gauge: #4558bd; }

h1, h2, p, ul, ol, dl { margin: 0; }

.lessons h2, .gazette h2 {
  margin-bottom: 4px;
  border-bottom: 1px solid var(--rule);
  font-size: 1.05rem;
  font-variant: small-caps;
}

.toasts { --toasts-inset: auto auto 0.75rem 0.75rem; }
.toast { border: 1px solid var(--ink); color: var(--ink); background: var(--paper); }
