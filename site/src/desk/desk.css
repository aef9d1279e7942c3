aside {
  position: relative;
  display: grid;
  grid-template-columns: minmax(0, 1fr);
  grid-auto-rows: max-content;
  align-content: start;
  gap: 12px;
  overflow-y: auto;
  scrollbar-gutter: stable;
  padding: 12px 16px;
  border-left: 4px double var(--ink);
  line-height: 1.35;
}

/* A browser scrolls by itself as text comes and goes, or the desk's end comes up, and that would move a card's orders. */
.with-card { overflow-anchor: none; }
.with-card::after { content: ""; position: absolute; top: var(--scrolled); width: 1px; height: 100%; visibility: hidden; }

header { position: relative; }
h1 { font-size: 1.5rem; font-variant: small-caps; text-align: center; }

.clock { display: flex; align-items: center; gap: 10px; padding: 5px 0; border-block: 1px solid var(--ink); }
.date { flex: 1; white-space: nowrap; }
.purse { font-size: 1.15rem; }

@media (max-aspect-ratio: 1/1), (max-width: 567px) {
  aside { border-left: 0; border-top: 4px double var(--ink); }
}

@media (max-width: 567px) and (height < 416px) {
  aside { overflow-y: visible; }
  .with-card::after { content: none; }
}

.again { justify-self: center; font-size: 0.9em; }
