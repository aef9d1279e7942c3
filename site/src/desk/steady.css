aside {
  position: relative;
  display: grid;
  grid-template-columns: minmax(0, 1fr);
  grid-auto-rows: max-content;
  align-content: start;
  gap: 12px;
  overflow-y: var(--desk-overflow);
  scrollbar-gutter: stable;
  padding: 12px 16px;
  border: double var(--ink);
  border-width: var(--desk-edges);
  line-height: 1.35;
}

/* steady.stet explains these two. */
.with-card { overflow-anchor: none; }
.with-card::after { content: var(--desk-prop); position: absolute; top: var(--scrolled); width: 1px; height: 100%; visibility: hidden; }
