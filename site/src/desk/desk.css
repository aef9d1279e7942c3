header { position: relative; }
h1 { font-size: 1.5rem; font-variant: small-caps; text-align: center; }

.clock { display: flex; align-items: center; gap: 10px; padding: 5px 0; border-block: 1px solid var(--ink); }
.date { flex: 1; white-space: nowrap; }
.purse { font-size: 1.15rem; }

.again { justify-self: center; font-size: 0.9em; }
