.ledger { display: grid; gap: 8px; }

dl { display: flex; justify-content: space-between; gap: 8px; }
dl div { display: flex; flex-direction: column-reverse; align-items: center; }
dd { margin: 0; font-size: 1.5rem; font-weight: 700; line-height: 1.1; font-variant-numeric: lining-nums tabular-nums; }
dt { font-size: 0.82em; font-weight: 400; }

.journey b { font-size: 1.15rem; white-space: nowrap; }
.journey small { display: inline-block; }

figure { margin: 0; }
svg { display: block; width: 100%; height: 44px; border-bottom: 1px solid var(--ink); fill: #e09434; }
figcaption { margin: 0; font-size: 0.9em; color: inherit; }

.companies { padding: 0; font-size: 0.9em; }
li { display: flex; align-items: center; gap: 5px; margin: 0; white-space: nowrap; }
.rails { flex: none; width: 22px; border-block: 1.5px solid var(--ink); background: var(--gauge); }
