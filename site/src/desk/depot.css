.depot { display: grid; gap: 5px; }

/* The orders stand side by side, so that a busy town's card still fits a phone. */
.orders { display: flex; flex-wrap: wrap; gap: 5px; }
.orders :global(.offer) { flex: 1 1 0; align-content: start; gap: 0 4px; min-width: min-content; padding: 3px 4px; font-size: 0.88em; }

.rebuilding { display: flex; align-items: center; gap: 8px; font-weight: 400; white-space: nowrap; }
.rebuilding progress { flex: 1; min-width: 0; }
