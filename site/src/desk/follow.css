.follow { display: flex; align-items: center; gap: 8px; font-weight: 400; white-space: nowrap; }
.follow select { min-width: 0; flex: 1; }

.itinerary { padding: 0; list-style: none; font-size: 0.93em; }
li { display: flex; justify-content: space-between; margin: 0; padding-left: 8px; border-left: 7px solid var(--gauge); }
li.change { border-left: 7px dotted #e09434; font-weight: 700; }
.total { font-size: 0.93em; }
