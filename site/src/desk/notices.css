.resume { display: grid; grid-template-columns: 1fr 1fr; gap: 8px; padding: 10px 12px; border: 1px solid var(--ink); background: #fffaea; }
.resume p { grid-column: 1 / -1; }
