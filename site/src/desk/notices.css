.resume { display: grid; grid-template-columns: 1fr 1fr; gap: 8px; padding: 10px 12px; border: 1px solid var(--ink); background: #fffaea; }
.resume p { grid-column: 1 / -1; }

.alert { position: absolute; inset: -9px -8px; align-items: center; padding: 0 8px; border: 1px solid var(--warning-mark); font-size: 14px; line-height: 1.15; }
