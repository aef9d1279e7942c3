.offer {
  display: grid;
  grid-template-columns: 1fr auto;
  gap: 0 8px;
  width: 100%;
  padding: 4px 8px;
  border: 1px solid var(--rule);
  border-left: 7px solid var(--gauge, var(--ink));
  background: white;
  line-height: 1.25;
  text-align: left;
}

.offer:hover:enabled { background: #fff3c4; }
.offer:disabled { opacity: 0.55; }
.offer small { grid-area: 2 / 1 / 3 / -1; }

/* The longest small print lies unseen behind the real one, so that a button's height never changes. */
.offer[data-longest]::after { content: attr(data-longest); grid-area: 2 / 1 / 3 / -1; font-size: var(--small); visibility: hidden; }
