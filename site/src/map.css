.map { position: relative; overflow: hidden; background: #7cabb8; }
canvas { position: absolute; inset: 0; width: 100%; height: 100%; touch-action: none; outline-offset: -3px; }
.pointing { cursor: pointer; }
.alert { position: absolute; top: 1rem; left: 1rem; }

.name {
  position: absolute;
  translate: -50% -50%;
  font-weight: 700;
  font-variant: small-caps;
  letter-spacing: 0.03em;
  white-space: nowrap;
  text-shadow: 0 0 2px var(--paper), 0 0 3px var(--paper), 0 0 5px var(--paper);
  width: auto;
  padding: 0 2px;
  color: inherit;
  background: none;
  line-height: 1.1;
}
