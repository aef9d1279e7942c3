/* A hidden overflow would scroll when the keyboard reached a name that's out of sight. */
.map { position: relative; overflow: clip; background: #7cabb8; }
canvas { position: absolute; inset: 0; width: 100%; height: 100%; touch-action: none; outline-offset: -3px; }
.pointing { cursor: pointer; }
.alert { position: absolute; top: 1rem; left: 1rem; }

.label { position: absolute; translate: -50% -50%; }

.name {
  display: block;
  min-height: 0;
  font-size: inherit;
  font-weight: 700;
  font-variant: small-caps;
  letter-spacing: 0.03em;
  white-space: nowrap;
  text-shadow: 0 0 2px var(--paper), 0 0 3px var(--paper), 0 0 5px var(--paper);
  width: auto;
  padding: 0 2px;
  color: inherit;
  background: none;
  line-height: 1.1;
}

.notes {
  position: absolute;
  left: 50%;
  display: grid;
  justify-items: center;
  gap: 1px;
  translate: -50%;
  font-size: 0.82em;
  font-weight: 700;
  line-height: 1.2;
  white-space: nowrap;
  pointer-events: none;
}

.notes span { padding: 0 0.4em; border: 1px solid var(--ink); border-radius: 3px; }
.waiting { background: #f7c355; }
.stranded { color: white; background: #c4281a; }
