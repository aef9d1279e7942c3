/* A hidden overflow would scroll when the keyboard reached a name that's out of sight. */
.map { position: relative; overflow: clip; background: #7cabb8; }
canvas { position: absolute; inset: 0; width: 100%; height: 100%; touch-action: none; outline-offset: -3px; }
.pointing { cursor: pointer; }
.alert { position: absolute; top: 1rem; left: 1rem; }

/* A finger always moves a map that's zoomed in. Otherwise style.css may let it scroll the page. */
canvas:not(.zoomed) { touch-action: var(--map-touch-action); }

/* The name is centered on its place, unless it or its counts would then run out of room. */
.label {
  position: absolute;
  display: grid;
  justify-items: center;
  translate:
    clamp(1px - var(--left), -50%, var(--right) - 100% - 1px)
    clamp(1px - var(--above), -0.55em, var(--below) - 100% - 1px);
  pointer-events: none;
}

.name {
  display: block;
  min-height: 0;
  font-size: inherit;
  font-weight: 700;
  font-variant: small-caps;
  letter-spacing: 0.03em;
  white-space: nowrap;
  text-shadow: 0 0 2px var(--paper), 0 0 3px var(--paper), 0 0 5px var(--paper);
  width: auto;
  padding: 0 2px;
  color: inherit;
  background: none;
  line-height: 1.1;
  pointer-events: auto;
}

.notes {
  display: grid;
  justify-items: center;
  gap: 1px;
  font-size: 0.82em;
  font-weight: 700;
  line-height: 1.2;
  white-space: nowrap;
}

.notes span { padding: 0 0.4em; border: 1px solid var(--ink); border-radius: 3px; }
.waiting { background: #f7c355; }
.stranded { color: white; background: #c4281a; }
