.map { position: relative; overflow: hidden; background: #7cabb8; }
canvas { position: absolute; inset: 0; width: 100%; height: 100%; touch-action: none; outline-offset: -3px; }
.alert { position: absolute; top: 1rem; left: 1rem; }
