.subject { position: relative; display: grid; gap: 5px; padding: 10px 12px; border: 1px solid var(--ink); background: #fffaea; box-shadow: 0 0 0 3px #ffd23f; scroll-margin: 8px; }
.close { position: absolute; top: 4px; right: 4px; }
h2 { padding-right: 24px; font-size: 1.15rem; }
.about { margin-top: -4px; font-style: italic; }
.work { font-weight: 400; }
.lines { display: flex; flex-wrap: wrap; gap: 0 8px; }
