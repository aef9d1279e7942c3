.gazette p { margin-bottom: 3px; font-size: 0.9em; }
