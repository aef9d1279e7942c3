.to-do, summary { display: flex; align-items: center; gap: 6px; min-height: 0; padding: 1px 0; font-size: 0.93em; font-weight: 400; }
summary { color: #17704d; }
details { margin: 0; padding: 0; border: 0; }
details p { margin: 0 0 4px 21px; font-size: 0.9em; font-style: italic; }
