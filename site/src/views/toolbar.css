.toolbar { display: flex; gap: 4px; align-items: center; margin-inline-start: auto }
