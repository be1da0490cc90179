.delete { margin-inline-end: auto }
.neighbors { display: grid; gap: 6px }
.times { display: grid; grid-template-columns: minmax(0, 1fr) minmax(0, 2fr); gap: 8px 12px }
.times small { grid-column: 1 / -1 }
