.delete { margin-inline-end: auto }
.neighbors { display: grid; gap: 6px }
