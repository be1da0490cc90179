.latest { padding: 0 4px; font-size: 0.86rem }
h2 { margin: 0 0 4px; font-size: 0.95rem }
ul + h2 { margin-top: 12px }

ul { margin: 0; padding: 0; list-style: none }
li { position: relative; margin: 2px 0; padding-left: 15px; color: var(--muted-foreground); line-height: 1.35; overflow-wrap: anywhere }
li::before { content: ""; position: absolute; top: 0.38em; left: 0; width: 8px; height: 8px; border-radius: 2px; background: var(--topic) }
b { color: var(--foreground); font-weight: 400 }

.update { display: grid; grid-template-columns: 4rem 1fr; align-items: baseline; padding: 8px 10px; border-top: 1px solid var(--border) }
.update.current { background: var(--muted) }
.update button { justify-self: start; font-weight: 700; font-variant-numeric: tabular-nums }
