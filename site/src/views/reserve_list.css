.reserve { display: flex; flex: 1; gap: 12px; align-items: center; justify-content: space-between }
.reserve > div { padding-left: 10px; border-left: 4px solid var(--topic) }
strong { font: 700 1.05rem/1.25 var(--font-serif); overflow-wrap: anywhere }
small { display: block; color: var(--muted-foreground) }
