.panels { grid-area: panels; padding: 6px 16px 16px; border: 1px solid var(--border); border-radius: 10px; background: var(--card) }
.panel { min-height: 18rem; padding-top: 14px }
