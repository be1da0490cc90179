.inspector {
  display: flex;
  flex-wrap: wrap;
  gap: 8px;
  align-items: center;
  min-height: 54px;
  padding: 8px 16px;
  border-top: 1px solid var(--border);
  outline: none;
}

/* In a short window, a selected booking's fields stay in sight. */
.inspector:has(strong) { position: sticky; bottom: 0; border-radius: 0 0 10px 10px; background: var(--card) }

p { margin: 0 }
select { width: auto }
.hours { display: flex; gap: 6px; align-items: center }

strong {
  flex: 1 1 14rem;
  overflow: hidden;
  padding-left: 10px;
  border-left: 4px solid var(--topic);
  font: 700 1.1rem var(--font-serif);
  text-overflow: ellipsis;
  white-space: nowrap;
}

button[aria-pressed="true"] { background: var(--primary); color: var(--primary-foreground) }
