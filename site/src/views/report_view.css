.report { display: grid; grid-template-columns: repeat(auto-fit, minmax(min(24rem, 100%), 1fr)); gap: 22px 28px }
section { display: flex; flex-direction: column; gap: 6px }
h3 { margin: 0; font-size: 1rem }

.stale { --tone: var(--stale) }
.crowded { --tone: var(--crowded) }
.unseen, .flaws { --tone: var(--destructive) }

.finding {
  display: block;
  padding: 7px 10px;
  border-left: 3px solid var(--tone);
  border-radius: 0 6px 6px 0;
  background: color-mix(in oklab, var(--tone) 7%, transparent);
  text-align: start;
  white-space: normal;
  overflow-wrap: anywhere;
}

.finding:hover, .finding[aria-current="true"] { background: color-mix(in oklab, var(--tone) 18%, transparent) }
.finding b { display: block; font-variant-numeric: tabular-nums }

.all-clear { display: flex; gap: 6px; align-items: center; margin: 0; color: var(--muted-foreground) }
.all-clear :global(svg) { color: var(--success) }

.limits { display: flex; flex-wrap: wrap; gap: 4px 16px; margin-top: 2px }
.limits label { display: flex; gap: 6px; align-items: center; color: var(--muted-foreground); font-size: 0.85rem; font-weight: 400 }
.limits select { width: auto; height: 28px; min-height: 0; padding-block: 0; font-size: 0.85rem }
