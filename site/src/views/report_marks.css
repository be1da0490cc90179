.stale { --tone: var(--stale) }
.crowded { --tone: var(--crowded) }
.unseen, .flaws { --tone: var(--destructive) }

.summary { flex-wrap: wrap; gap: 2px 14px; justify-content: start; height: auto; font-size: 0.9rem }
.tally, .clear { display: flex; gap: 6px; align-items: center }
.tally::before { content: ""; width: 9px; height: 9px; border-radius: 50%; background: var(--tone) }
.clear { color: var(--success) }

.marks { position: relative; height: 19px }
.row-name { font-size: 0.75rem; font-weight: 400; line-height: 19px; white-space: nowrap }

.mark {
  position: absolute;
  top: 2px;
  display: block;
  height: 15px;
  min-width: 2px;
  min-height: 0;
  padding: 0;
  overflow: hidden;
  border-radius: 4px;
  background: color-mix(in oklab, var(--tone) 28%, var(--card));
  box-shadow: 0 0 0 1px var(--card);
  font-size: 0.72rem;
  line-height: 15px;
  text-align: start;
  text-indent: 6px;
  white-space: nowrap;
}
