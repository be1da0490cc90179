.stale { --tone: var(--stale) }
.crowded { --tone: var(--crowded) }
.unseen, .flaws { --tone: var(--destructive) }

/* It has room for two lines, so that the charts don't jump when a drag adds to the report. */
.summary { flex: 1 1 16rem; flex-wrap: wrap; gap: 0 14px; justify-content: end; height: 40px; padding: 0 8px; font-size: 0.9rem; line-height: 18px }
.summary:hover { background: none; text-decoration: underline }
.tally, .clear { display: flex; gap: 6px; align-items: center }
.tally::before { content: ""; width: 9px; height: 9px; border-radius: 50%; background: var(--tone) }
.clear { color: var(--success) }

@media (max-width: 780px) {
  .summary { justify-content: start; padding: 0 }
}

.marks { position: relative; height: 19px }
.row-name { font-size: 0.75rem; font-weight: 400; line-height: 19px; white-space: nowrap }

.mark {
  position: absolute;
  top: 2px;
  display: block;
  height: 15px;
  min-width: 2px;
  min-height: 0;
  padding: 0;
  overflow: hidden;
  border-radius: 4px;
  background: color-mix(in oklab, var(--tone) 28%, var(--card));
  box-shadow: 0 0 0 1px var(--card);
  font-size: 0.72rem;
  line-height: 15px;
  text-align: start;
  text-indent: 4px;
  text-overflow: ellipsis;
  white-space: nowrap;
}
