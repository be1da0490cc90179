.schedule { position: relative; cursor: crosshair; user-select: none }
.track { position: absolute; inset-inline: 0; border-top: 1px solid var(--border) }
.track:nth-child(odd) { background: light-dark(#00000006, #ffffff06) }

.bar {
  position: absolute;
  display: flex;
  gap: 0;
  align-items: stretch;
  height: 22px;
  min-width: 6px;
  min-height: 0;
  margin-top: 5px;
  padding: 0;
  overflow: hidden;
  border: 0;
  border-radius: 5px;
  background: var(--topic-wash);
  color: var(--topic-ink);
  font-size: 0.82rem;
  white-space: nowrap;
  cursor: grab;
  transition: opacity 0.15s;
}

.bar::after { content: ""; position: absolute; inset: 0; border: 1px solid var(--topic); border-radius: inherit; pointer-events: none }
.bar[aria-pressed="true"] { z-index: 1; box-shadow: 0 0 0 1px var(--card), 0 0 0 3px var(--playhead) }
.bar.dimmed { opacity: 0.45; transition-delay: 0.3s }
.bar.held { z-index: 2; opacity: 1; filter: drop-shadow(0 4px 6px #0006) }
.bar.refused { box-shadow: 0 0 0 3px var(--destructive); cursor: not-allowed }

.grip { position: absolute; inset-block: 0; width: min(9px, 30%); cursor: col-resize }
.grip.start { left: 0 }
.grip.end { right: 0 }
.grip::before { content: ""; position: absolute; inset: 6px 3px; border-radius: 2px; background: var(--topic); opacity: 0.55 }
.grip:hover::before { inset: 3px 2px; opacity: 1 }

.closed, .closed .bar { cursor: default }
.closed .grip { display: none }

@media (pointer: coarse) {
  .grip { width: min(20px, 30%) }
  .grip::before { inset-inline: 40% }
}

.in-date { display: flex; flex: 1; align-items: center; min-width: 0; overflow: hidden; background: var(--topic-fill) }
.in-date > span { overflow: hidden; padding: 0 9px; text-overflow: ellipsis }
.in-date > :global(svg) { flex: none; margin: 0 -5px 0 9px }

.hatched {
  display: flex;
  flex: none;
  align-items: center;
  overflow: hidden;
  background: repeating-linear-gradient(135deg, var(--topic-fill) 0 2px, transparent 2px 6px);
  color: var(--topic-text);
  font-size: 0.75rem;
}

.hatched > span { display: flex; gap: 3px; align-items: center; padding: 0 8px }
.embargoed { justify-content: end }
.wasted { width: 100% }

.invitation {
  position: absolute;
  top: 50%;
  left: 50%;
  z-index: 1;
  margin: 0;
  padding: 10px 18px;
  border: 1px solid var(--border);
  border-radius: 99px;
  background: var(--card);
  translate: -50% -50%;
  pointer-events: none;
}

.sketch {
  position: absolute;
  z-index: 2;
  height: 22px;
  margin-top: 5px;
  border: 1px dashed var(--playhead);
  border-radius: 5px;
  background: var(--card);
  font-size: 0.8rem;
  line-height: 20px;
  text-indent: 6px;
  white-space: nowrap;
}
