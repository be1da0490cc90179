.flow-chart { position: relative; cursor: ew-resize; user-select: none }
.position { margin: 0 }
.flow-chart > svg { position: absolute; inset: 0; width: 100%; height: 100% }

.ribbon, path { transition: opacity 0.15s }
path { fill: var(--topic); opacity: 0.5 }

.ribbon {
  position: absolute;
  display: flex;
  align-items: center;
  overflow: hidden;
  background: var(--topic-solid);
  color: #fff;
  font-size: 0.82rem;
  font-weight: 600;
  white-space: nowrap;
}

.ribbon > span { overflow: hidden; padding: 0 6px; text-overflow: ellipsis }
.ribbon > :global(svg) { flex: none; margin: 0 -2px 0 6px }
.ribbon.starts { border-start-start-radius: 6px; border-end-start-radius: 6px }
.ribbon.ends { border-start-end-radius: 6px; border-end-end-radius: 6px }
.ribbon.moved_up { box-shadow: inset 0 0 0 3px var(--moved-up) }
.ribbon.pushed { background: var(--topic-fill); color: var(--topic-ink); font-weight: 400 }

.ribbon.filler {
  background: var(--topic-wash);
  outline: 1px dashed var(--topic);
  outline-offset: -1px;
  color: var(--topic-text);
  font-weight: 400;
}

/* The delay keeps the chart from flickering as the pointer passes over it. */
.dimmed { opacity: 0.25; transition-delay: 0.3s }
path.dimmed { opacity: 0.1 }

.legend { display: flex; flex-wrap: wrap; gap: 0 12px; margin: 0; padding: 0; list-style: none }
.legend li { display: flex; gap: 5px; align-items: center; margin: 0 }
.legend i { width: 18px; height: 10px; border-radius: 3px; background: light-dark(#5c6070, #8d91a3) }
.legend i.moved_up { box-shadow: inset 0 0 0 2px var(--moved-up) }
.legend i.pushed { background: light-dark(#cfd1da, #4a4d5a) }
.legend i.filler { border: 1px dashed var(--muted-foreground); background: none }
