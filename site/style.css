@import "stet/look";

@palette { color: #3b3f9e; gray: warm }

:root {
  --font-size: 14px;
  --font-serif: "Iowan Old Style", Charter, Georgia, "Liberation Serif", serif;
  --background: light-dark(#fff, #171925);
  --card: light-dark(#fff, #171925);
  --popover: light-dark(#fff, #1f2130);
  --border: light-dark(#e4e0d8, #2c2f42);
  --paper: light-dark(#fffdf7, #1f2130);
  --stale: light-dark(#c58a12, #e0a93a);
  --crowded: light-dark(#7c4fd0, #a888f0);
  --moved-up: #f5b82e;
  --playhead: light-dark(#1d2150, #ffe9a0);
}

html, body { background: light-dark(#f3f0e8, #0e0f16) }

/* Whatever belongs to a story takes its colors from the story's topic. */
[data-topic] {
  --topic: oklch(0.62 0.15 var(--hue));
  --topic-solid: oklch(0.52 0.125 var(--hue));
  --topic-fill: light-dark(oklch(0.88 0.07 var(--hue)), oklch(0.36 0.06 var(--hue)));
  --topic-wash: light-dark(oklch(0.965 0.02 var(--hue)), oklch(0.27 0.03 var(--hue)));
  --topic-text: light-dark(oklch(0.45 0.12 var(--hue)), oklch(0.82 0.1 var(--hue)));
  --topic-ink: light-dark(oklch(0.27 0.06 var(--hue)), oklch(0.96 0.02 var(--hue)));
}

[data-topic="politics"] { --hue: 20 }
[data-topic="local"] { --hue: 58 }
[data-topic="business"] { --hue: 98 }
[data-topic="sport"] { --hue: 145 }
[data-topic="world"] { --hue: 190 }
[data-topic="weather"] { --hue: 245 }
[data-topic="science"] { --hue: 295 }
[data-topic="culture"] { --hue: 345 }

/* These are shared by the timeline's charts. */
.chart-heading {
  display: flex;
  gap: 16px;
  align-items: baseline;
  justify-content: space-between;
  margin: 12px 0 4px;
  color: var(--muted-foreground);
  font-size: 0.8rem;
}

.chart-heading h2 { margin: 0; color: var(--foreground); font-size: 0.95rem; white-space: nowrap }
.chart-heading p { margin: 0 }

@media (max-width: 780px) {
  .chart-heading { position: sticky; left: 12px; flex-direction: column; gap: 0; width: calc(100vw - 46px); margin-left: calc(12px - var(--gutter)) }
}

.hour-lines {
  background: linear-gradient(90deg, var(--border) 1px, transparent 1px) 0 0 / calc(100% / 12) 100%;
  box-shadow: 1px 0 var(--border);
}

/* A row's name stays in sight when a narrow screen scrolls the charts sideways. */
.row-name {
  position: sticky;
  left: 0;
  z-index: 3;
  display: block;
  width: var(--gutter);
  height: 100%;
  margin-left: calc(-1 * var(--gutter));
  padding-right: 10px;
  background: var(--card);
  color: var(--muted-foreground);
  font-size: 0.8rem;
  font-weight: 600;
  line-height: 34px;
  text-align: end;
  pointer-events: none;
}

.plan-menu { --popover-width: 15rem; padding: 6px }
dialog form { gap: 14px }
.time-field { width: 5em; text-align: center; font-variant-numeric: tabular-nums }
.three-fields { display: grid; grid-template-columns: repeat(3, minmax(0, 1fr)); gap: 12px }

/* A panel's first row has a few words or a search box, and then its buttons. */
.panel-top { display: flex; flex-wrap: wrap; gap: 8px 16px; align-items: center; justify-content: space-between; margin-bottom: 12px }
.panel-top p { flex: 1 1 18rem; margin: 0; color: var(--muted-foreground) }
