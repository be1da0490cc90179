.paper {
  --lead-height: 204px;
  --row-height: 70px;
  padding: 14px 18px 6px;
  border-radius: 6px;
  background: var(--paper);
  box-shadow: 0 0 0 1px var(--border), 0 14px 34px -14px #0b102655;
}

header {
  display: grid;
  grid-template-columns: 1fr auto 1fr;
  align-items: baseline;
  padding-bottom: 8px;
  border-bottom: 3px double var(--foreground);
}

header span { color: var(--muted-foreground); font-size: 0.72rem; letter-spacing: 0.06em; text-transform: uppercase }
header .time { text-align: end; font-variant-numeric: tabular-nums }
h2 { margin: 0; font: 700 1.7rem/1.1 var(--font-serif); letter-spacing: -0.02em }

.slider { width: 100%; margin: 10px 0 0 }

@media (min-width: 1101px) {
  .slider { display: none }
}

ol {
  position: relative;
  height: calc(var(--lead-height) + 5 * var(--row-height));
  margin: 0;
  padding: 0;
  list-style: none;
}

li {
  position: absolute;
  inset-inline: 0;
  top: calc(var(--lead-height) + var(--rows-above) * var(--row-height));
  height: var(--row-height);
  margin: 0;
  overflow: hidden;
  border-top: 1px solid var(--border);
  background: var(--paper);
  transition: top 0.35s ease, height 0.35s ease;
}

li[data-position="0"] { top: 0; height: var(--lead-height); border-top: 0 }
li[data-position="1"] { --rows-above: 0 }
li[data-position="2"] { --rows-above: 1 }
li[data-position="3"] { --rows-above: 2 }
li[data-position="4"] { --rows-above: 3 }
li[data-position="5"] { --rows-above: 4 }

article { position: absolute; inset: 0; padding: 7px 84px 0 0; animation: arrive 0.4s ease }
.picture { position: absolute; top: 9px; right: 0; width: 72px; height: 51px }

.kicker { display: flex; gap: 8px; margin: 0; font-size: 0.7rem; line-height: 1.5; white-space: nowrap }
.kicker b { color: var(--topic-text); letter-spacing: 0.06em; text-transform: uppercase }
.standing { display: inline-flex; gap: 3px; align-items: center; color: var(--muted-foreground) }

h3 {
  display: -webkit-box;
  margin: 0;
  overflow: hidden;
  font: 700 1.1rem/1.18 var(--font-serif);
  overflow-wrap: anywhere;
  -webkit-box-orient: vertical;
  -webkit-line-clamp: 2;
}

[data-position="0"] article { padding: 126px 0 0 }
[data-position="0"] .picture { top: 10px; width: 100%; height: 110px }
[data-position="0"] h3 { font-size: 1.6rem; line-height: 1.12 }

.hole {
  position: absolute;
  inset: 9px 0;
  display: grid;
  place-items: center;
  margin: 0;
  border: 1px dashed var(--input);
  border-radius: 3px;
  color: var(--muted-foreground);
}

@keyframes arrive { from { opacity: 0; translate: -14px 0 } }

@media (prefers-reduced-motion: reduce) {
  li, article { transition: none; animation: none }
}
