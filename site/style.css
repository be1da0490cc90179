@import "stet/look";

@palette { color: #3b3f9e; gray: warm }

:root {
  --font-size: 14px;
  --font-serif: "Iowan Old Style", Charter, Georgia, "Liberation Serif", serif;
  --paper: light-dark(#fffdf7, #22211f);
  --playhead: light-dark(#1d2150, #ffe9a0);
}

body { background: light-dark(#f3f0e8, #0e0f16) }

/* Whatever belongs to a story takes its colors from the story's topic. */
[data-topic] {
  --topic: oklch(0.62 0.15 var(--hue));
  --topic-fill: light-dark(oklch(0.88 0.07 var(--hue)), oklch(0.42 0.08 var(--hue)));
  --topic-wash: light-dark(oklch(0.965 0.02 var(--hue)), oklch(0.27 0.03 var(--hue)));
  --topic-text: light-dark(oklch(0.45 0.12 var(--hue)), oklch(0.82 0.1 var(--hue)));
  --topic-ink: light-dark(oklch(0.27 0.06 var(--hue)), oklch(0.96 0.02 var(--hue)));
}

[data-topic="politics"] { --hue: 20 }
[data-topic="local"] { --hue: 58 }
[data-topic="business"] { --hue: 98 }
[data-topic="sport"] { --hue: 145 }
[data-topic="world"] { --hue: 190 }
[data-topic="weather"] { --hue: 245 }
[data-topic="science"] { --hue: 295 }
[data-topic="culture"] { --hue: 345 }
