.top-bar { display: flex; gap: 16px; align-items: center; min-height: 52px; padding: 0 20px }
.top-bar h1 { display: flex; gap: 8px; align-items: center; margin: 0; font: 700 1.45rem var(--font-serif); white-space: nowrap }
.top-bar p { margin: 0; color: var(--muted-foreground) }

.app { max-width: 1720px; margin: auto }

/* In a drag, the browser mustn't scroll by itself to keep something in view. */
.app.steady { overflow-anchor: none }

main {
  display: grid;
  grid-template: "night aside" auto "panels aside" 1fr / minmax(0, 1fr) 372px;
  gap: 16px 20px;
  align-items: start;
  padding: 0 20px 40px;
}

.alert { margin: 0 20px 12px }
.night { grid-area: night }
aside { grid-area: aside; position: sticky; top: 12px; display: grid; gap: 16px }

@media (max-width: 1100px) {
  .top-bar { flex-wrap: wrap; gap: 4px 16px; padding: 8px 12px }
  .top-bar p { display: none }
  main { grid-template: "night" "aside" "panels" / minmax(0, 1fr); padding-inline: 10px }
  aside { position: static; grid-template-columns: repeat(auto-fit, minmax(min(320px, 100%), 1fr)); align-items: start }
}
