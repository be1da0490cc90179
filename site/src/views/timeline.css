.timeline { border: 1px solid var(--border); border-radius: 10px; background: var(--card) }

header { display: flex; flex-wrap: wrap; gap: 2px 16px; align-items: center; justify-content: space-between; padding: 8px 16px 2px }

.transport { display: flex; gap: 4px; align-items: center }
.clock { width: 3em; margin: 0; font-size: 2rem; font-weight: 700; line-height: 1; font-variant-numeric: tabular-nums }
.night-name { margin: 0; font-size: 0.85rem; font-weight: 600; line-height: 1.3 }
.play { min-width: 10.2em }

.scroller { overflow-x: auto; isolation: isolate }

/* Each chart leaves the gutter for its rows' names, so that their hours line up. */
.charts { --gutter: 76px; position: relative; min-width: 760px; padding: 6px 16px 12px var(--gutter) }

/* The ruler is the sky, from dusk to dawn. */
.ruler {
  position: relative;
  display: grid;
  grid-template-columns: repeat(12, 1fr);
  height: 34px;
  border-radius: 6px;
  background: linear-gradient(90deg, #5b3a7a, #262a5e 14%, #10163a 34%, #10163a 62%, #2b3a75 78%, #83507a 91%, #b3582f);
  color: #fffd;
  font-size: 0.75rem;
  font-variant-numeric: tabular-nums;
}

.ruler span { padding-left: 5px; line-height: 34px }
.ruler span + span { border-left: 1px solid #fff3 }

/* The slider overhangs by half its thumb, so that the thumb's center is on the minute. */
.slider {
  position: absolute;
  top: 0;
  left: -10px;
  width: calc(100% * 719 / 720 + 20px);
  max-width: none;
  height: 100%;
  margin: 0;
  background: none;
  appearance: none;
  cursor: ew-resize;
}

.slider::-webkit-slider-runnable-track { height: 20px; background: none }
.slider::-moz-range-track { background: none }

.slider::-webkit-slider-thumb {
  width: 20px;
  height: 20px;
  margin: 0;
  border: 0;
  border-radius: 50%;
  background: #fff3c4;
  box-shadow: inset -5px -2px 0 #e6c566, 0 0 12px 3px #ffe9a088;
  appearance: none;
}

.slider::-moz-range-thumb {
  width: 20px;
  height: 20px;
  border: 0;
  border-radius: 50%;
  background: #fff3c4;
  box-shadow: inset -5px -2px 0 #e6c566, 0 0 12px 3px #ffe9a088;
}

.hours { position: absolute; inset: 34px 16px 12px var(--gutter); pointer-events: none }
.playhead { position: absolute; inset-block: 0; width: 2px; margin-left: -1px; background: var(--playhead); opacity: 0.8 }
