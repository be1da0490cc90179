import ../playhead
import ../rules/clock { time_text }

// Scrubs the night. The caller names it and styles it.
pub view ClockSlider(...input) {
  <input
    type="range"
    aria-valuetext={time_text(playhead.minute)}
    min="0"
    max={playhead.last_minute}
    value={Int(playhead.minute)}
    on.input={playhead.go_to(value)}
    ...
  />
}
