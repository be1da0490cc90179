// The minute that the preview shows, and the ways to move it.
import ./controls
import ./desk
import ./rules/clock { Minute, night_length }
import ./rules/editions { change_times }
import ./rules/front_page { lay_out }

pub const last_minute = night_length - 1

// A first visit opens just after midnight, when the sample's page is at its busiest.
const opening_minute = 270

// The whole night plays in about half a minute.
const time_per_minute = 40ms

pub var minute: Minute = opening_minute
pub var is_playing = false

pub live page = lay_out(desk.plan, @minute)

live changes = change_times(desk.editions)
pub live previous_change = @changes.last_where(time => time < @minute)
pub live next_change = @changes.first_where(time => time > @minute)

pub fn go_to(time: Int) { move(() => time) }

pub fn go_to_previous_change() { move(() => @previous_change else 0) }

pub fn go_to_next_change() { move(() => @next_change else last_minute) }

// The plan can decide both where the clock goes and what it then shows, even in mid-scrub.
fn move(to: fn() -> Int) {
  @minute = controls.act(to).clamp(0, last_minute)
  @is_playing = false
}

pub fn play_or_pause() {
  if @minute == last_minute { @minute = 0 }
  @is_playing = not @is_playing
}

task play {
  run while @is_playing

  while @minute < last_minute {
    await sleep(time_per_minute)
    @minute += 1
  }

  @is_playing = false
}
