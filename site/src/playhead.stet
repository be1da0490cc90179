// The minute that the preview shows, and the ways to move it.
import ./desk
import ./rules/clock { Minute, night_length }
import ./rules/front_page { lay_out }
import ./rules/night { change_times }
import ./typing

pub const last_minute = night_length - 1

// A first visit opens just after midnight, when the sample's page is at its busiest.
const opening_minute = 270

// The whole night plays in about half a minute.
const time_per_minute = 40ms

pub var minute: Minute = opening_minute
pub var is_playing = false

pub live page = lay_out(desk.plan, @minute)

live changes = change_times(desk.editions)
pub live previous_change = @changes.last_where(time => time < @minute)
pub live next_change = @changes.first_where(time => time > @minute)

// A scrub comes in the middle of a press, and has to show the times that the press has left.
pub fn go_to(time: Int) {
  typing.save()
  @is_playing = false
  @minute = time.clamp(0, last_minute)
}

pub fn go_to_previous_change() {
  typing.save()
  go_to(@previous_change else 0)
}

pub fn go_to_next_change() {
  typing.save()
  go_to(@next_change else last_minute)
}

pub fn play_or_pause() {
  if @minute == last_minute { @minute = 0 }
  @is_playing = not @is_playing
}

task play {
  run while @is_playing

  while @minute < last_minute {
    await sleep(time_per_minute)
    @minute += 1
  }

  @is_playing = false
}
