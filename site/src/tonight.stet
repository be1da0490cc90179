// Which night it is, by the device's clock.
import locale
import time { Date }
import ./rules/calendar { night_at }

// This is for what's drawn. A handler asks the clock itself.
pub var date = by_the_clock()

// One long sleep until 08:00 would be late on a device that has slept too.
task follow_the_clock {
  loop {
    await sleep(Duration.from_ms(60_000 - Clock.now().ms().floor_mod(60_000)))
    @date = by_the_clock()
  }
}

pub fn by_the_clock() -> Date {
  now = Clock.now()
  shown = now + (locale.utc_offset(now) else panic("the device doesn't know its own time zone"))
  night_at(time.date(shown), time.time_of_day(shown)) else panic("the device's clock is in year 0")
}
