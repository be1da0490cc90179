// Which night it is, by the device's clock.
import locale
import time { Date }
import ./rules/calendar { night_at }

pub fn by_the_clock() -> Date {
  now = Clock.now()
  shown = now + (locale.utc_offset(now) else panic("the device doesn't know its own time zone"))
  night_at(time.date(shown), time.time_of_day(shown)) else panic("the device's clock is in year 0")
}
