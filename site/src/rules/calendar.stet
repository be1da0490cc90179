// Nights and their dates, on the newsroom's clock. It has no zones, so every day is 24 hours long.
import time { Date, TimeOfDay }
import ./clock { Minute, MinuteOfDay, day_length, first_hour, time_of_day_text, time_text }

pub const closing_hour = 8

const weekday_names: List<Text> = ["Mon", "Tue", "Wed", "Thu", "Fri", "Sat", "Sun"]

// Dates run from year 0 to 9999, so no two times are further apart than this.
pub const calendar_length = 10_000 * 366 * day_length

// Minutes from a night's start, like a Minute, but on any day before or after it.
pub type Time = Int where -calendar_length < it < calendar_length

// A night is named for its evening, so until it closes, tonight is yesterday's.
pub fn night_at(today: Date, now: TimeOfDay) -> Date? {
  if now.hour < closing_hour { today.plus_days(-1) } else { today }
}

pub fn night_name(night: Date) -> Text { "Night of {date_text(night)}" }

pub fn date_text(date: Date) -> Text {
  month = time.month_names[date.month - 1].first_bytes(3)
  "{weekday_names[date.weekday() - 1]} {date.day} {month} {date.year.zero_pad(4)}"
}

// A time of any night, in minutes from the start of 1970. It's worded without the helpers below, so
// that a slip in one of them can't hide here.
pub spec fn on_the_clock(when: Int, night: Date) -> Int {
  (night.day_number() * 24 + 20) * 60 + when
}

pub fn time_at(date: Date, of_day: MinuteOfDay, night: Date) -> Time {
  claim on_the_clock(result, night) == date.day_number() * 24 * 60 + of_day
  claim date_of(result, night) == date and minute_of_day(result) == of_day

  time.days_between(night, date) * day_length + of_day - first_hour * 60
}

// This is none past either end of the calendar.
pub fn date_of(when: Time, night: Date) -> Date? {
  night.plus_days((first_hour * 60 + when).floor_div(day_length))
}

pub fn minute_of_day(when: Time) -> MinuteOfDay { (first_hour * 60 + when).floor_mod(day_length) }

// A time in the night goes without a date.
pub fn date_to_show(when: Time, night: Date) -> Date? {
  if Minute.of(when) is not none { return none }
  date_of(when, night) else panic("a night's times are all on the calendar")
}

pub fn dated_text(when: Time, night: Date) -> Text {
  of_day = time_of_day_text(minute_of_day(when))
  if date_to_show(when, night) is some(date) { "{date_text(date)} {of_day}" } else { of_day }
}
