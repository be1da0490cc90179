// Nights and their dates, on the newsroom's clock. It has no zones, so every day is 24 hours long.
import time { Date, TimeOfDay }

const closing_hour = 8

const weekday_names: List<Text> = ["Mon", "Tue", "Wed", "Thu", "Fri", "Sat", "Sun"]

// A night is named for its evening, so until it closes, tonight is yesterday's.
pub fn night_at(today: Date, now: TimeOfDay) -> Date? {
  if now.hour < closing_hour { today.plus_days(-1) } else { today }
}

pub fn night_name(night: Date) -> Text { "Night of {date_text(night)}" }

pub fn date_text(date: Date) -> Text {
  month = time.month_names[date.month - 1].first_bytes(3)
  "{weekday_names[date.weekday() - 1]} {date.day} {month} {date.year.zero_pad(4)}"
}
