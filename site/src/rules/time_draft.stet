// The two fields of an embargo or an expiry, as they're typed.
import time { Date }
import ./calendar { Time, date_to_show, minute_of_day, time_at }
import ./clock { read_time, read_time_of_day, time_of_day_reads_back, time_of_day_text }
import ./mistake { Mistake }

pub data TimeDraft { time: Text = "", date: Date? = none }

pub fn TimeDraft.is_blank(self) -> Bool { @time.is_blank() and @date is none }

// A time alone is in the night, and one with a date can be any time of day.
pub fn TimeDraft.meaning(self, night: Date) -> Time? {
  date = @date else return try read_time(@time)
  time_at(date, try read_time_of_day(@time), night)
}

pub fn TimeDraft.read_as(self, name: Str, night: Date) -> Time {
  if @meaning(night) is some(when) { return when }
  if @date is not none {
    fail Mistake { message: "{name} needs a time to go with its date, such as 09:30." }
  }

  fail Mistake {
    message: "{name} has to be a time from 20:00 to 08:00, such as 23:30. Any other time needs a date.",
  }
}

pub fn time_draft(when: Time, night: Date) -> TimeDraft {
  claim result.meaning(night) == when and not result.is_blank()

  proof time_of_day_reads_back(minute_of_day(when))
  TimeDraft { time: time_of_day_text(minute_of_day(when)), date: date_to_show(when, night) }
}
